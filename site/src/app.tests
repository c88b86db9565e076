import test_tabs { css, open_tab }
import ./pages { findings, open_with }
import ./rules/plan { Plan }
import ./rules/sample_plans { slope }

with test_tabs

test "the side view shows the whole example, or one run of it" {
  tab = open_tab("/")
  expect tab.texts(css("#side .post.corner text")) == ["A", "B", "C", "D", "E", "A"]
  tab.click("C–D")
  expect tab.texts(css("#side .post text")) == ["C", "C1", "D"]
  expect tab.texts(css("#side .panel text")) == ["1.83 m", "1.47 m"]
}

test "the plan view shows each run's length and each height" {
  tab = open_tab("/")
  expect tab.texts(css("#yard .run text")) == ["9.5 m", "3.905 m", "3.5 m", "12.5 m", "6 m"]
  expect tab.texts(css("#yard .corner .height-tag"))
    == ["1.15 m", "0.55 m", "0.32 m", "0.1 m", "0.78 m"]
}

test "a change can be undone and redone, and outlasts a reload" {
  tab = open_tab("/")
  expect tab.is_disabled("Undo")
  tab.click("Flip swing")
  tab.click("Undo")
  expect tab.is_visible("Flip swing") and tab.is_disabled("Undo")
  tab.click("Redo")
  tab.reload()
  expect not tab.is_visible("Flip swing")
}

test "two tabs share the plan, and neither can undo the other's work" {
  (first, second) = (open_tab("/"), open_tab("/"))
  first.click("Flip swing")
  second.click("Add a post")
  expect findings(first) == ["Biscuit can't slip under"] and first.is_disabled("Undo")
}

test "a saved plan that can't be built is set aside, and not lost" {
  tab = open_with(Plan { ..slope(), is_closed: true })
  expect tab.is_visible("Your saved plan couldn't be read, so this is the example.")
  tab.click("Flip swing")
  expect tab.stored(:local, "plan.unread") is not none
}

test "the page fits a phone" {
  tab = open_tab("/")
  tab.resize(360, 740)
  tab.click("Posts")
  expect not tab.overflows_horizontally(css("html"))
}

test "a printout has every post and panel, whichever list is open" {
  tab = open_tab("/")
  tab.set_printing(true)
  expect tab.texts(css(".topic-posts tbody td:first-child")).count(name => not name.is_empty())
    == 23
  expect tab.is_visible("E3–A")
}

test "random use never panics" {
  set_time_limit(120s)
  open_tab("/").run_random_steps(80)
}
