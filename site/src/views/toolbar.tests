import test_tabs { BrowserTab, css }
import ../pages {
  click_yard, enter, findings, in_yard, key_in, open_with, pick, point_at_yard, saved_plan,
  tap_yard,
}
import ../rules/plan { Gate, Plan }
import ../rules/sample_plans { level_run, level_yard, pen, point, spot, tree }

with test_tabs

fn click_at(tab: BrowserTab, framed: Plan, places: [(Int, Int)]) {
  for (x, y) in places { click_yard(tab, framed, x, y) }
}

const blank = Plan.empty(:metric)

test "a roughly clicked rectangle comes out square and closed" {
  tab = open_with(blank)
  expect tab.is_disabled("Gate") and findings(tab) == ["Draw the fence line"]
  click_at(tab, blank, [(2000, 2000), (9000, 2150), (8900, 7000), (2200, 7100), (2100, 2100)])
  expect tab.texts(css("#yard .run text")) == ["7 m", "5 m", "7 m", "5 m"]
  expect tab.texts(css(".totals dd"))[..3] == ["24 m", "14", "14"]
  expect tab.texts(css(".inspector h2")) == ["Corner A"]
}

test "a double click begins or ends an open line without doubling its corner" {
  tab = open_with(blank)
  click_at(tab, blank, [(2000, 2000), (2000, 2000)])
  point_at_yard(tab, blank, 6000, 5000)
  expect tab.texts(css("#yard .next-run")) == ["5 m"]
  click_at(tab, blank, [(6000, 5000), (6000, 5000), (9000, 9000)])
  expect saved_plan(tab).corners.map(it => it.point) == [point(2000, 2000), point(6000, 5000)]
}

test "a closed fence takes no corner that's off its line" {
  tab = open_with(level_yard())
  tab.click("Line")
  click_yard(tab, level_yard(), 5000, 4000)
  expect tab.is_visible("This fence is closed, so a new corner has to be on its line.")
  expect saved_plan(tab) == level_yard() and tab.is_disabled("Undo")
}

test "each tool adds its piece where it's clicked" {
  tab = open_with(pen())
  for (tool, x, y) in [
    ("Gate", 2050, 100), ("Tree", 3000, 2000), ("Pin", 5600, 1000), ("Line", 4000, 3850),
  ] {
    tab.click(tool)
    click_at(tab, pen(), [(x, y)])
  }

  made = saved_plan(tab)
  expect made.gates == [Gate { run: 0, mark: 1500, width: 1000 }]
  expect made.trees == [tree(3000, 2000, 700)] and made.pins == [point(5700, 1000)]
  expect made.corners[3].point == point(4000, 3800)
}

test "a new height hints at the ground that's there, and a second click edits the same one" {
  tab = open_with(pen())
  tab.click("Height")
  click_at(tab, pen(), [(3000, 50)])
  expect tab.is_focused("Ground height")
    and tab.attribute("Ground height", "placeholder") == "≈ 0.27 m"
  expect tab.is_visible("It's on the fence line, 3 m from A.")
  expect tab.texts(css(".inspector h2, #yard .new-spot")) == ["?", "New height"]
  enter(tab, "Ground height", "0.2")
  expect tab.is_focused("Ground height")
  expect tab.texts(css(".inspector h2, #yard .new-spot")) == ["Height 1"]
  click_at(tab, pen(), [(3000, 50)])
  enter(tab, "Ground height", "0.1")
  expect saved_plan(tab).spots == [spot(3000, 0, 100)]
}

test "a height measured under the open gate shows that it jams" {
  tab = open_with(Plan { ..level_run(), gates: [Gate { run: 0, mark: 1900, width: 1000 }] })
  pick(tab, "Gate A1–A2")
  tab.click("Add a height where it opens to")
  enter(tab, "Ground height", "0.2")
  expect saved_plan(tab).spots == [spot(1950, 1000, 200)]
  expect tab.is_visible("The ground in its way is 170 mm too high.")
}

test "a line can be drawn with the keyboard alone" {
  tab = open_with(blank)
  tab.focus(css("#yard"))
  for key in ["enter", "right", "enter", "down", "enter", "escape", "right", "enter"] {
    tab.press(key)
  }

  expect saved_plan(tab).corners.size == 3
}

test "a finger that adds the next height keeps the one that was being typed" {
  tab = open_with(pen(), has_touch: true)
  tab.tap("Height")
  tap_yard(tab, pen(), 3000, 0)
  tab.type("Ground height", "-0.3")
  tap_yard(tab, pen(), 3000, 3800)
  key_in(tab, "0.2")
  expect saved_plan(tab).spots == [spot(3000, 0, -300), spot(3000, 3800, 200)]
}

test "a fence can be closed with the keyboard alone" {
  tab = open_with(Plan { ..pen(), is_closed: false })
  tab.press_in("Line", "enter")
  tab.press_in(in_yard("Corner A"), "enter")
  expect saved_plan(tab) == pen()
}

test "with each tool, Enter on a piece does what a click on its middle does" {
  set_time_limit(120s)
  tab = open_with(pen())
  for tool in ["Line", "Height", "Gate", "Tree", "Pin"] {
    for (name, x, y) in [("Run B–C", 5700, 1900), ("Post A1", 1900, 0)] {
      tab.click(tool)
      click_at(tab, pen(), [(x, y)])
      if tool == "Height" { key_in(tab, "0.1") }
      clicked = saved_plan(tab)
      tab.click("Undo")
      tab.click(tool)
      tab.press_in(in_yard(name), "enter")
      if tool == "Height" { key_in(tab, "0.1") }
      expect saved_plan(tab) == clicked
      tab.click("Undo")
    }
  }
}
