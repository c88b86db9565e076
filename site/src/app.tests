import test_tabs { css, open_tab }
import ./pages {
  click_yard, copied_list, enter, findings, in_yard, key_in, open_wide, open_with, post_marks,
}
import ./rules/plan { Gate, Plan }
import ./rules/prices { Prices }
import ./rules/sample_plans { new_yard, slope, tree }

with test_tabs

test "the README's first fence comes out as it says" {
  (tab, blank) = (open_tab("/"), Plan.empty(:metric))
  tab.click("Yard")
  tab.click("Empty yard in meters")
  for x in [2000, 9000, 9000] { click_yard(tab, blank, x, 7000) }
  tab.click(css("#yard .run text"))
  enter(tab, "Run length", "10")
  tab.click(in_yard("Corner A"))
  enter(tab, "Ground height", "0.5")
  tab.click("Next corner")
  key_in(tab, "0")
  expect findings(tab)[..2]
    == ["Your dog could slip under in 6 places", "108 mm gap under panel A–A1"]
  tab.click("Close gaps with gravel boards")
  expect tab.texts(css(".checkup h2.success")) == ["Your dog can't slip under"]
  expect copied_list(tab) == [
    "7 × Post, 2.1 m long, 100 mm square. For A, A1, A2, A3, A4, A5, B.",
    "6 × Panel, 1.83 m wide, 1.2 m high. Trim 6 of them, to 1.566 m (×2), 1.567 m (×4).",
    "6 × Gravel board, 1.83 m long, 150 mm high. To dig in under the panels with gaps.",
    "16 × Concrete, 25 kg bag. 178 liters for 7 holes.",
  ]
}

test "the side view shows the whole example, or one run of it" {
  tab = open_tab("/")
  expect tab.texts(css("#side .post.corner text")) == ["A", "B", "C", "D", "E", "A"]
  tab.click("C–D")
  expect tab.texts(css("#side .post text")) == ["C", "C1", "D"]
  expect tab.texts(css("#side .panel text")) == ["1.83 m", "1.47 m"]
}

test "the plan view shows each run's length and each height" {
  tab = open_tab("/")
  expect tab.texts(css("#yard .run text")) == ["9.5 m", "3.905 m", "3.5 m", "12.5 m", "6 m"]
  expect tab.texts(css("#yard .corner .height-tag"))
    == ["1.15 m", "0.55 m", "0.32 m", "0.1 m", "0.78 m"]
}

test "a change can be undone and redone, and outlasts a reload" {
  tab = open_tab("/")
  expect tab.is_disabled("Undo")
  tab.click("Flip swing")
  tab.click("Undo")
  expect tab.is_visible("Flip swing") and tab.is_disabled("Undo")
  tab.click("Redo")
  tab.reload()
  expect not tab.is_visible("Flip swing")
}

test "two tabs share the plan, and neither can undo the other's work" {
  (first, second) = (open_tab("/"), open_tab("/"))
  first.click("Flip swing")
  second.click("Add a post")
  expect findings(first) == ["Biscuit can't slip under"] and first.is_disabled("Undo")
}

test "a saved plan that can't be built is set aside, and not lost" {
  tab = open_with(Plan { ..slope(), is_closed: true })
  expect tab.is_visible("Your saved plan couldn't be read, so this is the example.")
  tab.click("Flip swing")
  expect tab.stored(:local, "plan.unread") is not none
}

// The page saved this before it had narrower bays, sills or prices.
const old_hill_yard = `{"units":"metric","settings":{"panel_width":1830,"panel_height":1200,`
  + `"post_width":100,"post_depth":600,"hole_width":250,"clearance":30,"safe_gap":100,`
  + `"bag":"kg_25","style":"even","uses_boards":false,"dog_name":""},"corners":[`
  + `{"point":{"x":0,"y":0},"height":1500},{"point":{"x":20000,"y":0},"height":1500},`
  + `{"point":{"x":20000,"y":15000},"height":0},{"point":{"x":0,"y":15000},"height":0}],`
  + `"is_closed":true,"gates":[{"run":1,"mark":3000,"width":1000,"hinge":"first_post",`
  + `"swing":"right"}],"pins":[],"trees":[],"spots":[]}`

test "an old plan opens as it was, with its offers in sight, and boards and a sill close it" {
  set_time_limit(120s)
  tab = open_wide(Plan.empty(:metric))
  tab.store(:local, "plan", old_hill_yard)
  tab.reload()
  (offers, card) =
    (tab.bounding_boxes(css(".offers button")), tab.bounding_boxes(css(".problems li"))[0])
  expect offers.size == 3 and offers.all(offer => 0.0 < offer.y < card.y)
  expect card.y < tab.bounding_box(css(".totals")).y < 900.0

  expect not tab.is_checked("Round post marks")
  expect findings(tab)[0] == "Your dog could slip under in 17 places"
  expect copied_list(tab).map(line => "{line.cut_text(". ").0}") == [
    "25 × Post, 2.1 m long, 100 mm square",
    "14 × Post, 2.4 m long, 100 mm square",
    "38 × Panel, 1.83 m wide, 1.2 m high",
    "1 × Gate, for an opening of 1 m",
    "85 × Concrete, 25 kg bag",
  ]

  tab.click("Close gaps with gravel boards")
  tab.click("Close gaps with sills under gates")
  tab.reload()
  expect tab.texts(css(".checkup h2.success")) == ["Your dog can't slip under"]
  expect copied_list(tab)[4..6] == [
    "32 × Gravel board, 1.83 m long, 150 mm high. To dig in under the panels with gaps.",
    "1 × Sill timber, 1 m long, 150 mm high. For gate B2–B3.",
  ]
}

test "with all four switches on, a slope with a gate and a tree is green, and priced each way" {
  gates: List<Gate> = [Gate { run: 0, mark: 1000, width: 1000 }]
  var draft = Plan {
    ..new_yard([(0, 0, 1000), (10_000, 0, 0)]),
    gates,
    trees: [tree(6000, 0, 700)],
  }

  draft.settings.uses_boards = true
  draft.settings.narrows_bays = true
  draft.settings.uses_sills = true
  draft.settings.rounds_marks = true
  draft.settings.prices = Prices { post: 8.35, panel: 30, gate: 75, board: 6, timber: 9.99, bag: 5 }
  tab = open_with(draft)
  expect tab.texts(css(".checkup h2.success")) == ["Your dog can't slip under"]
  expect copied_list(tab).map(line => "{line.cut(',').0}") == [
    "13 × Post", "11 × Panel", "1 × Gate", "2 × Gravel board", "1 × Sill timber",
    "29 × Concrete", "Total: 799.95",
  ]
  expect tab.texts(css(".ways tr:has(.success) :is(button, td + td)"))
    == ["Boards", "0", "8", "561.27"]
  expect post_marks(tab)
    == ["0.5", "1", "2.1", "2.9", "3.7", "4.5", "5.17", "6.83", "7.62", "8.41", "9.21"]
}

test "the page fits a phone" {
  tab = open_tab("/")
  tab.resize(360, 740)
  tab.click("Posts")
  expect not tab.overflows_horizontally(css("html"))
}

// A real printout may lack rows that these styles show, so test/printout.mjs checks that it's
// whole.
test "the print styles show the example's Posts and Panels tables, though neither is open" {
  tab = open_tab("/")
  tab.set_printing(true)
  expect tab.texts(css(".topic-posts tbody td:first-child")).count(name => not name.is_empty())
    == 23
  expect tab.is_visible("E3–A")
}

test "random use never panics" {
  set_time_limit(120s)
  open_tab("/").run_random_steps(80)
}
