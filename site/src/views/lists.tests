import test_tabs { BrowserTab, css }
import ../pages { copied_list, enter, open_with }
import ../rules/plan { Gate, Plan }
import ../rules/sample_plans { falling_fence, pen, point, priced_fence, slope }

with test_tabs

// The posts are at 0, 1000, 2100, 3900 and 5700, where the ground is 570, 470, 360, 180 and 0.
fn open_gated_slope() -> BrowserTab {
  open_with(Plan { ..slope(), gates: [Gate { run: 0, mark: 1000, width: 1000 }] })
}

fn rows(tab: BrowserTab, columns: Int) -> List<Text> {
  tab.texts(css(".lists tbody :is(th, td)")).chunks(columns).list().map(cells => cells.join(" | "))
}

test "the shopping list and the totals agree, and the list can be copied" {
  tab = open_gated_slope()
  expect rows(tab, 3) == [
    "Post, 2.1 m long, 100 mm square | 3 | For A, A1, A2",
    "Post, 2.4 m long, 100 mm square | 2 | For A3, B",
    "Panel, 1.8 m wide, 1.2 m high | 3 | Trim 3 of them, to 0.9 m, 1.7 m (×2)",
    "Gate, for an opening of 1 m | 1 | With hinges and a latch",
    "Concrete, 25 kg bag | 12 | 131 liters for 5 holes",
  ]
  expect tab.texts(css(".totals dd")) == ["5.7 m", "5", "3", "12 bags"]
  tab.click("Copy list")
  expect tab.copied()?.ends_with("12 × Concrete, 25 kg bag. 131 liters for 5 holes.") == true
}

test "each post has its place and its length" {
  tab = open_gated_slope()
  tab.click("Posts")
  expect rows(tab, 7) == [
    "A | Corner | – | 1.838 m | 0.613 m | 1.225 m | 2.1 m",
    "A1 | Gate | 1 m from A | 1.988 m | 0.663 m | 1.325 m | 2.1 m",
    "A2 | Gate | 2.1 m from A | 2.003 m | 0.668 m | 1.335 m | 2.1 m",
    "A3 | Line | 3.9 m from A | 2.108 m | 0.703 m | 1.405 m | 2.4 m",
    "B | Corner | 5.7 m from A | 2.108 m | 0.703 m | 1.405 m | 2.4 m",
  ]
}

test "each panel has its trim, its step and its gap" {
  tab = open_gated_slope()
  tab.click("Panels")
  expect rows(tab, 6) == [
    "A–A1 | 0.9 m | 900 mm | – | 120 mm | –",
    "A2–A3 | 1.7 m | 100 mm | 110 mm down | 200 mm | –",
    "A3–B | 1.7 m | 100 mm | 180 mm down | 200 mm | –",
  ]
}

test "a table is sorted by a click on a heading" {
  tab = open_gated_slope()
  tab.click("Panels")
  tab.click(css(".topic-panels th button", text: "Step"))
  expect tab.texts(css(".topic-panels tbody td:first-child")) == ["A3–B", "A2–A3", "A–A1"]
}

test "each run is shown adding up" {
  tab = open_gated_slope()
  tab.click("Runs")
  expect rows(tab, 5) == ["A–B | 4.3 m | 0.4 m | 1 m | 5.7 m"]
}

test "an empty yard has nothing to buy or copy" {
  tab = open_with(Plan.empty(:metric))
  expect tab.is_visible("There's nothing to buy until you draw a fence.")
  expect tab.is_disabled("Copy list")
}

test "a closed fence's tables go round its corners" {
  tab = open_with(pen())
  tab.click("Close gaps with gravel boards")
  tab.click("Panels")
  expect rows(tab, 6)[0] == "A–A1 | 1.8 m | – | 5 mm down | 210 mm | 2"
  tab.click("Posts")
  expect rows(tab, 7)[4] == "B1 | Line | 1.9 m from B | 1.845 m | 0.615 m | 1.23 m | 2.1 m"
}

test "a pinned post is listed at its pin, in a hole of the chosen depth" {
  tab = open_with(Plan { ..slope(), pins: [point(1600, 0)] })
  enter(tab, "Least hole depth", "1100")
  tab.click("Posts")
  expect rows(tab, 7)[1] == "A1 | Pinned | 1.6 m from A | 2.485 m | 1.1 m | 1.385 m | 2.7 m"
}

fn costs(tab: BrowserTab) -> List<Text> {
  tab.texts(css(".topic-shopping tbody td:nth-child(4), .bottom-line"))
}

test "typed prices give each row a cost and the list a total, on paper and when copied too" {
  tab = open_with(falling_fence(5))
  expect costs(tab).is_empty()
  enter(tab, "Post price per meter", "8.35")
  enter(tab, "Panel price", "30")
  enter(tab, "Board price", "6")
  enter(tab, "Bag price", "5")
  tab.reload()
  expect costs(tab) == ["122.75", "180.00", "80.00", "Total: 382.75"]
  expect copied_list(tab) == [
    "7 × Post, 2.1 m long, 100 mm square. For A, A1, A2, A3, A4, A5, B. Cost: 122.75",
    "6 × Panel, 1.83 m wide, 1.2 m high. Trim 6 of them, to 1.566 m (×2), 1.567 m (×4). Cost: 180.00",
    "16 × Concrete, 25 kg bag. 178 liters for 7 holes. Cost: 80.00",
    "Total: 382.75",
  ]
  tab.click("Runs")
  tab.set_printing(true)
  expect costs(tab) == ["122.75", "180.00", "80.00", "Total: 382.75"]
}

test "no line of the list breaks between a number and its unit" {
  tab = open_with(Plan { ..priced_fence(), gates: [Gate { run: 0, mark: 3000, width: 1000 }] })
  expect tab.texts(css(".measurement"))
    == ["2.1 m", "100 mm", "1.83 m", "1.2 m", "1.375 m", "1.4 m", "1 m", "25 kg", "202 liters"]
  for width in [360, 1024, 1400] {
    tab.resize(width, 900)
    expect tab.bounding_boxes(css(".measurement")).all(box => box.height < 25.0)
  }
}

test "a bad price is refused, nothing is a price, and a blank one leaves no total" {
  tab = open_with(priced_fence())
  for typed in ["−1", "30.005", "100000"] {
    enter(tab, "Panel price", typed)
    expect tab.screen().contains("“{typed}” isn't a price.")
    expect tab.value("Panel price") == "30.00" and tab.is_disabled("Undo")
  }

  enter(tab, "Panel price", "0")
  expect costs(tab) == ["122.75", "0.00", "80.00", "Total: 202.75"]
  enter(tab, "Panel price", "")
  expect costs(tab) == ["122.75", "", "80.00", "No total, since there's no price for panels."]
  tab.click("Undo")
  expect tab.value("Panel price") == "0.00" and tab.is_visible("Total: 202.75")
}
