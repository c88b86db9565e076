// The proofs stop at the rules, so this goes through the page's own controls with two posts pinned.
import test_tabs { BrowserTab, css, open_tab }
import ./pages { enter, key_in, open_with, pick, point_at_yard, saved_plan }
import ./rules/geometry { Point }
import ./rules/plan { Gate, Plan }
import ./rules/sample_plans { pen, point, spot, tree }

with test_tabs

const pins: List<Point> = [point(1900, 0), point(0, 1500)]

fn pinned_pen() -> Plan {
  gate = Gate { run: 1, mark: 1000, width: 1000 }
  Plan {
    ..pen(),
    pins,
    gates: [gate],
    trees: [tree(2000, 2000, 500)],
    spots: [spot(3500, 2000, 220)],
  }
}

// Each step has to change the plan, so that one which was refused can't pass.
fn keeps_pins(tab: BrowserTab, step: fn()) {
  before = saved_plan(tab)
  step()
  after = saved_plan(tab)
  expect after != before and after.pins.starts_with(before.pins)
  expect tab.count(css("#yard .pin-head")) == after.pins.size
}

test "the checkup's fixes and the settings keep the pins" {
  tab = open_with(pinned_pen())
  keeps_pins(tab, () => tab.click("Flip swing"))
  keeps_pins(tab, () => tab.click(css(".problems li:first-child button.small")))
  for label in [
    "Close gaps with gravel boards",
    "Gravel boards under unsafe gaps",
    "Whole panels",
    "Toy",
  ] {
    keeps_pins(tab, () => tab.click(label))
  }

  for (label, text) in [("Dog's name", "Rex"), ("Panel width", "1.2"), ("Post width", "75")] {
    keeps_pins(tab, () => enter(tab, label, text))
  }

  keeps_pins(tab, () => tab.type("Concrete bag", "20 kg"))
}

test "the inspector's fields keep the pins" {
  tab = open_with(pinned_pen())
  for (piece, label, text) in [
    ("Corner C", "Ground height", "0.1"),
    ("Gate B1–B2", "Opening", "1.2"),
    ("Gate B1–B2", "First post from B", "0.8"),
    ("Tree 1", "Roots reach", "0.6"),
    ("Height 1", "Ground height", "0.3"),
    ("Run A–B", "Run length", "6"),
  ] {
    pick(tab, piece)
    keeps_pins(tab, () => enter(tab, label, text))
  }
}

test "the inspector's buttons keep the pins" {
  tab = open_with(pinned_pen())
  for (piece, label) in [
    ("Gate B1–B2", "Open other way"),
    ("Gate B1–B2", "Hinge on other post"),
    ("Gate B1–B2", "Add a height where it opens to"),
    ("Gate B1–B2", "Remove"),
    ("Post A2", "Pin it here"),
    ("Run C–D", "Leave this side open"),
  ] {
    pick(tab, piece)
    keeps_pins(tab, () => {
      tab.click(label)
      if label.starts_with("Add a height") { key_in(tab, "0.1") }
    })
  }
}

test "the tools keep the pins" {
  open = Plan { ..pinned_pen(), is_closed: false, pins: pins[..1] }
  tab = open_with(open)
  for (tool, x, y) in [
    ("Gate", 4000, 0), ("Tree", 4500, 2500), ("Pin", 1000, 3800), ("Height", 1000, 1000),
    ("Line", 3200, 3800), ("Line", 500, 2500), ("Line", 0, 0),
  ] {
    tab.click(tool)
    point_at_yard(tab, open, x, y)
    tab.pointer_down()
    keeps_pins(tab, () => {
      tab.pointer_up()
      if tool == "Height" { key_in(tab, "0.1") }
    })
  }
}

test "a pin that's typed, nudged, dragged or unpinned leaves the other where it was" {
  tab = open_with(pinned_pen())
  pick(tab, "Pinned post D2")
  enter(tab, "Distance from D", "2")
  expect saved_plan(tab).pins == [pins[0], point(0, 1800)]
  pick(tab, "Pinned post D2")
  tab.press("up")
  expect saved_plan(tab).pins == [pins[0], point(0, 1700)]
  point_at_yard(tab, pinned_pen(), 0, 1700)
  tab.pointer_down()
  point_at_yard(tab, pinned_pen(), 200, 1000)
  tab.pointer_up()
  expect saved_plan(tab).pins == [pins[0], point(0, 1000)]
  tab.click("Unpin")
  expect saved_plan(tab).pins == [pins[0]]
}

test "a drag in one tab can't erase a pin that another tab adds meanwhile" {
  (first, second) = (open_with(pinned_pen()), open_tab("/"))
  point_at_yard(first, pinned_pen(), 2000, 2000)
  first.pointer_down()
  point_at_yard(first, pinned_pen(), 2400, 2400)
  expect first.texts(css(".inspector h2")) == ["Tree 1"]
  pick(second, "Post A2")
  second.click("Pin it here")
  point_at_yard(first, pinned_pen(), 2600, 2600)
  first.pointer_up()
  expect saved_plan(first) == Plan { ..pinned_pen(), pins: pins + [point(3800, 0)] }
}

test "an arrow key across its run doesn't move a pin" {
  draft = Plan { ..pen(), pins: [point(1830, 0)] }
  tab = open_with(draft)
  pick(tab, "Pinned post A1")
  tab.press("up")
  expect saved_plan(tab).pins == draft.pins
}
