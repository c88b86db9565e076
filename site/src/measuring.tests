// A height counts as measured only if it was typed, and measuring on the line never changes a
// height that's off it.
import test_tabs { BrowserTab, css }
import ./pages {
  click_yard, enter, findings, in_yard, key_in, open_wide, open_with, pick, saved_plan, tap_yard,
}
import ./rules/plan { Plan }
import ./rules/sample_plans { gated_pen, new_yard, spot, straight_fence }
import ./state/tools { Tool }

with test_tabs

fn doubted() -> Plan { Plan { ..straight_fence(), spots: [spot(4000, 400, -600)] } }

fn begin_height(draft: Plan, x: Int, y: Int) -> BrowserTab {
  tab = open_wide(draft)
  tab.click("Height")
  click_yard(tab, draft, x, y)
  tab
}

test "a doubt stays if the height that's begun for it gets no value" {
  way_out = each("escape", "elsewhere", "reload", "abc")
  tab = begin_height(doubted(), 4000, 0)
  match way_out {
    "escape" => tab.press("escape")
    "elsewhere" => {
      tab.click("Select")
      click_yard(tab, doubted(), 8000, 1000)
    }
    "reload" => tab.reload()
    else => key_in(tab, way_out)
  }

  expect findings(tab)[0] == "Measure more to be sure" and saved_plan(tab) == doubted()
}

test "a height that's keyed in settles a doubt, though it equals the estimate" {
  tab = begin_height(doubted(), 4000, 0)
  key_in(tab, "0")
  expect tab.texts(css(".checkup h2.success")) == ["Your dog can't slip under"]
  expect saved_plan(tab).spots == doubted().spots + [spot(4000, 0, 0)]
}

test "one Undo removes a new height and its value together" {
  tab = begin_height(doubted(), 4000, 0)
  key_in(tab, "-0.6")
  expect findings(tab)[0] == "Your dog could slip under in 6 places"
  expect findings(tab)[1..].map(it => it.cut(' ').0.to_int() else 0).max() == 265
  tab.click("Undo")
  expect findings(tab)[0] == "Measure more to be sure" and saved_plan(tab) == doubted()
  expect tab.is_disabled("Undo")
}

test "a height that's abandoned leaves no dip when the corners are corrected" {
  tab = begin_height(straight_fence(), 5000, 0)
  tab.press("escape")
  for corner in ["Corner A", "Corner B"] {
    pick(tab, corner)
    enter(tab, "Ground height", "0.3")
  }

  expect findings(tab) == ["Your dog can't slip under"]
}

const gated = gated_pen(1000)

fn heights(draft: Plan) -> List<Int> { draft.heights().map(it => it.height) }

test "no tool adds a height that wasn't typed, wherever it's used" {
  set_time_limit(120s)
  tab = open_wide(gated)
  var guesses = List<Text>()
  for tool in Tool.all {
    // These are the lawn, a run, a gate, a post and a corner.
    for (x, y) in [(4000, 2000), (2800, 3800), (1500, 0), (5700, 1900), (5700, 0)] {
      tab.click(tool.label)
      click_yard(tab, gated, x, y)
      if heights(saved_plan(tab)) != heights(gated) { guesses.push("{tool.label} at {x}, {y}") }

      if tab.is_enabled("Undo") { tab.click("Undo") }
    }
  }

  expect guesses == []
}

type WayIn = click_on_line | click_on_lawn | tap | enter_on_run | crosshair | from_gate
type WayOut = escape | typed_escape | enter_alone | tab | blank | out_of_range | deselect | tool

fn begin(tab: BrowserTab, way_in: WayIn) {
  tab.click(if way_in == :from_gate { "Select" } else { "Height" })
  match way_in {
    :click_on_line => click_yard(tab, gated, 3000, 0)
    :click_on_lawn => click_yard(tab, gated, 4000, 2000)
    :tap => tap_yard(tab, gated, 3000, 3800)
    :enter_on_run => tab.press_in(in_yard("Run B–C"), "enter")
    :crosshair => tab.press_in(css("#yard"), "enter")
    :from_gate => {
      pick(tab, "Gate A1–A2")
      tab.click("Add a height where it opens to")
    }
  }
}

fn leave(tab: BrowserTab, way_out: WayOut) {
  match way_out {
    :escape => tab.press("escape")
    :typed_escape => for key in ["1", "escape"] { tab.press(key) }
    :enter_alone => key_in(tab, "")
    :tab => tab.press("tab")
    :blank => for key in ["space", "enter"] { tab.press(key) }
    :out_of_range => key_in(tab, "900")
    :deselect => tab.click("Deselect")
    :tool => tab.click("Tree")
  }
}

test "however a height is begun, it starts empty, and joins the plan only with its value" {
  set_time_limit(120s)
  way_in = WayIn.all[each(0..WayIn.all.size)]
  tab = open_with(gated, has_touch: way_in == :tap)
  for way_out in WayOut.all {
    begin(tab, way_in)
    expect tab.is_focused("Ground height") and tab.value("Ground height") == ""
    leave(tab, way_out)
    expect saved_plan(tab) == gated and tab.is_disabled("Undo")
  }

  begin(tab, way_in)
  key_in(tab, "0.123")
  expect heights(saved_plan(tab)) == heights(gated) + [123]
  tab.click("Undo")
  expect saved_plan(tab) == gated and tab.is_disabled("Undo")
}

// Without zooming, its height is within a click's reach of the line.
fn wide_yard() -> Plan {
  corners = [(0, 0, 700), (20_000, 0, 0), (20_000, 15_000, 0), (0, 15_000, 700)]
  Plan { ..new_yard(corners), is_closed: true, spots: [spot(4000, 400, 0)] }
}

test "measuring where a doubt says to keeps the height that raised it" {
  tab = begin_height(wide_yard(), 4000, 0)
  key_in(tab, "0.47")
  expect saved_plan(tab).spots == [spot(4000, 400, 0), spot(4000, 0, 470)]
  expect findings(tab)[0] == "Your dog could slip under in 2 places"
  expect findings(tab)[1..].map(it => it.cut_text(" gap").0) == ["129 mm", "129 mm"]
}

test "on a phone, a tap where a doubt says to measure keeps the height that raised it" {
  tab = open_with(wide_yard(), has_touch: true)
  tab.resize(390, 800)
  tab.tap("Height")
  tap_yard(tab, wide_yard(), 4000, 0)
  key_in(tab, "0.47")
  expect saved_plan(tab).spots == [spot(4000, 400, 0), spot(4000, 0, 470)]
}

test "Select still picks a height beside the line, and so does Enter on it with Height" {
  tab = open_wide(wide_yard())
  if each(true, false) {
    tab.click(in_yard("Height 1"))
  } else {
    tab.click("Height")
    tab.press_in(in_yard("Height 1"), "enter")
  }

  expect tab.texts(css(".inspector h2")) == ["Height 1"]
}

test "a height that ties with a nearer one is on the line, but isn't picked there" {
  draft = Plan { ..straight_fence(), spots: [spot(4000, 200, -50), spot(4000, 0, -50)] }
  tab = open_wide(draft)
  pick(tab, "Height 1")
  expect tab.is_visible("It's on the fence line, 4 m from A.") and tab.count(css(".caveat")) == 0
  tab.click("Height")
  click_yard(tab, draft, 4000, 0)
  expect tab.texts(css(".inspector h2")) == ["Height 2"]

  // With another value, it's no longer part of the ground.
  pick(tab, "Height 1")
  enter(tab, "Ground height", "-0.6")
  expect tab.texts(css(".inspector p"))[0].starts_with("It's off the fence line")
  expect tab.texts(css(".checkup h2.success")) == ["Your dog can't slip under"]
  expect tab.texts(css(".caveat")) == ["Off the line, so not checked for gaps: Height 1."]
}

test "a height too many is refused when its value is entered, and not at the click" {
  full = Plan { ..straight_fence(), spots: List.filled_by(100, i => spot(100 * i, 3000, 0)) }
  refusal = "That's more than this planner can hold."
  tab = begin_height(full, 5000, 0)
  expect tab.texts(css(".inspector h2")) == ["New height"] and not tab.is_visible(refusal)
  key_in(tab, "0")
  expect tab.is_visible(refusal) and saved_plan(tab) == full and tab.is_disabled("Undo")
}
