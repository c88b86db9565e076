// What happens to the keys that are pressed once the page has put someone in a field.
import json
import test_tabs { BrowserTab, css }
import ./pages {
  click_yard, findings, in_yard, key_in, open_wide, open_with, pick, saved_plan, tap_yard,
}
import ./rules/plan { Gate, Plan }
import ./rules/sample_plans { new_yard_in_feet, point, spot, straight_fence, tree }
import ./rules/units { foot }
import ./state/focus

with test_tabs

fn yard_in_feet() -> Plan {
  corners = [(0, 0, 0), (30 * foot, 0, 0), (30 * foot, 20 * foot, 0), (0, 20 * foot, 0)]
  Plan { ..new_yard_in_feet(corners), is_closed: true }
}

test "a 2 ft hump that's keyed in is 2 ft high" {
  tab = open_wide(yard_in_feet())
  tab.click("Height")
  click_yard(tab, yard_in_feet(), 13 * foot, 0)
  key_in(tab, "2")
  expect saved_plan(tab).spots.map(it => it.height) == [2 * foot]
  expect findings(tab)[0] == "Your dog could slip under in 5 places"
  expect findings(tab).any(it => it.starts_with(`11⅝" gap`))
}

test "the next run gets the length that's keyed in" {
  tab = open_wide(yard_in_feet())
  pick(tab, "Run A–B")
  tab.click("Next run")
  key_in(tab, "24")
  expect saved_plan(tab).line(1).length() == 24 * foot
}

test "a corner gets the height that's keyed in, or with Enter alone, keeps its own" {
  (keys, height) = each(("0.3", 300), ("", 0))
  tab = open_wide(straight_fence())
  if each(true, false) {
    pick(tab, "Corner A")
    tab.click("Next corner")
  } else {
    tab.press_in(in_yard("Corner B"), "enter")
  }

  key_in(tab, keys)
  expect saved_plan(tab).corners.map(it => it.height) == [0, height]
  expect not tab.has_text(css("body"), "isn't a length")
}

fn furnished() -> Plan {
  Plan {
    ..yard_in_feet(),
    gates: [Gate { run: 1, mark: 8 * foot, width: 3 * foot }],
    pins: [point(9 * foot, 0)],
    trees: [tree(10 * foot, 10 * foot, 2 * foot)],
    spots: [spot(20 * foot, 10 * foot, foot)],
  }
}

const field = "#{focus.first_field}"

// Wherever `arrive` leaves the focus, Enter alone changes nothing, and keys give just what they
// say.
fn starts_afresh(tab: BrowserTab, keys: Str, arrive: fn()) -> Bool {
  tab.store(:local, "plan", json.encode(furnished()))
  tab.click("Select")
  arrive()
  (text, before) = (tab.value(css(field)), saved_plan(tab))
  tab.press("enter")
  expect tab.value(css(field)) == text and saved_plan(tab) == before
  tab.click("Select")
  arrive()
  key_in(tab, keys)
  tab.value(css(field)) == "{keys}'" and saved_plan(tab) != before
}

test "Enter on any piece that has a field lets keys replace its value" {
  set_time_limit(120s)
  tab = open_wide(furnished())
  var joined = List<Text>()
  for (drawing, name) in [
    ("yard", "Corner B"), ("yard", "Run A–B"), ("yard", "Gate B2–B3"), ("yard", "Pinned post A2"),
    ("yard", "Tree 1"), ("yard", "Height 1"), ("side", "Corner C"), ("side", "Pinned post A2"),
  ] {
    piece = css("#{drawing} [aria-label='{name}']")
    keys = if name == "Run A–B" { "24" } else { "4" }
    if not starts_afresh(tab, keys, () => tab.press_in(piece, "enter")) { joined.push(name) }
  }

  expect joined == []
}

test "each button that leads to a field lets keys replace its value" {
  (piece, button) = each(
    ("Corner A", "Next corner"),
    ("Run A–B", "Next run"),
    ("Gate B2–B3", "Add a height where it opens to"),
  )

  tab = open_wide(furnished())
  expect starts_afresh(tab, "24", () => {
    pick(tab, piece)
    tab.click(button)
  })
}

test "a click or a tap with Height, wherever it lands, lets keys replace the field's value" {
  set_time_limit(120s)
  has_touch = each(false, true)
  tab = open_with(furnished(), has_touch)

  // These are a corner, a height, the line and the lawn.
  for (x, y) in [(0, 0), (20, 10), (20, 0), (5, 15)] {
    expect starts_afresh(tab, "4", () => {
      tab.click("Height")
      if has_touch {
        tap_yard(tab, furnished(), x * foot, y * foot)
      } else {
        click_yard(tab, furnished(), x * foot, y * foot)
      }
    })
  }
}

test "a second try replaces the value that the page has put back, or written out" {
  first_try = each("abc", "900", "3")
  tab = open_wide(furnished())
  expect starts_afresh(tab, "4", () => {
    tab.press_in(in_yard("Corner B"), "enter")
    key_in(tab, first_try)
  })
}

test "a click in a field still changes just part of it" {
  tab = open_wide(furnished())
  if each(true, false) { pick(tab, "Run A–B") } else { tab.press_in(in_yard("Run A–B"), "enter") }
  tab.click("Run length")
  key_in(tab, "6")
  expect tab.value("Run length") == `30' 6"`
}
