// What happens to the keys that are pressed once the page has put someone in a field.
import test_tabs { css }
import ./pages { click_yard, findings, in_yard, key_in, open_wide, pick, saved_plan }
import ./rules/plan { Corner, Plan }
import ./rules/sample_plans { point, straight_fence }
import ./rules/units { foot }

with test_tabs

fn yard_in_feet() -> Plan {
  corners = [(0, 0), (30, 0), (30, 20), (0, 20)].map(((x, y)) => Corner {
    point: point(x * foot, y * foot),
    height: 0,
  })

  Plan { ..Plan.empty(:imperial), corners, is_closed: true }
}

test "a 2 ft hump that's keyed in is 2 ft high" {
  tab = open_wide(yard_in_feet())
  tab.click("Height")
  click_yard(tab, yard_in_feet(), 13 * foot, 0)
  key_in(tab, "2")
  expect saved_plan(tab).spots.map(it => it.height) == [2 * foot]
  expect findings(tab)[0] == "Your dog could slip under in 5 places"
  expect findings(tab).any(it => it.starts_with(`11⅝" gap`))
}

test "the next run gets the length that's keyed in" {
  tab = open_wide(yard_in_feet())
  pick(tab, "Run A–B")
  tab.click("Next run")
  key_in(tab, "24")
  expect saved_plan(tab).line(1).length() == 24 * foot
}

test "a corner gets the height that's keyed in, or with Enter alone, keeps its own" {
  (keys, height) = each(("0.3", 300), ("", 0))
  tab = open_wide(straight_fence())
  if each(true, false) {
    pick(tab, "Corner A")
    tab.click("Next corner")
  } else {
    tab.press_in(in_yard("Corner B"), "enter")
  }

  key_in(tab, keys)
  expect saved_plan(tab).corners.map(it => it.height) == [0, height]
  expect not tab.has_text(css("body"), "isn't a length")
}
