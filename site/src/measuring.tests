// A height counts as measured only if it was typed.
import test_tabs { BrowserTab, css }
import ./pages { click_yard, enter, findings, key_in, open_wide, pick, saved_plan }
import ./rules/plan { Plan }
import ./rules/sample_plans { spot, straight_fence }

with test_tabs

fn doubted() -> Plan { Plan { ..straight_fence(), spots: [spot(4000, 400, -600)] } }

fn begin_height(draft: Plan, x: Int, y: Int) -> BrowserTab {
  tab = open_wide(draft)
  tab.click("Height")
  click_yard(tab, draft, x, y)
  tab
}

test "a doubt stays if the height that's begun for it gets no value" {
  way_out = each("escape", "elsewhere", "reload", "abc")
  tab = begin_height(doubted(), 4000, 0)
  match way_out {
    "escape" => tab.press("escape")
    "elsewhere" => {
      tab.click("Select")
      click_yard(tab, doubted(), 8000, 1000)
    }
    "reload" => tab.reload()
    else => key_in(tab, way_out)
  }

  expect findings(tab)[0] == "Measure more to be sure" and saved_plan(tab) == doubted()
}

test "a height that's keyed in settles a doubt, though it equals the estimate" {
  tab = begin_height(doubted(), 4000, 0)
  key_in(tab, "0")
  expect tab.texts(css(".checkup h2.success")) == ["Your dog can't slip under"]
  expect saved_plan(tab).spots == doubted().spots + [spot(4000, 0, 0)]
}

test "one Undo removes a new height and its value together" {
  tab = begin_height(doubted(), 4000, 0)
  key_in(tab, "-0.6")
  expect findings(tab)[0] == "Your dog could slip under in 6 places"
  expect findings(tab)[1..].map(it => it.cut(' ').0.to_int() else 0).max() == 265
  tab.click("Undo")
  expect findings(tab)[0] == "Measure more to be sure" and saved_plan(tab) == doubted()
  expect tab.is_disabled("Undo")
}

test "a height that's abandoned leaves no dip when the corners are corrected" {
  tab = begin_height(straight_fence(), 5000, 0)
  tab.press("escape")
  for corner in ["Corner A", "Corner B"] {
    pick(tab, corner)
    enter(tab, "Ground height", "0.3")
  }

  expect findings(tab) == ["Your dog can't slip under"]
}
