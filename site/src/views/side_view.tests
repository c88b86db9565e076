import test_tabs { BrowserTab, css }
import ../pages { are_apart, open_wide, open_with, saved_plan }
import ../rules/plan { Gate, Plan }
import ../rules/sample_plans { gated_pen, hill_yard, level_yard, pen, slope }

with test_tabs

test "panels and posts are drawn at their real heights" {
  tab = open_with(slope())
  panels = tab.bounding_boxes(css("#side .panel rect"))
  posts = tab.bounding_boxes(css("#side .timber"))
  millimeters = 5700.0 / (posts[3].x - posts[0].x)
  expect tab.is_visible("True to scale")
  for i in 1..3 {
    expect ((panels[i].y - panels[i - 1].y) * millimeters).is_near(190.0, 1.0)
  }

  for i, length in [1838.0, 2123.0, 2123.0, 2123.0] {
    expect (posts[i].height * millimeters).is_near(length, 1.0)
  }
}

test "a gate is dragged along the unrolled fence to another run" {
  tab = open_with(gated_pen(1000))
  tab.drag(css("#side .gate"), css("#side [aria-label='Panel C1–C2']"))
  expect saved_plan(tab).gates == [Gate { run: 2, mark: 2300, width: 1000 }]
}

test "each run is headed by its own length" {
  expect open_with(pen()).texts(css(".run-heading"))
    == ["A–B · 5.7 m", "B–C · 3.8 m", "C–D · 5.7 m", "D–A · 3.8 m"]
}

test "a sill fills its gateway, and is just the clearance below the gate" {
  var draft = Plan { ..slope(), gates: [Gate { run: 0, mark: 1900, width: 1800 }] }
  draft.settings.uses_sills = true
  tab = open_with(draft)
  gate = css("#side .gate rect")
  millimeters = 1200.0 / measure(tab, gate, "height")
  for (selector, drop) in [(".sill:has(+ .sill)", 1230.0), (".sill + .sill", 1380.0)] {
    timber = css(selector)
    for name in ["x", "width"] {
      expect measure(tab, timber, name) == measure(tab, gate, name)
    }

    expect ((measure(tab, timber, "y") - measure(tab, gate, "y")) * millimeters).is_near(drop, 1.0)
    expect (measure(tab, timber, "height") * millimeters).is_near(150.0, 1.0)
  }
}

fn measure(tab: BrowserTab, target: Str, attribute: Str) -> F64 {
  tab.attribute(target, attribute)?.to_float() else panic("not a number")
}

test "the whole of a 70 m fence is in view, or else there's a sign that it scrolls" {
  tab = open_wide(hill_yard())
  sign = "Scroll sideways to see all 70 m →"
  expect not tab.overflows_horizontally(css(".side-view .scroller")) and not tab.is_visible(sign)
  tab.resize(600, 900)
  expect tab.overflows_horizontally(css(".side-view .scroller")) and tab.is_visible(sign)
}

test "flags and posts' names don't cover each other in narrow bays" {
  tab = open_wide(hill_yard())
  expect tab.count(css("#side .flag")) == 17 and are_apart(tab, "#side :is(.flag, .post text)")
  tab.click("Close gaps with narrower bays")
  expect tab.texts(css("#side .corner text")) == ["A", "B", "C", "D", "A"]
  expect are_apart(tab, "#side :is(.flag, .post text)")
}

test "the caption is clear of the posts" {
  tab = open_wide(level_yard())
  expect tab.texts(css(".captions")) == ["Heights stretched × 2.5"]
  expect are_apart(tab, ".captions, #side")
}
