import test_tabs { css }
import ../pages { open_with, saved_plan }
import ../rules/plan { Gate, Plan }
import ../rules/sample_plans { pen, slope }

with test_tabs

test "panels and posts are drawn at their real heights" {
  tab = open_with(slope())
  panels = tab.bounding_boxes(css("#side .panel rect"))
  posts = tab.bounding_boxes(css("#side .timber"))
  millimeters = 5700.0 / (posts[3].x - posts[0].x)
  expect tab.is_visible("True to scale")
  for i in 1..3 {
    expect ((panels[i].y - panels[i - 1].y) * millimeters).is_near(190.0, 1.0)
  }

  for i, length in [1838.0, 2123.0, 2123.0, 2123.0] {
    expect (posts[i].height * millimeters).is_near(length, 1.0)
  }
}

test "a gate is dragged along the unrolled fence to another run" {
  tab = open_with(Plan { ..pen(), gates: [Gate { run: 0, mark: 1000, width: 1000 }] })
  tab.drag(css("#side .gate"), css("#side [aria-label='Panel C1–C2']"))
  expect saved_plan(tab).gates == [Gate { run: 2, mark: 2300, width: 1000 }]
}

test "each run is headed by its own length" {
  expect open_with(pen()).texts(css(".run-heading"))
    == ["A–B · 5.7 m", "B–C · 3.8 m", "C–D · 5.7 m", "D–A · 3.8 m"]
}
