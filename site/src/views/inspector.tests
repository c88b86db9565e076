import test_tabs { css }
import ../pages { enter, findings, in_yard, open_with, pick, saved_plan }
import ../rules/plan { Gate, Plan }
import ../rules/sample_plans {
  new_yard, pen, point, slope, spot, straight_fence, tree, yard_with_own_sizes,
}

with test_tabs

test "heights are typed corner by corner, and a blank one is estimated" {
  tab = open_with(slope())
  tab.click(in_yard("Corner A"))
  expect tab.is_visible("This post is 1.838 m long, with 0.613 m buried.")
  tab.type("Ground height", "2")
  tab.click("Next corner")
  expect tab.is_focused("Ground height") and tab.value("Ground height") == "0 m"
  enter(tab, "Ground height", "")
  expect tab.texts(css("#yard .height-tag")) == ["2 m", "≈ 2 m"]
  expect findings(tab) == ["The yard is flat so far"]
}

test "a half-typed height goes to its own corner when another is clicked" {
  tab = open_with(slope())
  tab.click(in_yard("Corner A"))
  tab.type("Ground height", "0.3")
  tab.click(in_yard("Corner B"))
  expect tab.texts(css("#yard .height-tag")) == ["0.3 m", "0 m"]
}

test "a run length that was meant as millimeters is said to be too long in meters" {
  tab = open_with(slope())
  pick(tab, "Run A–B")
  enter(tab, "Run length", "6500")
  expect tab.is_visible("“6500” was read as meters, and is too long.")
  expect tab.value("Run length") == "5.7 m" and tab.is_disabled("Undo")
}

test "a pinned post holds still while its run grows, and won't be cut off" {
  tab = open_with(slope())
  pick(tab, "Post A2")
  tab.click("Pin it here")
  pick(tab, "Run A–B")
  enter(tab, "Run length", "6")
  expect tab.texts(css("#side .panel text")) == ["1.8 m", "1.8 m", "1 m", "1 m"]
  expect tab.is_visible("Bays 5.6 m + posts 0.4 m + gates 0 m = 6 m")
  enter(tab, "Run length", "3")
  expect tab.value("Run length") == "6 m" and saved_plan(tab).pins == [point(3800, 0)]
  pick(tab, "Pinned post A2")
  tab.click("Unpin")
  expect tab.texts(css("#side .panel text")) == ["1.4 m", "1.4 m", "1.4 m", "1.4 m"]
}

test "a gate is resized, moved and rehung, but not off its run" {
  tab = open_with(Plan { ..pen(), gates: [Gate { run: 1, mark: 1000, width: 1000 }] })
  pick(tab, "Gate B1–B2")
  enter(tab, "Opening", "1.5")
  enter(tab, "First post from B", "3")
  expect tab.is_visible("That wouldn't fit between the corners of its run.")
  enter(tab, "First post from B", "0")
  tab.click("Open other way")
  tab.click("Hinge on other post")
  expect saved_plan(tab).gates
    == [Gate { run: 1, mark: 0, width: 1500, hinge: :second_post, swing: :left }]
}

test "a tree and a height are changed and removed" {
  tab = open_with(Plan { ..slope(), trees: [tree(2850, 0, 300)], spots: [spot(1000, 0, 470)] })
  pick(tab, "Tree 1")
  enter(tab, "Roots reach", "1.2")
  expect findings(tab).has("Post A2 is in tree roots")
  tab.click("Remove")
  pick(tab, "Height 1")
  expect tab.is_visible("It's on the fence line, 1 m from A.")
  enter(tab, "Ground height", "0.17")

  // The panel hangs at 580, and the ground goes on falling to 140 at its far end.
  tab.click("440 mm gap under panel A–A1")
  expect tab.is_visible("It's a whole panel. The gap beneath it reaches 440 mm, at 1.85 m from A.")
}

test "a corner's dip goes when it's removed, and one Undo brings back its gaps" {
  tab = open_with(new_yard([(0, 0, 0), (4000, 0, -600), (10_000, 0, 0)]))
  before = findings(tab)
  expect before[1..].map(it => it.cut_text(" mm gap").0)
    == ["215", "215", "215", "170", "170", "170", "170"]
  pick(tab, "Corner B")
  tab.click("Remove")
  expect findings(tab) == ["Your dog can't slip under"] and saved_plan(tab) == straight_fence()
  tab.click("Undo")
  expect findings(tab) == before
}

test "a gate stays on the far corner's post when it or the posts are widened" {
  tab = open_with(Plan { ..slope(), gates: [Gate { run: 0, mark: 4600, width: 1000 }] })
  pick(tab, "Gate A3–B")
  enter(tab, "Opening", "1.2")
  enter(tab, "Post width", "150")
  expect saved_plan(tab).gates == [Gate { run: 0, mark: 4350, width: 1200 }]
}

test "of two heights at one mark, only the one that counts is said to be on the line" {
  tab = open_with(Plan { ..slope(), spots: [spot(1000, 300, 470), spot(1000, 0, 170)] })
  pick(tab, "Height 1")
  expect tab.texts(css(".inspector p"))[0].starts_with("It's off the fence line")
  pick(tab, "Height 2")
  expect tab.is_visible("It's on the fence line, 1 m from A.")
}

test "a narrow bay says how much to trim" {
  tab = open_with(Plan { ..slope(), pins: [point(1600, 0)] })
  tab.click("180 mm gap under panel A–A1")
  expect tab.is_visible(
    "Trim 300 mm off, to leave 1.5 m. The gap beneath it reaches 180 mm, at 1.55 m from A."
  )
}

test "Undo lets go of a piece that it takes away" {
  tab = open_with(slope())
  pick(tab, "Post A1")
  tab.click("Pin it here")
  tab.click("Undo")
  expect saved_plan(tab) == slope() and tab.count(css(".inspector")) == 0
}

test "Enter on a pinned post goes to its distance" {
  tab = open_with(Plan { ..slope(), pins: [point(1600, 0)] })
  tab.press_in(in_yard("Pinned post A1"), "enter")
  expect tab.is_focused("Distance from A")
}

test "Enter on any piece in the yard goes to its first control" {
  gates: List<Gate> = [Gate { run: 0, mark: 0, width: 1000 }]
  tab = open_with(Plan {
    ..slope(),
    gates,
    pins: [point(2800, 0)],
    trees: [tree(0, 2000, 300)],
    spots: [spot(3000, 2000, 0)],
  })

  for name in [
    "Corner A", "Run A–B", "Gate A–A1", "Tree 1", "Height 1", "Post A3", "Pinned post A2",
  ] {
    tab.press_in(in_yard(name), "enter")
    expect tab.texts(css(".inspector h2")) == [name] and tab.count(css(".inspector :focus")) == 1
  }

  expect tab.is_disabled("Undo")
}

fn skewed() -> Plan {
  corners = [(0, 0, 0), (10_000, 500, 0), (9000, 7000, 0), (1000, 6000, 0)]
  Plan { ..yard_with_own_sizes(corners), is_closed: true }
}

test "typing the last side of a skewed yard says that the first has changed" {
  tab = open_with(skewed())
  pick(tab, "Run A–B")
  for length in ["12", "8", "9", "7.5"] {
    enter(tab, "Run length", length)
    tab.click("Next run")
  }

  expect tab.value("Run length") == "12.175 m"
  expect tab.is_visible("That also changed run A–B, from 12 m to 12.175 m.")
}

test "a typed length is exact, and just the other runs that it changes are named" {
  set_time_limit(120s)
  tab = open_with(each(pen(), skewed(), Plan { ..skewed(), is_closed: false }))
  for run in 0..saved_plan(tab).run_count() {
    before = saved_plan(tab)
    tab.reload()
    pick(tab, "Run {before.run_name(run)}")
    enter(tab, "Run length", "{7123 + 500 * run} mm")
    after = saved_plan(tab)
    expect after.line(run).length() == 7123 + 500 * run
    for other in 0..before.run_count() {
      has_changed = other != run and after.line(other).length() != before.line(other).length()
      expect tab.has_text(css("body"), "also changed run {before.run_name(other)}") == has_changed
    }
  }
}
