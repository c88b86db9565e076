import test_tabs { BrowserTab, css }
import ../pages {
  are_apart, in_yard, open_wide, open_with, pick, point_at_yard, saved_plan, tap_yard,
}
import ../rules/fence { Fence }
import ../rules/geometry { nearest_multiple }
import ../rules/moving
import ../rules/pieces { Piece }
import ../rules/plan { Gate, Plan }
import ../rules/sample_plans { gated_pen, hill_yard, pen, point, slope, spot, tree }

with test_tabs

const gated = gated_pen(1100)

fn run_lengths(tab: BrowserTab) -> List<Text> { tab.texts(css("#yard .run text")) }

fn pull(tab: BrowserTab, from: (Int, Int), to: (Int, Int)) {
  point_at_yard(tab, gated, from.0, from.1)
  tab.pointer_down()
  point_at_yard(tab, gated, (from.0 + to.0) / 2, (from.1 + to.1) / 2)
  point_at_yard(tab, gated, to.0, to.1)
}

test "a gate is dragged round a corner, as one step" {
  tab = open_with(gated)
  pull(tab, (1600, 0), (5800, 2000))
  tab.pointer_up()
  expect saved_plan(tab).gates == [Gate { run: 1, mark: 1400, width: 1100 }]
  tab.click("Undo")
  expect saved_plan(tab) == gated and tab.is_disabled("Undo")
}

test "dragging a post pins it, but clicking it doesn't" {
  tab = open_with(gated)
  tab.click(in_yard("Post B1"))
  expect tab.is_disabled("Undo") and tab.texts(css(".inspector h2")) == ["Post B1"]
  pull(tab, (5700, 1900), (5400, 2500))
  tab.pointer_up()
  expect saved_plan(tab).pins == [point(5700, 2500)]
  expect tab.texts(css(".inspector h2")) == ["Pinned post B2"]
}

test "a corner that would pull a pinned post aside stays put, and says why" {
  tab = open_with(Plan { ..gated, pins: [point(5700, 2500)] })
  pull(tab, (5700, 3800), (7000, 3800))
  expect tab.is_visible("That would take the fence away from a pinned post. Unpin it first.")
  tab.pointer_up()
  expect tab.is_disabled("Undo")
}

test "Escape or Undo abandons a drag, and the rest of it does nothing" {
  tab = open_with(gated)
  before = tab.attribute(in_yard("Corner C"), "transform")
  pull(tab, (5700, 3800), (7000, 3800))
  expect run_lengths(tab) == ["5.7 m", "4.016 m", "7 m", "3.8 m"]
  tab.press(each("escape", "ctrl+z"))
  point_at_yard(tab, gated, 7500, 3000)
  tab.pointer_up()
  expect tab.attribute(in_yard("Corner C"), "transform") == before and tab.is_disabled("Undo")
}

test "dragging the lawn pans the view, and Fit brings it back" {
  tab = open_with(gated)
  before = tab.attribute(in_yard("Corner A"), "transform")
  pull(tab, (3000, 2000), (4000, 2000))
  tab.pointer_up()
  expect tab.attribute(in_yard("Corner A"), "transform") != before and tab.is_disabled("Undo")
  tab.click("Fit the yard")
  expect tab.attribute(in_yard("Corner A"), "transform") == before
}

test "the arrow keys move a piece, even off the corner that it has snapped to" {
  tab = open_with(Plan { ..pen(), gates: [Gate { run: 0, mark: 0, width: 1100 }] })
  pick(tab, "Gate A–A1")
  tab.press("right")
  tab.press("right")
  expect saved_plan(tab).gates[0].mark == 400
  tab.press_in("Opening", "backspace")
  expect saved_plan(tab).gates.size == 1
  pick(tab, "Gate A1–A2")
  tab.press("delete")
  expect saved_plan(tab).gates.is_empty()
}

test "an arrow key moves a piece the way that it points, or changes nothing" {
  set_time_limit(120s)
  draft = Plan {
    ..pen(),
    gates: [Gate { run: 0, mark: 120, width: 1000 }, Gate { run: 1, mark: 1340, width: 915 }],
    pins: [point(2830, 0)],
    trees: [tree(2040, 2060, 300)],
    spots: [spot(3960, 1940, 170)],
  }

  (tab, before) = (open_with(draft), Fence.build(draft))
  var moves = List<Text>()
  for piece in [Piece.gate(0), :gate(1), :pin(0), :tree(0), :spot(0), :corner(3)] {
    var keys = List<Text>()
    for (key, x, y) in [("left", -1, 0), ("right", 1, 0), ("up", 0, -1), ("down", 0, 1)] {
      pick(tab, piece.name(before))
      tab.press(key)
      if saved_plan(tab) == draft { continue }
      from = moving.place_of(before, piece) else panic("it can be moved")
      to = moving.place_of(Fence.build(saved_plan(tab)), piece) else panic("it can be moved")
      keys.push(if to.minus(from).dot(point(x, y).place()) > 0.0 { key } else { "{key} (astray)" })
      tab.click("Undo")
    }

    moves.push(keys.join(" "))
  }

  expect moves[..3] == ["left right", "up down", "left right"]
  expect moves[3..].all(keys => keys == "left right up down")
}

test "a finger on another corner keeps the height that was being typed" {
  tab = open_with(gated, has_touch: true)
  tab.tap(in_yard("Corner A"))
  tab.type("Ground height", "0.3")
  tab.tap(in_yard("Corner B"))
  expect tab.texts(css("#yard .height-tag"))[..2] == ["0.3 m", "0 m"]
  expect tab.texts(css(".inspector h2")) == ["Corner B"]
}

test "what's being typed is kept wherever a finger lands in either drawing" {
  set_time_limit(120s)
  tab = open_with(gated, has_touch: true)
  var height = 0, losses = List<Text>()
  for tool in ["Select", "Height"] {
    tab.tap(tool)

    // These are the lawn, a run, a gate, a post and a corner.
    for (x, y) in [(4000, 2000), (2800, 3800), (1600, 0), (5700, 1900), (5700, 0)] {
      height += 10
      if not is_kept(tab, height, () => tap_yard(tab, gated, x, y)) {
        losses.push("{tool} at {x}, {y}")
      }
    }

    for target in [".turf + .run-heading text", "#side .gate", "#side [aria-label='Post B1']"] {
      height += 10
      if not is_kept(tab, height, () => tab.tap(css(target))) { losses.push("{tool} on {target}") }
    }
  }

  expect losses == []
}

fn is_kept(tab: BrowserTab, height: Int, touch: fn()) -> Bool {
  tap_yard(tab, gated, 0, 0)
  tab.type("Ground height", "{height} mm")
  touch()
  saved_plan(tab).corners[0].height == height
}

test "a second finger or a canceled touch puts a dragged corner back" {
  tab = open_with(gated, has_touch: true)
  corner = pages.yard_pixel(tab, gated, 5700, 3800)
  tab.finger_down(css("#yard"), corner.x, corner.y)
  tab.finger_move(css("#yard"), corner.x + 80.0, corner.y)
  expect run_lengths(tab)[2] != "5.7 m"
  if each(true, false) {
    tab.cancel_touch()
  } else {
    tab.finger_down(css("#yard"), 60.0, 200.0, finger: 2)
  }

  expect run_lengths(tab)[2] == "5.7 m" and tab.is_disabled("Undo")
}

// Returns the middle of each shape, from corner A, to the nearest 10 millimeters.
fn middles(tab: BrowserTab, selector: Str) -> List<(Int, Int)> {
  corners = tab.bounding_boxes(css("#yard .corner .timber"))
  scale = 5700.0 / (corners[1].x - corners[0].x)
  tab.bounding_boxes(css(selector)).map(box => {
    x = box.x + box.width / 2.0 - corners[0].x - corners[0].width / 2.0
    y = box.y + box.height / 2.0 - corners[0].y - corners[0].height / 2.0
    (nearest_multiple(x * scale, 10), nearest_multiple(y * scale, 10))
  })
}

// The two wide bays on the slope have gaps of 200, and the gate's is 130.
test "posts, gaps and a gate's swing are drawn where they are" {
  gate = Gate { run: 0, mark: 1000, width: 1000, swing: :left }
  tab = open_with(Plan { ..slope(), gates: [gate] })
  expect middles(tab, "#yard .post .timber") == [(3900, 0)]
  expect middles(tab, "#yard .gate .timber") == [(1000, 0), (2100, 0)]
  expect middles(tab, "#yard .leaf") == [(1050, -500)]
  expect middles(tab, "#yard .leak") == [(3000, 0), (4800, 0)]
}

test "neither the hint nor the caption covers a corner's height" {
  tab = open_wide(hill_yard())
  expect are_apart(tab, ".hint, #yard .caption, #yard .height-tag")
}
