import ./plan { Gate }
import ./sample_plans { pen, point, slope, spot, tree, yard_with_own_sizes }

test "ordinary plans pass, and so do empty ones" {
  check(pen())
  check(Plan.empty(each(Units.metric, Units.imperial)))
}

test "the line can't cross itself, double back, or end on its own first corner" {
  ending = each((2000, -1000, 0), (4000, 1000, 0), (0, 0, 0))
  draft = yard_with_own_sizes([(0, 0, 0), (4000, 0, 0), (4000, 4000, 0), ending])
  expect check(draft) fails Refusal.crosses_itself
}

test "a pin has to be on the line, and a gate on a run" {
  expect check(Plan { ..slope(), pins: [point(1000, 3)] }) fails Refusal.moves_a_pin
  gate = Gate { run: 1, mark: 0, width: 1000 }
  expect check(Plan { ..slope(), gates: [gate] }) fails Refusal.clash(:off_the_run)
  expect check(Plan { ..pen(), gates: [gate, gate] }) fails Refusal.clash(:post_in_gateway)
}

test "one place can't have two heights" {
  expect check(Plan { ..slope(), spots: [spot(0, 0, 100)] }) fails Refusal.two_heights
}

test "a setting that's out of range is told its limits in the plan's units" {
  var draft = Plan.empty(:imperial), reason = ""
  draft.settings.panel_width = 0
  check(draft) catch refusal { reason = refusal.reason(:imperial) }
  expect reason == "Panel width has to be from 2' to 12'."
}

test "a pin can't be on two runs at once" {
  hairpin = yard_with_own_sizes([(0, 0, 0), (30_000, 0, 0), (0, 200, 0)])
  check(Plan { ..hairpin, pins: [point(1000, 0)] })
  expect check(Plan { ..hairpin, pins: [point(29_800, 0)] }) fails Refusal.crosses_itself
}

test "a pin may be two ticks off the line, but not on a corner or another pin" {
  check(Plan { ..slope(), pins: [point(1000, 2)] })
  pins: List<Point> = [point(1000, 0), point(each(0, 1000, 5700), 0)]
  expect check(Plan { ..slope(), pins }) fails Refusal.clash(:posts_overlap)
}

test "a corner has to be more than a post's width from any other run" {
  check(yard_with_own_sizes([(0, 0, 0), (4000, 0, 0), (4000, 4000, 0), (2000, 101, 0)]))
  touching = yard_with_own_sizes([(0, 0, 0), (4000, 0, 0), (4000, 4000, 0), (2000, 100, 0)])
  expect check(touching) fails Refusal.crosses_itself
}

test "each setting can be at either of its limits, and no further" (
  system: Units,
  dimension: Dimension,
) {
  var draft = Plan.empty(system)
  draft.settings.post_width = Dimension.post_width.limits(system).0
  draft.settings.hole_width = Dimension.hole_width.limits(system).1
  (least, most) = dimension.limits(system)
  for (allowed, refused) in [(least, least - 1), (most, most + 1)] {
    draft.settings.at(dimension) = allowed
    check(draft)
    draft.settings.at(dimension) = refused
    expect check(draft) fails Refusal.out_of_range(_, _, _, _)
  }
}

test "a hole needs room for concrete around its post" {
  var draft = slope()
  draft.settings.hole_width = 150
  check(draft)
  draft.settings.hole_width = 149
  expect check(draft) fails Refusal.hole_too_narrow
}

test "a plan holds a kilometer of fence and a hundred of each thing" {
  longest = yard_with_own_sizes([(-500_000, 0, 0), (500_000, 0, 0)])
  trees = List.filled_by(101, i => tree(1000 * i, 5000, 500))
  spots = List.filled_by(101, i => spot(1000 * i, 5000, 0))
  gates = List.filled_by(101, i => Gate { run: 0, mark: 2000 * i, width: 1000 })
  check(Plan { ..longest, trees: trees[..100], spots: spots[..100], gates: gates[..100] })
  for draft in [
    Plan { ..longest, trees },
    Plan { ..longest, spots },
    Plan { ..longest, gates },
    yard_with_own_sizes(List.filled_by(101, i => (1000 * i, 0, 0))),
    yard_with_own_sizes([(-500_000, 0, 0), (500_000, 0, 0), (500_000, 1000, 0)]),
    yard_with_own_sizes([(0, 0, 0), (0, 500_001, 0)]),
  ] {
    expect check(draft) fails Refusal.too_large
  }
}
