import ./plan { Gate }
import ./sample_plans { line_through, pen, point, slope, spot }

test "ordinary plans pass, and so do empty ones" {
  check(pen())
  check(Plan.empty(each(Units.metric, Units.imperial)))
}

test "the line can't cross itself, double back, or end on its own first corner" {
  ending = each((2000, -1000, 0), (4000, 1000, 0), (0, 0, 0))
  draft = line_through([(0, 0, 0), (4000, 0, 0), (4000, 4000, 0), ending])
  expect check(draft) fails Refusal.crosses_itself
}

test "a pin has to be on the line, and a gate on a run" {
  expect check(Plan { ..slope(), pins: [point(1000, 3)] }) fails Refusal.moves_a_pin
  gate = Gate { run: 1, mark: 0, width: 1000 }
  expect check(Plan { ..slope(), gates: [gate] }) fails Refusal.clash(:off_the_run)
  expect check(Plan { ..pen(), gates: [gate, gate] }) fails Refusal.clash(:post_in_gateway)
}

test "one place can't have two heights" {
  expect check(Plan { ..slope(), spots: [spot(0, 0, 100)] }) fails Refusal.two_heights
}

test "a setting that's out of range is told its limits in the plan's units" {
  var draft = Plan.empty(:imperial), reason = ""
  draft.settings.panel_width = 0
  check(draft) catch refusal { reason = refusal.reason(:imperial) }
  expect reason == "Panel width has to be from 2' to 12'."
}

test "a pin can't be on two runs at once" {
  hairpin = line_through([(0, 0, 0), (30_000, 0, 0), (0, 200, 0)])
  check(Plan { ..hairpin, pins: [point(1000, 0)] })
  expect check(Plan { ..hairpin, pins: [point(29_800, 0)] }) fails Refusal.crosses_itself
}

test "a pin may be two ticks off the line, but not on a corner or another pin" {
  check(Plan { ..slope(), pins: [point(1000, 2)] })
  pins: List<Point> = [point(1000, 0), point(each(0, 1000, 5700), 0)]
  expect check(Plan { ..slope(), pins }) fails Refusal.clash(:posts_overlap)
}
