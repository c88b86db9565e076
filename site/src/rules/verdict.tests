import random
import ./plan { Corner, Plan, Spot }
import ./sample_plans { point, spot }
import ./units { Units }

// A square of 30 hands, open or closed, with a few heights about its first two runs. They're on a
// grid, or a tick off it, so that many are right at a limit. Boards close most of the gaps.
fn surveyed_square(seed: u64) -> Plan {
  var rng = random.new(seed)
  var draft = Plan { ..Plan.empty(Units.all[rng.below(2)]), is_closed: rng.below(2) == 0 }
  draft.settings.uses_boards = true
  (hand, safe) = (draft.units.hand, draft.settings.safe_gap)
  for (x, y) in [(0, 0), (30, 0), (30, 30), (0, 30)] {
    height: Int? = if rng.below(12) == 0 { none } else { 0 }
    draft.corners.push(Corner { point: point(x * hand, y * hand), height })
  }

  for _ in 0..rng.below(8) {
    x = (15 + rng.below(30)) * hand + rng.below(4) / 3
    y = (rng.below(30) - 15) * hand + rng.below(4) / 3
    if draft.heights().any(it => it.point == point(x, y)) { continue }
    draft.spots.push(spot(x, y, [safe, 0, -safe, -safe - 1, -3 * safe][rng.below(5)]))
  }

  draft
}

// Returns how far along one of the square's runs a height is, and how far from its line.
fn beside(draft: Plan, run: Int, typed: Spot) -> (Int, Int) {
  (x, y, side) = (typed.point.x, typed.point.y, 30 * draft.units.hand)
  (along, aside) = [(x, y), (y, x - side), (side - x, y - side), (side - y, x)][run]
  (along, aside.abs())
}

// The rule for doubts, in whole numbers. Each is a height, a run and a mark.
fn doubts_by_hand(built: Fence) -> List<(Int, Int, Int)> {
  draft = built.plan
  side = 30 * draft.units.hand
  (near, far) = if draft.units == :metric { (300, 1000) } else { (72, 288) }
  var counted = List<Int>(), measured = List<(Int, Int)>()
  for run in 0..built.runs.size {
    if draft.corners[run].height is not none { measured.push((run, 0)) }
    if draft.corners[(run + 1) % 4].height is not none { measured.push((run, side)) }
    for i, typed in draft.spots {
      (mark, aside) = beside(draft, run, typed)
      if mark <= 0 or mark >= side or aside > near { continue }
      if built.runs[run].ground.height_at(mark) != typed.height { continue }
      counted.push(i)
      measured.push((run, mark))
    }
  }

  var found = List<(Int, Int, Int)>()
  for i, typed in draft.spots {
    for run in 0..built.runs.size {
      (mark, aside) = beside(draft, run, typed)
      if counted.has(i) or mark < 0 or mark > side or aside > far { continue }
      if measured.any(it => it.0 == run and (it.1 - mark).abs() <= near) { continue }
      drop = built.runs[run].ground.height_at(mark) - typed.height
      if drop > draft.settings.safe_gap { found.push((i, run, mark)) }
    }
  }

  found
}

test "the dog is called safe just when there's no gap, doubt or unmeasured corner" (seed: u64) {
  built = Fence.build(surveyed_square(seed))
  is_sound = not problems.find(built).any(it => it is :gap(_))
    and doubts_by_hand(built).is_empty()
    and built.plan.corners.all(corner => corner.height is not none)
  expect (Verdict.on(built) == :safe) == is_sound
}

test "each doubt is listed once, with its height, its run and its mark" (seed: u64) {
  built = Fence.build(surveyed_square(seed))
  listed = problems.find(built).filter(it => it is :doubt(_))
  expect listed == doubts_by_hand(built)
    .map(((i, run, mark)) => problems.Problem.doubt(Doubt { spot: i, run, mark }))
}
