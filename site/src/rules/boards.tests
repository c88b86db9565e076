import ./fixes { would_boards_help }
import ./plan { Gate }
import ./random_yards { random_yard }
import ./sample_plans { found_in, slope, yard_with_own_sizes }

fn boards_in(draft: Plan) -> List<Int> {
  built = Fence.build(draft)
  List.filled_by(built.spans.size, index => boards_under(built, index))
}

test "boards close the gaps under panels, but not under a gate" {
  var draft = Plan { ..slope(), gates: [Gate { run: 0, mark: 1900, width: 1800 }] }
  draft.settings.uses_boards = true
  expect found_in(draft) == [:gap(1)]
  expect boards_in(draft) == [2, 0, 2]
}

// Four boards reach the ground on the first bank. The second needs five, and the upper post is only
// 600 deep.
test "boards have to fit on the shallower of their posts, whichever that is" {
  is_uphill = each(true, false)
  for (drop, boards) in [(600, 4), (610, 0)] {
    (from, to) = if is_uphill { (0, drop) } else { (drop, 0) }
    var draft = yard_with_own_sizes([(0, 0, from), (1900, 0, to)])
    expect would_boards_help(Fence.build(draft)) == (boards > 0)
    draft.settings.uses_boards = true
    expect boards_in(draft) == [boards] and found_in(draft).has(:gap(0)) == (boards == 0)
  }
}

test "boards are offered just when turning them on closes a gap" (seed: u64) {
  var draft = random_yard(seed).draft
  (is_offered, before) = (would_boards_help(Fence.build(draft)), found_in(draft))
  draft.settings.uses_boards = true
  expect is_offered == (found_in(draft).size < before.size)
}
