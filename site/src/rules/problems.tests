import ./plan { Gate, Plan, Spot }
import ./sample_plans { found_in, level_run, point, slope, spot, tree, yard_with_own_sizes }

test "a gap is reported once it's larger than the safe one" {
  var draft = slope()
  draft.settings.safe_gap = 210
  expect found_in(draft) == []
  draft.settings.safe_gap = 209
  expect found_in(draft) == [:gap(0), :gap(1), :gap(2)]
}

test "a dip in the middle of a bay is found" {
  dip = [spot(2500, 0, 0), spot(2800, 0, -130), spot(3100, 0, 0)]
  expect found_in(Plan { ..level_run(), spots: dip }) == [:gap(1)]
}

test "a height typed where the open gate ends counts in full" {
  gate = Gate { run: 0, mark: 1950, width: 1000 }
  draft = Plan { ..level_run(), gates: [gate], spots: [spot(2000, 1000, 200)] }
  expect found_in(draft) is [:jammed_gate(_, Jam { obstacle: :ground(170), .. })]
}

test "a pinned post in roots is reported, and a free one gets out of them" {
  shaded = Plan { ..level_run(), trees: [tree(1900, 100, 300)] }
  expect found_in(shaded) == []
  expect found_in(Plan { ..shaded, pins: [point(1900, 0)] }) == [:post_in_roots(1)]
}

test "a height beside the line doesn't hide a dip that's on it, or as near to it" {
  (beside, dip) = (spot(2800, 300, 0), spot(2800, each(0, -300), -600))
  spots: List<Spot> = if each(true, false) { [beside, dip] } else { [dip, beside] }
  expect found_in(Plan { ..level_run(), spots }) == [:gap(0), :gap(1), :gap(2)]
}

test "a dip beside the line doesn't count where the line has a height of its own" {
  expect found_in(Plan { ..level_run(), spots: [spot(2800, 300, -600), spot(2800, 0, 0)] }) == []
}

// The ground rises by 1 in 5 across the pen, so the open latch is over ground 200 high.
test "a gate jams on the slope across a dog run, however long that is" {
  length = each(20_000, 40_000, 200_000)
  corners = [(0, 0, 0), (length, 0, 0), (length, 2000, 400), (0, 2000, 400)]
  gate = Gate { run: 0, mark: length / 2, width: 1000 }
  built = Fence.build(Plan { ..yard_with_own_sizes(corners), is_closed: true, gates: [gate] })
  expect jam_of(built, find(built), 0) == Jam { degrees: 5, obstacle: :ground(170) }
}

// The pin is at (3800, 0), and the way back has a post at (3800, 67).
test "a fence isn't called sound if another run's post overlaps a pinned one" {
  hairpin = yard_with_own_sizes([(-1900, 0, 0), (5700, 0, 0), (4, 200, 0)])
  expect found_in(Plan { ..hairpin, pins: [point(3800, 0)] })
    == [:crowded_post(3), :crowded_post(5)]
}
