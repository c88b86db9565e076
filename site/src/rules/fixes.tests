import ./plan { Hinge }
import ./problems { find }
import ./sample_plans { found_in, level_run, pen, point, slope, spot, tree, yard_with_own_sizes }
import ./swing { Jam }

fn after_first_fix(draft: Plan) -> Plan {
  built = Fence.build(draft)
  fixed(built, fix_for(built, find(built)[0]) else panic("no fix was offered"))
}

test "halving a bay closes its gap, and leaves the others as they were" {
  mended = after_first_fix(slope())
  expect mended.pins == [point(950, 0), point(1900, 0)]
  expect found_in(mended) == [:gap(2), :gap(3)]
}

test "halving isn't offered if the gap would still be too large" {
  var draft = slope()
  draft.settings.safe_gap = 100
  expect fix_for(Fence.build(draft), :gap(0)) is none
}

// The ground inside run B–C rises by 1 in 10, so the latch has used up its 30 at 17.5 degrees.
test "a gate jams when it opens uphill, and is mended by opening the other way" {
  uphill = Plan { ..pen(), gates: [Gate { run: 1, mark: 1000, width: 1000, swing: :right }] }
  expect found_in(uphill)[0] == :jammed_gate(4, Jam { degrees: 15, obstacle: :ground(70) })
  mended = after_first_fix(uphill)
  expect mended.gates[0].swing == :left and found_in(mended).all(it => it is :gap(_))
}

test "rehanging a gate leaves the pins and the other gate alone" {
  gates: List<Gate> = [
    Gate { run: 3, mark: 1000, width: 900 },
    Gate { run: 1, mark: 1000, width: 1000 },
  ]
  var draft = Plan { ..pen(), gates, pins: [point(2500, 0), point(5700, 3000)] }
  mended = after_first_fix(draft)
  draft.gates[1].swing = :left
  expect mended == draft
}

test "halving a bay pins those of its posts that are free, and keeps the other pins" {
  built = Fence.build(Plan { ..slope(), pins: [point(3800, 0)] })
  expect fixed(built, :halve_bay(1)).pins == [point(3800, 0), point(1900, 0), point(2850, 0)]
}

test "halving isn't offered for a gate, into roots, or if it would leave slivers" {
  gated = Plan { ..slope(), gates: [Gate { run: 0, mark: 0, width: 1800 }] }
  shaded = Plan { ..slope(), trees: [tree(950, 0, 100)] }
  short = yard_with_own_sizes([(0, 0, 200), (998, 0, 0)])
  built = Fence.build(each(gated, shaded, short))
  expect find(built).has(:gap(0)) and fix_for(built, :gap(0)) is none
}

test "halving isn't offered if it would only mend one half" {
  bank = yard_with_own_sizes([(0, 0, 200), (1900, 0, 0)])
  built = Fence.build(Plan { ..bank, spots: [spot(950, 0, each(0, 200))] })
  expect find(built) == [:gap(0)] and fix_for(built, :gap(0)) is none
}

test "halving isn't offered if a pin on the far side of a sharp corner is in the way" {
  hairpin = yard_with_own_sizes([(0, 0, 570), (5700, 0, 0), (0, 480, 570)])
  expect fix_for(Fence.build(hairpin), :gap(2)) == :halve_bay(2)
  expect fix_for(Fence.build(Plan { ..hairpin, pins: [point(4750, 80)] }), :gap(2)) is none
}

// A gate from x = 1000 to 4000, with a bump that's just too high at each of these places.
fn gate_among(bumps: [(Int, Int)], hinge: Hinge) -> Plan {
  var draft = Plan { ..level_run(), gates: [Gate { run: 0, mark: 950, width: 3000, hinge }] }
  for x in [1100, 2500, 3900] {
    for y in [-3000, -2000, 2000, 3000] {
      draft.spots.push(spot(x, y, if bumps.has((x, y)) { 31 } else { 0 }))
    }
  }

  draft
}

test "a jammed gate is offered whichever way is free, if any is" (hinge: Hinge) {
  (near, far) = if hinge == :first_post { (1100, 3900) } else { (3900, 1100) }
  bumps = [(near, 2000), (near, -2000), (far, 2000), (far, -2000)]
  swapped = after_first_fix(gate_among(bumps[..2], hinge)).gates[0]
  expect swapped.hinge != hinge and swapped.swing == :right
  turned = after_first_fix(gate_among(bumps[..3], hinge)).gates[0]
  expect turned.hinge != hinge and turned.swing == :left
  stuck = Fence.build(gate_among(bumps, hinge))
  expect fix_for(stuck, find(stuck)[0]) is none
}
