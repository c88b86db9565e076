import ./plan { Hinge, Side }
import ./sample_plans { alley, level_run, new_yard, point, slope, spot, straight_fence, tree }

test "a leaf swings from the face of whichever post it's hinged on" {
  gate = Gate { run: 0, mark: 1000, width: 1000, hinge: :second_post, swing: :left }
  expect [0, 30, 90].map(degrees => leaf_at(slope(), gate, degrees).snapped(1))
    == [point(1050, 0), point(1184, -500), point(2050, -1000)]
}

// The gateway is level, from x = 1000 to 4000, and the gate hangs 30 above it.
fn jam_among(spots: List<Spot>, hinge: Hinge = :first_post, side: Side = :right) -> Jam? {
  gate = Gate { run: 0, mark: 950, width: 3000, hinge, swing: side }
  built = Fence.build(Plan { ..level_run(), gates: [gate], spots })
  jam(built, built.spans[1], gate)
}

// A hump with level ground all around it.
fn hump(x: Int, y: Int, height: Int) -> List<Spot> {
  [
    spot(x, y, height),
    spot(x - 300, y, 0),
    spot(x + 300, y, 0),
    spot(x, y - 300, 0),
    spot(x, y + 300, 0),
  ]
}

// At 85 degrees the leaf is about halfway up this one, and at 80 it's near the foot.
test "a hump under the middle of the leaf jams it, though the latch is clear" {
  expect jam_among(hump(1000, 1500, 80)) == Jam { degrees: 80, obstacle: :ground(50) }
}

test "the side of a hump jams a gate, though its top is outside the sweep" {
  expect jam_among(hump(900, each(600, 1500, 2400), 60)) is some(Jam { degrees: 80 | 85, .. })
}

// This one is 1640 from the hinge, at 52 degrees.
test "a measured hump is found between two steps of the swing, if it's above the gate's bottom" {
  expect jam_among(hump(2000, 1300, 31)) == Jam { degrees: 50, obstacle: :ground(1) }
  expect jam_among(hump(2000, 1300, 30)) is none
}

test "a hump only jams a gate that sweeps over it" (hinge: Hinge, side: Side) {
  for (x, y, way) in [
    (1100, 2000, (Hinge.first_post, Side.right)),
    (1100, -2000, (:first_post, :left)),
    (3900, 2000, (:second_post, :right)),
    (3900, -2000, (:second_post, :left)),
  ] {
    expect (jam_among(hump(x, y, 31), hinge: hinge, side: side) is not none)
      == (way == (hinge, side))
  }

  expect jam_among(hump(900, 2000, 31), hinge: hinge, side: side) is none
}

test "the sweep reaches as far as the latch, and no farther" {
  expect jam_among(hump(2800, 2400, 31)) == Jam { degrees: 50, obstacle: :ground(1) }
  expect jam_among(hump(2803, 2404, 31)) is none
}

// This one is at 50.2 degrees.
test "a hump just past a step lets the gate reach that step" {
  expect jam_among(hump(2000, 1200, 31)) == Jam { degrees: 50, obstacle: :ground(1) }
}

// A gate 1000 wide, with its hinge at (3050, 0).
fn jam_in(draft: Plan, trunks: [(Int, Int)] = []) -> Jam? {
  gate = Gate { run: 0, mark: 3000, width: 1000 }
  built =
    Fence.build(Plan { ..draft, gates: [gate], trees: trunks.map(((x, y)) => tree(x, y, 100)) })
  jam(built, built.spans.first_where(it => it.gate == 0) else panic("it has a span"), gate)
}

test "a leaf that only just touches a run stops a step short of it" {
  expect [500, 501, 1000, 1001].map(width => jam_in(alley(width))?.degrees)
    == [some(25), some(30), some(85), none]
}

test "the end of a run stops a gate, even if it's only in reach between two steps" {
  for (x, y, degrees) in [(3550, 500, some(40)), (3650, 800, some(50)), (3651, 801, none)] {
    hook = new_yard([(0, 0, 0), (10_000, 0, 0), (6050, 4000, 0), (x, y, 0)])
    expect jam_in(hook) == degrees.map(it => Jam { degrees: it, obstacle: :run(2) })
  }
}

test "a run that lies along the open leaf stops it, and one just behind doesn't" {
  for (x, degrees) in [(3050, some(85)), (3049, none)] {
    expect jam_in(new_yard([(0, 0, 0), (10_000, 0, 0), (x, 4000, 0), (x, 200, 0)]))?.degrees
      == degrees
  }
}

test "a trunk counts out to 150 mm from its center, on every side of the sweep" {
  for (touching, clear, degrees) in [
    ((3500, -150), (3500, -151), 0),
    ((4200, 0), (4201, 0), 0),
    ((2900, 0), (2899, 0), 0),
    ((3740, 920), (3741, 921), 50),
    ((2900, 600), (2899, 600), 85),
  ] {
    expect jam_in(straight_fence(), trunks: [touching]) == Jam { degrees, obstacle: :tree(0) }
    expect jam_in(straight_fence(), trunks: [clear]) is none
  }
}

// The leaf meets these trunks at 43.0 and 40.6 degrees.
test "of two trunks, the one that's met first is named" {
  expect jam_in(straight_fence(), trunks: [(3550, 670), (3550, 620)])
    == Jam { degrees: 40, obstacle: :tree(1) }
}

// The leaf meets the run at 44.4 degrees and the bump at 43.5, and the trunks at 40.6 and 32.8.
test "at the same step, the ground is named before a run, and a run before a tree" {
  bumpy = Plan { ..alley(700), spots: hump(3650, 570, 31).filter(it => it.point.y > 300) }
  expect jam_in(bumpy, trunks: [(3550, 620)]) == Jam { degrees: 40, obstacle: :ground(1) }
  expect jam_in(alley(700), trunks: [(3550, 620)]) == Jam { degrees: 40, obstacle: :run(2) }
  expect jam_in(bumpy, trunks: [(3550, 500)]) == Jam { degrees: 30, obstacle: :tree(0) }
}
