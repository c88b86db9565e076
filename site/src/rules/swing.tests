import ./plan { Hinge, Side }
import ./sample_plans { line_through, point, slope, spot }

test "a leaf swings from the face of whichever post it's hinged on" {
  gate = Gate { run: 0, mark: 1000, width: 1000, hinge: :second_post, swing: :left }
  expect [0, 30, 90].map(degrees => leaf_at(slope(), gate, degrees).snapped(1))
    == [point(1050, 0), point(1184, -500), point(2050, -1000)]
}

// The gateway is level, from x = 1000 to 4000, and the gate hangs 30 above it.
fn jam_among(spots: List<Spot>, hinge: Hinge = :first_post, side: Side = :right) -> Jam? {
  gate = Gate { run: 0, mark: 950, width: 3000, hinge, swing: side }
  built = Fence.build(Plan { ..line_through([(0, 0, 0), (5700, 0, 0)]), gates: [gate], spots })
  jam(built, built.spans[1], gate)
}

// A hump with level ground all around it.
fn hump(x: Int, y: Int, height: Int) -> List<Spot> {
  [
    spot(x, y, height),
    spot(x - 300, y, 0),
    spot(x + 300, y, 0),
    spot(x, y - 300, 0),
    spot(x, y + 300, 0),
  ]
}

// At 85 degrees the leaf is about halfway up this one, and at 80 it's near the foot.
test "a hump under the middle of the leaf jams it, though the latch is clear" {
  expect jam_among(hump(1000, 1500, 80)) == Jam { degrees: 80, rise: 50 }
}

test "so does the side of a hump whose top is outside the sweep" {
  expect jam_among(hump(900, each(600, 1500, 2400), 60)) is some(Jam { degrees: 80 | 85, .. })
}

// This one is 1640 from the hinge, at 52 degrees.
test "a measured hump is found between two steps of the swing, if it's above the gate's bottom" {
  expect jam_among(hump(2000, 1300, 31)) == Jam { degrees: 50, rise: 1 }
  expect jam_among(hump(2000, 1300, 30)) is none
}

test "a hump only jams a gate that sweeps over it" (hinge: Hinge, side: Side) {
  for (x, y, way) in [
    (1100, 2000, (Hinge.first_post, Side.right)),
    (1100, -2000, (:first_post, :left)),
    (3900, 2000, (:second_post, :right)),
    (3900, -2000, (:second_post, :left)),
  ] {
    expect (jam_among(hump(x, y, 31), hinge: hinge, side: side) is not none)
      == (way == (hinge, side))
  }

  expect jam_among(hump(900, 2000, 31), hinge: hinge, side: side) is none
}

test "the sweep reaches as far as the latch, and no farther" {
  expect jam_among(hump(2800, 2400, 31)) == Jam { degrees: 50, rise: 1 }
  expect jam_among(hump(2803, 2404, 31)) is none
}
