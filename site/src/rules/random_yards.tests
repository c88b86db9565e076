// Sensible yards of every size and slant, in both units, for checking the geometry that isn't
// proved.
import math
import random
import ./geometry { Point }
import ./plan { Corner, Gate, Hinge, Plan, Side, Tree }
import ./settings { Dimension }
import ./spacing { Style }
import ./units { Units }

// The ground is an even slope, which rises by `east` along x and by `south` along y.
pub data Yard { draft: Plan, east: F64, south: F64 }

fn whole(number: F64) -> Int { number.round().to_int_clamped() }

// Returns the place that's a part of the way along a run.
pub fn part_way(draft: Plan, run: Int, part: F64) -> (F64, F64) {
  (from, to) = (draft.corners[run].point, draft.corners[(run + 1) % draft.corners.size].point)
  (F64(from.x) + part * F64(to.x - from.x), F64(from.y) + part * F64(to.y - from.y))
}

pub fn point_part_way(draft: Plan, run: Int, percent: Int) -> Point {
  (x, y) = part_way(draft, run, F64(percent) / 100.0)
  Point { x: whole(x), y: whole(y) }
}

// The corners go around the origin, at least 8 paces apart. Each run has a gate in its first half,
// a pin in its second, and a tree nearby.
pub fn random_yard(seed: u64) -> Yard {
  var rng = random.new(seed)
  system = Units.all[rng.below(2)]
  pace = system.pace
  var draft = Plan { ..Plan.empty(system), is_closed: rng.below(2) == 0 }
  for dimension in Dimension.all {
    (least, most) = dimension.limits(system)
    draft.settings.at(dimension) = least + rng.below(most - least + 1)
  }

  draft.settings.hole_width = max(draft.settings.hole_width, 2 * draft.settings.post_width)
  draft.settings.style = Style.all[rng.below(2)]

  (east, south) = (rng.float() - 0.5, rng.float() - 0.5)
  (count, start, way) = (3 + rng.below(4), rng.float(), [1.0, -1.0][rng.below(2)])
  for i in 0..count {
    angle = 2.0 * math.pi * (start + way * F64(i) / F64(count))
    radius = F64(8 * pace + rng.below(6 * pace))
    (x, y) = (radius * angle.cos(), radius * angle.sin())
    point = Point { x: whole(x), y: whole(y) }
    draft.corners.push(Corner { point, height: whole(east * x + south * y) })
  }

  for run in 0..if draft.is_closed { count } else { count - 1 } {
    (mark, width) = (rng.below(3) * pace / 2, pace / 2 + rng.below(2 * pace))
    (hinge, swing) = (Hinge.all[rng.below(2)], Side.all[rng.below(2)])
    draft.gates.push(Gate { run, mark, width, hinge, swing })
    draft.pins.push(point_part_way(draft, run, 55 + rng.below(40)))
    near = point_part_way(draft, run, rng.below(101))
    trunk = Point { x: near.x + rng.below(pace), y: near.y - rng.below(pace) }
    draft.trees.push(Tree { point: trunk, root_radius: system.hand + rng.below(2 * pace) })
  }

  Yard { draft, east, south }
}

// A strip that's up to 140 paces long and 1 to 5 wide, with a gate in a long side. It may lack a
// corner, which leaves a wedge or an L.
pub fn narrow_yard(seed: u64) -> Yard {
  var rng = random.new(seed)
  var draft = Plan { ..Plan.empty(Units.all[rng.below(2)]), is_closed: rng.below(2) == 0 }
  pace = draft.units.pace
  (length, width) = (5 * pace + rng.below(135 * pace), pace + rng.below(4 * pace))
  (east, south, angle) = (rng.float() - 0.5, rng.float() - 0.5, 2.0 * math.pi * rng.float())
  for (along, across) in [(0, 0), (length, 0), (length, width), (0, width)][..3 + rng.below(2)] {
    x = whole(F64(along) * angle.cos() - F64(across) * angle.sin())
    y = whole(F64(along) * angle.sin() + F64(across) * angle.cos())
    draft.corners.push(Corner {
      point: Point { x, y },
      height: whole(east * F64(x) + south * F64(y)),
    })
  }

  (hinge, swing) = (Hinge.all[rng.below(2)], Side.all[rng.below(2)])
  draft.gates.push(Gate {
    run: 0,
    mark: pace + rng.below(length - 3 * pace),
    width: pace,
    hinge,
    swing,
  })

  Yard { draft, east, south }
}

// A level yard that's only a few paces across, with corners both sharp and blunt. Each run has a
// gate of any width that fits, and up to three trees stand anywhere.
pub fn cramped_yard(seed: u64) -> Plan {
  var rng = random.new(seed)
  var draft = Plan { ..Plan.empty(Units.all[rng.below(2)]), is_closed: rng.below(2) == 0 }
  pace = draft.units.pace
  (count, start, way) = (3 + rng.below(4), rng.float(), [1.0, -1.0][rng.below(2)])
  for i in 0..count {
    angle = 2.0 * math.pi * (start + way * F64(i) / F64(count))
    radius = F64(pace + rng.below(3 * pace / 2))
    point = Point { x: whole(radius * angle.cos()), y: whole(radius * angle.sin()) }
    draft.corners.push(Corner { point, height: 0 })
  }

  for run, line in draft.lines() {
    room = line.length() - draft.settings.post_width
    width = pace / 2 + rng.below(room - pace / 2 - 3 * draft.units.hand)
    mark = rng.below(3) * (room - width) / 2
    (hinge, swing) = (Hinge.all[rng.below(2)], Side.all[rng.below(2)])
    draft.gates.push(Gate { run, mark, width, hinge, swing })
  }

  for _ in 0..rng.below(4) {
    point = Point { x: rng.below(5 * pace) - 5 * pace / 2, y: rng.below(5 * pace) - 5 * pace / 2 }
    draft.trees.push(Tree { point, root_radius: draft.units.hand + rng.below(pace) })
  }

  draft
}
