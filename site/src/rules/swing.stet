// Follows a gate through a quarter turn, to see whether it meets the ground.
import ./fence { Fence, Span }
import ./geometry { Line, Place, Point, nearest_int }
import ./plan { Gate, Plan, Spot }
import ./terrain { Sample, Terrain }

pub const fully_open = 90
pub const degrees_a_step = 5

// The gate stops at `degrees`, and the ground that's in its way is up to `rise` above its bottom.
pub data Jam { degrees: Int, rise: Int }

// Returns where a part of the leaf is. `part` is 0 at the hinge and 1 at the latch.
pub fn leaf_at(draft: Plan, gate: Gate, degrees: Int, part: F64 = 1.0) -> Place {
  face = F64(gate.mark + draft.settings.post_width / 2)
  (width, angle) = (F64(gate.width), F64(degrees).to_radians())
  (along, aside) = (part * width * angle.cos(), part * width * angle.sin())
  mark = if gate.hinge == :first_post { face + along } else { face + width - along }
  draft.line(gate.run).place_at(mark, aside: if gate.swing == :right { aside } else { -aside })
}

// Returns the first step of its swing by which the leaf has passed over a point, if it ever does.
fn degrees_over(draft: Plan, gate: Gate, point: Point) -> Int? {
  hinge = leaf_at(draft, gate, 0, part: 0.0)
  (offset, width) = (point.place().minus(hinge), F64(gate.width))
  along = offset.dot(leaf_at(draft, gate, 0).minus(hinge)) / width
  aside = offset.dot(leaf_at(draft, gate, fully_open).minus(hinge)) / width

  // A point is rounded to a tick, so one on the edge of the sweep may be just outside it.
  if min(along, aside) < -1.0 or hinge.distance_to(point.place()) > width + 1.0 { return none }
  degrees = nearest_int(aside.atan2(along).to_degrees())
  degrees.clamp(1, fully_open).ceil_div(degrees_a_step) * degrees_a_step
}

// No ground is above the gate's bottom at any tenth of its leaf, every five degrees, and nor is any
// height that was measured inside its sweep.
pub spec fn is_clear(built: Fence, span: Span, gate: Gate) -> Bool {
  opaque

  (ground, bottom) = (ground_around(built, span), span.level.bottom)
  clears_all(built.plan.heights(), built.plan, gate, bottom)
    and every turn in 1..=18 { is_clear_at(ground, built.plan, gate, 5 * turn, bottom) }
}

spec fn is_clear_at(ground: Terrain, draft: Plan, gate: Gate, degrees: Int, bottom: Int) -> Bool {
  every tenth in 1..=10 { height_under(ground, draft, gate, degrees, tenth) <= bottom }
}

spec fn clears_all(spots: [Spot], draft: Plan, gate: Gate, bottom: Int) -> Bool {
  every spot in spots {
    degrees_over(draft, gate, spot.point) is none or spot.height <= bottom
  }
}

// Returns none if the gate opens fully when it's hung in this span.
pub fn jam(built: Fence, span: Span, gate: Gate) -> Jam? {
  claim (result is none) == is_clear(built, span, gate)

  (ground, bottom) = (ground_around(built, span), span.level.bottom)
  draft = built.plan
  var found: Jam? = none
  for turn in 1..fully_open / degrees_a_step + 1 {
    invariant (found is none)
      == every done in 1..turn { is_clear_at(ground, draft, gate, 5 * done, bottom) }

    degrees = turn * degrees_a_step
    found = with_ground(found, degrees, highest_under(ground, draft, gate, degrees) - bottom)
  }

  // The top of a hump that was measured may lie between those places.
  spec was_clear = found is none
  spots = draft.heights()
  for at, spot in spots {
    invariant (found is none) == (was_clear and clears_all(spots[..at], draft, gate, bottom))

    degrees = degrees_over(draft, gate, spot.point) else continue
    found = with_ground(found, degrees, spot.height - bottom)
  }

  found
}

fn highest_under(ground: Terrain, draft: Plan, gate: Gate, degrees: Int) -> Int {
  claim is_clear_at(ground, draft, gate, degrees, result)
  claim any tenth in 1..=10 { height_under(ground, draft, gate, degrees, tenth) == result }

  var highest = height_under(ground, draft, gate, degrees, 10)
  for tenth in 1..10 {
    highest = max(highest, height_under(ground, draft, gate, degrees, tenth))
  }

  highest
}

fn height_under(ground: Terrain, draft: Plan, gate: Gate, degrees: Int, tenth: Int) -> Int {
  nearest_int(ground.height_at(leaf_at(draft, gate, degrees, part: F64(tenth) / 10.0)))
}

// Ground that's above the gate's bottom at `degrees` stops it a step earlier.
fn with_ground(found: Jam?, degrees: Int, rise: Int) -> Jam? {
  if rise <= 0 { return found }
  stop = degrees - degrees_a_step
  Jam { degrees: min(stop, found?.degrees else stop), rise: max(rise, found?.rise else rise) }
}

// The yard's terrain only roughly follows the fence's own ground, so it's tied down at the gateway.
// Otherwise a level gateway could seem to be under the ground before the gate has moved.
fn ground_around(built: Fence, span: Span) -> Terrain {
  readings = built.runs[span.run].ground.outline(span.opening.from, span.opening.to)
  gateway =
    readings.map(it => Sample { place: built.place_at(span.run, it.mark), height: F64(it.height) })
  Terrain.through(built.plan.samples() + gateway, built.plan.units)
}
