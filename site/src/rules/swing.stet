// Follows a gate through a quarter turn, to see whether it meets the ground.
import ./fence { Fence, Span }
import ./geometry { Line, Place, Point, nearest_int }
import ./plan { Gate, Plan }
import ./terrain { Sample, Terrain }

pub const fully_open = 90
pub const degrees_a_step = 5
const points_on_the_leaf = 10

// The gate stops at `degrees`, and the ground that's in its way is up to `rise` above its bottom.
pub data Jam { degrees: Int, rise: Int }

// Returns where a part of the leaf is. `part` is 0 at the hinge and 1 at the latch.
pub fn leaf_at(draft: Plan, gate: Gate, degrees: Int, part: F64 = 1.0) -> Place {
  face = F64(gate.mark + draft.settings.post_width / 2)
  (width, angle) = (F64(gate.width), F64(degrees).to_radians())
  (along, aside) = (part * width * angle.cos(), part * width * angle.sin())
  mark = if gate.hinge == :first_post { face + along } else { face + width - along }
  draft.line(gate.run).place_at(mark, aside: if gate.swing == :right { aside } else { -aside })
}

// Returns the first step of its swing by which the leaf has passed over a point, if it ever does.
fn degrees_over(draft: Plan, gate: Gate, point: Point) -> Int? {
  hinge = leaf_at(draft, gate, 0, part: 0.0)
  (offset, width) = (point.place().minus(hinge), F64(gate.width))
  along = offset.dot(leaf_at(draft, gate, 0).minus(hinge)) / width
  aside = offset.dot(leaf_at(draft, gate, fully_open).minus(hinge)) / width

  // A point is rounded to a tick, so one on the edge of the sweep may be just outside it.
  if min(along, aside) < -1.0 or hinge.distance_to(point.place()) > width + 1.0 { return none }
  degrees = nearest_int(aside.atan2(along).to_degrees())
  degrees.clamp(1, fully_open).ceil_div(degrees_a_step) * degrees_a_step
}

// Returns none if the gate opens fully when it's hung in this span.
pub fn jam(built: Fence, span: Span, gate: Gate) -> Jam? {
  ground = ground_around(built, span)
  var found: Jam? = none
  for degrees in degrees_a_step..=fully_open by degrees_a_step {
    for step in 1..=points_on_the_leaf {
      place = leaf_at(built.plan, gate, degrees, part: F64(step) / F64(points_on_the_leaf))
      found = with_ground(found, degrees, nearest_int(ground.height_at(place)) - span.level.bottom)
    }
  }

  // The top of a hump that was measured may lie between those places.
  for spot in built.plan.heights() {
    degrees = degrees_over(built.plan, gate, spot.point) else continue
    found = with_ground(found, degrees, spot.height - span.level.bottom)
  }

  found
}

// Ground that's above the gate's bottom at `degrees` stops it a step earlier.
fn with_ground(found: Jam?, degrees: Int, rise: Int) -> Jam? {
  if rise <= 0 { return found }
  stop = degrees - degrees_a_step
  Jam { degrees: min(stop, found?.degrees else stop), rise: max(rise, found?.rise else rise) }
}

// The yard's terrain only roughly follows the fence's own ground, so it's tied down at the gateway.
// Otherwise a level gateway could seem to be under the ground before the gate has moved.
fn ground_around(built: Fence, span: Span) -> Terrain {
  readings = built.runs[span.run].ground.outline(span.opening.from, span.opening.to)
  gateway =
    readings.map(it => Sample { place: built.place_at(span.run, it.mark), height: F64(it.height) })
  Terrain.through(built.plan.samples() + gateway)
}
