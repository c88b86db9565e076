// Follows a gate through a quarter turn, to see whether it meets the ground.
import ./fence { Fence, Span }
import ./geometry { Line, Place, nearest_int }
import ./plan { Gate, Plan }
import ./terrain { Sample, Terrain }

pub const fully_open = 90
pub const degrees_a_step = 5
const points_on_the_leaf = 10

// The gate stops at `degrees`, and the ground that's in its way is up to `rise` above its bottom.
pub data Jam { degrees: Int, rise: Int }

// Returns where a part of the leaf is. `part` is 0 at the hinge and 1 at the latch.
pub fn leaf_at(draft: Plan, gate: Gate, degrees: Int, part: F64 = 1.0) -> Place {
  face = F64(gate.mark + draft.settings.post_width / 2)
  (width, angle) = (F64(gate.width), F64(degrees).to_radians())
  (along, aside) = (part * width * angle.cos(), part * width * angle.sin())
  mark = if gate.hinge == :first_post { face + along } else { face + width - along }
  draft.line(gate.run).place_at(mark, aside: if gate.swing == :right { aside } else { -aside })
}

// Returns none if the gate opens fully when it's hung in this span.
pub fn jam(built: Fence, span: Span, gate: Gate) -> Jam? {
  ground = ground_around(built, span)
  var found: Jam? = none
  for degrees in degrees_a_step..=fully_open by degrees_a_step {
    for step in 1..=points_on_the_leaf {
      place = leaf_at(built.plan, gate, degrees, part: F64(step) / F64(points_on_the_leaf))
      rise = nearest_int(ground.height_at(place)) - span.level.bottom
      if rise > (found?.rise else 0) {
        found = Jam { degrees: found?.degrees else (degrees - degrees_a_step), rise }
      }
    }
  }

  found
}

// The yard's terrain only roughly follows the fence's own ground, so it's tied down at the gateway.
// Otherwise a level gateway could seem to be under the ground before the gate has moved.
fn ground_around(built: Fence, span: Span) -> Terrain {
  readings = built.runs[span.run].ground.outline(span.opening.from, span.opening.to)
  gateway =
    readings.map(it => Sample { place: built.place_at(span.run, it.mark), height: F64(it.height) })
  Terrain.through(built.plan.samples() + gateway)
}
