// Which height a click with the Height tool asks for.
import ./fence { Fence }
import ./geometry { Place }
import ./moving
import ./pieces { Piece }

// Returns a height that's within `reach` ticks, so as not to add a second beside it, or else a new
// one.
pub fn height_for(built: Fence, place: Place, reach: F64) -> Piece {
  claim result is :spot(_) | :new_spot(_)

  // What's measured on the line never replaces a height that's off it.
  claim if moving.is_near_line(built.plan, place, reach) and result is :spot(index) {
    built.plan.spots.get(index) is some(spot) and built.site_of(spot) is not none
  }

  point = moving.on_line_if_near(built.plan, place, reach)
  known =
    built.plan.spots.find_where(spot => spot.point.place().distance_to(point.place()) <= reach)
  if known is some(index) { :spot(index) } else { :new_spot(point) }
}
