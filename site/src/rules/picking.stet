// Which height a click with the Height tool asks for.
import ./fence { Fence }
import ./geometry { Place }
import ./heights
import ./moving
import ./pieces { Piece }

// Returns a height that's within `reach` ticks, so as not to add a second beside it, or else a new
// one.
pub fn height_for(built: Fence, place: Place, reach: F64) -> Piece {
  claim result is :spot(_) | :new_spot(_)

  // What's measured on the line never replaces a height that's off it.
  claim if moving.is_near_line(built.plan, place, reach) and result is :spot(index) {
    built.plan.spots.get(index) is some(spot) and heights.site_in_ground(built, spot) is not none
  }

  point = moving.on_line_if_near(built.plan, place, reach)
  is_on_line = moving.is_near_line(built.plan, place, reach)
  for index, spot in built.plan.spots {
    if is_on_line and not heights.is_nearest_in_ground(built, spot) { continue }
    if spot.point.place().distance_to(point.place()) <= reach { return :spot(index) }
  }

  :new_spot(point)
}
