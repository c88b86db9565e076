// Adding a height takes two steps, so that the plan never holds one that wasn't typed. Asking for
// it only selects a `:new_spot`, and goes to its field. It joins the plan when a value is entered.
import ../rules/geometry { Place, Point }
import ../rules/moving
import ../rules/picking
import ../rules/pieces { Height }
import ../rules/plan { Spot }
import ./workspace { change, select_to_type }

// A click on a corner or on another height asks for that one, and not for a second beside it.
pub fn ask_near(place: Place, reach: F64) {
  if moving.corner_near(workspace.built.plan, place, reach) is some(index) {
    select_to_type(:corner(index))
  } else {
    select_to_type(picking.height_for(workspace.built, place, reach))
  }
}

pub fn ask_at(point: Point) {
  known = workspace.built.plan.spots.find_where(spot => spot.point == point)
  select_to_type(if known is some(index) { :spot(index) } else { :new_spot(point) })
}

pub fn enter(asked: Height, height: Int) {
  match asked {
    :spot(index) => change(it => it.spots[index].height = height)
    :new_spot(point) => if change(it => it.spots.push(Spot { point, height })) {
      workspace.select(:spot(workspace.built.plan.spots.size - 1))
    }
  }
}
