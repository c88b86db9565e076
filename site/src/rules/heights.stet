// Whether a height is on the fence line. A run's ground is made from the heights that are within
// its reach, as `runs.mark_in_reach` finds. But where several are abreast, only the nearest is
// used, or in a tie the lowest. So being in reach isn't enough, and once a fence is built, ask one
// of these:
//
// - `site_in_ground`, to say whether a height is checked for gaps, with the value that it has now.
// - `site_if_measured`, for a point that has no value yet.
// - `is_nearest_in_ground`, before asking for a value to replace the one that a height has.
//
// They differ when two heights are abreast and equal. The farther is then in the ground too, but
// only until either is changed.
import ./fence { Fence }
import ./geometry { Point }
import ./plan { Site, Spot }
import ./runs

// Returns where a run's ground goes through this height, if any does.
pub fn site_in_ground(built: Fence, spot: Spot) -> Site? {
  for index, run in built.runs {
    mark = runs.mark_in_reach(built.plan, spot.point, run.line) else continue
    if run.ground.height_at(mark) == spot.height { return Site { run: index, mark } }
  }

  none
}

// Returns where the point is in a run's reach, with no height abreast of it that's nearer.
pub fn site_if_measured(built: Fence, point: Point) -> Site? {
  draft = built.plan
  for index, run in built.runs {
    mark = runs.mark_in_reach(draft, point, run.line) else continue
    abreast = draft.spots.filter(it => runs.mark_in_reach(draft, it.point, run.line) == mark)
    if abreast.all(it => runs.offset(it.point, run.line) >= runs.offset(point, run.line)) {
      return Site { run: index, mark }
    }
  }

  none
}

// Says whether the height is in the ground in its own right, and not just by equaling a nearer one.
pub fn is_nearest_in_ground(built: Fence, spot: Spot) -> Bool {
  site_in_ground(built, spot) is not none and site_if_measured(built, spot.point) is not none
}
