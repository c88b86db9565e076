// Finds where a low height beside a run hints at a gap that the run's own heights don't show.
import ./fence { Fence }
import ./heights
import ./plan { Plan, Spot }
import ./runs

// A height on a run settles the doubts that are within this many hands of it, along the run.
const reach_of_a_measurement = 3

// A height, and the run and mark at which to measure because of it.
pub data Doubt { spot: Int, run: Int, mark: Int }

pub spec fn Doubt.is_raised(self, built: Fence) -> Bool {
  0 <= @spot < built.plan.spots.size
    and 0 <= @run < built.runs.size
    and mark_in_doubt(built, built.plan.spots[@spot], @run) == @mark
}

pub fn find(built: Fence) -> List<Doubt> {
  claim every doubt: Doubt { result.has(doubt) == doubt.is_raised(built) }

  var found = List<Doubt>()
  for index, spot in built.plan.spots {
    for run in 0..built.runs.size {
      mark = mark_in_doubt(built, spot, run) else continue
      found.push(Doubt { spot: index, run, mark })
    }
  }

  found
}

fn mark_in_doubt(built: Fence, spot: Spot, index: Int) -> Int? {
  (draft, run) = (built.plan, built.runs[index])
  mark = run.line.mark_of(spot.point.place())
  if mark < 0 or mark > run.length { return none }
  if runs.offset(spot.point, run.line) > draft.units.pace { return none }
  if run.ground.height_at(mark) - spot.height <= draft.settings.safe_gap { return none }
  if heights.site_in_ground(built, spot) is not none { return none }
  if is_measured_near(draft, index, mark) { none } else { mark }
}

fn is_measured_near(draft: Plan, run: Int, mark: Int) -> Bool {
  line = draft.line(run)
  var measured = draft.spots.filter_map(spot => runs.mark_in_reach(draft, spot.point, line))
  if draft.corners[run].height is not none { measured.push(0) }
  if draft.corners[draft.end_of(run)].height is not none { measured.push(line.length()) }
  measured.any(it => (it - mark).abs() <= reach_of_a_measurement * draft.units.hand)
}
