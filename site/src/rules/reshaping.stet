// Changes to the fence line. Gates go along with their runs, but pinned posts stay where they are
// in the yard, so a plan whose line has left one behind is refused when it's built.
import ./geometry { Point }
import ./plan { Corner, Gate, Plan }

pub fn move_corner(edit draft: Plan, index: Int, point: Point) {
  claim identical(draft.pins, old draft.pins)

  before = copy draft
  draft.corners[index].point = point
  draft.gates = before.gates.map(gate => carried(gate, before, draft))
}

// Moves the run's far corner. The corners after it go along too, if that keeps the yard's shape.
pub fn set_length(edit draft: Plan, run: Int, length: Int) {
  claim identical(draft.pins, old draft.pins)

  before = copy draft
  line = before.line(run)
  end = line.point_at(length)
  for step in 1..=corners_to_shift(before, run) {
    edit point = draft.corners[(run + step) % before.corners.size].point
    point.x += end.x - line.to.x
    point.y += end.y - line.to.y
  }

  draft.gates = before.gates.map(gate => carried(gate, before, draft))
}

// A later run that comes straight back takes up the change, so that a rectangle stays one.
fn corners_to_shift(draft: Plan, run: Int) -> Int {
  forward = draft.line(run).direction()
  count = draft.run_count()
  for step in 1..if draft.is_closed { count } else { count - run } {
    if draft.line((run + step) % count).direction().dot(forward) < -0.9999 { return step }
  }

  if draft.is_closed { 1 } else { count - run }
}

// A gate stays on the corner that it hangs from, or else keeps its distance from the end that
// didn't move.
fn carried(gate: Gate, before: Plan, after: Plan) -> Gate {
  (was, now) = (before.line(gate.run), after.line(gate.run))
  keeps_to_end = before.second_mark(gate) == was.length() or now.to == was.to
  if gate.mark == 0 or not keeps_to_end { return gate }
  Gate { ..gate, mark: gate.mark + now.length() - was.length() }
}

// Makes a change to the width of a gate or of the posts. A gate grows away from its first post,
// unless its second one is a corner or a pin, which can't move.
pub fn resize(edit draft: Plan, make_change: fn(edit Plan)) {
  before = copy draft
  make_change(edit draft)
  keep_gates_held(edit draft, before)
}

fn keep_gates_held(edit draft: Plan, before: Plan) {
  claim identical(draft.pins, old draft.pins)

  for index, gate in before.gates {
    (line, end) = (before.line(gate.run), before.second_mark(gate))
    is_held = end == line.length() or before.pins.any(pin => plan.pin_mark(pin, line) == end)
    if is_held and gate.mark > 0 {
      draft.gates[index].mark += end - draft.second_mark(draft.gates[index])
    }
  }
}

pub fn split_run(edit draft: Plan, run: Int, mark: Int) {
  claim identical(draft.pins, old draft.pins)

  draft.corners.insert(run + 1, Corner { point: draft.line(run).point_at(mark) })
  for edit gate in draft.gates {
    if gate.run > run {
      gate.run += 1
    } else if gate.run == run and gate.mark >= mark {
      (gate.run, gate.mark) = (run + 1, gate.mark - mark)
    }
  }
}

// The gates on the corner's own runs go with it, unless the new line still passes through them.
pub fn remove_corner(edit draft: Plan, index: Int) {
  claim identical(draft.pins, old draft.pins)

  before = copy draft
  draft.corners.remove(index)
  if draft.corners.size < 3 { draft.is_closed = false }
  draft.gates = before.gates.filter_map(gate => found_again(gate, before, draft))
}

// Takes a run out of a closed fence, as where a house makes one side of the yard.
pub fn open_at(edit draft: Plan, run: Int) {
  claim identical(draft.pins, old draft.pins)

  before = copy draft
  draft.corners.rotate_left(before.end_of(run))
  draft.is_closed = false
  draft.gates = before.gates.filter_map(gate => found_again(gate, before, draft))
}

fn found_again(gate: Gate, before: Plan, after: Plan) -> Gate? {
  line = before.line(gate.run)
  posts = [gate.mark, before.second_mark(gate)].map(mark => line.point_at(mark))
  run = try after.lines().find_where(it => posts.all(post => plan.pin_mark(post, it) is not none))
  Gate { ..gate, run, mark: after.line(run).mark_of(posts[0].place()) }
}
