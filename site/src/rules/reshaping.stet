// Changes to the fence line. Gates go along with their runs, but pinned posts stay where they are
// in the yard, so a plan whose line has left one behind is refused when it's built.
import ./geometry { Point }
import ./plan { Corner, Gate, Plan }

pub fn move_corner(edit draft: Plan, index: Int, point: Point) {
  claim identical(draft.pins, old draft.pins)

  before = copy draft
  draft.corners[index].point = point
  draft.gates = before.gates.map(gate => carried(gate, before, draft))
}

// Moves the run's far corner. The corners after it go along too, if that keeps the yard's shape.
pub fn set_length(edit draft: Plan, run: Int, length: Int) {
  claim identical(draft.pins, old draft.pins)

  before = copy draft
  line = before.line(run)
  end = line.point_at(length)
  for step in 1..=corners_to_shift(before, run) {
    edit point = draft.corners[(run + step) % before.corners.size].point
    point.x += end.x - line.to.x
    point.y += end.y - line.to.y
  }

  draft.gates = before.gates.map(gate => carried(gate, before, draft))
}

// A later run that comes straight back takes up the change, so that a rectangle stays one.
fn corners_to_shift(draft: Plan, run: Int) -> Int {
  forward = draft.line(run).direction()
  count = draft.run_count()
  for step in 1..if draft.is_closed { count } else { count - run } {
    if draft.line((run + step) % count).direction().dot(forward) < -0.9999 { return step }
  }

  if draft.is_closed { 1 } else { count - run }
}

// A gate stays on the corner that it hangs from, or else keeps its distance from the end that
// didn't move.
fn carried(gate: Gate, before: Plan, after: Plan) -> Gate {
  (was, now) = (before.line(gate.run), after.line(gate.run))
  keeps_to_end = before.second_mark(gate) == was.length() or now.to == was.to
  if gate.mark == 0 or not keeps_to_end { return gate }
  Gate { ..gate, mark: gate.mark + now.length() - was.length() }
}

// Makes a change to the width of a gate or of the posts. A gate grows away from its first post,
// unless its second one is a corner or a pin, which can't move.
pub fn resize(edit draft: Plan, make_change: fn(edit Plan)) {
  before = copy draft
  make_change(edit draft)
  keep_gates_held(edit draft, before)
}

fn keep_gates_held(edit draft: Plan, before: Plan) {
  claim identical(draft.pins, old draft.pins)

  for index, gate in before.gates {
    end = before.second_mark(gate)
    if is_corner_or_pin(before, gate.run, end) and gate.mark > 0 {
      draft.gates[index].mark += end - draft.second_mark(draft.gates[index])
    }
  }
}

fn is_corner_or_pin(draft: Plan, run: Int, mark: Int) -> Bool {
  line = draft.line(run)
  mark == 0 or mark == line.length() or draft.pins.any(pin => plan.pin_mark(pin, line) == mark)
}

pub fn split_run(edit draft: Plan, run: Int, mark: Int) {
  claim identical(draft.pins, old draft.pins)

  before = copy draft
  draft.corners.insert(run + 1, Corner { point: draft.line(run).point_at(mark) })
  for index, gate in before.gates {
    if gate.run > run {
      draft.gates[index].run += 1
    } else if gate.run == run and gate.mark >= mark {
      draft.gates[index] = measured_along(run + 1, gate, before, draft)
    }
  }
}

// The gates on the corner's own runs go with it, unless the new line still passes through them.
pub fn remove_corner(edit draft: Plan, index: Int) {
  claim identical(draft.pins, old draft.pins)

  before = copy draft
  draft.corners.remove(index)
  if draft.corners.size < 3 { draft.is_closed = false }
  draft.gates = before.gates.filter_map(gate => found_again(gate, before, draft))
}

// Takes a run out of a closed fence, as where a house makes one side of the yard.
pub fn open_at(edit draft: Plan, run: Int) {
  claim identical(draft.pins, old draft.pins)

  before = copy draft
  draft.corners.rotate_left(before.end_of(run))
  draft.is_closed = false
  draft.gates = before.gates.filter_map(gate => found_again(gate, before, draft))
}

fn found_again(gate: Gate, before: Plan, after: Plan) -> Gate? {
  posts = posts_of(gate, before)
  run = try after.lines().find_where(it => posts.all(post => plan.pin_mark(post, it) is not none))
  measured_along(run, gate, before, after)
}

// Describes the same gate in terms of another run through it, which may go the opposite way.
fn measured_along(run: Int, gate: Gate, before: Plan, after: Plan) -> Gate {
  marks = posts_of(gate, before).map(post => after.line(run).mark_of(post.place()))
  facing = if marks[0] < marks[1] { gate } else { gate.with_other_hinge().with_other_swing() }
  (first, second) = (min(marks[0], marks[1]), max(marks[0], marks[1]))

  // Rounding may leave the marks a tick too near or far, so a post that can't move decides.
  pitch = before.second_mark(gate) - gate.mark
  mark = if is_corner_or_pin(after, run, second) { second - pitch } else { first }
  Gate { ..facing, run, mark }
}

fn posts_of(gate: Gate, draft: Plan) -> List<Point> {
  [gate.mark, draft.second_mark(gate)].map(mark => draft.line(gate.run).point_at(mark))
}
