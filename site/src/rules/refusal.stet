// Why a plan can't be built. Every plan is checked, whether it comes from an edit or from a file.
import ./geometry { Line, Point }
import ./plan { Plan, pin_mark }
import ./run_layout { Clash }
import ./settings { Dimension }
import ./units { Scale, Units }

// These limits stop a slip or a damaged file from hanging the page. The distances are in paces.
const most_of_a_kind = 100
const farthest = 500
const longest_fence = 1000
const highest_ground = 100

pub type Refusal =
  | out_of_range(what: Text, least: Int, most: Int, scale: Scale)
  | too_large
  | hole_too_narrow
  | too_few_corners
  | crosses_itself
  | moves_a_pin
  | two_heights
  | clash(Clash)

pub fn Refusal.reason(self, system: Units) -> Text {
  match self {
    :out_of_range(what, least, most, scale) =>
      "{what} has to be from {system.write(least, scale)} to {system.write(most, scale)}."
    :too_large => "That's more than this planner can hold."
    :hole_too_narrow => "A hole has to be at least half as wide again as its post."
    :too_few_corners => "A closed fence needs three corners."
    :crosses_itself => "The fence can't cross or touch itself."
    :moves_a_pin => "That would take the fence away from a pinned post. Unpin it first."
    :two_heights => "There's already a ground height there."
    :clash(:off_the_run) => "That wouldn't fit between the corners of its run."
    :clash(:posts_overlap) => "Two posts would overlap."
    :clash(:post_in_gateway) => "A pinned post or another gate would be in the gateway."
  }
}

// This leaves the clashes between a run's posts to be found as the run is laid out.
pub fn check(draft: Plan) fails Refusal {
  claim if succeeds { draft.settings.safe_gap > 0 }
  claim if succeeds {
    draft.has_pins_on_runs() and draft.has_gates_on_runs() and draft.has_gates_apart()
  }

  check_settings(draft)
  check_size(draft)
  check_line(draft)
  check_pins(draft)
  check_gates(draft)
  check_ground(draft)
}

pub fn check_range(what: Str, length: Int, least: Int, most: Int, scale: Scale = :long) {
  claim succeeds == (least <= length <= most)

  if length < least or length > most { fail Refusal.out_of_range(what, least, most, scale) }
}

fn check_settings(draft: Plan) {
  for dimension in Dimension.all {
    (least, most) = dimension.limits(draft.units)
    check_range(dimension.label, draft.settings.at(dimension), least, most, scale: dimension.scale)
  }

  if 2 * draft.settings.hole_width < 3 * draft.settings.post_width { fail Refusal.hole_too_narrow }
}

fn check_size(draft: Plan) {
  counts = [draft.corners.size, draft.gates.size, draft.trees.size, draft.spots.size]
  if counts.any(count => count > most_of_a_kind) { fail Refusal.too_large }
  edge = farthest * draft.units.pace
  points = draft.corners.map(it => it.point)
    + draft.trees.map(it => it.point)
    + draft.spots.map(it => it.point)
    + draft.pins
  if not points.all(it => -edge <= it.x <= edge and -edge <= it.y <= edge) {
    fail Refusal.too_large
  }

  if draft.lines().sum(line => line.length()) > longest_fence * draft.units.pace {
    fail Refusal.too_large
  }
}

fn check_line(draft: Plan) {
  if draft.is_closed and draft.corners.size < 3 { fail Refusal.too_few_corners }
  lines = draft.lines()
  post = draft.settings.post_width
  if lines.any(line => line.length() <= post) { fail Refusal.clash(:posts_overlap) }

  for run, line in lines {
    if lines.any(other => straddles(line, other) and straddles(other, line)) {
      fail Refusal.crosses_itself
    }

    // If two corners could share a place, its post would be bought twice.
    for index, corner in draft.corners {
      if index == run or index == draft.end_of(run) { continue }
      if line.distance_to(corner.point.place()) <= F64(post) { fail Refusal.crosses_itself }
    }
  }
}

fn check_pins(draft: Plan) {
  claim if succeeds { draft.has_pins_on_runs() }

  lines = draft.lines()
  for index, pin in draft.pins { check_pin(draft, lines, pin, draft.pins[..index]) }
}

pub fn has_room_for_pin(draft: Plan, pin: Point) -> Bool {
  check_pin(draft, draft.lines(), pin, draft.pins) catch _ { return false }
  true
}

fn check_pin(draft: Plan, lines: [Line], pin: Point, others: [Point]) {
  if lines.all(line => pin_mark(pin, line) is none) { fail Refusal.moves_a_pin }

  // Near a very sharp corner, a pin could be on both runs, and would get a post from each.
  if lines.count(line => pin_mark(pin, line) is not none) > 1 { fail Refusal.crosses_itself }
  if draft.corners.any(it => overlap(draft, it.point, pin))
      or others.any(it => overlap(draft, it, pin)) {
    fail Refusal.clash(:posts_overlap)
  }
}

fn overlap(draft: Plan, post: Point, other: Point) -> Bool {
  post.place().distance_to(other.place()) < F64(draft.settings.post_width)
}

// Returns true if the ends of `line` are on opposite sides of `other`.
fn straddles(line: Line, other: Line) -> Bool { side(line.from, other) * side(line.to, other) < 0 }

fn side(point: Point, line: Line) -> Int {
  (across, down) = (line.to.x - line.from.x, line.to.y - line.from.y)
  (across * (point.y - line.from.y) - down * (point.x - line.from.x)).sign()
}

fn check_gates(draft: Plan) {
  claim if succeeds { draft.has_gates_on_runs() and draft.has_gates_apart() }

  for index, gate in draft.gates {
    check_range("A gate's width", gate.width, draft.units.pace / 2, 5 * draft.units.pace)
    if not (0 <= gate.run < draft.run_count() and 0 <= gate.mark < draft.line(gate.run).length()) {
      fail Refusal.clash(:off_the_run)
    }

    if draft.gates[..index].any(other => other.run == gate.run and other.mark == gate.mark) {
      fail Refusal.clash(:post_in_gateway)
    }
  }
}

fn check_ground(draft: Plan) {
  pace = draft.units.pace
  for tree in draft.trees {
    check_range("The roots' reach", tree.root_radius, draft.units.hand, 15 * pace)
  }

  heights = draft.heights()
  for index, spot in heights {
    check_range("A ground height", spot.height, -highest_ground * pace, highest_ground * pace)
    if heights[..index].any(other => other.point == spot.point) { fail Refusal.two_heights }
  }
}
