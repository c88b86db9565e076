// Measures fences as someone in the yard would, without the planner's own geometry. Marks and
// heights are rounded to a tick, so the two may differ by a tick or two.
import json
import math
import ./fence { Fence, Post, Span }
import ./fixes
import ./geometry { Point }
import ./plan { Gate, Plan, Spot }
import ./problems
import ./random_yards { Yard, cramped_yard, narrow_yard, part_way, point_part_way, random_yard }
import ./shopping
import ./swing { Jam, Scrape }

fn spot_at(built: Fence, run: Int, mark: F64) -> (F64, F64) {
  part_way(built.plan, run, mark / F64(built.runs[run].length))
}

fn distance(built: Fence, run: Int, mark: Int, point: Point) -> F64 {
  (x, y) = spot_at(built, run, F64(mark))
  ((x - F64(point.x)).powi(2) + (y - F64(point.y)).powi(2)).sqrt()
}

test "a sensible plan is accepted, and reads back from its file" (seed: u64) {
  draft = random_yard(seed).draft
  expect fence.read_plan(json.encode(draft)) == draft
}

test "a run is as long as the distance between its corners, to the nearest tick" (seed: u64) {
  built = Fence.build(random_yard(seed).draft)
  corners = built.plan.corners
  expect built.runs.size == if built.plan.is_closed { corners.size } else { corners.size - 1 }
  for i, run in built.runs {
    expect distance(built, i, 0, corners[(i + 1) % corners.size].point)
      .is_near(F64(run.length), 0.5)
  }
}

test "one post stands at each pin and each corner" (seed: u64) {
  built = Fence.build(random_yard(seed).draft)
  for point in built.plan.pins + built.plan.corners.map(corner => corner.point) {
    expect built.posts.count(post => distance(built, post.run, post.mark, point) <= 2.0) == 1
  }
}

test "a post is reported just when its hole cuts into a tree's roots" (seed: u64) {
  built = Fence.build(random_yard(seed).draft)
  found = problems.find(built)
  for i, post in built.posts {
    room = built.plan.trees.map(tree => {
      reach = F64(tree.root_radius) + F64(built.plan.settings.hole_width) / 2.0
      distance(built, post.run, post.mark, tree.point) - reach
    })

    expect if found.has(:post_in_roots(i)) {
      room.any(it => it < 2.0)
    } else {
      room.all(it => it > -1.0)
    }
  }
}

test "a pit anywhere on the line shows in the gap above it" (seed: u64, percent: u8) {
  var draft = random_yard(seed).draft
  pit = Spot {
    point: point_part_way(draft, 1, 20 + Int(percent) % 60),
    height: -50 * draft.units.pace,
  }

  draft.spots.push(pit)
  built = Fence.build(draft)
  for i, span in built.spans {
    middle = (span.opening.from + span.opening.to) / 2
    if distance(built, span.run, middle, pit.point) < F64(span.opening.width) / 2.0 - 2.0 {
      expect span.level.lowest.height == pit.height and problems.find(built).has(:gap(i))
    }
  }
}

test "the list has the boards that can be fixed to both posts, one by one" (seed: u64) {
  var draft = random_yard(seed).draft
  draft.settings.uses_boards = true
  built = Fence.build(draft)
  height = if draft.units == :metric { 150 } else { 48 }
  var total = 0
  for i, span in built.spans {
    if span.gate is not none or span.level.gap() <= draft.settings.safe_gap { continue }
    feet = [i, (i + 1) % built.posts.size].map(post => built.posts[post].upright.foot)
    var edge = span.level.bottom, count = 0
    while edge > span.level.lowest.height and feet.all(foot => foot <= edge - height) {
      edge -= height
      count += 1
    }

    if edge <= span.level.lowest.height { total += count }
  }

  items = shopping.list(built).filter(item => item.ware == :board)
  expect items.sum(item => item.count) == total
}

// On an even slope, the highest ground in a gate's way is under its latch, if it's not at the
// hinge.
fn rise_in_the_way(yard: Yard, built: Fence, span: Span, index: Int) -> F64 {
  gate = yard.draft.gates[index]
  face = F64(gate.mark) + F64(yard.draft.settings.post_width) / 2.0
  (first, second) =
    (spot_at(built, gate.run, face), spot_at(built, gate.run, face + F64(gate.width)))
  (x, y) = (second.0 - first.0, second.1 - first.1)
  (hinge, forward) = if gate.hinge == :first_post { (first, 1.0) } else { (second, -1.0) }
  shut = forward * (yard.east * x + yard.south * y)
  open = (yard.south * x - yard.east * y) * if gate.swing == :right { 1.0 } else { -1.0 }
  climb = (max(shut, 0.0).powi(2) + max(open, 0.0).powi(2)).sqrt()
  yard.east * hinge.0 + yard.south * hinge.1 + climb - F64(span.level.bottom)
}

test "a gate on an even slope jams by as much as the ground rises in its way" (seed: u64) {
  yard = each(random_yard(seed), narrow_yard(seed))
  built = Fence.build(yard.draft)
  found = problems.find(built)
  for span in built.spans {
    gate = span.gate else continue
    scrape = swing.scrape(built, span, yard.draft.gates[gate])

    // Between two steps of the swing, the ground can be up to two more ticks higher.
    expect F64(scrape?.rise else 0).is_near(max(rise_in_the_way(yard, built, span, gate), 0.0), 4.0)

    // That's what is reported, unless a run or a trunk stops the gate at an earlier step.
    expect match problems.jam_of(built, found, gate) {
      none => scrape is none
      some(Jam { degrees, obstacle: :ground(rise) }) => scrape == Scrape { degrees, rise }
      some(jam) => jam.degrees < (scrape?.degrees else 90)
    }
  }
}

test "the concrete fills each hole around its post" (seed: u64) {
  built = Fence.build(random_yard(seed).draft)
  chosen = built.plan.settings
  millimeters = if built.plan.units == :metric { 1.0 } else { 3.175 }
  (hole, side) = (F64(chosen.hole_width) * millimeters, F64(chosen.post_width) * millimeters)
  depth = F64(built.posts.sum(post => post.upright.ground - post.upright.foot)) * millimeters
  milliliters = (math.pi * hole * hole / 4.0 - side * side) * depth / 1000.0
  expect F64(shopping.concrete_milliliters(built)).is_near(milliliters, F64(built.posts.size) / 2.0)
}

test "a post is reported just when it's within its own width of another run" (seed: u64) {
  var draft = narrow_yard(seed).draft
  draft.settings.post_width = 2 * draft.units.hand
  draft.settings.hole_width = 3 * draft.units.hand
  built = Fence.build(draft)
  reported = problems.find(built).count(it => it is :crowded_post(_))
  rooms = built.posts.map(post => room_around(built, post) - F64(draft.settings.post_width))
  expect rooms.count(room => room < -1.0) <= reported <= rooms.count(room => room < 1.0)
}

// Returns the distance to the nearest run that the post isn't part of.
fn room_around(built: Fence, post: Post) -> F64 {
  (x, y) = spot_at(built, post.run, F64(post.mark))
  var least = 1.0e9
  for i, run in built.runs {
    if i == post.run or (post.mark == 0 and built.plan.end_of(i) == post.run) { continue }
    (from, to) = (part_way(built.plan, i, 0.0), part_way(built.plan, i, 1.0))
    along = (x - from.0) * (to.0 - from.0) + (y - from.1) * (to.1 - from.1)
    near = part_way(built.plan, i, (along / F64(run.length).powi(2)).clamp(0.0, 1.0))
    least = min(least, ((x - near.0).powi(2) + (y - near.1).powi(2)).sqrt())
  }

  least
}

// A string that's stretched between two places.
data Cord { from: (F64, F64), to: (F64, F64) }

fn cord_along(draft: Plan, run: Int) -> Cord {
  Cord { from: part_way(draft, run, 0.0), to: part_way(draft, run, 1.0) }
}

fn Cord.length(self) -> F64 { (@to.0 - @from.0).hypot(@to.1 - @from.1) }

// Returns how far along the cord a place is, and how far to one side.
fn Cord.locate(self, place: (F64, F64)) -> (F64, F64) {
  (x, y) = (place.0 - @from.0, place.1 - @from.1)
  (east, south) = ((@to.0 - @from.0) / @length(), (@to.1 - @from.1) / @length())
  (x * east + y * south, y * east - x * south)
}

fn Cord.distance_to(self, place: (F64, F64)) -> F64 {
  (along, aside) = @locate(place)
  aside.hypot(along - along.clamp(0.0, @length()))
}

fn Cord.parts(self, other: Cord) -> Bool { @locate(other.from).1 * @locate(other.to).1 < 0.0 }

fn leaf(draft: Plan, gate: Gate, degrees: F64) -> Cord {
  run = cord_along(draft, gate.run)
  is_first = gate.hinge == :first_post
  mark = gate.mark + draft.settings.post_width / 2 + if is_first { 0 } else { gate.width }
  (x, y) = part_way(draft, gate.run, F64(mark) / run.length())
  turn = (if is_first { degrees } else { 180.0 - degrees }).to_radians()
  heading = (run.to.1 - run.from.1).atan2(run.to.0 - run.from.0)
  (angle, width) = (heading + if gate.swing == :right { turn } else { -turn }, F64(gate.width))
  Cord { from: (x, y), to: (x + width * angle.cos(), y + width * angle.sin()) }
}

fn is_by_run(draft: Plan, held: Cord, run: Int, slack: F64) -> Bool {
  line = cord_along(draft, run)
  (held.parts(line) and line.parts(held))
    or line.distance_to(held.to) <= slack
    or min(held.distance_to(line.from), held.distance_to(line.to)) <= slack
}

fn is_by_trunk(draft: Plan, held: Cord, tree: Int, slack: F64) -> Bool {
  center = draft.trees[tree].point
  radius = if draft.units == :metric { 150.0 } else { 48.0 }
  held.distance_to((F64(center.x), F64(center.y))) <= radius + slack
}

fn is_by_anything(draft: Plan, gate: Gate, held: Cord, slack: F64) -> Bool {
  for run in 0..draft.run_count() {
    if run != gate.run and is_by_run(draft, held, run, slack) { return true }
  }

  for tree in 0..draft.trees.size {
    if is_by_trunk(draft, held, tree, slack) { return true }
  }

  false
}

// Returns the leaf at every twentieth of a degree, between which its latch moves up to four ticks.
fn pushed(draft: Plan, gate: Gate, from: Int, to: Int) -> List<Cord> {
  List.filled_by(20 * (to - from) + 1, i => leaf(draft, gate, F64(from) + F64(i) / 20.0))
}

fn opens_to(draft: Plan, gate: Gate, degrees: Int, slack: F64 = 0.0) -> Bool {
  not pushed(draft, gate, 0, degrees).any(held => is_by_anything(draft, gate, held, slack))
}

test "a gate can be pushed as far as it's said to open, and not a step farther" (seed: u64) {
  draft = cramped_yard(seed)
  built = Fence.build(draft)
  found = problems.find(built)
  for index, gate in draft.gates {
    jam = problems.jam_of(built, found, index) else {
      expect opens_to(draft, gate, 90)
      continue
    }

    expect jam.degrees == 0 or opens_to(draft, gate, jam.degrees)
    expect pushed(draft, gate, jam.degrees, jam.degrees + 5).any(held => match jam.obstacle {
      :ground(_) => false
      :run(run) => run != gate.run and is_by_run(draft, held, run, 2.0)
      :tree(tree) => is_by_trunk(draft, held, tree, 2.0)
    })
  }
}

test "a rehanging is offered just when the gate could then be pushed right open" (seed: u64) {
  draft = cramped_yard(seed)
  built = Fence.build(draft)
  for problem in problems.find(built) {
    :jammed_gate(span, _) = problem else continue
    if fixes.fix_for(built, problem) is some(:rehang(_, offered)) {
      expect opens_to(draft, offered, 90)
    } else {
      gate = draft.gates[built.spans[span].gate else panic("only a gate jams")]
      flipped = gate.with_other_swing()
      ways = [flipped, gate.with_other_hinge(), flipped.with_other_hinge()]
      expect not ways.any(way => opens_to(draft, way, 90, slack: 2.0))
    }
  }
}
