// Follows a gate through a quarter turn, to see whether it meets the ground, a run or a trunk.
import ./fence { Fence, Span }
import ./geometry { Place, nearest_int }
import ./plan { Gate, Plan, Spot }
import ./sweep { Sweep, degree }
import ./terrain { Sample, Terrain }
import ./units { inch }

pub const fully_open = 90
pub const degrees_a_step = 5

// The ground that's in a gate's way is up to `rise` above its bottom.
pub type Obstacle = ground(rise: Int) | run(Int) | tree(Int)

// `degrees` is the last step of the swing before the gate meets the obstacle.
pub data Jam { degrees: Int, obstacle: Obstacle }

// What the ground alone would do to a gate.
pub data Scrape { degrees: Int, rise: Int }

data Touch { angle: Int, obstacle: Obstacle }

fn trunk_radius(draft: Plan) -> Int {
  if draft.units == :metric { 150 } else { 6 * inch }
}

// Returns where a part of the leaf is. `part` is 0 at the hinge and 1 at the latch.
pub fn leaf_at(draft: Plan, gate: Gate, degrees: Int, part: F64 = 1.0) -> Place {
  face = F64(gate.mark + draft.settings.post_width / 2)
  (width, angle) = (F64(gate.width), F64(degrees).to_radians())
  (along, aside) = (part * width * angle.cos(), part * width * angle.sin())
  mark = if gate.hinge == :first_post { face + along } else { face + width - along }
  draft.line(gate.run).place_at(mark, aside: if gate.swing == :right { aside } else { -aside })
}

fn sweep_of(draft: Plan, gate: Gate) -> Sweep {
  (hinge, width) = (leaf_at(draft, gate, 0, part: 0.0), F64(gate.width))
  shut = leaf_at(draft, gate, 0).minus(hinge).times(1.0 / width)
  open = leaf_at(draft, gate, fully_open).minus(hinge).times(1.0 / width)
  Sweep { hinge, shut, open, width }
}

// Returns the degrees of the last step that's short of an angle, or 0 if none is.
fn step_before(angle: Int) -> Int {
  claim result % 5 == 0
  claim if angle > 0 { result * degree < angle <= (result + 5) * degree } else { result == 0 }

  if angle > 0 { (angle - 1) / (degrees_a_step * degree) * degrees_a_step } else { 0 }
}

// The leaf meets no ground, no other run and no trunk.
pub spec fn is_clear(built: Fence, span: Span, gate: Gate) -> Bool {
  opaque

  clears_ground(built, span, gate) and clears_runs(built, gate) and clears_trunks(built.plan, gate)
}

spec fn clears_runs(built: Fence, gate: Gate) -> Bool {
  every i, run in built.runs {
    i == gate.run or sweep_of(built.plan, gate).angle_to_line(run.line) is none
  }
}

spec fn clears_trunks(draft: Plan, gate: Gate) -> Bool {
  every tree in draft.trees {
    sweep_of(draft, gate).angle_to_circle(tree.point, trunk_radius(draft)) is none
  }
}

// Returns none if the gate opens fully when it's hung in this span. Of the things that stop it at
// the same step, the ground is named before a run, and a run before a tree.
pub fn jam(built: Fence, span: Span, gate: Gate) -> Jam? {
  claim (result is none) == is_clear(built, span, gate)

  // A gate is never said to open through a run or a trunk.
  claim if result is some(found) and found.degrees > 0 {
    every touch in runs_touched(built, gate) + trunks_touched(built.plan, gate) {
      found.degrees * degree < touch.angle
    }
  }

  on_ground =
    scrape(built, span, gate).map(it => Jam { degrees: it.degrees, obstacle: :ground(it.rise) })
  on_run = first_of(runs_touched(built, gate))
  on_trunk = first_of(trunks_touched(built.plan, gate))
  earlier(earlier(on_ground, on_run), on_trunk)
}

// The ground is tried last, since it's slow to estimate.
pub fn opens_fully(built: Fence, span: Span, gate: Gate) -> Bool {
  claim result == is_clear(built, span, gate)

  runs_touched(built, gate).is_empty()
    and trunks_touched(built.plan, gate).is_empty()
    and scrape(built, span, gate) is none
}

fn earlier(first: Jam?, second: Jam?) -> Jam? {
  (some(a), some(b)) = (first, second) else return first else second
  if b.degrees < a.degrees { b } else { a }
}

fn first_of(touches: [Touch]) -> Jam? {
  touch = try touches.min_by(it => it.angle)
  Jam { degrees: step_before(touch.angle), obstacle: touch.obstacle }
}

fn runs_touched(built: Fence, gate: Gate) -> List<Touch> {
  claim result.is_empty() == clears_runs(built, gate)

  swept = sweep_of(built.plan, gate)
  var touches = List<Touch>()
  for index, run in built.runs {
    if index == gate.run { continue }
    angle = swept.angle_to_line(run.line) else continue
    touches.push(Touch { angle, obstacle: :run(index) })
  }

  touches
}

fn trunks_touched(draft: Plan, gate: Gate) -> List<Touch> {
  claim result.is_empty() == clears_trunks(draft, gate)

  swept = sweep_of(draft, gate)
  var touches = List<Touch>()
  for index, tree in draft.trees {
    angle = swept.angle_to_circle(tree.point, trunk_radius(draft)) else continue
    touches.push(Touch { angle, obstacle: :tree(index) })
  }

  touches
}

// No ground is above the gate's bottom at any tenth of its leaf, every five degrees, and nor is any
// height that was measured inside its sweep.
pub spec fn clears_ground(built: Fence, span: Span, gate: Gate) -> Bool {
  (ground, bottom) = (ground_around(built, span), span.level.bottom)
  clears_all(built.plan.heights(), sweep_of(built.plan, gate), bottom)
    and every turn in 1..=18 { is_clear_at(ground, built.plan, gate, 5 * turn, bottom) }
}

spec fn is_clear_at(ground: Terrain, draft: Plan, gate: Gate, degrees: Int, bottom: Int) -> Bool {
  every tenth in 1..=10 { height_under(ground, draft, gate, degrees, tenth) <= bottom }
}

spec fn clears_all(spots: [Spot], swept: Sweep, bottom: Int) -> Bool {
  every spot in spots {
    swept.angle_to_point(spot.point) is none or spot.height <= bottom
  }
}

pub fn scrape(built: Fence, span: Span, gate: Gate) -> Scrape? {
  claim (result is none) == clears_ground(built, span, gate)

  (ground, bottom) = (ground_around(built, span), span.level.bottom)
  draft = built.plan
  var found: Scrape? = none
  for turn in 1..fully_open / degrees_a_step + 1 {
    invariant (found is none)
      == every done in 1..turn { is_clear_at(ground, draft, gate, 5 * done, bottom) }

    degrees = turn * degrees_a_step
    rise = highest_under(ground, draft, gate, degrees) - bottom
    found = with_ground(found, degrees * degree, rise)
  }

  // The top of a hump that was measured may lie between those places.
  spec was_clear = found is none
  (spots, swept) = (draft.heights(), sweep_of(draft, gate))
  for at, spot in spots {
    invariant (found is none) == (was_clear and clears_all(spots[..at], swept, bottom))

    angle = swept.angle_to_point(spot.point) else continue
    found = with_ground(found, angle, spot.height - bottom)
  }

  found
}

fn highest_under(ground: Terrain, draft: Plan, gate: Gate, degrees: Int) -> Int {
  claim is_clear_at(ground, draft, gate, degrees, result)
  claim any tenth in 1..=10 { height_under(ground, draft, gate, degrees, tenth) == result }

  var highest = height_under(ground, draft, gate, degrees, 10)
  for tenth in 1..10 {
    highest = max(highest, height_under(ground, draft, gate, degrees, tenth))
  }

  highest
}

fn height_under(ground: Terrain, draft: Plan, gate: Gate, degrees: Int, tenth: Int) -> Int {
  nearest_int(ground.height_at(leaf_at(draft, gate, degrees, part: F64(tenth) / 10.0)))
}

// Ground that's above the gate's bottom at an angle stops it at the step before.
fn with_ground(found: Scrape?, angle: Int, rise: Int) -> Scrape? {
  if rise <= 0 { return found }
  stop = step_before(angle)
  Scrape { degrees: min(stop, found?.degrees else stop), rise: max(rise, found?.rise else rise) }
}

// The yard's terrain only roughly follows the fence's own ground, so it's tied down at the gateway.
// Otherwise a level gateway could seem to be under the ground before the gate has moved.
fn ground_around(built: Fence, span: Span) -> Terrain {
  readings = built.runs[span.run].ground.outline(span.opening.from, span.opening.to)
  gateway =
    readings.map(it => Sample { place: built.place_at(span.run, it.mark), height: F64(it.height) })
  Terrain.through(built.plan.samples() + gateway, built.plan.units)
}
