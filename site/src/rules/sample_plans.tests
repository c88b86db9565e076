// Small plans with round numbers, whose answers can be worked out by hand.
import ./fence { Fence }
import ./geometry { Point }
import ./plan { Corner, Gate, Plan, Spot, Tree }
import ./prices { Prices }
import ./problems { Problem }

pub fn point(x: Int, y: Int) -> Point { Point { x, y } }
pub fn spot(x: Int, y: Int, height: Int) -> Spot { Spot { point: point(x, y), height } }
pub fn tree(x: Int, y: Int, root_radius: Int) -> Tree { Tree { point: point(x, y), root_radius } }

pub fn found_in(draft: Plan) -> List<Problem> { problems.find(Fence.build(draft)) }

// Each corner is (x, y, height). The settings are a new yard's, so gaps of up to 100 are safe.
pub fn new_yard(corners: [(Int, Int, Int)]) -> Plan {
  var draft = Plan.empty(:metric)
  draft.corners = corners.map(((x, y, height)) => Corner { point: point(x, y), height })
  draft
}

// The same in feet and inches, where each number is in eighths of an inch.
pub fn new_yard_in_feet(corners: [(Int, Int, Int)]) -> Plan {
  Plan { ..Plan.empty(:imperial), corners: new_yard(corners).corners }
}

pub fn without_heights(draft: Plan) -> Plan {
  Plan { ..draft, corners: draft.corners.map(corner => Corner { point: corner.point }) }
}

pub fn straight_fence() -> Plan { new_yard([(0, 0, 0), (10_000, 0, 0)]) }

// The straight fence, on ground that falls to 0 at its end.
pub fn falling_fence(percent: Int) -> Plan { new_yard([(0, 0, 100 * percent), (10_000, 0, 0)]) }

// Gates and sill timbers have no price.
pub fn priced_fence() -> Plan {
  var draft = falling_fence(5)
  draft.settings.prices = Prices { post: 8.35, panel: 30, board: 6, bag: 5 }
  draft
}

// A yard of 20 by 15 m that falls by 1 in 10, with a gate on the way down.
pub fn hill_yard() -> Plan {
  corners = [(0, 0, 1500), (20_000, 0, 1500), (20_000, 15_000, 0), (0, 15_000, 0)]
  Plan { ..new_yard(corners), is_closed: true, gates: [Gate { run: 1, mark: 3000, width: 1000 }] }
}

pub fn level_yard() -> Plan {
  corners = [(0, 0, 0), (10_000, 0, 0), (10_000, 8000, 0), (0, 8000, 0)]
  Plan { ..new_yard(corners), is_closed: true }
}

// The straight fence, which turns and comes back this far from itself.
pub fn alley(width: Int) -> Plan {
  new_yard([(0, 0, 0), (10_000, 0, 0), (10_000, width, 0), (0, width, 0)])
}

// Unlike a new yard, this has panels 1800 wide, for easy sums, and gaps of up to 150 are safe. The
// panels are still 1200 high, on posts 100 wide, and 30 off the ground. The plans below use it too.
pub fn yard_with_own_sizes(corners: [(Int, Int, Int)]) -> Plan {
  var draft = new_yard(corners)
  draft.settings.panel_width = 1800
  draft.settings.safe_gap = 150
  draft
}

// One run of three whole panels, on level ground.
pub fn level_run() -> Plan { yard_with_own_sizes([(0, 0, 0), (5700, 0, 0)]) }

// One run of three whole panels, which falls by 1 in 10.
pub fn slope() -> Plan { yard_with_own_sizes([(0, 0, 570), (5700, 0, 0)]) }

// A closed pen of three panels by two, which falls by 1 in 10 from left to right.
pub fn pen() -> Plan {
  corners = [(0, 0, 570), (5700, 0, 0), (5700, 3800, 0), (0, 3800, 570)]
  Plan { ..yard_with_own_sizes(corners), is_closed: true }
}

// The pen, with a gate whose first post is 1000 along the first run.
pub fn gated_pen(width: Int) -> Plan {
  Plan { ..pen(), gates: [Gate { run: 0, mark: 1000, width }] }
}
