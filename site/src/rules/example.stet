// The yard that a first visit shows. It has a little of everything wrong with it, to be mended.
import ./geometry { Point }
import ./plan { Corner, Gate, Plan, Spot, Tree }
import ./units { Units, inch }

// Each is x and y in decimeters, and then a height or a reach in centimeters.
const corners = [(0, 0, 115), (95, 0, 55), (125, 25, 32), (125, 60, 10), (0, 60, 78)]
const spots = [(45, 60, 60), (78, 60, 22), (30, 22, 120)]
const trees = [(38, -6, 85), (102, 67, 90)]

pub fn yard(system: Units) -> Plan {
  var draft = Plan { ..Plan.empty(system), is_closed: true }
  draft.settings.dog_name = "Biscuit"
  draft.settings.safe_gap = ticks(system, 15)
  draft.settings.style = :whole_panels
  for (x, y, height) in corners {
    draft.corners.push(Corner { point: point(system, x, y), height: ticks(system, height) })
  }

  for (x, y, height) in spots {
    draft.spots.push(Spot { point: point(system, x, y), height: ticks(system, height) })
  }

  for (x, y, reach) in trees {
    draft.trees.push(Tree { point: point(system, x, y), root_radius: ticks(system, reach) })
  }

  draft.gates = [Gate { run: 3, mark: ticks(system, 950), width: ticks(system, 110) }]
  draft
}

// The imperial yard takes ten centimeters as four inches, to keep its numbers round.
fn ticks(system: Units, centimeters: Int) -> Int {
  if system == :metric { centimeters * 10 } else { centimeters * 4 / 10 * inch }
}

fn point(system: Units, x: Int, y: Int) -> Point {
  Point { x: ticks(system, 10 * x), y: ticks(system, 10 * y) }
}
