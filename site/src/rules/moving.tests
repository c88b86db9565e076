import ./plan { Gate }
import ./sample_plans { pen, point }

fn gate_dropped_at(x: Int, y: Int) -> (Int, Int) {
  var draft = Plan {
    ..pen(),
    pins: [point(4000, 0)],
    gates: [Gate { run: 2, mark: 0, width: 1100 }],
  }

  move_gate(edit draft, 0, point(x, y).place())
  (draft.gates[0].run, draft.gates[0].mark)
}

test "a gate is centered on the nearest run, or shares a fixed post that's close" {
  expect gate_dropped_at(2030, 400) == (0, 1400)
  expect gate_dropped_at(800, 0) == (0, 0)
  expect gate_dropped_at(3200, 0) == (0, 2800)
  expect gate_dropped_at(6000, 3700) == (1, 2600)
}

test "a corner lines up with others that are within reach, and not with itself" {
  expect squared_up(pen(), 2, point(5520, 4560).place(), 200.0) == point(5700, 4600)
  var draft = pen()
  draft.corners[2].point = point(7000, 5000)
  expect squared_up(draft, 2, point(7110, 5110).place(), 200.0) == point(7100, 5100)
}
