import ./plan { Gate }
import ./sample_plans { pen, point, spot, tree }

fn gate_dropped_at(x: Int, y: Int) -> (Int, Int) {
  var draft = Plan {
    ..pen(),
    pins: [point(4000, 0)],
    gates: [Gate { run: 2, mark: 0, width: 1100 }],
  }

  move_gate(edit draft, 0, point(x, y).place())
  (draft.gates[0].run, draft.gates[0].mark)
}

test "a gate is centered on the nearest run, or shares a fixed post that's close" {
  expect gate_dropped_at(2030, 400) == (0, 1400)
  expect gate_dropped_at(800, 0) == (0, 0)
  expect gate_dropped_at(3200, 0) == (0, 2800)
  expect gate_dropped_at(6000, 3700) == (1, 2600)
}

test "a corner lines up with others that are within reach, and not with itself" {
  expect squared_up(pen(), 2, point(5520, 4560).place(), 200.0) == point(5700, 4600)
  var draft = pen()
  draft.corners[2].point = point(7000, 5000)
  expect squared_up(draft, 2, point(7110, 5110).place(), 200.0) == point(7100, 5100)
}

test "a gate that's dropped beside another shares its post" {
  gate = Gate { run: 0, mark: 1000, width: 1100 }
  var draft = Plan { ..pen(), gates: [gate, Gate { ..gate, run: 2 }] }
  move_gate(edit draft, 1, point(3000, 0).place())
  expect draft.gates == [gate, Gate { ..gate, mark: 2200 }]
}

test "a tree snaps to whole hands, and a height to a line that's within reach" {
  var draft = Plan { ..pen(), trees: [tree(0, 900, 500)], spots: [spot(900, 900, 70)] }
  _ = move(edit draft, :tree(0), point(2030, 140).place(), 200.0)
  _ = move(edit draft, :spot(0), point(2030, 140).place(), 200.0)
  expect draft.trees == [tree(2000, 100, 500)] and draft.spots == [spot(2000, 0, 70)]
}
