import ./fence { Fence }
import ./random_yards { random_yard }
import ./refusal { Refusal }
import ./sample_plans { pen, point, slope, yard_with_own_sizes }
import ./swing

fn lengths(draft: Plan) -> List<Int> { draft.lines().map(line => line.length()) }
fn gate_sites(draft: Plan) -> List<(Int, Int)> { draft.gates.map(it => (it.run, it.mark)) }

fn with_gates(draft: Plan, sites: [(Int, Int)]) -> Plan {
  Plan { ..draft, gates: sites.map(((run, mark)) => Gate { run, mark, width: 1000 }) }
}

test "typing a length keeps a rectangle square, and an open line's shape" {
  var closed = pen()
  set_length(edit closed, each(1, 3), 5000)
  expect lengths(closed) == [5700, 5000, 5700, 5000]

  var open = yard_with_own_sizes([(0, 0, 0), (3000, 1700, 0), (3000, 6000, 0)])
  set_length(edit open, 0, 7777)
  expect lengths(open) == [7777, 4300]
}

test "a corner can slide along a pinned run, but can't pull it aside" {
  var draft = Plan { ..slope(), pins: [point(2500, 0)] }
  move_corner(edit draft, 0, point(-700, 0))
  built = Fence.build(draft)
  expect built.posts.any(post => built.place_at(post.run, post.mark).snapped(1) == point(2500, 0))
  move_corner(edit draft, 0, point(-700, 100))
  expect Fence.build(draft) fails Refusal.moves_a_pin
}

test "gates stay put as a corner moves, unless they hang on it" {
  var draft = with_gates(slope(), [(0, 0), (0, 2000), (0, 4600)])
  move_corner(edit draft, 0, point(-1000, 0))
  expect gate_sites(draft) == [(0, 0), (0, 3000), (0, 5600)]
  move_corner(edit draft, 1, point(6000, 0))
  expect gate_sites(draft) == [(0, 0), (0, 3000), (0, 5900)]
}

test "adding a corner and removing it again leaves the gates where they were" {
  start = with_gates(pen(), [(0, 500), (0, 4000), (2, 1000)])
  var draft = copy start
  split_run(edit draft, 0, 3000)
  expect gate_sites(draft) == [(0, 500), (1, 1000), (3, 1000)]
  remove_corner(edit draft, 1)
  expect draft == start
}

test "opening a fence drops just that run and its gate" {
  var draft = with_gates(pen(), [(0, 500), (1, 1000)])
  open_at(edit draft, 1)
  expect lengths(draft) == [5700, 3800, 5700] and gate_sites(draft) == [(2, 500)]
}

test "a wider gate grows away from a pin that it latches to, or else from its first post" {
  var draft = Plan { ..with_gates(slope(), [(0, 500), (0, 3000)]), pins: [point(4100, 0)] }
  resize(edit draft, it => for edit gate in it.gates { gate.width = 1200 })
  expect gate_sites(draft) == [(0, 500), (0, 2800)] and draft.pins == [point(4100, 0)]
}

test "a fence stays closed while it has three corners" {
  var draft = pen()
  remove_corner(edit draft, 0)
  expect draft.is_closed
  remove_corner(edit draft, 0)
  expect not draft.is_closed
}

test "a corner can be added at a gate's first post" {
  var draft = with_gates(slope(), [(0, 2000)])
  split_run(edit draft, 0, 2000)
  expect gate_sites(Fence.build(draft).plan) == [(1, 0)]
}

test "a gate stays where it is when a triangle loses the corner across from it" {
  triangle = Plan {
    ..yard_with_own_sizes([(0, 0, 0), (3000, 4000, 0), (6000, 0, 0)]),
    is_closed: true,
  }

  var draft = with_gates(triangle, [(2, 2000)])
  remove_corner(edit draft, 1)
  expect draft.gates
    == [Gate { run: 0, mark: 2900, width: 1000, hinge: :second_post, swing: :left }]
}

test "a corner can be added to a slanted run that has a gate at its far end" {
  for hands in 5..45 {
    var draft = with_gates(yard_with_own_sizes([(0, 0, 0), (7300, 3100, 0)]), [(0, 6831)])
    split_run(edit draft, 0, 100 * hands)
    expect Fence.build(draft).spans.last()?.gate == 0
  }
}

// The leaf is in the same place in the yard, both shut and open.
fn still_has(after: Plan, before: Plan, gate: Gate) -> Bool {
  after.gates.any(it => [0, 90].all(degrees => {
    swing.leaf_at(after, it, degrees).distance_to(swing.leaf_at(before, gate, degrees)) <= 4.0
  }))
}

// The first run's gate hangs on its far corner.
fn unpinned_yard(seed: u64) -> Plan {
  var draft = Plan { ..random_yard(seed).draft, pins: [], trees: [] }
  draft.gates[0].mark += draft.line(0).length() - draft.second_mark(draft.gates[0])
  draft
}

test "taking out a corner or a side leaves the other runs' gates as they were" (seed: u64) {
  before = unpinned_yard(seed)
  for index in 0..before.corners.size {
    var cut = copy before, opened = copy before
    remove_corner(edit cut, index)
    if before.is_closed { open_at(edit opened, index) }
    for gate in before.gates {
      if gate.run == index { continue }
      expect still_has(Fence.build(opened).plan, before, gate)
      expect before.end_of(gate.run) == index or still_has(Fence.build(cut).plan, before, gate)
    }
  }
}

test "a corner can be added clear of any gate, and removed, and no gate moves" (seed: u64, n: u8) {
  before = unpinned_yard(seed)
  var draft = copy before
  split_run(edit draft, 0, draft.units.pace + Int(n))
  expect before.gates.all(gate => still_has(draft, before, gate))
  expect Fence.build(draft).runs[1].openings.last()?.is_gate == true
  remove_corner(edit draft, 1)
  expect before.gates.all(gate => still_has(draft, before, gate))
  expect Fence.build(draft).runs[0].openings.last()?.is_gate == true
}
