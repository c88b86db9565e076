// Gathers what a plan says about one of its runs, and lays that run out.
import ./geometry { Line, Point, nearest_int }
import ./narrowing { Hill }
import ./plan { Corner, Gate, Plan, pin_mark }
import ./profile { Profile, Reading }
import ./refusal { Refusal }
import ./run_layout { Gateway, Opening, Placing }
import ./settings { Settings }
import ./spacing { Bay, Roots, Sizes }
import ./stepping { Level }
import ./terrain { Terrain }

// A height that's within this many hands of a run counts as measured on it.
const reach_of_a_height = 3

pub data Run {
  line: Line,
  length: Int,
  ground: Profile,
  roots: List<Roots>,
  openings: List<Opening>,
}

// These are the brief's rules about a run, in terms of the plan that the person made.
pub spec fn Run.keeps_to(self, draft: Plan) -> Bool {
  @length == @line.length()
    and @is_unbroken(draft.settings.post_width)
    and @openings.sum(it => it.width) + @openings.size * draft.settings.post_width == @length
    and (every it in @openings { it.is_gate or 0 < it.width <= draft.settings.panel_width })
    and every pin in draft.pins {
      if pin_mark(pin, @line) is some(mark) { run_layout.has_post(@openings, mark) }
    }
}

// The openings lead from one corner to the other, with one post between each two.
pub spec fn Run.is_unbroken(self, post_width: Int) -> Bool {
  @openings.size > 0
    and @openings[0].from == 0
    and @openings[@openings.size - 1].to == @length
    and (every i in 1..@openings.size { @openings[i].from == @openings[i - 1].to })
    and (every i in 0..@openings.size {
      every j in 0..i { @openings[j].to <= @openings[i].from }
    })
    and every it in @openings {
      0 <= it.from < it.to <= @length and it.width > 0 and it.to == it.from + post_width + it.width
    }
}

// Each gate that the person put on this run is there, and a wide bay can't pass for another.
pub spec fn Run.has_just_its_gates(self, draft: Plan, index: Int) -> Bool {
  (every gate in draft.gates {
    gate.run != index or any it in @openings { holds(it, gate) }
  })
    and every it in @openings {
      not it.is_gate or any gate in draft.gates { gate.run == index and holds(it, gate) }
    }
}

pub spec fn holds(opening: Opening, gate: Gate) -> Bool {
  opening.is_gate and opening.from == gate.mark and opening.width == gate.width
}

pub fn lay_out(draft: Plan, index: Int, yard: Terrain) -> Run fails Refusal {
  require draft.line(index).length() > 0
  claim if succeeds { result.line == draft.line(index) and result.keeps_to(draft) }
  claim if succeeds { result.has_just_its_gates(draft, index) }
  claim if succeeds { is_ground_of(result.ground, draft, index, yard) }

  line = draft.line(index)
  length = line.length()
  chosen = draft.settings
  gates = draft.gates.filter(gate => gate.run == index)
  gateways = gates.map(gate => Gateway { from: gate.mark, to: draft.second_mark(gate) })
  pins = draft.pins.filter_map(pin => pin_mark(pin, line))
  roots = roots_along(draft, line)
  ground = ground_along(draft, index, yard)
  placing = Placing {
    roots,
    sizes: Sizes { panel: chosen.panel_width, post: chosen.post_width, sliver: sliver(draft) },
    style: chosen.style,
    hill: Hill { ground, safe_fall: chosen.safe_gap - chosen.clearance },
    step: draft.units.tape_step,
    narrows_bays: chosen.narrows_bays,
    rounds_marks: chosen.rounds_marks,
  }

  openings = run_layout.lay_out(length, gateways, pins, placing) catch clash {
    fail Refusal.clash(clash)
  }

  Run { line, length, ground, roots, openings }
}

// A bay that's narrower than this looks like a mistake, so narrower bays stop there.
pub fn sliver(draft: Plan) -> Int { 4 * draft.units.hand }

// Between the faces of the posts at two marks, a panel of the chosen height is just the clearance
// above this run's highest ground, and its gap is measured to the lowest.
pub spec fn Run.is_under(self, level: Level, from: Int, to: Int, chosen: Settings) -> Bool {
  first_face = from + chosen.post_width / 2
  second_face = first_face + (to - from - chosen.post_width)
  highest = level.bottom - chosen.clearance
  level.top == level.bottom + chosen.panel_height
    and 0 <= first_face <= level.lowest.mark <= second_face <= @length
    and @ground.stays_within(first_face, second_face, level.lowest.height, highest)
    and @ground.rises_to(first_face, second_face, highest)
    and @ground.passes_through(level.lowest)
}

// Hangs a panel or a gate between the faces of the posts at two marks.
pub fn Run.hang(self, from: Int, to: Int, chosen: Settings) -> Level {
  require 0 <= from and to <= @length and chosen.post_width > 0
  claim @is_under(result, from, to, chosen)

  (first_face, second_face) = Bay { from, to }.faces(chosen.post_width)
  stepping.hang(@ground, first_face, second_face, chosen.panel_height, chosen.clearance)
}

// The whole of a hole has to miss the roots, and not just the post's center.
fn roots_along(draft: Plan, line: Line) -> List<Roots> {
  hole_radius = draft.settings.hole_width.ceil_div(2)
  draft.trees.filter_map(tree => {
    (from, to) = try line.crossing(tree.point, tree.root_radius + hole_radius)
    if to > 0 and from < line.length() { Roots { from, to } } else { none }
  })
}

// Returns the mark that's abreast of a point, if a height there is near enough to shape the run's
// ground. Whether it does also depends on the other heights, so see heights.stet.
pub fn mark_in_reach(draft: Plan, point: Point, line: Line) -> Int? {
  mark = line.mark_of(point.place())
  is_near = line.distance_to(point.place()) <= F64(reach_of_a_height * draft.units.hand)
  if is_near and 0 < mark < line.length() { mark } else { none }
}

pub fn corner_height(corner: Corner, yard: Terrain) -> Int {
  claim if corner.height is some(typed) { result == typed }

  corner.height else nearest_int(yard.height_at(corner.point.place()))
}

pub fn offset(point: Point, line: Line) -> Int { nearest_int(line.distance_to(point.place())) }

// The ground goes from one corner's height to the other's, and bends at just the heights that were
// measured along the run.
pub spec fn is_ground_of(ground: Profile, draft: Plan, index: Int, yard: Terrain) -> Bool {
  if ground.slopes.is_empty() or not (0 <= index < draft.corners.size) { return false }
  line = draft.line(index)
  (first, last) = (ground.slopes[0].from, ground.slopes[ground.slopes.size - 1].to)
  ground.is_unbroken()
    and first.mark == 0
    and first.height == corner_height(draft.corners[index], yard)
    and last.mark == line.length()
    and last.height == corner_height(draft.corners[(index + 1) % draft.corners.size], yard)
    and (every i in 1..ground.slopes.size { was_measured(ground.slopes[i].from, draft, line) })
    and every spot in draft.spots {
      if mark_in_reach(draft, spot.point, line) is some(mark) { ground.bends_at(mark) }
    }
}

// Of the heights that share a mark, the one nearest the line counts, or in a tie the lowest.
pub spec fn was_measured(reading: Reading, draft: Plan, line: Line) -> Bool {
  any spot in draft.spots {
    mark_in_reach(draft, spot.point, line) == reading.mark
      and spot.height == reading.height
      and every other in draft.spots {
        if mark_in_reach(draft, other.point, line) == reading.mark {
          (offset(spot.point, line), spot.height) <= (offset(other.point, line), other.height)
        }
      }
  }
}

fn ground_along(draft: Plan, index: Int, yard: Terrain) -> Profile {
  proved require draft.line(index).length() > 0
  claim is_ground_of(result, draft, index, yard)

  line = draft.line(index)
  first = Reading { mark: 0, height: corner_height(draft.corners[index], yard) }
  end = draft.corners[draft.end_of(index)]
  last = Reading { mark: line.length(), height: corner_height(end, yard) }
  between = readings_along(draft, line)
  spec measured = between
  ground = Profile.through([first, last] + between)

  // The corners come first, so they are the ends, and each other bend is a measured height.
  prove ground.bends_at(first.mark) and ground.bends_at(last.mark)
  prove every it in ground.slopes { 0 <= it.from.mark and it.to.mark <= last.mark }
  prove ground.slopes[0].from == first
  prove ground.slopes[ground.slopes.size - 1].to == last
  prove every i in 1..ground.slopes.size {
    profile.is_first_at_its_mark(ground.slopes[i].from, measured)
  }

  ground
}

fn readings_along(draft: Plan, line: Line) -> List<Reading> {
  claim every it in result { 0 < it.mark < line.length() }
  claim every it in result {
    if profile.is_first_at_its_mark(it, result) { was_measured(it, draft, line) }
  }

  claim every spot in draft.spots {
    if mark_in_reach(draft, spot.point, line) is some(mark) {
      any it in result { it.mark == mark }
    }
  }

  nearby = draft.spots.filter(spot => mark_in_reach(draft, spot.point, line) is not none)
  nearest_first = nearby.sorted_by(spot => (offset(spot.point, line), spot.height))
  prove every spot in draft.spots {
    mark_in_reach(draft, spot.point, line) is none or nearest_first.has(spot)
  }

  prove every spot in nearest_first { draft.spots.has(spot) }
  var readings = List<Reading>()
  for at, spot in nearest_first {
    invariant every done in 0..at {
      if mark_in_reach(draft, nearest_first[done].point, line) is some(mark) {
        any it in readings { it.mark == mark }
      }
    }

    invariant every i, it in readings {
      was_measured(it, draft, line) or any j in 0..i { readings[j].mark == it.mark }
    }

    mark = mark_in_reach(draft, spot.point, line) else continue
    readings.push(Reading { mark, height: spot.height })
  }

  readings
}
