// A plan is all that a person draws and types, and all that's saved. The rest is worked out from
// it.
import json { Json }
import ./geometry { Line, Place, Point }
import ./settings { Settings }
import ./terrain { Sample }
import ./units { Units }

// A corner with no height takes an estimate from the heights around it.
pub data Corner { point: Point, height: Int? = none }

// A height that was measured somewhere other than a corner.
pub data Spot { point: Point, height: Int }

pub data Tree { point: Point, root_radius: Int }

// These are as someone sees them who's walking along the run.
pub type Hinge = first_post | second_post
pub type Side = left | right

// `mark` is that of the gate's first post, and `width` is the clear width between its posts.
pub data Gate { run: Int, mark: Int, width: Int, hinge: Hinge = :first_post, swing: Side = :right }

pub fn Gate.with_other_hinge(self) -> Gate {
  Gate { ..self, hinge: if @hinge == :first_post { :second_post } else { :first_post } }
}

pub fn Gate.with_other_swing(self) -> Gate {
  Gate { ..self, swing: if @swing == :left { :right } else { :left } }
}

// A place on the fence line, which is `mark` along a run from its first corner.
pub data Site { run: Int, mark: Int }

// Run i goes from corner i to the next. A pin is a point in the yard, and not a distance along a
// run, so that reshaping the line can't carry it off.
pub data Plan {
  units: Units,
  settings: Settings,
  corners: List<Corner> = [],
  is_closed: Bool = false,
  gates: List<Gate> = [],
  pins: List<Point> = [],
  trees: List<Tree> = [],
  spots: List<Spot> = [],
}

pub Plan is Json

// Few points are exactly on a slanted line, so a pin may be this many ticks off its run.
const pin_tolerance = 2.0

pub fn Plan.empty(system: Units) -> Plan {
  Plan { units: system, settings: Settings.usual(system) }
}

pub fn Plan.run_count(self) -> Int {
  if @is_closed { @corners.size } else { max(0, @corners.size - 1) }
}

pub fn Plan.end_of(self, run: Int) -> Int { (run + 1) % @corners.size }

pub fn Plan.line(self, run: Int) -> Line {
  Line { from: @corners[run].point, to: @corners[@end_of(run)].point }
}

pub fn Plan.lines(self) -> List<Line> { List.filled_by(@run_count(), run => @line(run)) }

pub fn Plan.nearest_run(self, place: Place) -> Int? {
  @lines().find_min_by(line => line.distance_to(place))
}

// Returns none if the pin isn't on this line.
pub fn pin_mark(pin: Point, line: Line) -> Int? {
  if line.distance_to(pin.place()) <= pin_tolerance { line.mark_of(pin.place()) } else { none }
}

pub spec fn Plan.has_pins_on_runs(self) -> Bool {
  every pin in @pins {
    any run in 0..@run_count() { pin_mark(pin, @line(run)) is not none }
  }
}

pub spec fn Plan.has_gates_on_runs(self) -> Bool {
  every gate in @gates { 0 <= gate.run < @run_count() }
}

pub spec fn Plan.has_gates_apart(self) -> Bool {
  every later, gate in @gates {
    every earlier in 0..later {
      @gates[earlier].run != gate.run or @gates[earlier].mark != gate.mark
    }
  }
}

pub fn Plan.second_mark(self, gate: Gate) -> Int { gate.mark + @settings.post_width + gate.width }

// Returns every height that was typed, whether at a corner or not.
pub fn Plan.heights(self) -> List<Spot> {
  @corners.filter_map(corner => Spot { point: corner.point, height: try corner.height }) + @spots
}

// It takes two heights to show a slope.
pub fn Plan.is_measured(self) -> Bool { @heights().size >= 2 }

pub fn Plan.samples(self) -> List<Sample> {
  @heights().map(spot => Sample { place: spot.point.place(), height: F64(spot.height) })
}

// Corners are lettered like a spreadsheet's columns.
pub fn corner_name(index: Int) -> Text {
  letter = "{Char(u8(65 + index % 26))}"
  if index < 26 { letter } else { corner_name(index / 26 - 1) + letter }
}

pub fn Plan.run_name(self, run: Int) -> Text { "{corner_name(run)}–{corner_name(@end_of(run))}" }

expect [0, 25, 26, 53].map(corner_name) == ["A", "Z", "AA", "BB"]
