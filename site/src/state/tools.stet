// What a click on the plan view does.
import widgets/toasts
import ../rules/geometry { Place, Point }
import ../rules/moving
import ../rules/pieces { Piece }
import ../rules/plan { Corner, Gate, Site, Tree }
import ../rules/reshaping
import ./measuring
import ./workspace { change }

pub table Tool | label: Str | needs_a_line: Bool {
  select       | "Select"   | false
  line         | "Line"     | false
  height       | "Height"   | false
  gate         | "Gate"     | true
  tree         | "Tree"     | false
  pin          | "Pin"      | true
}

var chosen = if workspace.built.runs.is_empty() { Tool.line } else { Tool.select }

live draft = workspace.built.plan
pub live current = if is_available(@chosen) { @chosen } else { Tool.line }

pub live hint: Str = match @current {
  :select if @draft.run_count() == 0 => "Choose Line to draw a fence."
  :select => "Drag a gate, a corner, a tree or a post. Click anything to type its measurements."
  :line if @draft.is_closed =>
    "Click the line to add a corner. For a fresh start, use the Yard menu."
  :line if @draft.corners.is_empty() => "Click where the fence begins."
  :line if @draft.corners.size < 3 => "Click the next corner, or the last one again to finish."
  :line => "Click the next corner, A to close the fence, or the last one again to finish."
  :height =>
    "Click where you measured, and type the ground's height. Higher ground has larger numbers."
  :gate => "Click the line where the gate should go."
  :tree => "Click where the trunk is."
  :pin => "Click the line where a post has to stand."
}

pub fn is_available(tool: Tool) -> Bool { not tool.needs_a_line or @draft.run_count() > 0 }

pub fn choose(tool: Tool) {
  workspace.cancel_drag()
  workspace.select(none)
  @chosen = tool
}

// `reach` is how near, in ticks, a click has to be to something to count as on it.
pub fn use_at(place: Place, reach: F64) {
  match @current {
    :select => workspace.select(none)
    :line => draw_line(place, reach)
    :height => measuring.ask_near(place, reach)
    :gate => add_gate(place)
    :tree => {
      tree = Tree { point: place.snapped(@draft.units.hand), root_radius: 7 * @draft.units.hand }
      if change(it => it.trees.push(tree)) { finish_with(:tree(@draft.trees.size - 1)) }
    }
    :pin => {
      pin = moving.on_line(@draft, place)
      if change(it => it.pins.push(pin)) { finish_with(:pin(@draft.pins.size - 1)) }
    }
  }
}

// The keyboard's crosshair moves in steps that are too long to land on a piece, so Enter on one
// stands for a click on its middle. Enter on a height asks for that one, however near the line it
// is.
pub fn use_on(piece: Piece, reach: F64) {
  middle = match piece {
    :run(index) => some(workspace.built.place_at(index, @draft.line(index).length() / 2))
    else => moving.place_of(workspace.built, piece)
  }

  wants_itself = @current == :select or (@current == :height and piece is :spot(_))
  if not wants_itself and middle is some(place) {
    use_at(place, reach)
  } else {
    workspace.select_to_type(piece)
  }
}

fn finish_with(piece: Piece) {
  @chosen = :select
  workspace.select(piece)
}

// Returns where a click would take the line next.
pub fn next_corner(place: Place, reach: F64) -> Point {
  index = moving.corner_near(@draft, place, reach)
    else return moving.squared_up(@draft, @draft.corners.size, place, reach)
  @draft.corners[index].point
}

fn draw_line(place: Place, reach: F64) {
  if moving.corner_near(@draft, place, reach) is some(index) {
    if @draft.corners.size == 1 { return }
    if index != 0 or change(it => it.is_closed = true) { finish_with(:corner(0)) }
  } else if moving.is_near_line(@draft, place, reach) {
    Site { run, mark } = moving.site_near(@draft, place)
    if change(it => reshaping.split_run(edit it, run, mark)) { finish_with(:corner(run + 1)) }
  } else if @draft.is_closed {
    toasts.show("This fence is closed, so a new corner has to be on its line.")
  } else {
    point = next_corner(place, reach)
    change(it => it.corners.push(Corner { point }))
  }
}

fn add_gate(place: Place) {
  index = @draft.gates.size
  is_added = change(it => {
    it.gates.push(Gate { run: 0, mark: 0, width: it.units.pace })
    moving.move_gate(edit it, index, place)
  })

  if is_added { finish_with(:gate(index)) }
}
