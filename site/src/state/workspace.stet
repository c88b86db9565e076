// The fence that's being worked on, with its history. Every change to the plan comes through here.
import storage
import extra/undo as history
import widgets/toasts
import ../rules/comparison
import ../rules/example
import ../rules/fence { Fence }
import ../rules/geometry { Place }
import ../rules/moving
import ../rules/pieces { Piece }
import ../rules/plan { Plan }
import ../rules/problems
import ./focus

// While a piece is held, `built` shows where it would land, and `start` is what's saved. Each move
// is worked out afresh from `start`. `refusal` says why the piece has stopped following the
// pointer.
pub data Drag { start: Fence, piece: Piece, refusal: Text? = none }

live saved = storage.slot(
  "plan",
  example.yard(:metric),
  from_text: fence.read_plan,
  on.outside_change: follow_other_tab(),
)

pub var built = rebuild(@saved.value)
pub var selected: Piece? = none
pub var drag: Drag? = none
var steps = history.History<Plan>.new(max_steps: 200)

// What's slow to draw follows this, which waits for a drag to end.
pub live settled = @drag?.start else @built
pub live outcomes = comparison.compare(@settled)

pub live system = @built.plan.units
pub live found = problems.find(@built)
pub live can_undo = @steps.can_undo()
pub live can_redo = @steps.can_redo()
pub live is_saved_plan_unreadable = @saved.is_unreadable

// Makes a change as one step. If the plan can't be built, this says why and returns false.
pub fn change(make_change: fn(edit Plan)) -> ignorable Bool {
  if cancel_drag() { return false }
  var draft = copy @built.plan
  make_change(edit draft)
  if draft == @built.plan { return true }
  next = Fence.build(draft) catch refusal {
    toasts.show(refusal.reason(@system), kind: :warning)
    return false
  }

  @steps.record(@built.plan)
  keep(next)
  if @selected is some(:free_post(_) | :panel(_)) { @selected = none }
  true
}

// A press also commits a half-typed field, which may do away with the very piece that was pressed.
pub fn select(piece: Piece?) {
  @selected = if piece?.is_in(@built) == true { piece } else { none }
}

pub fn select_to_type(piece: Piece) {
  select(piece)
  focus.go_to_first_field()
}

pub fn remove_selected() {
  piece = @selected else return
  if change(it => pieces.remove(edit it, piece)) { @selected = none }
}

pub fn grab(piece: Piece) {
  cancel_drag()
  select(piece)
  if @selected == piece { @drag = Drag { start: @built, piece } }
}

pub fn drag_to(place: Place, reach: F64) {
  edit held = @drag else return
  var draft = copy held.start.plan
  piece = moving.move(edit draft, held.piece, place, reach)
  @built = Fence.build(draft) catch refusal {
    held.refusal = refusal.reason(@system)
    return
  }

  held.refusal = none
  @selected = piece
}

// Returns true if the piece has moved.
pub fn drop() -> ignorable Bool {
  held = @drag.take() else return false
  if held.start.plan == @built.plan { return false }
  @steps.record(held.start.plan)
  @saved.set(@built.plan)
  true
}

// Returns false if nothing was held.
pub fn cancel_drag() -> ignorable Bool {
  held = @drag.take() else return false
  @built = held.start
  @selected = held.piece
  true
}

// Moves by a hand, or by a few if it takes that to get clear of another post.
pub fn nudge_selected(direction: Place) {
  if cancel_drag() { return }
  piece = @selected else return
  from = moving.place_of(@built, piece) else return
  for hands in 1..=6 {
    grab(piece)
    drag_to(from.plus(direction.times(F64(hands * @system.hand))), 0.0)
    to = moving.place_of(@built, @selected else piece) else panic("it has just been moved")

    // Snapping can take a piece sideways or back, which isn't what was asked for.
    if to.minus(from).dot(direction) >= 1.0 and drop() { return }
    cancel_drag()
  }
}

pub fn undo() {
  if cancel_drag() { return }
  var draft = copy @built.plan
  if @steps.undo(edit draft) { go_to(draft) }
}

pub fn redo() {
  if cancel_drag() { return }
  var draft = copy @built.plan
  if @steps.redo(edit draft) { go_to(draft) }
}

fn go_to(draft: Plan) {
  @selected = none
  keep(rebuild(draft))
}

fn keep(take next: Fence) {
  @built = next
  @saved.set(@built.plan)
}

// The history goes, since Undo would otherwise erase the other tab's work.
fn follow_other_tab() {
  @built = rebuild(@saved.value)
  @selected = none
  @drag = none
  @steps.clear()
}

fn rebuild(draft: Plan) -> Fence {
  Fence.build(draft) catch _ { panic("this plan has been built before") }
}
