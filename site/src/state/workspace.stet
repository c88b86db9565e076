// The fence that's being worked on, with its history. Every change to the plan comes through here.
import storage
import extra/undo as history
import widgets/toasts
import ../rules/example
import ../rules/fence { Fence }
import ../rules/pieces { Piece }
import ../rules/plan { Plan }
import ../rules/problems

live saved = storage.slot(
  "plan",
  example.yard(:metric),
  from_text: fence.read_plan,
  on.outside_change: follow_other_tab(),
)

pub var built = rebuild(@saved.value)
pub var selected: Piece? = none
var steps = history.History<Plan>.new(max_steps: 200)

pub live system = @built.plan.units
pub live found = problems.find(@built)
pub live can_undo = @steps.can_undo()
pub live can_redo = @steps.can_redo()
pub live is_saved_plan_unreadable = @saved.is_unreadable

// Makes a change as one step. If the plan can't be built, this says why and returns false.
pub fn change(make_change: fn(edit Plan)) -> ignorable Bool {
  var draft = copy @built.plan
  make_change(edit draft)
  if draft == @built.plan { return true }
  next = Fence.build(draft) catch refusal {
    toasts.show(refusal.reason(@system), kind: :warning)
    return false
  }

  @steps.record(@built.plan)
  keep(next)
  if @selected is some(:free_post(_) | :panel(_)) { @selected = none }
  true
}

// A press also commits a half-typed field, which may do away with the very piece that was pressed.
pub fn select(piece: Piece?) {
  @selected = if piece?.is_in(@built) == true { piece } else { none }
}

pub fn select_to_type(piece: Piece) {
  select(piece)
  Window.focus("first-field")
}

pub fn remove_selected() {
  piece = @selected else return
  if change(it => pieces.remove(edit it, piece)) { @selected = none }
}

pub fn undo() {
  var draft = copy @built.plan
  if @steps.undo(edit draft) { go_to(draft) }
}

pub fn redo() {
  var draft = copy @built.plan
  if @steps.redo(edit draft) { go_to(draft) }
}

fn go_to(draft: Plan) {
  @selected = none
  keep(rebuild(draft))
}

fn keep(take next: Fence) {
  @built = next
  @saved.set(@built.plan)
}

// The history goes, since Undo would otherwise erase the other tab's work.
fn follow_other_tab() {
  @built = rebuild(@saved.value)
  @selected = none
  @steps.clear()
}

fn rebuild(draft: Plan) -> Fence {
  Fence.build(draft) catch _ { panic("this plan has been built before") }
}
