// The fence that's being worked on, with its history. Every change to the plan comes through here.
import storage
import extra/undo as history
import widgets/toasts
import ../rules/example
import ../rules/fence { Fence }
import ../rules/plan { Plan }
import ../rules/problems

live saved = storage.slot(
  "plan",
  example.yard(:metric),
  from_text: fence.read_plan,
  on.outside_change: follow_other_tab(),
)

pub var built = rebuild(@saved.value)
var steps = history.History<Plan>.new(max_steps: 200)

pub live system = @built.plan.units
pub live found = problems.find(@built)
pub live can_undo = @steps.can_undo()
pub live can_redo = @steps.can_redo()
pub live is_saved_plan_unreadable = @saved.is_unreadable

// Makes a change as one step. If the plan can't be built, this says why and returns false.
pub fn change(make_change: fn(edit Plan)) -> ignorable Bool {
  var draft = copy @built.plan
  make_change(edit draft)
  if draft == @built.plan { return true }
  next = Fence.build(draft) catch refusal {
    toasts.show(refusal.reason(@system), kind: :warning)
    return false
  }

  @steps.record(@built.plan)
  keep(next)
  true
}

pub fn undo() {
  var draft = copy @built.plan
  if @steps.undo(edit draft) { keep(rebuild(draft)) }
}

pub fn redo() {
  var draft = copy @built.plan
  if @steps.redo(edit draft) { keep(rebuild(draft)) }
}

fn keep(take next: Fence) {
  @built = next
  @saved.set(@built.plan)
}

// The history goes, since Undo would otherwise erase the other tab's work.
fn follow_other_tab() {
  @built = rebuild(@saved.value)
  @steps.clear()
}

fn rebuild(draft: Plan) -> Fence {
  Fence.build(draft) catch _ { panic("this plan has been built before") }
}
