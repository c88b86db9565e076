// Starting another yard, going back to an earlier one, and keeping one in a file.
import browser
import json
import storage
import widgets/toasts
import ../rules/example
import ../rules/fence
import ../rules/plan { Plan }
import ./tools
import ./viewport
import ./workspace

const most_kept = 10

// The yards that have been replaced, newest first. Undo has them too, but only until a reload.
live replaced = storage.slot("replaced", List<Plan>())

pub live earlier = @replaced.value.filter(draft => draft != workspace.settled.plan)

pub fn start(draft: Plan) {
  before = copy workspace.built.plan
  if not workspace.change(it => it = draft) { return }
  tools.choose(if draft.corners.is_empty() { :line } else { :select })
  viewport.fit()
  if draft == before or before == Plan.empty(before.units) or before == example.yard(before.units) {
    return
  }

  @replaced.change(yards => {
    yards.retain(other => other != before)
    yards.insert(0, before)
    yards.truncate(most_kept)
  })

  toasts.show("The yard that you had before is in the Yard menu.")
}

pub fn download() {
  Files.download(File([json.encode(workspace.built.plan)], "fence-plan.json"))
}

pub action open(file: File) {
  queue if running

  text = await Files.read_text(file)
  if text is some(contents) and fence.read_plan(contents) is some(draft) {
    start(draft)
  } else {
    toasts.show("That file isn't a fence plan that this page can build.", kind: :error)
  }
}
