// Starting another yard, and keeping one in a file.
import browser
import json
import widgets/toasts
import ../rules/fence
import ../rules/plan { Plan }
import ./tools
import ./viewport
import ./workspace

pub fn start(draft: Plan) {
  is_replacing = draft != workspace.built.plan
  if not workspace.change(it => it = draft) { return }
  tools.choose(if draft.corners.is_empty() { :line } else { :select })
  viewport.fit()
  if is_replacing {
    toasts.show("Undo brings back the yard that you had before.")
  }
}

pub fn download() {
  Files.download(File([json.encode(workspace.built.plan)], "fence-plan.json"))
}

pub action open(file: File) {
  queue if running

  text = await Files.read_text(file)
  if text is some(contents) and fence.read_plan(contents) is some(draft) {
    start(draft)
  } else {
    toasts.show("That file isn't a fence plan that this page can build.", kind: :error)
  }
}
