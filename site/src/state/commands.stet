// The keyboard's shortcuts.
import widgets/shortcuts { Command }
import ../rules/geometry { Place }
import ./tools
import ./workspace

pub type Action = undo | redo | back_out | remove | nudge(x: Int, y: Int)

var listener = shortcuts.Listener()

pub const general: List<Command<Action>> = [
  Command { id: :undo, label: "Undo", keys: "mod+z" },
  Command { id: :redo, label: "Redo", keys: "mod+shift+z" },
  Command { id: :back_out, label: "Cancel or deselect", keys: "escape" },
]

const for_selection: List<Command<Action>> = [
  Command { id: :remove, label: "Remove", keys: "delete" },
  Command { id: :remove, label: "Remove", keys: "backspace" },
  Command { id: :nudge(-1, 0), label: "Move left", keys: "left" },
  Command { id: :nudge(1, 0), label: "Move right", keys: "right" },
  Command { id: :nudge(0, -1), label: "Move up", keys: "up" },
  Command { id: :nudge(0, 1), label: "Move down", keys: "down" },
]

pub fn press_anywhere(key: KeyEvent) { run(@listener.press(key, general) else return) }

// These keys only work in a drawing, so that scrolling the page can't move a piece that's out of
// sight.
pub fn press_in_drawing(key: KeyEvent) {
  if workspace.selected is not none { run(@listener.press(key, for_selection) else return) }
}

fn run(chosen: Action) {
  match chosen {
    :undo => workspace.undo()
    :redo => workspace.redo()
    :back_out => if not workspace.cancel_drag() { tools.choose(:select) }
    :remove => workspace.remove_selected()
    :nudge(x, y) => workspace.nudge_selected(Place { x: F64(x), y: F64(y) })
  }
}
