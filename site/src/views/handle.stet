import browser
import ../rules/fence { Fence }
import ../rules/pieces { Piece }
import ../state/workspace

// Makes some shapes in a drawing stand for a piece, so that a press or a key selects it. The
// drawing itself follows the drag.
pub view Handle(built: Fence, piece: Piece, children: view(), ...g) {
  <g
    role="button"
    tabindex="0"
    aria-label={piece.name(built)}
    aria-pressed={workspace.selected == piece}
    on.pointerenter={if event.touch { leave_field() }}
    on.pointerdown={if event.button == 0 { workspace.grab(piece) }}
    on.keydown.enter.prevent={workspace.select_to_type(piece)}
    on.keydown.space.prevent={workspace.select(piece)}
    ...
  >
    children()
  </g>
}

// Unlike a mouse, a finger presses before the focus moves. Selecting another piece would take the
// field away with its entry unsent, so the field is left as the finger arrives.
fn leave_field() {
  if document.active_element?.as<HTMLInputElement>() is some(field) { field.blur() }
}
