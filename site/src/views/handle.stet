import ../rules/fence { Fence }
import ../rules/pieces { Piece }
import ../state/tools
import ../state/viewport
import ../state/workspace

// Makes some shapes in a drawing stand for a piece, so that a press or a key selects it. The
// drawing itself follows the drag.
pub view Handle(built: Fence, piece: Piece, children: view(), ...g) {
  <g
    role="button"
    tabindex="0"
    aria-label={piece.name(built)}
    aria-pressed={workspace.selected == piece}
    on.pointerdown={if event.button == 0 { workspace.grab(piece) }}
    on.keydown.enter.prevent={tools.use_on(piece, viewport.reach)}
    on.keydown.space.prevent={workspace.select(piece)}
    ...
  >
    children()
  </g>
}
