import icons { Icon }
import ../state/workspace

pub view TopBar() {
  <header class="top-bar">
    <h1><Icon name={icons.fence}/>"Fence Posts on a Slope"</h1>
    <button
      class="ghost icon"
      aria-label="Undo"
      data-tip="Undo"
      disabled={not workspace.can_undo}
      on.click={workspace.undo()}
    >
      <Icon name={icons.undo_2}/>
    </button>
    <button
      class="ghost icon"
      aria-label="Redo"
      data-tip="Redo"
      disabled={not workspace.can_redo}
      on.click={workspace.redo()}
    >
      <Icon name={icons.redo_2}/>
    </button>
  </header>
}
