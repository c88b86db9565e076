import icons { Icon }
import uploads
import widgets/menus
import ../rules/example
import ../rules/plan { Plan }
import ../rules/units { Units }
import ../state/workspace
import ../state/yards
import ./help { Help }

pub view TopBar() {
  var shows_help = false

  <header class="top-bar">
    <h1><Icon name={icons.fence}/>"Fence Posts on a Slope"</h1>
    <button
      class="ghost icon"
      aria-label="Undo"
      data-tip="Undo"
      disabled={not workspace.can_undo}
      on.click={workspace.undo()}
    >
      <Icon name={icons.undo_2}/>
    </button>
    <button
      class="ghost icon"
      aria-label="Redo"
      data-tip="Redo"
      disabled={not workspace.can_redo}
      on.click={workspace.redo()}
    >
      <Icon name={icons.redo_2}/>
    </button>
    <button class="ghost" on.click={@shows_help = true}>"Help"</button>
    <uploads.FileButton
      class="ghost"
      accept=".json"
      multiple={false}
      on.files={for file in value { yards.open(file) }}
    >
      "Open"
    </uploads.FileButton>
    <YardMenu/>
  </header>
  if @shows_help { <Help on.close={@shows_help = false}/> }
}

view YardMenu() {
  <menus.Menu class="primary">
    view label() { "Yard" <Icon name={icons.chevron_down}/> }
    for system in Units.all {
      <menus.MenuItem on.click={yards.start(Plan.empty(system))}>
        "Empty yard in {system.label}"
      </menus.MenuItem>
    }
    for system in Units.all {
      <menus.MenuItem on.click={yards.start(example.yard(system))}>
        "Example in {system.label}"
      </menus.MenuItem>
    }
    if not yards.earlier.is_empty() { <hr/> }
    for i, draft in yards.earlier key i {
      <menus.MenuItem on.click={yards.start(draft)}>
        "Back to the {draft.units.long(draft.lines().sum(line => line.length()))} fence"
      </menus.MenuItem>
    }
    <hr/>
    <menus.MenuItem on.click={yards.download()}>"Save to a file"</menus.MenuItem>
    <menus.MenuItem on.click={Window.print()}>"Print"</menus.MenuItem>
  </menus.Menu>
}
