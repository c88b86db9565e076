import widgets/toasts
import widgets/tooltips
import ./state/commands
import ./state/focus
import ./state/workspace
import ./views/checkup { Checkup }
import ./views/inspector { Inspector }
import ./views/lists { Lists, Totals }
import ./views/settings_form { SettingsForm }
import ./views/side_view { SideView }
import ./views/top_bar { TopBar }
import ./views/ways { Ways }
import ./views/yard_view { YardView }

view Page() {
  <div class="planner" on.keydown={commands.press_anywhere(event)}>
    <TopBar/>
    if workspace.is_saved_plan_unreadable {
      <p class="alert warning" role="alert">
        "Your saved plan couldn't be read, so this is the example."
      </p>
    }
    <main>
      <YardView/>
      <aside class="sheet sidebar">
        if workspace.selected is some(piece) {
          <Inspector
            key={focus.form_key(piece, workspace.built.plan)}
            built={workspace.built}
            piece={piece}
          />
        }
        <Checkup built={workspace.built} found={workspace.found}/>
        <Totals built={workspace.built}/>
      </aside>
      <SideView/>
      <div class="results">
        if not workspace.outcomes.is_empty() { <Ways outcomes={workspace.outcomes}/> }
        <Lists built={workspace.settled}/>
      </div>
      <SettingsForm chosen={workspace.built.plan.settings}/>
    </main>
    <toasts.ToastList/>
    <tooltips.Tooltips/>
  </div>
}
