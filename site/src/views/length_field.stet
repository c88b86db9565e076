import widgets/toasts
import ../rules/units { Scale }
import ../state/focus
import ../state/workspace

// A field for a length in the plan's units. It goes back to `length` if what's typed is turned
// down. Emptying it sends `on.clear`.
pub view LengthField(
  label: Str,
  length: Int?,
  scale: Scale = :long,
  on.enter: Int,
  on.clear,
  ...input,
) {
  fn enter(typed: Str) {
    if typed.is_blank() {
      on.clear()
    } else if workspace.system.read(typed, scale) is some(ticks) {
      on.enter(ticks)
    } else {
      toasts.show(workspace.system.complaint(typed, scale), kind: :warning)
    }

    focus.start_afresh()
  }

  text: Text = if length is some(ticks) { workspace.system.write(ticks, scale) } else { "" }
  <label>
    {label}
    <input autocomplete="off" spellcheck="false" value={text} on.change={enter(value)} .../>
  </label>
}
