// All that the page does about the focus of its fields. There are two aims: what's typed replaces
// the value of a field that the page has put someone in, and what's half typed is never lost.
//
// - A form in the inspector gives its first control `id={focus.first_field}`. The inspector is
//   drawn with `form_key`, so each piece gets fields of its own.
// - To select a piece and put someone in that control, call `workspace.select_to_type`.
// - A field for a length is a `LengthField`, which calls `start_afresh` after each entry.
// - A drawing has `on.pointerenter={focus.leave_field_for(event)}`. If a tap on it puts someone in
//   a field, it also has `on.touchend={focus.keep_after_tap(event)}` for that tap.
//
// typing.tests tries each way into a field, so add any new one there.
import browser
import ../rules/pieces { Piece }
import ../rules/plan { Plan }

pub const first_field = "first-field"

// A new height has the key that it will have once it's in the plan, so it keeps its field, and the
// focus, as its value is entered.
pub fn form_key(piece: Piece, draft: Plan) -> Piece {
  if piece is :new_spot(_) { :spot(draft.spots.size) } else { piece }
}

pub fn go_to_first_field() {
  Window.focus(first_field)
  select_text()
}

// After Enter the focus is still in the field, and a second try has to replace the first.
pub fn start_afresh() {
  if focused_field() is not none { select_text() }
}

// Unlike a mouse, a finger presses and lifts before the focus moves. A tap that changes the
// selection would take the field away with its entry unsent, so this sends it as a finger arrives.
pub fn leave_field_for(pointer: PointerEvent) {
  if pointer.touch and focused_field() is some(field) { field.blur() }
}

// A tap is followed by a pretend click, which would take the focus back from the field.
pub fn keep_after_tap(touch_end: BasicEvent) { touch_end.prevent_default() }

// A field that's focused or rewritten has its caret at one end, so what's typed next would be
// joined to its value. In feet, that reads as another length. So this selects all that's in the
// field, once the page is up to date.
action select_text() {
  restart if running

  await next_draw()
  focused_field()?.select()
}

fn focused_field() -> HTMLInputElement? { document.active_element?.as<HTMLInputElement>() }
