// A field that's focused or rewritten has its caret at one end, so what's typed next would be
// joined to its value. In feet, that reads as another length.
import browser

pub fn go_to_first_field() {
  Window.focus("first-field")
  select_text()
}

// Selects all that's in the focused field, once the page is up to date.
pub action select_text() {
  restart if running

  await next_draw()
  focused_field()?.select()
}

pub fn focused_field() -> HTMLInputElement? { document.active_element?.as<HTMLInputElement>() }
