// The plan view's <svg>, which turns pointers and keys into drags, pans and zooms.
import extra/gestures { Motion }
import ../rules/geometry { Place }
import ../rules/moving
import ../state/commands
import ../state/screen
import ../state/viewport
import ../state/workspace

const snap_pixels = 9.0

pub view YardSurface(children: view()) {
  var pointers = gestures.Pointers.new()

  // This is from the pointer to the middle of the piece that was pressed. It outlasts a canceled
  // drag, so that the rest of the gesture doesn't pan the view.
  var grip: Place? = none

  fn press(pointer: PointerEvent) {
    if pointer.button != 0 { return }
    @pointers.press(pointer)
    if @pointers.count() > 1 { workspace.cancel_drag() }
    @grip = none
    held = workspace.drag else return
    @grip = moving.place_of(held.start, held.piece)?.minus(place_under(pointer))
  }

  fn follow(pointer: PointerEvent) {
    motion = @pointers.move(pointer) else return
    if @grip is some(grip) {
      workspace.drag_to(place_under(pointer).plus(grip), snap_pixels / viewport.lens.scale)
    } else {
      viewport.follow(in_view_box(motion, pointer))
    }
  }

  fn lift(pointer: PointerEvent) {
    is_tap = @pointers.lift(pointer)
    if workspace.drag is not none { workspace.drop() } else if is_tap { workspace.select(none) }
  }

  <svg
    id="yard"
    viewBox="0 0 {screen.yard.width} {screen.yard.height}"
    role="group"
    aria-label="The yard"
    tabindex="0"
    on.pointerdown={press(event)}
    on.pointermove={follow(event)}
    on.pointerup={lift(event)}
    on.pointercancel={
      @pointers.cancel(event)
      workspace.cancel_drag()
    }
    on.wheel={turn_wheel(event)}
    on.keydown={press_key(event)}
  >
    children()
  </svg>
}

// A plain wheel is left to scroll the page.
fn turn_wheel(wheel: PointerEvent) {
  if not wheel.ctrl and not wheel.meta { return }
  wheel.prevent_default()
  viewport.follow(in_view_box(gestures.wheel(wheel), wheel))
}

fn press_key(key: KeyEvent) {
  if workspace.selected is not none { return commands.press_in_drawing(key) }
  motion = gestures.key(key, screen.yard.width, screen.yard.height) else return
  key.prevent_default()
  viewport.follow(motion)
}

fn place_under(pointer: PointerEvent) -> Place {
  viewport.lens.place(Place { x: pointer.x, y: pointer.y }.times(screen.yard.width / pointer.width))
}

fn in_view_box(motion: Motion, pointer: PointerEvent) -> Motion {
  ratio = screen.yard.width / pointer.width
  Motion {
    ..motion,
    x: motion.x * ratio,
    y: motion.y * ratio,
    dx: motion.dx * ratio,
    dy: motion.dy * ratio,
  }
}
