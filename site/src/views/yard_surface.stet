// The plan view's <svg>, which turns pointers and keys into drags, pans and zooms.
import extra/gestures { Motion }
import ../drawing/svg
import ../rules/geometry { Line, Place }
import ../rules/moving
import ../state/commands
import ../state/focus
import ../state/screen
import ../state/tools
import ../state/viewport
import ../state/workspace

live middle = Place { x: screen.yard.width / 2.0, y: screen.yard.height / 2.0 }

pub view YardSurface(children: view()) {
  var pointers = gestures.Pointers.new()
  var hovered: Place? = none

  // This is from the pointer to the middle of the piece that was pressed. It outlasts a canceled
  // drag, so that the rest of the gesture doesn't pan the view.
  var grip: Place? = none

  fn press(pointer: PointerEvent) {
    if pointer.button != 0 { return }
    @pointers.press(pointer)
    if @pointers.count() > 1 { workspace.cancel_drag() }
    @grip = none
    held = workspace.drag else return
    @grip = moving.place_of(held.start, held.piece)?.minus(place_under(pointer))
  }

  fn follow(pointer: PointerEvent) {
    @hovered = place_under(pointer)
    motion = @pointers.move(pointer) else return
    if @grip is some(grip) {
      workspace.drag_to(place_under(pointer).plus(grip), viewport.reach)
    } else {
      viewport.follow(in_view_box(motion, pointer))
    }
  }

  fn lift(pointer: PointerEvent) {
    is_tap = @pointers.lift(pointer)
    if workspace.drag is not none {
      workspace.drop()
    } else if is_tap {
      tools.use_at(place_under(pointer), viewport.reach)
    }
  }

  <svg
    id="yard"
    viewBox="0 0 {screen.yard.width} {screen.yard.height}"
    role="group"
    aria-label="The yard"
    tabindex="0"
    class.placing={tools.current != :select}
    on.pointerenter={focus.leave_field_for(event)}
    on.pointerleave={@hovered = none}
    on.pointerdown={press(event)}
    on.pointermove={follow(event)}
    on.pointerup={lift(event)}
    on.pointercancel={
      @pointers.cancel(event)
      workspace.cancel_drag()
    }
    on.touchend={if tools.current == :height { focus.keep_after_tap(event) }}
    on.wheel={turn_wheel(event)}
    on.keydown={press_key(event)}
  >
    children()
    if tools.current == :line and @hovered is some(place) { <NextRun to={place}/> }
    <path class="crosshair" d="M{svg.pair(@middle)}m-12 0h24m-12-12v24"/>
  </svg>
}

view NextRun(to: Place) {
  draft = workspace.built.plan
  last = draft.corners.last() else return
  line = Line { from: last.point, to: tools.next_corner(to, viewport.reach) }

  if draft.is_closed or line.length() == 0 { return }

  (start, end) = (viewport.lens.pixel(line.from.place()), viewport.lens.pixel(line.to.place()))

  <g class="next-run">
    <polyline points={svg.points([start, end])}/>
    <text x={end.x} y={end.y - 14.0}>{draft.units.long(line.length())}</text>
  </g>
}

// A plain wheel is left to scroll the page.
fn turn_wheel(wheel: PointerEvent) {
  if not wheel.ctrl and not wheel.meta { return }
  wheel.prevent_default()
  viewport.follow(in_view_box(gestures.wheel(wheel), wheel))
}

// Without a pointer, the arrows pan the yard under a crosshair, and Enter uses the tool there.
fn press_key(key: KeyEvent) {
  if key.key == "Enter" and key.target_is_self {
    return tools.use_at(viewport.lens.place(@middle), viewport.reach)
  }

  if workspace.selected is not none and tools.current == :select {
    return commands.press_in_drawing(key)
  }

  motion = gestures.key(key, screen.yard.width, screen.yard.height) else return
  key.prevent_default()
  viewport.follow(motion)
}

fn place_under(pointer: PointerEvent) -> Place {
  viewport.lens.place(Place { x: pointer.x, y: pointer.y }.times(screen.yard.width / pointer.width))
}

fn in_view_box(motion: Motion, pointer: PointerEvent) -> Motion {
  ratio = screen.yard.width / pointer.width
  Motion {
    ..motion,
    x: motion.x * ratio,
    y: motion.y * ratio,
    dx: motion.dx * ratio,
    dy: motion.dy * ratio,
  }
}
