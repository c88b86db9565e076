// How the plan view is panned and zoomed.
import extra/gestures
import ../drawing/camera { Camera }
import ../rules/geometry { Place }
import ./screen
import ./workspace

const snap_pixels = 9.0

// The view frames the plan as it was when it was last fitted, so that it holds still during an
// edit.
var framed = workspace.built.plan
var moved = gestures.Placement {}

live fitted = Camera.framing(@framed, screen.yard.width, screen.yard.height)

pub live lens = Camera {
  origin: @fitted.origin.times(@moved.scale).plus(Place { x: @moved.x, y: @moved.y }),
  scale: @fitted.scale * @moved.scale,
}

// How near, in ticks, a click has to be to something to count as on it.
pub live reach = snap_pixels / @lens.scale

// A tick is another size in other units, as when Undo brings back another yard.
task follow_units {
  restart on workspace.system

  fit()
}

pub fn fit() {
  @framed = workspace.built.plan
  @moved = gestures.Placement {}
}

pub fn follow(motion: gestures.Motion) { @moved.follow(motion, min_scale: 0.1, max_scale: 20.0) }

pub fn zoom(scale: F64) {
  follow(gestures.Motion { x: screen.yard.width / 2.0, y: screen.yard.height / 2.0, scale })
}
