// The inspector's fields for each kind of piece. state/focus.stet says what a new form has to do.
import widgets/toasts
import ../rules/fence { Fence }
import ../rules/geometry { Point }
import ../rules/heights
import ../rules/pieces { Height, Piece }
import ../rules/plan { Site, corner_name }
import ../rules/reshaping
import ../rules/runs
import ../rules/schedules
import ../rules/swing
import ../state/focus
import ../state/measuring
import ../state/workspace { change }
import ./length_field { LengthField }

pub view CornerForm(built: Fence, index: Int) {
  corner = built.plan.corners[index]

  <LengthField
    id={focus.first_field}
    label="Ground height"
    length={corner.height}
    placeholder="≈ {built.plan.units.long(runs.corner_height(corner, built.terrain))}"
    on.enter={change(it => it.corners[index].height = value)}
    on.clear={change(it => it.corners[index].height = none)}
  />
  <button on.click={workspace.select_to_type(:corner(built.plan.end_of(index)))}>
    "Next corner"
  </button>
}

pub view RunForm(built: Fence, index: Int) {
  system = built.plan.units
  sum = schedules.runs(built)[index]

  <LengthField
    id={focus.first_field}
    label="Run length"
    length={sum.length}
    on.enter={set_length(index, value)}
  />
  <button on.click={workspace.select_to_type(:run((index + 1) % built.runs.size))}>
    "Next run"
  </button>
  <p>
    "Bays {system.long(sum.bays)} + posts {system.long(sum.posts)} + gates {system.long(sum.gates)} = {system.long(sum.length)}"
  </p>
}

// Another run may have to take up the change, and its length may have been typed too.
fn set_length(run: Int, length: Int) {
  before = copy workspace.built.plan
  if not change(it => reshaping.set_length(edit it, run, max(length, 0))) { return }
  for other in 0..before.run_count() {
    (was, now) = (before.line(other).length(), workspace.built.runs[other].length)
    if other == run or now == was { continue }
    (name, system) = (before.run_name(other), before.units)
    toasts.show("That also changed run {name}, from {system.long(was)} to {system.long(now)}.")
  }
}

pub view GateForm(built: Fence, index: Int) {
  gate = built.plan.gates[index]
  open_latch = swing.leaf_at(built.plan, gate, swing.fully_open).snapped(1)

  <LengthField
    id={focus.first_field}
    label="Opening"
    length={gate.width}
    on.enter={change(draft => reshaping.resize(edit draft, it => it.gates[index].width = value))}
  />
  <LengthField
    label="First post from {corner_name(gate.run)}"
    length={gate.mark}
    on.enter={change(it => it.gates[index].mark = value)}
  />
  <div class="row whole-row">
    <button
      class="small"
      on.click={change(it => it.gates[index] = it.gates[index].with_other_swing())}
    >
      "Open other way"
    </button>
    <button
      class="small"
      on.click={change(it => it.gates[index] = it.gates[index].with_other_hinge())}
    >
      "Hinge on other post"
    </button>
    <button class="link" on.click={measuring.ask_at(open_latch)}>
      "Add a height where it opens to"
    </button>
  </div>
}

pub view PinForm(built: Fence, index: Int) {
  post = built.posts[Piece.pin(index).post(built) else return]

  <LengthField
    id={focus.first_field}
    label="Distance from {corner_name(post.run)}"
    length={post.mark}
    on.enter={change(it => it.pins[index] = it.line(post.run).point_at(value))}
  />
  <p>"The other posts are spaced around this one."</p>
}

pub view FreePostForm(built: Fence, index: Int) {
  fn pin(point: Point) {
    if change(it => it.pins.push(point)) { workspace.select(:pin(built.plan.pins.size)) }
  }

  post = built.posts[index]

  <p>
    "It's {built.plan.units.long(post.mark)} from {corner_name(post.run)}, and may move as the plan changes."
  </p>
  <button id={focus.first_field} on.click={pin(built.runs[post.run].line.point_at(post.mark))}>
    "Pin it here"
  </button>
}

pub view TreeForm(built: Fence, index: Int) {
  <LengthField
    id={focus.first_field}
    label="Roots reach"
    length={built.plan.trees[index].root_radius}
    on.enter={change(it => it.trees[index].root_radius = value)}
  />
  <p>"Holes are kept this far from the trunk's center, wherever a panel can bridge the roots."</p>
}

pub view SpotForm(built: Fence, asked: Height) {
  (point, height, site): (Point, Int?, Site?) = match asked {
    :spot(index) => {
      spot = built.plan.spots[index]
      (spot.point, spot.height, heights.site_in_ground(built, spot))
    }
    :new_spot(at) => (at, none, heights.site_if_measured(built, at))
  }

  <LengthField
    id={focus.first_field}
    label="Ground height"
    length={height}
    placeholder="≈ {built.plan.units.long(built.ground_at(point))}"
    on.enter={measuring.enter(asked, value)}
  />
  <p>{whereabouts(built, site)}</p>
}

fn whereabouts(built: Fence, site: Site?) -> Text {
  if site is some(Site { run, mark }) {
    return "It's on the fence line, {built.plan.units.long(mark)} from {corner_name(run)}."
  }

  "It's off the fence line, so it counts for gate swings and for corners that have no height."
}

pub view PanelFacts(built: Fence, index: Int) {
  (span, system) = (built.spans[index], built.plan.units)
  spare = built.plan.settings.panel_width - span.opening.width

  <p>
    if spare == 0 {
      "It's a whole panel. "
    } else {
      "Trim {system.short(spare)} off, to leave {system.long(span.opening.width)}. "
    }
    "The gap beneath it reaches {system.short(span.level.gap())}, at {system.long(span.level.lowest.mark)} from {corner_name(span.run)}."
  </p>
}
