// The fence unrolled, as it looks from the side.
import extra/gestures
import ../drawing/svg
import ../drawing/unrolled { Sheet }
import ../rules/fence { Fence }
import ../state/commands
import ../state/focus
import ../state/screen
import ../state/workspace
import ./side_pieces { SidePost, SideSpan, Warning }

pub view SideView() {
  var chosen: Int? = none
  live built = workspace.built
  live only = if @chosen is some(run) and run < @built.runs.size { some(run) } else { none }
  live sheet = if @built.runs.is_empty() {
    none
  } else {
    some(Sheet(@built, @only, screen.side.width, screen.side.height))
  }

  <section class="sheet side-view" aria-label="Side view">
    <header>
      <h2>"From the side"</h2>
      if @sheet is some(sheet) { <Captions built={@built} sheet={sheet}/> }
      if @built.runs.size > 1 {
        <div class="segmented" role="group" aria-label="Runs to show">
          <button aria-pressed={@only is none} on.click={@chosen = none}>"Whole fence"</button>
          for run in 0..@built.runs.size {
            <button aria-pressed={@only == run} on.click={@chosen = run}>
              {@built.plan.run_name(run)}
            </button>
          }
        </div>
      }
    </header>
    if @sheet is some(sheet) {
      <Drawing built={@built} sheet={sheet}/>
    } else {
      <p class="empty">"Once you've drawn a line, its panels are shown here."</p>
    }
  </section>
}

view Captions(built: Fence, sheet: Sheet) {
  stretch = sheet.up / sheet.across
  length = built.plan.units.long(sheet.runs.sum(run => built.runs[run].length))

  <p class="captions">
    <span>
      if stretch < 1.05 { "True to scale" } else { "Heights stretched × {stretch.to_fixed(1)}" }
    </span>
    if sheet.width > screen.side.width {
      <span class="badge primary">"Scroll sideways to see all {length} →"</span>
    }
  </p>
}

view Drawing(built: Fence, sheet: Sheet) {
  var pointers = gestures.Pointers.new()

  fn follow(pointer: PointerEvent) {
    if @pointers.move(pointer) is none { return }
    if workspace.drag?.piece is not some(:gate(_) | :pin(_) | :free_post(_)) { return }
    site = sheet.site_at(built, pointer.x * sheet.width / pointer.width)
    workspace.drag_to(built.place_at(site.run, site.mark), 0.0)
  }

  <div class="scroller">
    <svg
      id="side"
      viewBox="0 0 {sheet.width} {sheet.height}"
      style.width="{100.0 * sheet.width / screen.side.width}%"
      role="group"
      aria-label="The fence, unrolled"
      on.pointerenter={focus.leave_field_for(event)}
      on.pointerdown={@pointers.press(event)}
      on.pointermove={follow(event)}
      on.pointerup={
        @pointers.lift(event)
        workspace.drop()
      }
      on.pointercancel={
        @pointers.cancel(event)
        workspace.cancel_drag()
      }
      on.keydown={commands.press_in_drawing(event)}
    >
      <Ground built={built} sheet={sheet}/>
      for run in sheet.runs { <RunHeading built={built} sheet={sheet} run={run}/> }
      for index, span in built.spans key index {
        if sheet.runs.has(span.run) { <SideSpan built={built} sheet={sheet} index={index}/> }
      }
      posts = unrolled.drawn_posts(built, sheet.runs)
      named = sheet.names_that_fit(built, posts)
      for i, post in posts key i {
        <SidePost built={built} sheet={sheet} drawn={post} is_named={named[i]}/>
      }
      for i, problem in workspace.found key i {
        <Warning built={built} sheet={sheet} problem={problem}/>
      }
    </svg>
  </div>
}

view Ground(built: Fence, sheet: Sheet) {
  surface = svg.points(sheet.ground(built))
  soil = "{surface} {sheet.width},{sheet.height} 0,{sheet.height}"

  <clipPath id="soil"><polygon points={soil}/></clipPath>
  <pattern id="boards" width="7" height="7" patternUnits="userSpaceOnUse">
    <rect class="wood" width="7" height="7"/>
    <rect class="grain" width="1" height="7"/>
  </pattern>
  <polygon class="soil" points={soil}/>
  <g clip-path="url(#soil)">
    for index in sheet.runs {
      run = built.runs[index]
      for i, zone in run.roots key i {
        (from, to) = (max(zone.from, 0), min(zone.to, run.length))
        x = sheet.x(index, (from + to) / 2)
        y = sheet.y(run.ground.height_at((from + to) / 2))

        // A zone has room for half a hole at each end, beyond the roots themselves.
        width = F64(max(0, to - from - built.plan.settings.hole_width)) * sheet.across
        <g class="root-ball" transform="translate({x} {y}) scale({width / 100.0} 1)">
          <ellipse rx="50" ry="30"/>
          <path d="M0-9V27M0 0Q-15 12-46 7M0 0Q15 12 46 6M0 4Q-8 18-28 22M0 4Q10 17 27 23M-24 9L-37 17M24 8L38 16"/>
        </g>
      }
    }
  </g>
  <polyline class="turf" points={surface}/>
}

view RunHeading(built: Fence, sheet: Sheet, run: Int) {
  length = built.runs[run].length
  (left, right) = (sheet.x(run, 0), sheet.x(run, length))

  <g class="run-heading">
    <path d="M{left} 17v10m0-5H{right}m0-5v10"/>
    if right - left > 100.0 {
      <text x={(left + right) / 2.0} y="17">
        "{built.plan.run_name(run)} · {built.plan.units.long(length)}"
      </text>
    }
  </g>
}
