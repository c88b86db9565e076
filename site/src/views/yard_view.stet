// The yard from above, where the plan is drawn.
import icons { Icon }
import ../drawing/camera { Camera, round_step }
import ../drawing/contours
import ../rules/fence { Fence }
import ../rules/units { foot }
import ../state/screen
import ../state/tools
import ../state/viewport
import ../state/workspace
import ./toolbar { Toolbar }
import ./yard_pieces { YardCorner, YardGate, YardNewSpot, YardPost, YardRun, YardSpot, YardTree }
import ./yard_surface { YardSurface }

pub view YardView() {
  <section class="sheet yard-view" aria-label="Plan view">
    <header>
      <h2>"From above"</h2>
      <Toolbar/>
    </header>
    <div class="map">
      <Drawing built={workspace.built} lens={viewport.lens}/>
      if workspace.drag?.refusal is some(reason) {
        <p class="hint refused" role="alert">{reason}</p>
      } else {
        <p class="hint">{tools.hint}</p>
      }
      <div class="zoom">
        <button class="icon small" aria-label="Zoom in" on.click={viewport.zoom(1.5)}>
          <Icon name={icons.plus}/>
        </button>
        <button class="icon small" aria-label="Zoom out" on.click={viewport.zoom(1.0 / 1.5)}>
          <Icon name={icons.minus}/>
        </button>
        <button class="icon small" aria-label="Fit the yard" on.click={viewport.fit()}>
          <Icon name={icons.maximize}/>
        </button>
      </div>
    </div>
  </section>
}

view Drawing(built: Fence, lens: Camera) {
  <YardSurface>
    <Lawn lens={lens}/>
    for index in 0..built.plan.trees.size { <YardTree built={built} lens={lens} index={index}/> }
    for index in 0..built.runs.size { <YardRun built={built} lens={lens} index={index}/> }
    for index in 0..built.plan.gates.size { <YardGate built={built} lens={lens} index={index}/> }
    for index in 0..built.plan.spots.size { <YardSpot built={built} lens={lens} index={index}/> }
    for index in 0..built.posts.size { <YardPost built={built} lens={lens} index={index}/> }
    for index in 0..built.plan.corners.size {
      <YardCorner built={built} lens={lens} index={index}/>
    }
    if workspace.selected is some(:new_spot(point)) { <YardNewSpot lens={lens} point={point}/> }
  </YardSurface>
}

view Lawn(lens: Camera) {
  live yard = workspace.settled.terrain
  live shading =
    contours.draw(@yard, lens, screen.yard.width, screen.yard.height, workspace.system.hand)

  system = workspace.system
  square = round_step(if system == :metric { 100 } else { foot }, 24.0 / lens.scale)
  side = F64(square) * lens.scale

  <pattern
    id="grid"
    x={lens.origin.x}
    y={lens.origin.y}
    width={side}
    height={side}
    patternUnits="userSpaceOnUse"
  >
    <path class="grid-line" d="M{side} 0H0V{side}"/>
  </pattern>
  for i, layer in @shading.layers key i { <path class="contour" d={layer}/> }
  if @shading.layers.is_empty() { <rect class="contour level" width="100%" height="100%"/> }
  <rect class="grid" width="100%" height="100%"/>
  <text class="caption" x="10" y={screen.yard.height - 9.0}>
    "Squares are {system.long(square)}."
    if not @shading.layers.is_empty() {
      " Each lighter band is {system.short(@shading.step)} higher."
    }
  </text>
}
