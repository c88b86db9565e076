// The things that are drawn on the plan view.
import ../drawing/camera { Camera }
import ../drawing/svg
import ../rules/fence { Fence }
import ../rules/geometry { Place, Point }
import ../rules/pieces
import ../rules/plan { Plan, corner_name }
import ../rules/problems
import ../rules/runs
import ../rules/swing
import ../state/workspace
import ./handle { Handle }

pub view YardTree(built: Fence, lens: Camera, index: Int) {
  tree = built.plan.trees[index]
  reach = F64(tree.root_radius) * lens.scale

  <Handle
    built={built}
    piece={:tree(index)}
    class="tree"
    transform="translate({svg.pair(lens.pixel(tree.point.place()))})"
  >
    <circle class="roots" r={reach}/>
    <g class="crown" transform="scale({(reach / 36.0).clamp(0.6, 1.3)})">
      for turn in 0..7 {
        <circle cx="11" r="8" transform="rotate({turn * 51 + index * 20})"/>
      }
      <circle class="treetop" cx="-1" cy="-1" r="10"/>
    </g>
  </Handle>
}

pub view YardRun(built: Fence, lens: Camera, index: Int) {
  run = built.runs[index]
  ends = stretch(built, lens, index, 0, run.length)
  forward = run.line.direction()
  label = lens.pixel(built.place_at(index, run.length / 2)).plus(forward.turned_right().times(17.0))

  // The label follows the run, but is never upside down.
  degrees = (forward.y.atan2(forward.x).to_degrees() + 90.0).floor_mod(180.0) - 90.0

  <Handle built={built} piece={:run(index)} class="run">
    <polyline class="target" points={ends}/>
    <polyline class="rails" points={ends}/>
    for i, span in built.spans key i {
      if span.run != index { continue }
      points = stretch(built, lens, index, span.opening.from, span.opening.to)
      if span.opening.is_gate { <polyline class="gateway" points={points}/> }
      if problems.lets_dog_out(built, i) { <polyline class="leak" points={points}/> }
    }
    if F64(run.length) * lens.scale > 50.0 {
      <text y="4" transform="translate({svg.pair(label)}) rotate({degrees})">
        {built.plan.units.long(run.length)}
      </text>
    }
  </Handle>
}

fn stretch(built: Fence, lens: Camera, run: Int, from: Int, to: Int) -> Text {
  svg.points([from, to].map(mark => lens.pixel(built.place_at(run, mark))))
}

// The leaf is drawn as far open as it will go, and the rest of its sweep is marked.
pub view YardGate(built: Fence, lens: Camera, index: Int) {
  opens_to = problems.jam_of(built, workspace.found, index)?.degrees else swing.fully_open

  <Handle built={built} piece={:gate(index)} class="gate">
    <polygon class="sweep" points={sweep(built, lens, index, 0, swing.fully_open)}/>
    if opens_to < swing.fully_open {
      <polygon class="blocked" points={sweep(built, lens, index, opens_to, swing.fully_open)}/>
    }
    <polyline class="leaf" points={sweep(built, lens, index, opens_to, opens_to)}/>
    <polyline class="target" points={sweep(built, lens, index, 0, 0)}/>
    for post in 0..built.posts.size {
      if pieces.of_post(built, post) == :gate(index) {
        <PostTop built={built} lens={lens} index={post}/>
      }
    }
  </Handle>
}

fn sweep(built: Fence, lens: Camera, index: Int, from: Int, to: Int) -> Text {
  gate = built.plan.gates[index]
  var places: List<Place> = [swing.leaf_at(built.plan, gate, 0, part: 0.0)]
  for degrees in from..=to by swing.degrees_a_step {
    places.push(swing.leaf_at(built.plan, gate, degrees))
  }

  svg.points(places.map(place => lens.pixel(place)))
}

pub view YardSpot(built: Fence, lens: Camera, index: Int) {
  spot = built.plan.spots[index]

  <Handle
    built={built}
    piece={:spot(index)}
    class="spot"
    transform="translate({svg.pair(lens.pixel(spot.point.place()))})"
  >
    <Stake text={built.plan.units.long(spot.height)}/>
  </Handle>
}

pub view YardNewSpot(lens: Camera, point: Point) {
  <g class="new-spot" transform="translate({svg.pair(lens.pixel(point.place()))})">
    <Stake text="?"/>
  </g>
}

view Stake(text: Str) {
  <path class="stake" d="M0 0L-6 15H6Z"/>
  <HeightTag at={Place { x: 0.0, y: 23.0 }} text={text}/>
}

pub view YardPost(built: Fence, lens: Camera, index: Int) {
  piece = pieces.of_post(built, index)

  // Corners and gates draw their own posts.
  if piece is :corner(_) | :gate(_) { return }
  <Handle built={built} piece={piece} class="post">
    <PostTop built={built} lens={lens} index={index}/>
  </Handle>
}

view PostTop(built: Fence, lens: Camera, index: Int) {
  post = built.posts[index]

  <g transform="translate({svg.pair(lens.pixel(built.place_at(post.run, post.mark)))})">
    <circle class="halo" class.in-roots={built.is_in_roots(post)} r="10"/>
    if built.pin_at(post) is none {
      <rect class="timber" x="-4.5" y="-4.5" width="9" height="9" rx="1.5"/>
    } else {
      <circle class="pin-head" r="6.5"/>
    }
  </g>
}

pub view YardCorner(built: Fence, lens: Camera, index: Int) {
  corner = built.plan.corners[index]
  height = built.plan.units.long(runs.corner_height(corner, built.terrain))
  is_in_roots = built.posts.any(post => built.corner_at(post) == index and built.is_in_roots(post))

  <Handle
    built={built}
    piece={:corner(index)}
    class="corner"
    transform="translate({svg.pair(lens.pixel(corner.point.place()))})"
  >
    <circle class="halo" class.in-roots={is_in_roots} r="15"/>
    <circle class="timber" r="10.5"/>
    <text class="letter" y="4">{corner_name(index)}</text>
    <HeightTag
      at={tag_offset(built.plan, index)}
      text={if corner.height is none { "≈ {height}" } else { height }}
    />
  </Handle>
}

// A corner's tag goes in the wider of the two angles between its runs.
fn tag_offset(draft: Plan, index: Int) -> Place {
  var away = Place { x: 0.0, y: 0.0 }
  for run, line in draft.lines() {
    if run == index { away = away.minus(line.direction()) }
    if draft.end_of(run) == index { away = away.plus(line.direction()) }
  }

  size = away.dot(away).sqrt()
  if size < 0.01 { return Place { x: 0.0, y: -26.0 } }
  Place { x: 42.0 * away.x / size, y: 28.0 * away.y / size }
}

view HeightTag(at: Place, text: Str) {
  width = 6.2 * F64(text.char_count()) + 10.0

  <g class="height-tag" transform="translate({svg.pair(at)})">
    <rect x={-width / 2.0} y="-9" width={width} height="18" rx="5"/>
    <text y="4">{text}</text>
  </g>
}
