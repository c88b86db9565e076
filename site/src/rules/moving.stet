// Where a piece lands when it's dragged to a place. It snaps to whole hands, or to something that's
// within `reach` ticks.
import ./fence { Fence }
import ./geometry { Place, Point, nearest_multiple }
import ./pieces { Piece }
import ./plan { Plan, Site, pin_mark }
import ./reshaping

// Returns the middle of a piece, or none if it can't be moved.
pub fn place_of(built: Fence, piece: Piece) -> Place? {
  draft = built.plan
  match piece {
    :corner(index) => draft.corners[index].point.place()
    :gate(index) => {
      gate = draft.gates[index]
      built.place_at(gate.run, (gate.mark + draft.second_mark(gate)) / 2)
    }
    :pin(index) => draft.pins[index].place()
    :tree(index) => draft.trees[index].point.place()
    :spot(index) => draft.spots[index].point.place()
    :free_post(index) => built.place_at(built.posts[index].run, built.posts[index].mark)
    :run(_) | :new_spot(_) | :panel(_) => none
  }
}

// Returns what the piece has become, since moving a free post pins it.
pub fn move(edit draft: Plan, piece: Piece, place: Place, reach: F64) -> Piece {
  // The only pinned post that can move is one that the person has taken hold of.
  claim every i in 0..old draft.pins.size {
    piece == :pin(i) or draft.pins.get(i) == old draft.pins[i]
  }

  claim every i, tree in old draft.trees { piece == :tree(i) or draft.trees.get(i) == tree }
  claim every i, spot in old draft.spots { piece == :spot(i) or draft.spots.get(i) == spot }

  match piece {
    :corner(index) =>
      reshaping.move_corner(edit draft, index, squared_up(draft, index, place, reach))
    :gate(index) => move_gate(edit draft, index, place)
    :pin(index) => draft.pins[index] = on_line(draft, place)
    :tree(index) => draft.trees[index].point = place.snapped(draft.units.hand)
    :spot(index) => draft.spots[index].point = on_line_if_near(draft, place, reach)
    :free_post(_) => {
      draft.pins.push(on_line(draft, place))
      return :pin(draft.pins.size - 1)
    }
    :run(_) | :new_spot(_) | :panel(_) => {}
  }

  piece
}

// Lines the corner at `index` up with the others, which makes a square yard easy to draw.
pub fn squared_up(draft: Plan, index: Int, place: Place, reach: F64) -> Point {
  var point = place.snapped(draft.units.hand)
  for other, corner in draft.corners {
    if other == index { continue }
    if (F64(corner.point.x) - place.x).abs() <= reach { point.x = corner.point.x }
    if (F64(corner.point.y) - place.y).abs() <= reach { point.y = corner.point.y }
  }

  point
}

pub fn corner_near(draft: Plan, place: Place, reach: F64) -> Int? {
  draft.corners.find_last_where(corner => corner.point.place().distance_to(place) <= 1.5 * reach)
}

// Returns the nearest site, to a whole hand.
pub fn site_near(draft: Plan, place: Place) -> Site {
  run = draft.nearest_run(place) else panic("the plan has a line")
  line = draft.line(run)
  mark = nearest_multiple(F64(line.mark_of(place)), draft.units.hand)
  Site { run, mark: mark.clamp(0, line.length()) }
}

pub fn on_line(draft: Plan, place: Place) -> Point {
  site = site_near(draft, place)
  draft.line(site.run).point_at(site.mark)
}

pub fn is_near_line(draft: Plan, place: Place, reach: F64) -> Bool {
  draft.lines().any(line => line.distance_to(place) <= reach)
}

pub fn on_line_if_near(draft: Plan, place: Place, reach: F64) -> Point {
  if is_near_line(draft, place, reach) {
    on_line(draft, place)
  } else {
    place.snapped(draft.units.hand)
  }
}

// Centers a gate on the nearest run. If that would leave a sliver beside a fixed post, the gate
// shares that post instead.
pub fn move_gate(edit draft: Plan, index: Int, place: Place) {
  run = site_near(draft, place).run
  line = draft.line(run)
  pitch = draft.gates[index].width + draft.settings.post_width
  centered = nearest_multiple(F64(line.mark_of(place) - pitch / 2), draft.units.hand)
  wanted = min(max(centered, 0), line.length() - pitch)

  var fixed = draft.pins.filter_map(pin => pin_mark(pin, line)) + [0, line.length()]
  for other, gate in draft.gates {
    if other != index and gate.run == run { fixed.extend([gate.mark, draft.second_mark(gate)]) }
  }

  pull = draft.settings.post_width + 2 * draft.units.hand
  sharing = (fixed + fixed.map(mark => mark - pitch)).filter(mark => (mark - wanted).abs() < pull)
  draft.gates[index].run = run
  draft.gates[index].mark = sharing.min_by(mark => (mark - wanted).abs()) else wanted
}
