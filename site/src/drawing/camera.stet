// Which part of the yard the plan view shows.
import ../rules/geometry { Place }
import ../rules/plan { Plan }

// This many pixels are kept around the plan, for its corners' tags. The hint needs more above
// them, and the caption more below.
const margin = Place { x: 70.0, y: 44.0 }
const room_for_hint = 28.0
const room_for_caption = 10.0

// A small or empty plan is given this many paces to grow into.
const least_paces = Place { x: 9.0, y: 6.0 }
const empty_paces = Place { x: 16.0, y: 14.0 }

// The yard's origin is drawn at `origin`, and each tick is `scale` pixels.
pub data Camera { origin: Place, scale: F64 }

pub fn Camera.pixel(self, place: Place) -> Place { @origin.plus(place.times(@scale)) }
pub fn Camera.place(self, pixel: Place) -> Place { pixel.minus(@origin).times(1.0 / @scale) }

pub fn Camera.framing(draft: Plan, width: F64, height: F64) -> Camera {
  pace = F64(draft.units.pace)
  var places = draft.corners.map(it => it.point.place()) + draft.spots.map(it => it.point.place())
  for tree in draft.trees {
    reach = Place { x: 0.5, y: 0.5 }.times(F64(tree.root_radius))
    places.extend([tree.point.place().minus(reach), tree.point.place().plus(reach)])
  }

  if places.is_empty() { places = [Place { x: 0.0, y: 0.0 }, empty_paces.times(pace)] }
  (xs, ys) = (places.map(place => place.x).sorted(), places.map(place => place.y).sorted())
  first = Place { x: xs[0], y: ys[0] }
  size = Place { x: xs[xs.size - 1], y: ys[ys.size - 1] }.minus(first)
  (top, bottom) = (margin.y + room_for_hint, height - margin.y - room_for_caption)
  scale = min(
    (width - 2.0 * margin.x) / max(size.x, least_paces.x * pace),
    (bottom - top) / max(size.y, least_paces.y * pace),
  )

  middle = first.plus(size.times(0.5))
  center = Place { x: width / 2.0, y: (top + bottom) / 2.0 }
  Camera { origin: center.minus(middle.times(scale)), scale }
}

// Returns the first of 1, 2, 5, 10, 20 and so on times `unit` that's at least `least`.
pub fn round_step(unit: Int, least: F64) -> Int {
  var decade = unit
  loop {
    for factor in [1, 2, 5] {
      if F64(decade * factor) >= least { return decade * factor }
    }

    decade *= 10
  }
}

expect [0.0, 101.0, 500.0, 501.0].map(least => round_step(100, least)) == [100, 200, 500, 1000]
