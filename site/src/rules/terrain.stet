// Estimates the ground anywhere in the yard from a few heights. The estimate is the yard's overall
// tilt, plus a cone about each height that makes the surface pass through it. So an even slope
// comes out exactly, and a hump or a dip stays near where it was measured.
import ./geometry { Place }
import ./units { Units }

pub data Sample { place: Place, height: F64 }

data Cone { place: Place, steepness: F64 }

pub type Terrain { base: F64, tilt: Place, cones: List<Cone> }

const origin = Place { x: 0.0, y: 0.0 }

// If several samples share a place, the first of them counts. With none, the yard is flat.
pub fn Terrain.through(given: [Sample], system: Units) -> Terrain {
  var samples = List<Sample>()
  for sample in given {
    if not samples.any(other => other.place.distance_to(sample.place) < 0.5) {
      samples.push(sample)
    }
  }

  if samples.is_empty() { return Terrain { base: 0.0, tilt: origin, cones: [] } }
  tilt = tilt_of(samples, system)

  // Each sample gives an equation in the cones' steepnesses and the base. One more makes the
  // steepnesses add up to nothing, so that the cones cancel out far away.
  var equations = samples.map(sample => {
    distances = samples.map(other => other.place.distance_to(sample.place))
    distances + [1.0, sample.height - tilt.dot(sample.place)]
  })

  equations.push(List.filled(samples.size, 1.0) + [0.0, 0.0])
  unknowns = solve(equations)
  cones =
    List.filled_by(samples.size, i => Cone { place: samples[i].place, steepness: unknowns[i] })
  Terrain { base: unknowns[samples.size], tilt, cones }
}

pub fn Terrain.height_at(self, place: Place) -> F64 {
  @base + @tilt.dot(place) + @cones.sum(cone => cone.steepness * cone.place.distance_to(place))
}

// Fits a plane by least squares, along the direction that the samples are most spread in and then
// across it.
fn tilt_of(samples: [Sample], system: Units) -> Place {
  if samples.size < 2 { return origin }
  total = Place { x: samples.sum(it => it.place.x), y: samples.sum(it => it.place.y) }
  middle = total.times(1.0 / F64(samples.size))
  centered = samples.map(it => Sample { ..it, place: it.place.minus(middle) })
  stretch = centered.sum(it => it.place.x * it.place.x - it.place.y * it.place.y)
  angle = centered.sum(it => 2.0 * it.place.x * it.place.y).atan2(stretch) / 2.0
  along = Place { x: angle.cos(), y: angle.sin() }
  across = along.turned_right()

  lengthwise = tilt_along(centered, along)
  if spread(centered, across) < spread(centered, along) / 200.0 {
    return lengthwise.plus(tilt_across_strip(centered, across, lengthwise, system))
  }

  lengthwise.plus(tilt_along(centered, across))
}

// In a narrow strip, a plane would take a hump that's a little to one side for a cliff. So only
// samples that are abreast of each other, and at least half a pace apart, tell its tilt.
fn tilt_across_strip(samples: [Sample], across: Place, lengthwise: Place, system: Units) -> Place {
  var steps = List<Sample>()
  for from in samples {
    for to in samples {
      step = to.place.minus(from.place)
      if step.dot(across) >= max(step.dot(across.turned_right()).abs(), F64(system.pace / 2)) {
        steps.push(Sample { place: step, height: to.height - from.height - lengthwise.dot(step) })
      }
    }
  }

  if steps.is_empty() { origin } else { tilt_along(steps, across) }
}

fn spread(centered: [Sample], axis: Place) -> F64 { centered.sum(it => it.place.dot(axis).powi(2)) }

fn tilt_along(centered: [Sample], axis: Place) -> Place {
  axis.times(centered.sum(it => it.place.dot(axis) * it.height) / spread(centered, axis))
}

// Solves linear equations by Gauss-Jordan elimination. Each row ends with its right-hand side.
fn solve(take rows: List<List<F64>>) -> List<F64> {
  count = rows.size
  for column in 0..count {
    largest = rows[column..].find_max_by(row => row[column].abs()) else panic("a row is left")
    rows.swap(column, column + largest)
    for other in 0..count {
      if other == column { continue }
      factor = rows[other][column] / rows[column][column]
      for i in column..=count { rows[other][i] -= factor * rows[column][i] }
    }
  }

  List.filled_by(count, i => rows[i][count] / rows[i][i])
}
