// Shades the lawn like a contour map. Each layer covers all the ground that's above some height, so
// translucent layers pile up, and the high ground comes out lightest.
import ../rules/geometry { Place, nearest_int }
import ../rules/terrain { Sample, Terrain }
import ./camera { Camera, round_step }
import ./svg

const cell = 16.0
const most_layers = 18.0

// `step` is the height between layers, and each layer is an SVG path.
pub data Contours { step: Int, layers: List<Text> }

pub fn draw(yard: Terrain, lens: Camera, width: F64, height: F64, least_step: Int) -> Contours {
  grid = List.filled_by(nearest_int(height / cell) + 2, row => {
    List.filled_by(nearest_int(width / cell) + 2, column => {
      pixel = Place { x: F64(column) * cell, y: F64(row) * cell }
      Sample { place: pixel, height: yard.height_at(lens.place(pixel)).round_to(3) }
    })
  })

  heights = grid.flat_map(row => row.map(sample => sample.height))
  (lowest, highest) = (heights.min() else 0.0, heights.max() else 0.0)
  step = round_step(least_step, (highest - lowest) / most_layers)
  var layers = List<Text>(), level = ((lowest / F64(step)).floor() + 1.0) * F64(step)
  while level < highest {
    layers.push(
      List.filled_by(grid.size - 1, row => strip(grid[row], grid[row + 1], level)).join("")
    )
    level += F64(step)
  }

  Contours { step, layers }
}

// Outlines what's above a level between two rows of samples. Neighboring cells that are wholly
// above it are joined, which keeps the path short.
fn strip(top: [Sample], bottom: [Sample], level: F64) -> Text {
  var path = "", left = 0
  while left + 1 < top.size {
    var right = left
    while right < top.size and top[right].height >= level and bottom[right].height >= level {
      right += 1
    }

    right = max(right - 1, left + 1)
    outline = part_above([top[left], top[right], bottom[right], bottom[left]], level)
    if not outline.is_empty() { path.add("M{svg.points(outline)}Z") }
    left = right
  }

  path
}

fn part_above(corners: [Sample], level: F64) -> List<Place> {
  var outline = List<Place>()
  for i, corner in corners {
    next = corners[(i + 1) % corners.size]
    if corner.height >= level { outline.push(corner.place) }
    if (corner.height >= level) != (next.height >= level) {
      part = (level - corner.height) / (next.height - corner.height)
      outline.push(corner.place.plus(next.place.minus(corner.place).times(part)))
    }
  }

  outline
}
