import random
import ./plan { Plan, Spot }
import ./sample_plans { point, spot, straight_fence }

// The fence runs along y = 0. Of the heights that are abreast, the nearest counts, or in a tie the
// lower.
fn is_on_fence(it: Spot, spots: [Spot]) -> Bool {
  0 < it.point.x < 10_000 and it.point.y.abs() <= 300 and spots.all(other => {
    other.point.x != it.point.x
      or (it.point.y.abs(), it.height) <= (other.point.y.abs(), other.height)
  })
}

test "at any zoom, a click on the line picks only a height that's on it, and elsewhere any" (
  seed: u64,
) {
  var rng = random.new(seed)
  var spots = List<Spot>()
  for _ in 0..8 {
    it = spot(200 * rng.below(6) - 300, 100 * rng.below(13) - 600, 100 * rng.below(2))
    if spots.all(other => other.point != it.point) { spots.push(it) }
  }

  built = Fence.build(Plan { ..straight_fence(), spots })
  for reach in [20, 150, 450, 1250, 9050] {
    (x, y) = (100 * rng.below(10), 100 * rng.below(13) - 600)
    is_on_line = y.abs() <= reach
    at = point(x, if is_on_line { 0 } else { y })
    known = spots.find_where(it => {
      (it.point.x - at.x).pow(2) + (it.point.y - at.y).pow(2) <= reach * reach
        and (is_on_fence(it, spots) or not is_on_line)
    })

    expected: Piece = if known is some(index) { :spot(index) } else { :new_spot(at) }
    expect height_for(built, point(x, y).place(), F64(reach)) == expected
  }
}
