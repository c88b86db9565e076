// What round post marks do between two fixed posts.
import random
import ./narrowing { Hill }
import ./profile { Profile, Reading }
import ./rounding { Rounding, Spaced }
import ./spacing { Roots, Sizes, Style }

const metric = Sizes { panel: 1830, post: 100, sliver: 400 }

// Rounds a stretch with the usual spacing to whole centimeters.
fn round(marks: [Int], roots: [Roots], sizes: Sizes) -> List<Int> {
  Rounding { step: 10, roots, sizes, spaced: :as_usual }.round(marks)
}

test "a post goes to the nearest mark, or if it's halfway, to the farther" {
  (spaced_at, expected) = each((1500, 1500), (1504, 1500), (1505, 1510), (1509, 1510))
  expect round([3, spaced_at, 3003], [], metric) == [3, expected, 3003]
}

test "a post takes the mark on its other side if the nearest would outgrow a panel" {
  expect round([3205, 5135, 7065, 8000], [], metric) == [3205, 5130, 7060, 8000]
  expect round([0, 1004, 2934], [], metric) == [0, 1010, 2934]
}

test "a post between two whole panels stays, and the others are still rounded" {
  sizes = Sizes { ..metric, panel: 1835 }
  expect round([0, 1935, 3870, 5805, 6903, 8000], [], sizes) == [0, 1935, 3870, 5800, 6900, 8000]
}

test "a tiny bay isn't closed up" { expect round([0, 104, 1000], [], metric) == [0, 110, 1000] }

test "a post at the edge of roots goes away from them, or stays between two trees" {
  roots: List<Roots> = [Roots { from: 1506, to: 2000 }]
  expect round([0, 1506, 3000], roots, metric) == [0, 1500, 3000]
  expect round([0, 1506, 3000], roots + [Roots { from: 900, to: 1502 }], metric) == [0, 1506, 3000]
  expect round([0, 1706, 3000], roots, metric) == [0, 1710, 3000]
}

// The slow model tries every way of moving the posts, so its stretch has only a few.
data Stretch { marks: List<Int>, step: Int, roots: List<Roots>, sizes: Sizes, hill: Hill? }

fn random_stretch(edit rng: random.Rng) -> Stretch {
  sizes = Sizes { panel: 20 + rng.below(20), post: 1 + rng.below(4), sliver: 1 + rng.below(8) }
  from = rng.below(20)
  to = from + 5 + rng.below(90)
  roots = List.filled_by(rng.below(3), _ => {
    start = rng.below(to)
    Roots { from: start, to: start + 1 + rng.below(40) }
  })

  marks = spacing.space(from, to, roots, sizes, Style.all[rng.below(2)])
  bends = [0, to] + List.filled_by(rng.below(4), _ => rng.below(to))
  ground = Profile.through(bends.map(mark => Reading { mark, height: rng.below(40) }))
  hill = if rng.below(2) == 0 { some(Hill { ground, safe_fall: rng.below(15) }) } else { none }
  Stretch { marks, step: [4, 10][rng.below(2)], roots, sizes, hill }
}

// Says whether a bay is a sliver, and whether it has an unsafe gap. Both only count on a hill.
fn Stretch.faults(self, from: Int, to: Int) -> (Bool, Bool) {
  hill = @hill else return (false, false)
  width = to - from - @sizes.post
  heights =
    List.filled_by(width + 1, i => hill.ground.height_at(from + @sizes.post / 2 + i)).sorted()
  (width < @sizes.sliver, heights[width] - heights[0] > hill.safe_fall)
}

fn Stretch.is_clear(self, mark: Int) -> Bool { @roots.all(it => it.depth_at(mark) == 0) }

// Each way has a panel for every bay, and no post that's been pushed into roots. On a hill, no
// bay has shrunk to a sliver or gained a gap.
fn Stretch.ways(self) -> List<List<Int>> {
  var ways: List<List<Int>> = [[@marks[0]]]
  for i in 1..@marks.size {
    was = @marks[i]
    var longer = List<List<Int>>()
    for mark in was - @step + 1..was + @step {
      if mark != was and (mark % @step != 0 or i == @marks.size - 1) { continue }
      if mark != was and @is_clear(was) and not @is_clear(mark) { continue }
      for way in ways {
        width = mark - way[i - 1] - @sizes.post
        if width < 1 or width > @sizes.panel { continue }
        (is_sliver, leaks) = @faults(way[i - 1], mark)
        if is_sliver and mark - way[i - 1] < was - @marks[i - 1] { continue }
        if not leaks or @faults(@marks[i - 1], was).1 { longer.push(way + [mark]) }
      }
    }

    ways = longer
  }

  ways
}

// Counts the posts that aren't on round marks and those that aren't on their nearest, and then
// ranks each post's own choice.
fn Stretch.score(self, way: [Int]) -> (Int, Int, List<Int>) {
  ranks = List.filled_by(way.size - 2, i => {
    twice_the_move = 2 * (way[i + 1] - @marks[i + 1])
    if way[i + 1] % @step != 0 { 2 } else if -@step < twice_the_move <= @step { 0 } else { 1 }
  })

  (ranks.count(rank => rank == 2), ranks.count(rank => rank > 0), ranks)
}

test "as many posts as can be are on round marks, and then on their nearest" (seed: u64) {
  var rng = random.new(seed)
  for _ in 0..20 {
    it = random_stretch(edit rng)
    spaced: Spaced = if it.hill is some(hill) { :narrowed(hill) } else { :as_usual }
    expect Rounding { step: it.step, roots: it.roots, sizes: it.sizes, spaced }.round(it.marks)
      == it.ways().min_by(way => it.score(way))
  }
}
