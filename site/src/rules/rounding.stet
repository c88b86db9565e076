// Moves the posts between two that are fixed to marks that are easy to find on a tape. Round marks
// are the multiples of `step`.
import ./narrowing { Hill }
import ./spacing { Roots, Sizes }

// Each post goes to its nearest round mark, unless a panel couldn't then fill a bay, or the post
// would be pushed into roots. Then it takes the round mark on its other side, or else stays. Given
// a hill, it also makes no sliver and opens no gap.
pub fn round(
  marks: [Int],
  step: Int,
  roots: [Roots],
  sizes: Sizes,
  hill: read Hill? = none,
) -> List<Int> {
  require step > 0
  proved require marks.size > 0 and spacing.is_spaced(marks, marks[0], marks[marks.size - 1], sizes)

  choices = List.filled_by(marks.size, i => {
    if 0 < i < marks.size - 1 { choices_for(marks[i], step, roots) } else { [marks[i]] }
  })

  // Going back from the end, each post lists the marks from which the rest can still be placed.
  var options = List.filled(marks.size, List<Option>())
  options[marks.size - 1] = [Option { mark: marks[marks.size - 1], cost: Cost {} }]
  for i in reverse 0..marks.size - 1 {
    options[i] = choices[i].filter_map(mark => {
      next = try best_after(mark, options[i + 1], (marks[i], marks[i + 1]), sizes, hill)
      Option { mark, cost: next.cost.with_post(mark, marks[i], step) }
    })
  }

  var rounded: List<Int> = [marks[0]]
  for i in 1..marks.size {
    next = best_after(rounded[i - 1], options[i], (marks[i - 1], marks[i]), sizes, hill)
      else panic("some bay led to this option")
    rounded.push(next.mark)
  }

  rounded
}

// Narrower bays are often only just safe, so plain rounding can undo all that they were for.
// `usual` is the spacing that they replaced, once that's been rounded.
pub fn round_narrowed(
  marks: [Int],
  usual: [Int],
  step: Int,
  roots: [Roots],
  sizes: Sizes,
  hill: Hill,
) -> List<Int> {
  require step > 0
  proved require marks.size > 0 and spacing.is_spaced(marks, marks[0], marks[marks.size - 1], sizes)

  plain = round(marks, step, roots, sizes)
  still_helps = narrowing.gaps(plain, sizes, hill) < narrowing.gaps(usual, sizes, hill)
  if still_helps and not narrowing.has_sliver(plain, sizes) { return plain }
  round(marks, step, roots, sizes, hill)
}

// A mark that's halfway goes to the farther one.
fn nearest(mark: Int, step: Int) -> Int { (2 * mark + step).floor_div(2 * step) * step }

// Returns where a post may stand, best first.
fn choices_for(mark: Int, step: Int, roots: [Roots]) -> List<Int> {
  first = nearest(mark, step)
  if first == mark { return [mark] }
  second = if first < mark { first + step } else { first - step }
  [first, second, mark].filter(it => is_in_roots(mark, roots) or not is_in_roots(it, roots))
}

fn is_in_roots(mark: Int, roots: [Roots]) -> Bool { roots.any(zone => zone.from < mark < zone.to) }

// These count posts, and the first matters more.
data Cost { not_round: Int = 0, not_nearest: Int = 0 }

Cost is Ordered

fn Cost.with_post(self, mark: Int, spaced_at: Int, step: Int) -> Cost {
  Cost {
    not_round: @not_round + if mark % step == 0 { 0 } else { 1 },
    not_nearest: @not_nearest + if mark == nearest(spaced_at, step) { 0 } else { 1 },
  }
}

// A mark for a post, and the least that it and the posts after it then cost.
data Option { mark: Int, cost: Cost }

// A bay is given by the marks of its two posts, and `was` is this one before rounding.
fn best_after(
  from: Int,
  options: [Option],
  was: (Int, Int),
  sizes: Sizes,
  hill: read Hill?,
) -> Option? {
  options.filter(it => may_become(was, (from, it.mark), sizes, hill)).min_by(it => it.cost)
}

fn may_become(was: (Int, Int), bay: (Int, Int), sizes: Sizes, hill: read Hill?) -> Bool {
  width = bay.1 - bay.0 - sizes.post
  if width <= 0 or width > sizes.panel { return false }
  slope = hill else return true
  width >= min(sizes.sliver, was.1 - was.0 - sizes.post)
    and (slope.leaves_gap(was.0, was.1, sizes.post)
      or not slope.leaves_gap(bay.0, bay.1, sizes.post))
}
