// Moves the posts between two that are fixed to marks that are easy to find on a tape.
import ./narrowing { Hill }
import ./spacing { Bay, Roots, Sizes, is_in_roots }

// How the stretch got its posts. Narrower bays are often only just safe on their hill, so their
// nearest marks could undo what they were for.
pub type Spaced = as_usual | narrowed(Hill)

// All that a stretch's rounding goes by. Round marks are the multiples of `step`.
pub data Rounding { step: Int, roots: [Roots], sizes: Sizes, spaced: Spaced } where step > 0

// Each post goes to its nearest round mark, unless a panel couldn't then fill a bay, or the post
// would be pushed into roots. Then it takes the round mark on its other side, or else stays. In a
// narrowed stretch, it also makes no sliver and opens no gap.
pub fn Rounding.round(self, marks: [Int]) -> List<Int> {
  proved require marks.size > 0
    and spacing.is_spaced(marks, marks[0], marks[marks.size - 1], @sizes)
  claim @does_no_harm(result, marks)
  claim if @spaced is :narrowed(hill) { keeps_bays_safe(result, marks, @sizes, hill) }
  claim if @spaced is :as_usual and @can_all_go_nearest(marks) {
    every i in 0..marks.size { result[i] == @goal(marks, i) }
  }

  options = @options_to_end(marks)
  var rounded: List<Int> = [marks[0]]
  for i in 1..marks.size {
    invariant rounded.size == i and rounded[0] == marks[0]
    invariant every done in 0..i { @may_move(marks[done], rounded[done]) }
    invariant every done in 1..i {
      0 < rounded[done] - rounded[done - 1] - @sizes.post <= @sizes.panel
    }

    invariant i < marks.size or rounded[i - 1] == marks[i - 1]
    invariant if @spaced is :narrowed(hill) {
      every done in 1..i {
        stays_safe(bay_before(marks, done), bay_before(rounded, done), @sizes, hill)
      }
    }

    was = Bay { from: marks[i - 1], to: marks[i] }
    next = @best_after(rounded[i - 1], options[i], was) else panic("some bay led to this option")
    rounded.push(next.mark)
  }

  rounded
}

// There are as many posts, between the same fixed ones, and a panel still fills each bay. A post
// only moves to a round mark that's less than a step away, and never into roots.
pub spec fn Rounding.does_no_harm(self, after: [Int], before: [Int]) -> Bool {
  after.size == before.size
    and before.size > 0
    and spacing.is_spaced(after, before[0], before[before.size - 1], @sizes)
    and every i in 0..before.size { @may_move(before[i], after[i]) }
}

pub spec fn Rounding.may_move(self, from: Int, to: Int) -> Bool {
  to == from or (to % @step == 0 and -@step < to - from < @step and not @enters_roots(from, to))
}

pub spec fn Rounding.enters_roots(self, from: Int, to: Int) -> Bool {
  (every zone in @roots { from <= zone.from or zone.to <= from })
    and any zone in @roots { zone.from < to < zone.to }
}

// No bay shrinks to a sliver, or gains an unsafe gap.
pub spec fn keeps_bays_safe(after: [Int], before: [Int], sizes: Sizes, hill: Hill) -> Bool {
  after.size == before.size and every i in 1..before.size {
    stays_safe(bay_before(before, i), bay_before(after, i), sizes, hill)
  }
}

pub spec fn bay_before(marks: [Int], index: Int) -> Bay {
  require 0 < index < marks.size

  Bay { from: marks[index - 1], to: marks[index] }
}

// `was` is this bay before rounding.
pub spec fn stays_safe(was: Bay, bay: Bay, sizes: Sizes, hill: Hill) -> Bool {
  bay.to - bay.from >= min(sizes.post + sizes.sliver, was.to - was.from)
    and (is_safe(bay, sizes.post, hill) or not is_safe(was, sizes.post, hill))
}

pub spec fn is_safe(bay: Bay, post: Int, hill: Hill) -> Bool {
  first_face = bay.from + post / 2
  second_face = first_face + (bay.to - bay.from - post)
  any low: Int {
    hill.ground.stays_within(first_face, second_face, low, low + hill.safe_fall)
  }
}

// The first post and the last are fixed.
pub spec fn Rounding.goal(self, marks: [Int], index: Int) -> Int {
  require 0 <= index < marks.size

  if 0 < index < marks.size - 1 { nearest(marks[index], @step) } else { marks[index] }
}

pub spec fn Rounding.can_all_go_nearest(self, marks: [Int]) -> Bool {
  every i in 1..marks.size {
    0 < @goal(marks, i) - @goal(marks, i - 1) - @sizes.post <= @sizes.panel
      and not @enters_roots(marks[i], @goal(marks, i))
  }
}

// A mark that's halfway goes to the farther one.
fn nearest(mark: Int, step: Int) -> Int {
  require step > 0
  claim result % step == 0 and -step < 2 * (result - mark) <= step

  (2 * mark + step).floor_div(2 * step) * step
}

// Returns where a post may stand, best first.
fn Rounding.choices_for(self, mark: Int) -> List<Int> {
  claim every it in result { @may_move(mark, it) }
  claim @enters_roots(mark, nearest(mark, @step)) or result.has(nearest(mark, @step))

  first = nearest(mark, @step)
  if first == mark { return [mark] }
  second = if first < mark { first + @step } else { first - @step }
  [first, second, mark].filter(it => is_in_roots(mark, @roots) or not is_in_roots(it, @roots))
}

// These count posts, and the first matters more.
data Cost { not_round: Int = 0, not_nearest: Int = 0 }

Cost is Ordered

fn Cost.with_post(self, mark: Int, spaced_at: Int, step: Int) -> Cost {
  Cost {
    not_round: @not_round + if mark % step == 0 { 0 } else { 1 },
    not_nearest: @not_nearest + if mark == nearest(spaced_at, step) { 0 } else { 1 },
  }
}

// A mark for a post, and the least that it and the posts after it then cost.
data Option { mark: Int, cost: Cost }

// Lists the marks for each post from which the rest can still be placed. The first post needs none.
fn Rounding.options_to_end(self, marks: [Int]) -> List<List<Option>> {
  require marks.size > 0
  claim result.size == marks.size
  claim every i in 1..marks.size { @are_options_for(result[i], marks, i) }
  claim if @spaced is :as_usual and @can_all_go_nearest(marks) {
    every i in 1..marks.size { has_free_option(result[i], @goal(marks, i)) }
  }

  last = marks.size - 1
  var options = List.filled(marks.size, List<Option>())
  options[last] = [Option { mark: marks[last], cost: Cost {} }]
  for i in reverse 1..last { options[i] = @options_for(marks, i, options[i + 1]) }

  options
}

// `later` has the next post's options.
fn Rounding.options_for(self, marks: [Int], index: Int, later: [Option]) -> List<Option> {
  require 0 < index < marks.size - 1
  proved require @are_options_for(later, marks, index + 1)
  claim @are_options_for(result, marks, index)
  claim if @spaced is :as_usual
      and @can_all_go_nearest(marks)
      and has_free_option(later, @goal(marks, index + 1)) {
    has_free_option(result, @goal(marks, index))
  }

  was = Bay { from: marks[index], to: marks[index + 1] }
  var options = List<Option>()
  for mark in @choices_for(marks[index]) {
    next = @best_after(mark, later, was) else continue
    options.push(Option { mark, cost: next.cost.with_post(mark, marks[index], @step) })
  }

  options
}

// Only a post's goal can cost nothing.
spec fn Rounding.are_options_for(self, options: [Option], marks: [Int], index: Int) -> Bool {
  require 0 <= index < marks.size

  every it in options {
    @may_move(marks[index], it.mark)
      and it.cost.not_round >= 0
      and it.cost.not_nearest >= 0
      and (it.mark == @goal(marks, index) or (index < marks.size - 1 and it.cost.not_nearest > 0))
  }
}

spec fn has_free_option(options: [Option], mark: Int) -> Bool {
  any it in options { it.mark == mark and it.cost == Cost {} }
}

fn Rounding.best_after(self, from: Int, options: [Option], was: Bay) -> Option? {
  claim if result is some(it) {
    options.has(it) and 0 < it.mark - from - @sizes.post <= @sizes.panel
  }

  claim if result is some(it) and @spaced is :narrowed(hill) {
    stays_safe(was, Bay { from, to: it.mark }, @sizes, hill)
  }

  claim every other in options {
    if @spaced is :as_usual and 0 < other.mark - from - @sizes.post <= @sizes.panel {
      result is some(it) and it.cost <= other.cost
    }
  }

  options.filter(it => @may_become(was, Bay { from, to: it.mark })).min_by(it => it.cost)
}

fn Rounding.may_become(self, was: Bay, bay: Bay) -> Bool {
  width = bay.width(@sizes.post)
  if width <= 0 or width > @sizes.panel { return false }
  :narrowed(hill) = @spaced else return true
  width >= min(@sizes.sliver, was.width(@sizes.post))
    and (hill.leaves_gap(was, @sizes.post) or not hill.leaves_gap(bay, @sizes.post))
}
