// Respaces the posts between two that are fixed, so that fewer panels have an unsafe gap.
import ./profile { Profile }
import ./sliding_least { SlidingLeast }
import ./spacing { Bay, Roots, Sizes }

// A panel's gap is unsafe if the ground beneath it varies by more than `safe_fall`.
pub data Hill { ground: Profile, safe_fall: Int }

pub fn Hill.leaves_gap(self, bay: Bay, post: Int) -> Bool {
  require post > 0

  spec first_face = bay.from + post / 2
  spec second_face = first_face + (bay.to - bay.from - post)
  claim result == not any low: Int {
    @ground.stays_within(first_face, second_face, low, low + @safe_fall)
  }

  (from, to) = bay.faces(post)
  (lowest, highest) = @ground.extremes(from, to)
  highest.height - lowest.height > @safe_fall
}

fn gaps(marks: [Int], sizes: Sizes, hill: Hill) -> Int {
  List
    .filled_by(marks.size - 1, i => i)
    .count(i => hill.leaves_gap(Bay { from: marks[i], to: marks[i + 1] }, sizes.post))
}

fn posts_in_roots(marks: [Int], roots: [Roots]) -> Int {
  marks.count(mark => spacing.is_in_roots(mark, roots))
}

// Returns the marks to use in place of the usual ones, which are those from `spacing.space`.
pub fn respace(usual: [Int], roots: [Roots], sizes: Sizes, hill: Hill) -> List<Int> {
  proved require usual.size > 0 and spacing.is_spaced(usual, usual[0], usual[usual.size - 1], sizes)
  claim spacing.is_spaced(result, usual[0], usual[usual.size - 1], sizes)
  claim posts_in_roots(result, roots) <= posts_in_roots(usual, roots)
  claim result == usual or gaps(result, sizes, hill) < gaps(usual, sizes, hill)
  claim result == usual
    or every i in 1..result.size { result[i] - result[i - 1] - sizes.post >= sizes.sliver }

  usual_gaps = gaps(usual, sizes, hill)
  if usual_gaps == 0 { return usual }
  (from, to) = (usual[0], usual[usual.size - 1])
  found = cheapest(from, to, roots, sizes, hill) else return usual

  // The even spacing is first, so it wins a tie.
  even = spacing.evenly(from, to, found.size - 1, sizes)
  allowed = [even, found].filter(marks => may_replace(marks, usual, roots, sizes))
  best = allowed.min_by(marks => gaps(marks, sizes, hill)) else return usual
  if gaps(best, sizes, hill) < usual_gaps { best } else { usual }
}

fn may_replace(marks: [Int], usual: [Int], roots: [Roots], sizes: Sizes) -> Bool {
  not has_sliver(marks, sizes) and posts_in_roots(marks, roots) <= posts_in_roots(usual, roots)
}

fn has_sliver(marks: [Int], sizes: Sizes) -> Bool {
  for i in 1..marks.size {
    if marks[i] - marks[i - 1] - sizes.post < sizes.sliver { return true }
  }

  false
}

// Each field matters more than all of those after it. The usual spacing has as few posts in roots
// as there can be, so there's none to spare for closing a gap.
data Cost { posts_in_roots: Int = 0, gaps: Int = 0, bays: Int = 0, depth_in_roots: Int = 0 }

Cost is Ordered

// Adds a bay, and the post that begins it, which is `depth` into roots.
fn Cost.with_bay(self, has_gap: Bool, depth: Int) -> Cost {
  Cost {
    posts_in_roots: @posts_in_roots + if depth > 0 { 1 } else { 0 },
    gaps: @gaps + if has_gap { 1 } else { 0 },
    bays: @bays + 1,
    depth_in_roots: @depth_in_roots + depth,
  }
}

// Returns a cheapest spacing, or none if every spacing has a sliver. Where a post has a choice, it
// gives its bay as even a share of what's left as it can.
fn cheapest(from: Int, to: Int, roots: [Roots], sizes: Sizes, hill: Hill) -> List<Int>? {
  claim if result is some(marks) { spacing.is_spaced(marks, from, to, sizes) }

  reaches = safe_reaches(from, to, sizes.post, hill)
  depths = depths_in_roots(from, to, roots)
  costs = costs_to_end(reaches, depths, sizes)
  var marks: List<Int> = [from], at = 0
  while from + at != to {
    invariant spacing.is_spaced(marks, from, from + at, sizes)

    cost = try costs[at]
    pitches = List.filled_by(sizes.panel - sizes.sliver + 1, i => sizes.post + sizes.sliver + i)
    choices = pitches.filter(pitch => {
      at + pitch < costs.size
        and costs[at + pitch]?.with_bay(at + pitch > reaches[at], depths[at]) == cost
    })

    share = (to - from - at) / cost.bays
    at += choices.min_by(pitch => (pitch - share).abs()) else panic("some bay led to this cost")
    marks.push(from + at)
  }

  marks
}

// The lists below have an item for each tick of the stretch, and count marks from its start.

// Returns the least that the rest of the stretch costs, from a post at each mark.
fn costs_to_end(reaches: [Int], depths: [Int], sizes: Sizes) -> List<Cost?> {
  end = reaches.size - 1
  (shortest, longest) = (sizes.post + sizes.sliver, sizes.post + sizes.panel)
  var costs = List.filled_by(end + 1, at => if at == end { some(Cost {}) } else { none })
  var after_any = SlidingLeast<Cost>.new(), after_safe = SlidingLeast<Cost>.new()
  for at in reverse 0..=end - shortest {
    if costs[at + shortest] is some(cost) {
      after_any.add(at + shortest, cost)
      after_safe.add(at + shortest, cost)
    }

    after_any.drop_after(at + longest)
    after_safe.drop_after(min(at + longest, reaches[at]))
    leaky = after_any.least()?.with_bay(true, depths[at]) else continue
    safe = after_safe.least()?.with_bay(false, depths[at]) else leaky
    costs[at] = if safe < leaky { safe } else { leaky }
  }

  costs
}

// Returns the farthest that the next post can be without leaving a gap, from a post at each mark.
// It goes from faces back to marks, and so is the inverse of `Bay.faces`.
fn safe_reaches(from: Int, to: Int, post: Int, hill: Hill) -> List<Int> {
  heights = hill.ground.heights(from, to)
  var reaches = List.filled(heights.size, 0), second_face = heights.size - 1

  // The highest ground is the least once it's negated.
  var lowest = SlidingLeast<Int>.new(), highest = SlidingLeast<Int>.new()
  for first_face in reverse post / 2..heights.size {
    lowest.add(first_face, heights[first_face])
    highest.add(first_face, -heights[first_face])
    while lowest.least() is some(low)
        and highest.least() is some(high)
        and -high - low > hill.safe_fall {
      second_face -= 1
      lowest.drop_after(second_face)
      highest.drop_after(second_face)
    }

    reaches[first_face - post / 2] = second_face + post.ceil_div(2)
  }

  reaches
}

fn depths_in_roots(from: Int, to: Int, roots: [Roots]) -> List<Int> {
  var depths = List.filled(to - from + 1, 0)
  for zone in roots {
    for mark in max(from, zone.from)..=min(to, zone.to) {
      depths[mark - from] += zone.depth_at(mark)
    }
  }

  depths
}
