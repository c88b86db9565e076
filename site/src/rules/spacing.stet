// Spaces the posts between two that are fixed. A post's mark is the distance along its run to the
// post's center, and a bay is the clear width between two posts.
import json { Json }

pub table Style | label: Str {
  even          | "Even bays"
  whole_panels  | "Whole panels"
}

pub Style is Json

// These are all widths. A bay that's narrower than `sliver` is avoided where it can be.
pub data Sizes { panel: Int, post: Int, sliver: Int } where 0 < post < panel and 0 < sliver

// The hole for a post whose mark is strictly between these would cut into a tree's roots.
pub data Roots { from: Int, to: Int }

pub fn Roots.depth_at(self, mark: Int) -> Int { max(0, min(mark - @from, @to - mark)) }

// The marks lead from one fixed post to the other, and one panel can fill each bay between them.
pub spec fn is_spaced(marks: [Int], from: Int, to: Int, sizes: Sizes) -> Bool {
  marks.size > 0
    and marks[0] == from
    and marks[marks.size - 1] == to
    and every i in 1..marks.size { 0 < marks[i] - marks[i - 1] - sizes.post <= sizes.panel }
}

spec fn leads_from(marks: [Int], from: Int, sizes: Sizes) -> Bool {
  marks.size > 0 and is_spaced(marks, from, marks[marks.size - 1], sizes)
}

// What's wrong with a spacing. Each field matters more than all of those after it.
data Cost {
  posts_in_roots: Int = 0,
  bays: Int = 0,
  slivers: Int = 0,
  depth_in_roots: Int = 0,
  cuts: Int = 0,
  unevenness: Int = 0,
}

Cost is Ordered

// Returns the marks of all the posts from `from` to `to`, with those two included.
//
// The best spacing is like a taut string: it's regular except where it rests against the edge of
// some roots. So this finds the cheapest way to reach each such stop from the ones before it.
pub fn space(from: Int, to: Int, roots: [Roots], sizes: Sizes, style: Style) -> List<Int> {
  require to - from > sizes.post
  claim is_spaced(result, from, to, sizes)

  nearby = roots.filter(zone => zone.from < to and from < zone.to)
  var routes = List<List<Int>>()
  for stop in stops(nearby, sizes) {
    if stop - from > sizes.post and stop < to {
      routes.push(best_route(routes, from, stop, nearby, sizes, style))
    }
  }

  best_route(routes, from, to, nearby, sizes, style)
}

// Roots that are too wide to bridge need a post in them, which does least harm a whole panel in
// from one edge, since that's as near to the other edge as it can be.
fn stops(roots: [Roots], sizes: Sizes) -> List<Int> {
  pitch = sizes.panel + sizes.post
  var marks = List<Int>()
  for zone in roots {
    marks.extend([zone.from, zone.to])
    if zone.to - zone.from > pitch { marks.extend([zone.from + pitch, zone.to - pitch]) }
  }

  marks.sorted()
}

// Carries each of the routes on to `to`, and returns the cheapest.
fn best_route(
  routes: [List<Int>],
  from: Int,
  to: Int,
  roots: [Roots],
  sizes: Sizes,
  style: Style,
) -> List<Int> {
  require to - from > sizes.post
  proved require every route in routes { leads_from(route, from, sizes) }
  claim is_spaced(result, from, to, sizes)

  var best = best_stretch(from, to, roots, sizes, style)
  var least = cost_of(best, roots, sizes, style)
  for route in routes {
    stop = route[route.size - 1]
    if to - stop <= sizes.post { continue }
    marks = route + best_stretch(stop, to, roots, sizes, style)[1..]
    cost = cost_of(marks, roots, sizes, style)
    if cost < least { (best, least) = (marks, cost) }
  }

  best
}

// Returns the cheapest regular spacing.
fn best_stretch(from: Int, to: Int, roots: [Roots], sizes: Sizes, style: Style) -> List<Int> {
  require to - from > sizes.post
  claim is_spaced(result, from, to, sizes)

  fewest = (to - from).ceil_div(sizes.panel + sizes.post)
  var best = evenly(from, to, fewest, sizes)
  var least = cost_of(best, roots, sizes, style)

  // It can take an extra bay for each tree to step over them all.
  for bays in fewest + 1..=fewest + roots.size {
    if least.depth_in_roots == 0 or (to - from) / bays <= sizes.post { break }
    marks = evenly(from, to, bays, sizes)
    cost = cost_of(marks, roots, sizes, style)
    if cost < least { (best, least) = (marks, cost) }
  }

  if style == :even { return best }
  packed = with_whole_panels(from, to, sizes)
  if cost_of(packed, roots, sizes, style) < least { packed } else { best }
}

// The bays differ by a tick at most, which shares out what division leaves over.
fn evenly(from: Int, to: Int, bays: Int, sizes: Sizes) -> List<Int> {
  require bays > 0 and bays * (sizes.post + 1) <= to - from <= bays * (sizes.post + sizes.panel)
  claim is_spaced(result, from, to, sizes)

  List.filled_by(bays + 1, i => from + (to - from) * i / bays)
}

// Only the last panel is cut, unless it would be a sliver. Then the last two share the width.
fn with_whole_panels(from: Int, to: Int, sizes: Sizes) -> List<Int> {
  require to - from > sizes.post
  claim is_spaced(result, from, to, sizes)

  pitch = sizes.panel + sizes.post
  var marks: List<Int> = [from], at = from
  while to - at > pitch {
    invariant is_spaced(marks, from, at, sizes) and to - at > sizes.post

    left = to - at
    leaves_sliver = left <= 2 * pitch and left - pitch - sizes.post < sizes.sliver
    at += if leaves_sliver { left / 2 } else { pitch }
    marks.push(at)
  }

  marks.push(to)
  marks
}

fn cost_of(marks: [Int], roots: [Roots], sizes: Sizes, style: Style) -> Cost {
  var cost = Cost { bays: marks.size - 1 }
  for i in 1..marks.size {
    width = marks[i] - marks[i - 1] - sizes.post
    if width < sizes.sliver { cost.slivers += 1 }
    if style == :whole_panels and width < sizes.panel { cost.cuts += 1 }
    cost.unevenness += width * width
  }

  for mark in marks[1..marks.size - 1] {
    depth = roots.sum(zone => zone.depth_at(mark))
    if depth > 0 { cost.posts_in_roots += 1 }
    cost.depth_in_roots += depth
  }

  cost
}
