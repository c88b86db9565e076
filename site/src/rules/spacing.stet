// Spaces the posts between two that are fixed. A post's mark is the distance along its run to the
// post's center, and a bay is the clear width between two posts.
import json { Json }

pub table Style | label: Str {
  even          | "Even bays"
  whole_panels  | "Whole panels"
}

pub Style is Json

// These are all widths. The usual spacing avoids a bay that's narrower than `sliver` where it can,
// and a stretch with narrower bays never has one, even after rounding.
pub data Sizes { panel: Int, post: Int, sliver: Int } where 0 < post < panel and 0 < sliver

// The marks of two posts that are next to each other.
pub data Bay { from: Int, to: Int }

pub fn Bay.width(self, post: Int) -> Int { @to - @from - post }

// Returns the marks of the posts' inner faces. They're just the bay's width apart, even if a post's
// width is odd.
pub fn Bay.faces(self, post: Int) -> (Int, Int) { (@from + post / 2, @to - post.ceil_div(2)) }

// The hole for a post whose mark is strictly between these would cut into a tree's roots.
pub data Roots { from: Int, to: Int }

pub fn Roots.depth_at(self, mark: Int) -> Int { max(0, min(mark - @from, @to - mark)) }

pub fn is_in_roots(mark: Int, roots: [Roots]) -> Bool {
  roots.any(zone => zone.from < mark < zone.to)
}

// The marks lead from one fixed post to the other, and one panel can fill each bay between them.
pub spec fn is_spaced(marks: [Int], from: Int, to: Int, sizes: Sizes) -> Bool {
  marks.size > 0
    and marks[0] == from
    and marks[marks.size - 1] == to
    and every i in 1..marks.size { 0 < marks[i] - marks[i - 1] - sizes.post <= sizes.panel }
}

spec fn leads_from(marks: [Int], from: Int, sizes: Sizes) -> Bool {
  marks.size > 0 and is_spaced(marks, from, marks[marks.size - 1], sizes)
}

// What's wrong with a spacing. Each field matters more than all of those after it.
data Cost {
  posts_in_roots: Int = 0,
  bays: Int = 0,
  slivers: Int = 0,
  depth_in_roots: Int = 0,
  cuts: Int = 0,
  unevenness: Int = 0,
}

Cost is Ordered

fn Cost.plus(self, other: Cost) -> Cost {
  Cost {
    posts_in_roots: @posts_in_roots + other.posts_in_roots,
    bays: @bays + other.bays,
    slivers: @slivers + other.slivers,
    depth_in_roots: @depth_in_roots + other.depth_in_roots,
    cuts: @cuts + other.cuts,
    unevenness: @unevenness + other.unevenness,
  }
}

data Route { marks: List<Int>, cost: Cost }

// Returns the marks of all the posts from `from` to `to`, with those two included.
//
// The best spacing is like a taut string: it's regular except where it rests against the edge of
// some roots. So this finds the cheapest way to reach each such stop from the ones before it.
pub fn space(from: Int, to: Int, roots: [Roots], sizes: Sizes, style: Style) -> List<Int> {
  require to - from > sizes.post
  claim is_spaced(result, from, to, sizes)

  nearby = between(roots, from, to)
  var routes: List<Route> = [Route { marks: [from], cost: Cost {} }]
  for stop in stops(nearby, sizes) {
    if stop - from > sizes.post and stop < to {
      routes.push(best_route(routes, from, stop, nearby, sizes, style))
    }
  }

  best_route(routes, from, to, nearby, sizes, style).marks
}

// Roots that are too wide to bridge need a post in them, which does least harm a whole panel in
// from one edge, since that's as near to the other edge as it can be.
fn stops(roots: [Roots], sizes: Sizes) -> List<Int> {
  pitch = sizes.panel + sizes.post
  var marks = List<Int>()
  for zone in roots {
    marks.extend([zone.from, zone.to])
    if zone.to - zone.from > pitch { marks.extend([zone.from + pitch, zone.to - pitch]) }
  }

  marks.sorted()
}

// Carries each of the routes on to `to`, and returns the cheapest.
fn best_route(
  routes: [Route],
  from: Int,
  to: Int,
  roots: [Roots],
  sizes: Sizes,
  style: Style,
) -> Route {
  require to - from > sizes.post
  proved require every route in routes { leads_from(route.marks, from, sizes) }
  claim is_spaced(result.marks, from, to, sizes)

  var best = priced(evenly(from, to, fewest_bays(to - from, sizes), sizes), roots, sizes, style)
  thickets = merged(roots)

  // The nearest stops are the quickest to try, and what they find rules out most of the rest.
  for route in reverse routes {
    invariant is_spaced(best.marks, from, to, sizes)

    stop = route.marks[route.marks.size - 1]
    if to - stop <= sizes.post { continue }
    ahead = between(roots, stop, to)
    crossed = between(thickets, stop, to)
    fewest = fewest_bays(to - stop, sizes)

    // It can take an extra bay for each tree to step over them all.
    for bays in fewest..=fewest + ahead.size {
      is_hopeless = best.cost < route.cost.plus(Cost { bays })
      if is_hopeless or (to - stop) / bays <= sizes.post { break }

      // Counting the posts in roots is much quicker than pricing them, and rules out most spacings.
      posts_in_roots = crossed.sum(zone => posts_in(zone, stop, to, bays))
      if best.cost < route.cost.plus(Cost { posts_in_roots, bays }) { continue }
      best = cheaper(best, route, priced(evenly(stop, to, bays, sizes), ahead, sizes, style))
    }

    if style == :whole_panels {
      best = cheaper(best, route, priced(with_whole_panels(stop, to, sizes), ahead, sizes, style))
    }
  }

  best
}

// Returns the two routes joined, if that's cheaper than the best so far.
fn cheaper(take best: Route, first: Route, second: Route) -> Route {
  cost = first.cost.plus(second.cost)
  if cost < best.cost { Route { marks: first.marks + second.marks[1..], cost } } else { best }
}

fn between(roots: [Roots], from: Int, to: Int) -> List<Roots> {
  roots.filter(zone => zone.from < to and from < zone.to)
}

// Joins the zones that overlap, so that no mark is in two.
fn merged(roots: [Roots]) -> List<Roots> {
  var joined = List<Roots>()
  for zone in roots.sorted_by(it => it.from) {
    if edit joined.last() is some(last) and zone.from < last.to {
      last.to = max(last.to, zone.to)
    } else {
      joined.push(zone)
    }
  }

  joined
}

fn fewest_bays(length: Int, sizes: Sizes) -> Int { length.ceil_div(sizes.panel + sizes.post) }

// The bays differ by a tick at most, which shares out what division leaves over.
pub fn evenly(from: Int, to: Int, bays: Int, sizes: Sizes) -> List<Int> {
  require bays > 0 and bays * (sizes.post + 1) <= to - from <= bays * (sizes.post + sizes.panel)
  claim is_spaced(result, from, to, sizes)

  List.filled_by(bays + 1, i => from + (to - from) * i / bays)
}

// Counts the marks after the first that `evenly` would put in a zone.
fn posts_in(zone: Roots, from: Int, to: Int, bays: Int) -> Int {
  posts_before(zone.to, from, to, bays) - posts_before(zone.from + 1, from, to, bays)
}

fn posts_before(mark: Int, from: Int, to: Int, bays: Int) -> Int {
  require bays > 0 and from < to
  claim 0 <= result <= bays
  claim every i in 1..=bays { (i <= result) == (from + (to - from) * i / bays < mark) }

  ((mark - from) * bays - 1).floor_div(to - from).clamp(0, bays)
}

// Only the last panel is cut, unless it would be a sliver. Then the last two share the width.
fn with_whole_panels(from: Int, to: Int, sizes: Sizes) -> List<Int> {
  require to - from > sizes.post
  claim is_spaced(result, from, to, sizes)

  pitch = sizes.panel + sizes.post
  var marks: List<Int> = [from], at = from
  while to - at > pitch {
    invariant is_spaced(marks, from, at, sizes) and to - at > sizes.post

    left = to - at
    leaves_sliver = left <= 2 * pitch and left - pitch - sizes.post < sizes.sliver
    at += if leaves_sliver { left / 2 } else { pitch }
    marks.push(at)
  }

  marks.push(to)
  marks
}

// Each bay is priced with the post that ends it, so that the costs of joined routes add up.
fn priced(take marks: List<Int>, roots: [Roots], sizes: Sizes, style: Style) -> Route {
  claim result.marks == marks

  var cost = Cost { bays: marks.size - 1 }
  for i in 1..marks.size {
    width = marks[i] - marks[i - 1] - sizes.post
    if width < sizes.sliver { cost.slivers += 1 }
    if style == :whole_panels and width < sizes.panel { cost.cuts += 1 }
    cost.unevenness += width * width

    depth = roots.sum(zone => zone.depth_at(marks[i]))
    if depth > 0 { cost.posts_in_roots += 1 }
    cost.depth_in_roots += depth
  }

  Route { marks, cost }
}
