// Hangs level panels over sloping ground, and sizes the posts that carry them.
import ./profile { Profile, Reading }

// Where a panel or a gate hangs. `lowest` is the ground where the gap beneath it is largest.
pub data Level { bottom: Int, top: Int, lowest: Reading }

pub fn Level.gap(self) -> Int { @bottom - @lowest.height }

// Hangs a panel as low as it can go between two marks.
pub fn hang(ground: Profile, from: Int, to: Int, height: Int, clearance: Int) -> Level {
  require from <= to and ground.slopes.any(slope => slope.covers(from))
  claim result.top - result.bottom == height

  // The panel clears the ground everywhere, and no gap beneath it is larger than the one reported.
  claim ground.stays_within(from, to, result.bottom - result.gap(), result.bottom - clearance)
  claim from <= result.lowest.mark <= to and ground.passes_through(result.lowest)
  claim ground.rises_to(from, to, result.bottom - clearance)

  (lowest, highest) = ground.extremes(from, to)
  bottom = highest.height + clearance
  Level { bottom, top: bottom + height, lowest }
}

// The heights of a post's two ends, and of the ground that it stands in.
pub data Upright { foot: Int, ground: Int, top: Int }

pub fn Upright.length(self) -> Int { @top - @foot }
pub fn Upright.depth(self) -> Int { @ground - @foot }

pub spec fn Upright.carries(self, level: Level) -> Bool {
  @foot <= level.bottom and level.top <= @top
}

// A post that's tall because of a step needs a deeper hole, so a third of it is always buried.
pub spec fn Upright.is_firm(self, least_depth: Int) -> Bool {
  @ground - @foot >= least_depth and 3 * (@ground - @foot) >= @top - @foot
}

// Sizes the post between two panels. For a post at the end of a fence, pass its one panel twice.
pub fn stand(ground: Int, before: Level, after: Level, least_depth: Int) -> Upright {
  claim result.carries(before) and result.carries(after)
  claim result.top == before.top or result.top == after.top
  claim result.ground == ground and result.is_firm(least_depth)

  top = max(before.top, after.top)
  depth = max(least_depth, (top - ground).ceil_div(2))
  Upright { foot: min(ground - depth, min(before.bottom, after.bottom)), ground, top }
}

// Sizes all the posts of a fence, given the ground at each. Panel i hangs between post i and the
// next one, which for the last panel of a closed fence is the first post again. Corners aren't
// special here, so a corner has just one post, which carries a panel from each of its runs.
pub fn stand_all(grounds: [Int], levels: [Level], least_depth: Int) -> List<Upright> {
  require levels.size > 0 and levels.size <= grounds.size <= levels.size + 1
  claim result.size == grounds.size
  claim every i, it in result { it.ground == grounds[i] and it.is_firm(least_depth) }
  claim every i in 0..levels.size {
    result[i].carries(levels[i]) and result[(i + 1) % result.size].carries(levels[i])
  }

  last = levels.size - 1
  is_closed = grounds.size == levels.size
  List.filled_by(grounds.size, i => {
    before = if i > 0 { i - 1 } else if is_closed { last } else { 0 }
    stand(grounds[i], levels[before], levels[min(i, last)], least_depth)
  })
}
