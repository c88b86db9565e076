// Fits some of a fence's runs, laid end to end, to the side view.
import ../rules/fence { Fence, Span }
import ../rules/geometry { Place }
import ../rules/plan { Site }
import ../rules/profile { Reading }

const margin = 28.0
const room_above = 34.0
const room_below = 28.0
const room_for_name = 20.0

// A long fence scrolls once a pace would be fewer pixels than this.
const least_pixels_a_pace = 30.0

// Several runs shrink as far as this if they then fit, since each can be looked at by itself.
const least_pixels_to_fit = 12.0

// Heights are stretched by up to this much, since the gaps in a long fence would be too thin to
// see.
const most_stretch = 2.5

// `across` and `up` are pixels to a tick. `starts` has where each run begins, even if it's not
// shown.
pub type Sheet {
  pub readonly runs: List<Int>,
  pub readonly width: F64,
  pub readonly height: F64,
  pub readonly across: F64,
  pub readonly up: F64,
  starts: List<F64>,
  lowest: Int,
}

// Shows the one run, or else all of them.
pub fn Sheet.new(built: Fence, only: Int?, room: F64, height: F64) -> Sheet {
  shown: List<Int> = if only is some(run) { [run] } else { List.filled_by(built.runs.size, i => i) }
  length = F64(shown.sum(run => built.runs[run].length))
  levels = heights_in(built, shown)
  (lowest, highest) = (levels.min() else 0, levels.max() else 1)

  pace = F64(built.plan.units.pace)
  to_fit = (room - 2.0 * margin) / length
  may_shrink = shown.size > 1 and to_fit >= least_pixels_to_fit / pace
  to_fill_width = if may_shrink { to_fit } else { max(to_fit, least_pixels_a_pace / pace) }
  to_fill_height = (height - room_above - room_below) / F64(highest - lowest)
  across = min(to_fill_width, max(to_fill_height, least_pixels_a_pace / pace))
  width = max(room, (length * across + 2.0 * margin).round())
  origin = (width - length * across) / 2.0 - F64(built.start_of(shown[0])) * across
  starts = List.filled_by(built.runs.size, run => origin + F64(built.start_of(run)) * across)

  // A tall hill makes the sheet taller, since a squashed one would hide its gaps.
  up = to_fill_height.clamp(across, across * most_stretch)
  needed = (F64(highest - lowest) * up + room_above + room_below).round()
  Sheet { runs: shown, width, height: max(height, needed), across, up, starts, lowest }
}

fn heights_in(built: Fence, shown: [Int]) -> List<Int> {
  var heights = shown.flat_map(run => built.runs[run].ground.slopes.map(slope => slope.to.height))
  for drawn in drawn_posts(built, shown) {
    upright = built.posts[drawn.index].upright
    heights.extend([upright.foot, upright.top])
  }

  heights
}

// `index` is the post's position in the fence. A corner's post may be drawn at the end of one run,
// though it stands at the start of the next.
pub data DrawnPost { index: Int, site: Site }

// The post that ends the last run belongs to the next, so a closed fence shows its first post
// twice.
pub fn drawn_posts(built: Fence, shown: [Int]) -> List<DrawnPost> {
  var posts = List<DrawnPost>()
  for index, span in built.spans {
    if shown.has(span.run) {
      posts.push(DrawnPost { index, site: Site { run: span.run, mark: span.opening.from } })
    }
  }

  last = posts.last() else return posts
  end = Site { run: last.site.run, mark: built.runs[last.site.run].length }
  posts + [DrawnPost { index: (last.index + 1) % built.posts.size, site: end }]
}

// Says for each post whether its name is clear of its neighbors'. A corner is always named.
pub fn Sheet.names_that_fit(self, built: Fence, posts: [DrawnPost]) -> List<Bool> {
  var named = List<Bool>(), last_named = 0
  for post in posts {
    (mark, end) = (post.site.mark, built.runs[post.site.run].length)
    room = F64(min(mark - last_named, end - mark)) * @across
    fits = mark == 0 or mark == end or room >= room_for_name
    if fits { last_named = mark }
    named.push(fits)
  }

  named
}

pub fn Sheet.x(self, run: Int, mark: Int) -> F64 { @starts[run] + F64(mark) * @across }
pub fn Sheet.y(self, height: Int) -> F64 { @height - room_below - F64(height - @lowest) * @up }

pub fn Sheet.place(self, run: Int, reading: Reading) -> Place {
  Place { x: @x(run, reading.mark), y: @y(reading.height) }
}

// Returns the site that's drawn at `x`, or nearest to it.
pub fn Sheet.site_at(self, built: Fence, x: F64) -> Site {
  run = @runs.last_where(it => @starts[it] <= x) else @runs[0]
  Site { run, mark: ((x - @starts[run]) / @across).to_int_clamped(0, built.runs[run].length) }
}

// The ground is carried on level to both edges of the sheet.
pub fn Sheet.ground(self, built: Fence) -> List<Place> {
  places = @runs.flat_map(run => {
    built.runs[run].ground.outline(0, built.runs[run].length).map(reading => @place(run, reading))
  })

  [Place { x: 0.0, y: places[0].y }] + places + [Place { x: @width, y: places[places.size - 1].y }]
}

// Returns the outline of the daylight beneath a panel or a gate.
pub fn Sheet.gap(self, built: Fence, span: Span) -> List<Place> {
  (from, to, height) = (span.opening.from, span.opening.to, span.level.bottom)
  ground = built.runs[span.run].ground.outline(from, to)
  outline = ground + [Reading { mark: to, height }, Reading { mark: from, height }]
  outline.map(reading => @place(span.run, reading))
}
