// The fence that a plan describes: every post, panel and gate, with its place and its height.
import json
import ./geometry { Place, Point, nearest_int }
import ./plan { Plan, Site, pin_mark }
import ./profile { Reading }
import ./refusal { Refusal }
import ./run_layout { Opening }
import ./runs { Run }
import ./spacing
import ./stepping { Level, Upright }
import ./terrain { Terrain }

// A panel or a gate. `gate` is its position among the plan's gates.
pub data Span { run: Int, opening: Opening, level: Level, gate: Int? }

pub data Post { run: Int, mark: Int, upright: Upright }

// Span i hangs between post i and the next. The page only ever shows a Fence, so whatever a handler
// does, it can't show one that breaks these claims.
pub type Fence {
  pub readonly plan: Plan,
  pub readonly terrain: Terrain,
  pub readonly runs: List<Run>,
  pub readonly spans: List<Span>,
  pub readonly posts: List<Post>,
}
  // Some gap is safe, so boards that reach the ground are enough.
  claim @plan.settings.safe_gap > 0
  // Each run adds up exactly, has a post at each of its pins, and has no bay wider than a panel.
  claim @runs.size == @plan.run_count()
  claim every i in 0..@runs.size { @runs[i].line == @plan.line(i) and @runs[i].keeps_to(@plan) }
  claim every i in 0..@runs.size { @runs[i].has_just_its_gates(@plan, i) }
  claim @spans.map(span => span.opening) == @runs.flat_map(run => run.openings)
  // No pin or gate is left out by being on no run, or by sharing another gate's opening.
  claim @plan.has_pins_on_runs() and @plan.has_gates_on_runs() and @plan.has_gates_apart()
  // Each run's ground is what the person typed, and each panel and gate hangs over all of it that's
  // between its own posts.
  claim every i in 0..@runs.size { runs.is_ground_of(@runs[i].ground, @plan, i, @terrain) }
  claim every span in @spans { span.hangs_in(@plan, @runs) }
  // The spans go once along the whole line.
  claim go_along(@spans, @runs, @runs.size)
  claim every i, run in @runs { fill(@spans, i, run) }
  // There's one post where each span starts, and one more if the fence has an end. So a corner's
  // post is counted once.
  claim @posts.size == @spans.size + if @plan.is_closed or @spans.is_empty() { 0 } else { 1 }
  claim every i in 0..@spans.size {
    @posts[i].run == @spans[i].run and @posts[i].mark == @spans[i].opening.from
  }
  claim if not @plan.is_closed and @spans.last() is some(span) and @posts.last() is some(post) {
    post.run == span.run and post.mark == span.opening.to
  }
  // Every post, at a corner or not, is long enough for the spans on both sides of it.
  claim every i in 0..@spans.size {
    @posts[i].upright.carries(@spans[i].level)
      and @posts[(i + 1) % @posts.size].upright.carries(@spans[i].level)
  }
  // Each post's hole is measured from the ground at its own mark, and is deep enough.
  claim every post in @posts { post.stands_in(@plan, @runs) }

pub spec fn Post.stands_in(self, draft: Plan, laid_out: [Run]) -> Bool {
  0 <= @run < laid_out.size
    and laid_out[@run].ground.passes_through(Reading { mark: @mark, height: @upright.ground })
    and @upright.is_firm(draft.settings.post_depth)
}

pub spec fn Span.daylight(self) -> Int { @level.bottom - @level.lowest.height }

pub spec fn Span.hangs_in(self, draft: Plan, laid_out: [Run]) -> Bool {
  0 <= @run < laid_out.size
    and laid_out[@run].openings.has(@opening)
    and laid_out[@run].is_under(@level, @opening.from, @opening.to, draft.settings)
    and match @gate {
      none => not @opening.is_gate
      some(gate) => 0 <= gate < draft.gates.size
        and draft.gates[gate].run == @run
        and runs.holds(@opening, draft.gates[gate])
    }
}

// The spans lead from the first corner to the end of the first `count` runs.
pub spec fn go_along(spans: [Span], laid_out: [Run], count: Int) -> Bool {
  last = spans.last() else return count == 0
  spans[0].run == 0
    and spans[0].opening.from == 0
    and last.run == count - 1
    and last.ends_its_run(laid_out)
    and every i in 1..spans.size { spans[i].follows(spans[i - 1], laid_out) }
}

// Each of the run's openings has its span.
pub spec fn fill(spans: [Span], index: Int, run: Run) -> Bool {
  every opening in run.openings {
    any span in spans { span.run == index and span.opening == opening }
  }
}

pub spec fn Span.follows(self, before: Span, laid_out: [Run]) -> Bool {
  (@run == before.run and @opening.from == before.opening.to)
    or (@run == before.run + 1 and @opening.from == 0 and before.ends_its_run(laid_out))
}

pub spec fn Span.ends_its_run(self, laid_out: [Run]) -> Bool {
  0 <= @run < laid_out.size and @opening.to == laid_out[@run].length
}

pub fn Fence.build(take draft: Plan) -> Fence fails Refusal {
  claim if succeeds { identical(result.plan, draft) }

  refusal.check(draft)
  yard = Terrain.through(draft.samples(), draft.units)
  laid_out = List.filled_by(draft.run_count(), index => runs.lay_out(draft, index, yard))
  spans = hang_spans(draft, laid_out)
  posts = stand_posts(draft, laid_out, spans)
  Fence { plan: draft, terrain: yard, runs: laid_out, spans, posts }
}

// Boards move no post, so turning them on or off doesn't take another build.
pub fn Fence.with_boards(take self, uses_boards: Bool) -> Fence {
  @plan.settings.uses_boards = uses_boards
  self
}

fn hang_spans(draft: Plan, laid_out: [Run]) -> List<Span> {
  proved require every i, run in laid_out {
    run.keeps_to(draft) and run.has_just_its_gates(draft, i)
  }

  claim result.map(span => span.opening) == laid_out.flat_map(run => run.openings)
  claim every span in result { span.hangs_in(draft, laid_out) }
  claim go_along(result, laid_out, laid_out.size)
  claim every i, run in laid_out { fill(result, i, run) }

  var spans = List<Span>()
  for index, run in laid_out {
    // The spans so far end where this run begins.
    invariant go_along(spans, laid_out, index)

    spans.append(run.openings.map(opening => hang_span(draft, index, run, opening)))
  }

  spans
}

fn hang_span(draft: Plan, index: Int, run: Run, opening: Opening) -> Span {
  level = run.hang(opening.from, opening.to, draft.settings)
  gate = draft.gates.find_where(it => it.run == index and it.mark == opening.from)
  Span { run: index, opening, level, gate }
}

fn stand_posts(draft: Plan, laid_out: [Run], spans: [Span]) -> List<Post> {
  last = spans.last() else return []
  var sites = spans.map(span => Site { run: span.run, mark: span.opening.from })
  if not draft.is_closed { sites.push(Site { run: last.run, mark: last.opening.to }) }
  grounds = sites.map(site => laid_out[site.run].ground.height_at(site.mark))
  uprights = stepping.stand_all(grounds, spans.map(span => span.level), draft.settings.post_depth)
  List.filled_by(sites.size, i => Post {
    run: sites[i].run,
    mark: sites[i].mark,
    upright: uprights[i],
  })
}

pub fn Fence.place_at(self, run: Int, mark: Int) -> Place { @runs[run].line.place_at(F64(mark)) }

// Returns the ground that the fence was stepped over, or away from the line, the estimate.
pub fn Fence.ground_at(self, point: Point) -> Int {
  for run in @runs {
    mark = pin_mark(point, run.line) else continue
    return run.ground.height_at(mark.clamp(0, run.length))
  }

  nearest_int(@terrain.height_at(point.place()))
}

pub fn Fence.length(self) -> Int { @start_of(@runs.size) }

// Returns how far along the unrolled fence a run begins.
pub fn Fence.start_of(self, run: Int) -> Int { @runs[..run].sum(it => it.length) }

pub fn Fence.corner_at(self, post: Post) -> Int? {
  if post.mark == 0 { return post.run }
  if post.mark == @runs[post.run].length { post.run + 1 } else { none }
}

pub fn Fence.pin_at(self, post: Post) -> Int? {
  @plan.pins.find_where(pin => pin_mark(pin, @runs[post.run].line) == post.mark)
}

// Returns a gate that hangs on the post at this position, or latches to it.
pub fn Fence.gate_at(self, index: Int) -> Int? {
  before = (index + @posts.size - 1) % @posts.size
  @spans.get(index)?.gate else @spans.get(before)?.gate
}

// A free post is one that the planner placed, and may move.
pub fn Fence.is_free(self, index: Int) -> Bool {
  post = @posts[index]
  @corner_at(post) is none and @pin_at(post) is none and @gate_at(index) is none
}

pub fn Fence.is_in_roots(self, post: Post) -> Bool {
  claim result == any zone in @runs[post.run].roots { zone.from < post.mark < zone.to }

  spacing.is_in_roots(post.mark, @runs[post.run].roots)
}

// Each run is spaced by itself, so near a sharp corner, a post may meet the other run's posts or
// panels. A plan with a corner's own post that near is refused.
pub fn Fence.is_crowded(self, post: Post) -> Bool {
  if @corner_at(post) is not none { return false }
  (place, width) = (@place_at(post.run, post.mark), F64(@plan.settings.post_width))

  // Its own run is one of these.
  @runs.count(run => run.line.distance_to(place) < width) > 1
}

// A corner's post has the corner's letter, and those that follow it are numbered, as in B, B1, B2.
pub fn Fence.post_name(self, index: Int) -> Text {
  post = @posts[index]
  if @corner_at(post) is some(corner) { return plan.corner_name(corner) }
  "{plan.corner_name(post.run)}{@posts[..index].count(other => other.run == post.run)}"
}

pub fn Fence.span_name(self, index: Int) -> Text {
  "{@post_name(index)}–{@post_name((index + 1) % @posts.size)}"
}

// Reads a saved plan, and returns none unless it can be built.
pub fn read_plan(text: Str) -> Plan? {
  built = Fence.build(try json.try_decode<Plan>(text)) catch _ { return none }
  built.plan
}
