// What a Fence's claims come to for the person who builds it. Each is proved for every Fence.
import ./boards
import ./fence { Fence, Post, Span }
import ./geometry { Point }
import ./plan { pin_mark }
import ./problems
import ./run_layout
import ./runs
import ./sills

// A corner is both the start of one run and the end of another.
spec fn is_corner(built: Fence, run: Int, mark: Int, corner: Int) -> Bool {
  0 <= run < built.runs.size
    and ((mark == 0 and corner == run)
      or (mark == built.runs[run].length and corner == built.plan.end_of(run)))
}

spec fn is_at(built: Fence, post: Post, run: Int, mark: Int) -> Bool {
  require 0 <= run < built.runs.size

  (post.run == run and post.mark == mark)
    or (post.mark == 0 and is_corner(built, run, mark, post.run))
}

spec fn is_at_pin(built: Fence, post: Post, pin: Point) -> Bool {
  any i, run in built.runs {
    pin_mark(pin, run.line) is some(mark) and is_at(built, post, i, mark)
  }
}

pub proof fn no_post_is_doubled(built: Fence) {
  claim every later, post in built.posts {
    every earlier in 0..later {
      built.posts[earlier].run != post.run or built.posts[earlier].mark != post.mark
    }
  }

  spans_are_in_order(built, built.spans.size)
}

pub proof fn each_corner_has_one_post(built: Fence, corner: Int) {
  require built.runs.size > 0 and 0 <= corner < built.plan.corners.size
  claim any post in built.posts { is_corner(built, post.run, post.mark, corner) }
  claim every i, a in built.posts {
    every j, b in built.posts {
      if is_corner(built, a.run, a.mark, corner) and is_corner(built, b.run, b.mark, corner) {
        i == j
      }
    }
  }

  // Only the last post of an open fence is at the end of its own run.
  prove every i in 0..built.spans.size {
    built.posts[i].mark < built.runs[built.posts[i].run].length
  }

  // So a corner's post either begins its run, or is that last one.
  prove every i, post in built.posts {
    if is_corner(built, post.run, post.mark, corner) {
      if corner < built.runs.size {
        post.run == corner and post.mark == 0
      } else {
        i == built.spans.size
      }
    }
  }

  no_post_is_doubled(built)
  if corner < built.runs.size { each_run_has_a_start(built, corner, built.spans.size - 1) }
}

pub proof fn a_corner_post_carries_both_its_panels(
  built: Fence,
  corner: Int,
  post: Int,
  span: Int,
) {
  require 0 <= post < built.posts.size and 0 <= span < built.spans.size
  require is_corner(built, built.posts[post].run, built.posts[post].mark, corner)
  require is_corner(built, built.spans[span].run, built.spans[span].opening.from, corner)
    or is_corner(built, built.spans[span].run, built.spans[span].opening.to, corner)
  claim built.posts[post].upright.carries(built.spans[span].level)

  each_corner_has_one_post(built, corner)
}

pub proof fn each_pin_has_a_post(built: Fence, pin: Point) {
  require built.plan.pins.has(pin)
  claim any post in built.posts { is_at_pin(built, post, pin) }

  prove every i, run in built.runs {
    if pin_mark(pin, run.line) is some(mark) {
      any post in built.posts { is_at(built, post, i, mark) }
    }
  } by {
    if pin_mark(pin, run.line) is some(at) { each_mark_has_its_post(built, i, at) }
  }
}

pub proof fn each_gate_has_a_span(built: Fence, index: Int) {
  require 0 <= index < built.plan.gates.size

  spec gate = built.plan.gates[index]
  claim any span in built.spans {
    span.gate == index and span.run == gate.run and runs.holds(span.opening, gate)
  }

  prove any opening in built.runs[gate.run].openings { runs.holds(opening, gate) }
}

pub proof fn no_bay_is_wider_than_a_panel(built: Fence) {
  claim every span in built.spans {
    span.gate is not none
      or span.opening.to - span.opening.from - built.plan.settings.post_width
        <= built.plan.settings.panel_width
  }
}

pub proof fn no_board_ends_below_its_posts(built: Fence, index: Int) {
  require 0 <= index < built.spans.size

  spec count = boards.boards_under(built, index)
  spec end = built.spans[index].level.bottom - count * boards.board_height(built.plan)
  claim built.posts[index].upright.foot <= end
  claim built.posts[(index + 1) % built.posts.size].upright.foot <= end
}

// One that has neither is unsafe, and `problems.find` claims to report it.
pub proof fn a_large_gap_has_boards_or_a_sill_or_is_unsafe(built: Fence, index: Int) {
  require 0 <= index < built.spans.size
  require built.spans[index].daylight() > built.plan.settings.safe_gap

  spec timbers = sills.timbers_under(built.plan, built.spans[index])
  claim (boards.boards_under(built, index) == 0 and timbers == 0)
    == problems.is_unsafe(built, index)
}

proof fn spans_are_in_order(built: Fence, count: Int) {
  require 0 <= count <= built.spans.size
  claim every later in 0..count {
    every earlier in 0..later { is_before(built.spans[earlier], built.spans[later]) }
  }

  if count > 0 { spans_are_in_order(built, count - 1) }
}

spec fn is_before(a: Span, b: Span) -> Bool {
  a.run < b.run or (a.run == b.run and a.opening.to <= b.opening.from)
}

proof fn each_run_has_a_start(built: Fence, run: Int, span: Int) {
  require 0 <= span < built.spans.size and 0 <= run <= built.spans[span].run
  claim any post in built.posts { post.run == run and post.mark == 0 }

  if span > 0 and run <= built.spans[span - 1].run { each_run_has_a_start(built, run, span - 1) }
}

proof fn each_mark_has_its_post(built: Fence, run: Int, mark: Int) {
  require 0 <= run < built.runs.size and run_layout.has_post(built.runs[run].openings, mark)
  claim any post in built.posts { is_at(built, post, run, mark) }

  if mark == 0 {
    each_run_has_a_start(built, run, built.spans.size - 1)
  } else if built.spans.find_where(span => span.run == run and span.opening.to == mark) is some(i) {
    prove is_at(built, built.posts[(i + 1) % built.posts.size], run, mark)
  }
}
