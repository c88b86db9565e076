// Divides one straight run of fence, from the center of one corner post to the center of the next,
// into bays and gates.
import ./narrowing { Hill }
import ./rounding { Rounding, Spaced }
import ./spacing { Roots, Sizes, Style }

// The marks of a gate's two posts.
pub data Gateway { from: Int, to: Int }

// The space between the posts at two marks, which holds a gate or else a panel.
pub data Opening { from: Int, to: Int, width: Int, is_gate: Bool }

pub type Clash = off_the_run | posts_overlap | post_in_gateway

// All that decides where a run's posts go, between those that are fixed. The two switches say
// whether bays are narrowed to close the hill's gaps, and whether marks are then rounded to
// multiples of `step`.
pub data Placing {
  roots: [Roots],
  sizes: Sizes,
  style: Style,
  hill: Hill,
  step: Int,
  narrows_bays: Bool = false,
  rounds_marks: Bool = false,
}

// A gate may share a post with a corner, a pin or another gate.
pub fn lay_out(length: Int, gateways: [Gateway], pins: [Int], placing: Placing) -> List<Opening> {
  require length > 0

  // The openings follow each other from corner to corner, with one post between each two.
  claim if succeeds { reaches(result, length, placing.sizes) }
  claim if succeeds {
    every opening in result {
      0 <= opening.from and opening.width > 0 and opening.to <= length
    }
  }

  claim if succeeds {
    every i in 0..result.size {
      every j in 0..i { result[j].to <= result[i].from }
    }
  }

  // Bays, posts and gates add up to the run. Half of each corner post is in it, which makes as many
  // posts as there are openings.
  claim if succeeds {
    result.sum(opening => opening.width) + result.size * placing.sizes.post == length
  }

  // No bay is wider than a panel.
  claim if succeeds {
    every opening in result {
      if opening.is_gate {
        gateways.has(Gateway { from: opening.from, to: opening.to })
      } else {
        0 < opening.width <= placing.sizes.panel
      }
    }
  }

  // Every pinned post and every gate is exactly where it was put.
  claim if succeeds {
    every pin in pins { has_post(result, pin) }
  }

  claim if succeeds {
    every gateway in gateways { has_gate(result, gateway) }
  }

  sizes = placing.sizes
  fixed = fixed_marks(length, gateways, pins, sizes)
  var openings = List<Opening>()
  for i in 1..fixed.size {
    invariant reaches(openings, fixed[i - 1], sizes)
    invariant every it in openings { 0 <= it.from and it.width > 0 and it.to <= fixed[i - 1] }
    invariant every done in 0..i { has_post(openings, fixed[done]) }
    invariant every gateway in gateways { gateway.to > fixed[i - 1] or has_gate(openings, gateway) }

    (from, to) = (fixed[i - 1], fixed[i])
    if gateways.has(Gateway { from, to }) {
      openings.push(Opening { from, to, width: to - from - sizes.post, is_gate: true })
    } else {
      openings.append(bays(placing.posts_between(from, to), sizes))
    }
  }

  proof adds_up(openings, length, sizes)
  proof never_overlap(openings, length, sizes)
  openings
}

proof fn adds_up(openings: [Opening], end: Int, sizes: Sizes) {
  require reaches(openings, end, sizes)
  claim openings.sum(opening => opening.width) + openings.size * sizes.post == end

  if openings.last() is some(last) { adds_up(openings[..openings.size - 1], last.from, sizes) }
}

proof fn never_overlap(openings: [Opening], end: Int, sizes: Sizes) {
  require reaches(openings, end, sizes) and every it in openings { it.width > 0 }
  claim every it in openings { it.to <= end }
  claim every i in 0..openings.size {
    every j in 0..i { openings[j].to <= openings[i].from }
  }

  if openings.last() is some(last) {
    never_overlap(openings[..openings.size - 1], last.from, sizes)
  }
}

pub spec fn reaches(openings: [Opening], end: Int, sizes: Sizes) -> Bool {
  end == mark_after(openings, openings.size) and every i in 0..openings.size {
    openings[i].from == mark_after(openings, i)
      and openings[i].to == openings[i].from + sizes.post + openings[i].width
  }
}

pub spec fn mark_after(openings: [Opening], count: Int) -> Int {
  require 0 <= count <= openings.size

  if count == 0 { 0 } else { openings[count - 1].to }
}

pub spec fn has_post(openings: [Opening], mark: Int) -> Bool {
  mark == 0 or any opening in openings { opening.to == mark }
}

pub spec fn has_gate(openings: [Opening], gateway: Gateway) -> Bool {
  any opening in openings {
    opening.is_gate and opening.from == gateway.from and opening.to == gateway.to
  }
}

// Returns the marks of the posts that can't move, in order, or fails if they can't all be built.
fn fixed_marks(length: Int, gateways: [Gateway], pins: [Int], sizes: Sizes) -> List<Int> {
  claim if succeeds {
    result.size > 0 and result[0] == 0 and result[result.size - 1] == length
  }

  claim if succeeds { result.is_sorted() }
  claim if succeeds {
    every i in 1..result.size { result[i] - result[i - 1] > sizes.post }
  }

  claim if succeeds {
    every pin in pins { result.has(pin) }
  }

  claim if succeeds {
    every gateway in gateways {
      gateway.from < gateway.to
        and any i in 1..result.size { result[i - 1] == gateway.from and result[i] == gateway.to }
    }
  }

  var marks: List<Int> = [0, length]
  marks.extend(pins)
  marks.extend(gateways.map(gateway => gateway.from))
  marks.extend(gateways.map(gateway => gateway.to))
  marks.sort()
  marks.dedup()

  if marks[0] != 0 or marks[marks.size - 1] != length { fail Clash.off_the_run }
  for i in 1..marks.size {
    if marks[i] - marks[i - 1] <= sizes.post { fail Clash.posts_overlap }
  }

  for gateway in gateways {
    at = marks.find(gateway.from) else panic("each gate's posts were added above")
    if marks.get(at + 1) != gateway.to { fail Clash.post_in_gateway }
  }

  marks
}

// Returns the marks of all the posts from one fixed post to the next.
fn Placing.posts_between(self, from: Int, to: Int) -> List<Int> {
  require to - from > @sizes.post
  claim spacing.is_spaced(result, from, to, @sizes)

  // In a stretch that's narrowed, a bay that's safe without round marks is safe with them, and none
  // is a sliver.
  claim if @narrows_bays {
    unnarrowed = spacing.space(from, to, @roots, @sizes, @style)
    unrounded = narrowing.respace(unnarrowed, @roots, @sizes, @hill)
    unrounded == unnarrowed
      or (rounding.keeps_bays_safe(result, unrounded, @sizes, @hill)
        and every i in 1..result.size { result[i] - result[i - 1] - @sizes.post >= @sizes.sliver })
  }

  usual = spacing.space(from, to, @roots, @sizes, @style)
  marks = if @narrows_bays { narrowing.respace(usual, @roots, @sizes, @hill) } else { usual }
  if not @rounds_marks { return marks }
  spaced: Spaced = if marks == usual { :as_usual } else { :narrowed(@hill) }
  Rounding { step: @step, roots: @roots, sizes: @sizes, spaced }.round(marks)
}

fn bays(marks: [Int], sizes: Sizes) -> List<Opening> {
  List.filled_by(marks.size - 1, i => {
    (from, to) = (marks[i], marks[i + 1])
    Opening { from, to, width: to - from - sizes.post, is_gate: false }
  })
}
