// Gravel boards are stacked under a panel, and dug into the slope, until they reach its lowest
// ground. Each is fixed to both posts. A gate has to swing, so it can't have any, but see
// sills.stet, whose names match these.
import ./fence { Fence }
import ./plan { Plan }
import ./units { inch }

pub fn board_height(draft: Plan) -> Int {
  if draft.units == :metric { 150 } else { 6 * inch }
}

// This many boards reach a bay's lowest ground, without going below the foot of either post.
pub spec fn is_sound_stack(built: Fence, index: Int, count: Int) -> Bool {
  require 0 <= index < built.spans.size

  level = built.spans[index].level
  end = level.bottom - count * board_height(built.plan)
  end <= level.lowest.height
    and end >= built.posts[index].upright.foot
    and end >= built.posts[(index + 1) % built.posts.size].upright.foot
}

// A stack could be built here, whether or not the gap is large enough to need one.
pub spec fn fits_under(built: Fence, index: Int) -> Bool {
  require 0 <= index < built.spans.size

  not built.spans[index].opening.is_gate and any count: Int { is_sound_stack(built, index, count) }
}

// Returns the boards that the fence has here, which is 0 while they're switched off.
pub fn boards_under(built: Fence, index: Int) -> Int {
  require 0 <= index < built.spans.size

  spec gap = built.spans[index].daylight()
  claim if built.plan.settings.uses_boards
      and gap > built.plan.settings.safe_gap
      and fits_under(built, index) {
    (result - 1) * board_height(built.plan) < gap <= result * board_height(built.plan)
  } else {
    result == 0
  }

  if built.plan.settings.uses_boards { boards_to_close(built, index) else 0 } else { 0 }
}

// Returns the boards that would close this gap, however the switch is set. That's none if the gap
// is safe already, or if no stack fits.
pub fn boards_to_close(built: Fence, index: Int) -> Int? {
  spec is_too_large = built.spans[index].daylight() > built.plan.settings.safe_gap
  claim if result is some(count) { is_sound_stack(built, index, count) }
  claim (result is not none) == (is_too_large and fits_under(built, index))

  (span, height) = (built.spans[index], board_height(built.plan))
  if span.opening.is_gate or span.level.gap() <= built.plan.settings.safe_gap { return none }
  count = span.level.gap().ceil_div(height)
  end = span.level.bottom - count * height
  (first, second) = (built.posts[index], built.posts[(index + 1) % built.posts.size])
  if end >= max(first.upright.foot, second.upright.foot) { count } else { none }
}
