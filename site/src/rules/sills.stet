// A sill is a stack of timbers that's bedded level between a gate's posts. Its top is at the
// gateway's highest ground, which leaves only the clearance under the gate.
import ./fence { Span }
import ./plan { Plan }
import ./units { inch }

const most_timbers = 2

pub fn timber_height(draft: Plan) -> Int {
  if draft.units == :metric { 150 } else { 6 * inch }
}

pub fn top(draft: Plan, span: Span) -> Int { span.level.bottom - draft.settings.clearance }

// A sill of this many timbers goes down to the gateway's lowest ground.
pub spec fn reaches_ground(draft: Plan, span: Span, timbers: Int) -> Bool {
  span.level.bottom - draft.settings.clearance - timbers * timber_height(draft)
    <= span.level.lowest.height
}

pub spec fn can_close(draft: Plan, span: Span) -> Bool {
  span.opening.is_gate
    and draft.settings.clearance <= draft.settings.safe_gap
    and reaches_ground(draft, span, 2)
}

pub fn timbers_under(draft: Plan, span: Span) -> Int {
  spec is_too_large = span.level.bottom - span.level.lowest.height > draft.settings.safe_gap
  claim if draft.settings.uses_sills and is_too_large and can_close(draft, span) {
    1 <= result <= 2
      and reaches_ground(draft, span, result)
      and not reaches_ground(draft, span, result - 1)
  } else {
    result == 0
  }

  if draft.settings.uses_sills and would_close(draft, span) {
    timbers_to_reach(draft, span)
  } else {
    0
  }
}

pub fn would_close(draft: Plan, span: Span) -> Bool {
  span.opening.is_gate
    and draft.settings.clearance <= draft.settings.safe_gap < span.level.gap()
    and not is_too_deep(draft, span)
}

pub fn is_too_deep(draft: Plan, span: Span) -> Bool { timbers_to_reach(draft, span) > most_timbers }

fn timbers_to_reach(draft: Plan, span: Span) -> Int {
  (top(draft, span) - span.level.lowest.height).ceil_div(timber_height(draft))
}
