// A sill is a stack of timbers that's bedded level between a gate's posts. Its top is at the
// gateway's highest ground, which leaves only the clearance under the gate. A panel gets gravel
// boards instead, from boards.stet, whose names match these.
import ./fence { Span }
import ./plan { Plan }
import ./units { inch }

const most_timbers = 2

pub fn timber_height(draft: Plan) -> Int {
  if draft.units == :metric { 150 } else { 6 * inch }
}

pub fn top(draft: Plan, span: Span) -> Int { span.level.bottom - draft.settings.clearance }

// A sill of this many timbers goes down to the gateway's lowest ground.
pub spec fn reaches_ground(draft: Plan, span: Span, timbers: Int) -> Bool {
  span.level.bottom - draft.settings.clearance - timbers * timber_height(draft)
    <= span.level.lowest.height
}

// A sill could be built here and be safe, whether or not the gap is large enough to need one.
pub spec fn fits_under(draft: Plan, span: Span) -> Bool {
  span.opening.is_gate
    and draft.settings.clearance <= draft.settings.safe_gap
    and reaches_ground(draft, span, 2)
}

// Returns the timbers that the fence has here, which is 0 while sills are switched off.
pub fn timbers_under(draft: Plan, span: Span) -> Int {
  spec is_too_large = span.daylight() > draft.settings.safe_gap
  claim if draft.settings.uses_sills and is_too_large and fits_under(draft, span) {
    1 <= result <= 2
      and reaches_ground(draft, span, result)
      and not reaches_ground(draft, span, result - 1)
  } else {
    result == 0
  }

  if draft.settings.uses_sills { timbers_to_close(draft, span) else 0 } else { 0 }
}

// Returns the timbers that would close this gap, however the switch is set. That's none if the gap
// is safe already, or if no sill fits.
pub fn timbers_to_close(draft: Plan, span: Span) -> Int? {
  spec is_too_large = span.daylight() > draft.settings.safe_gap
  claim (result is not none) == (is_too_large and fits_under(draft, span))

  if not span.opening.is_gate or span.level.gap() <= draft.settings.safe_gap { return none }
  if draft.settings.clearance > draft.settings.safe_gap or is_too_deep(draft, span) { return none }
  timbers_to_reach(draft, span)
}

pub fn is_too_deep(draft: Plan, span: Span) -> Bool { timbers_to_reach(draft, span) > most_timbers }

fn timbers_to_reach(draft: Plan, span: Span) -> Int {
  (top(draft, span) - span.level.lowest.height).ceil_div(timber_height(draft))
}
