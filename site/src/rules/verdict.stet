// Whether the fence will keep the dog in.
import ./doubts { Doubt }
import ./fence { Fence }
import ./problems

// Only `safe` is shown in green, and only `leaks` in red.
pub type Verdict = no_fence | leaks(places: Int) | flat_so_far | unsure | safe

pub fn Verdict.on(built: Fence) -> Verdict {
  spec has_gap = any i in 0..built.spans.size { problems.is_unsafe(built, i) }
  spec has_doubt = any doubt: Doubt { doubt.is_raised(built) }
  spec has_guess = any corner in built.plan.corners { corner.height is none }
  spec seems_safe = not built.runs.is_empty() and built.plan.is_measured() and not has_gap
  claim (result is :leaks(_)) == has_gap
  claim (result == :safe) == (seems_safe and not has_doubt and not has_guess)
  claim (result == :unsure) == (seems_safe and (has_doubt or has_guess))

  if built.runs.is_empty() { return :no_fence }
  places = problems.gap_count(built)
  if places > 0 { return :leaks(places) }
  if not built.plan.is_measured() { return :flat_so_far }
  if built.plan.corners.any(corner => corner.height is none) { return :unsure }
  if doubts.find(built).is_empty() { :safe } else { :unsure }
}
