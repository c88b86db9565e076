// Whether the fence will keep the dog in.
import ./fence { Fence }
import ./problems

// Only `safe` is shown in green, and only `leaks` in red.
pub type Verdict = no_fence | leaks(places: Int) | flat_so_far | safe

pub fn Verdict.on(built: Fence) -> Verdict {
  claim if result == :safe {
    every corner in built.plan.corners { corner.height is not none }
  }

  if built.runs.is_empty() { return :no_fence }
  var places = 0
  for index in 0..built.spans.size {
    if problems.lets_dog_out(built, index) { places += 1 }
  }

  if places > 0 { return :leaks(places) }
  if built.plan.is_measured() { :safe } else { :flat_so_far }
}
