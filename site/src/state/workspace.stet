// The fence that's being worked on.
import ../rules/example
import ../rules/fence { Fence }
import ../rules/plan { Plan }
import ../rules/problems

pub var built = rebuild(example.yard(:metric))

pub live system = @built.plan.units
pub live found = problems.find(@built)

fn rebuild(draft: Plan) -> Fence {
  Fence.build(draft) catch _ { panic("this plan has been built before") }
}
