// A stair that the carpenter has picked in place of the recommended one.
import json { Json }
import ./plan { Plan, depth_range }
import ./stair { Stair }

// With no depth of its own, the stair follows the plan's.
pub data Choice { count: Int, depth: Int? = none }
pub Choice is Json

// A choice outlasts changes to the job. Its count is passed over while the plan doesn't list it,
// and its depth while that's off the tape or outside the limits.
pub fn stair_to_show(plan: Plan, choice: Choice?) -> Stair {
  claim never panics

  // Whatever was saved or came in a link, the marks are for today's job, and are on its tape.
  claim result.job == plan.job and plan.job.tape.has_mark_at(result.depth)
  claim if choice is none and plan.recommended is some(best) { result == best }
  claim every option in plan.options {
    if choice is some(picked) and picked.count == option.count() {
      is_allowed = picked.depth is some(own)
        and plan.job.tape.has_mark_at(own)
        and plan.job.min_depth <= own <= plan.job.max_depth
      result.steps == option.steps
        and if is_allowed { picked.depth == result.depth } else { result.depth == option.depth }
    }
  }

  wanted = choice else return plan.nearest()
  var stair = plan.options.first_where(it => it.count() == wanted.count) else return plan.nearest()
  depth = wanted.depth else return stair
  (shallowest, deepest) = depth_range(plan.job)
  if shallowest <= depth <= deepest and depth % plan.job.tape.mark == 0 { stair.depth = depth }
  stair
}
