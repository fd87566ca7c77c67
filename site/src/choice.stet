// A stair that the carpenter has picked in place of the recommended one.
import json { Json }
import ./plan { Plan, depth_range }
import ./stair { Stair, can_land_at }

// With no depth or landing of its own, the stair follows the plan's.
pub data Choice { count: Int, depth: Int? = none, landing: Int? = none }
pub Choice is Json

// A choice outlasts changes to the job. Its count is passed over while the plan doesn't list it,
// its depth while that's off the tape or outside the limits, and its landing while the stair can't
// have it.
pub fn stair_to_show(plan: Plan, choice: Choice?) -> Stair {
  claim never panics

  // Whatever was saved or came in a link, the marks are for today's job, and are on its tape.
  claim result.job == plan.job and plan.job.tape.has_mark_at(result.depth)
  claim if choice is none and plan.recommended is some(best) { result == best }
  claim every option in plan.options {
    if choice is some(picked) and picked.count == option.count() {
      is_allowed = picked.depth is some(own)
        and plan.job.tape.has_mark_at(own)
        and plan.job.min_depth <= own <= plan.job.max_depth
      can_land = picked.landing is some(step) and can_land_at(plan.job, picked.count, step)
      result.count() == option.count()
        and result.steps == option.landing_at(result.landing).steps
        and if is_allowed { picked.depth == result.depth } else { result.depth == option.depth }
        and if can_land {
          picked.landing == result.landing
        } else {
          result.landing == option.landing
        }
    }
  }

  wanted = choice else return plan.nearest()
  var stair = plan.options.first_where(it => it.count() == wanted.count) else return plan.nearest()
  (lowest, highest) = stair.landing_range()
  if wanted.landing is some(step) and lowest <= step <= highest { stair = stair.landing_at(step) }
  depth = wanted.depth else return stair
  (shallowest, deepest) = depth_range(plan.job)
  if shallowest <= depth <= deepest and depth % plan.job.tape.mark == 0 { stair.depth = depth }
  stair
}
