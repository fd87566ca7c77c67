// A stair that the carpenter has picked in place of the recommended one.
import json { Json }
import ./plan { Plan }
import ./stair { Stair }

pub data Choice { count: Int }
pub Choice is Json

// A choice outlasts changes to the job, and is passed over while the plan doesn't offer it.
pub fn stair_to_show(plan: Plan, choice: Choice?) -> Stair {
  wanted = choice else return plan.nearest()
  plan.options.first_where(option => option.count() == wanted.count) else plan.nearest()
}
