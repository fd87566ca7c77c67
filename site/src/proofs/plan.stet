part of plan

proof fn fitting_depth_is_in_range(stair: Stair, shallowest: Int, deepest: Int) {
  spec tape = stair.job.tape

  require tape.has_mark_at(shallowest) and shallowest < stair.job.min_depth + tape.mark
  require tape.has_mark_at(deepest) and deepest > stair.job.max_depth - tape.mark
  require tape.has_mark_at(stair.depth) and some_landing_suits(stair)

  claim shallowest <= stair.depth <= deepest
}

proof fn fitting_count_is_listed(plan: Plan, other: Stair) {
  require other.job == plan.job and plan.job.tape.has_mark_at(other.depth) and fits(other)
  claim any stair in plan.options { stair.count() == other.count() and is_as_good(stair, other) }

  sum_bounds(other.steps.heights, height => height, other.job.min_height, other.job.max_height)
  prove every stair in plan.options {
    if stair.count() == other.count() { is_as_good(stair, other) }
  } by {
    prove stair.at_depth(other.depth).landing_at(other.landing) == other
  }
}
