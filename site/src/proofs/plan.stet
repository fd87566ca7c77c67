part of plan

proof fn fitting_depth_is_in_range(stair: Stair, shallowest: Int, deepest: Int) {
  spec tape = stair.job.tape

  require tape.has_mark_at(shallowest) and shallowest < stair.job.min_depth + tape.mark
  require tape.has_mark_at(deepest) and deepest > stair.job.max_depth - tape.mark
  require tape.has_mark_at(stair.depth) and fits(stair)

  claim shallowest <= stair.depth <= deepest
}

proof fn heights_fit_at_any_depth(fitting: Stair, other: Stair) {
  require fitting.job == other.job and fitting.steps == other.steps
  require fits(fitting) and depth_suits(other)
  claim fits(other)
}
