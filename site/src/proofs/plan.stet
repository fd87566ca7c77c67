part of plan

proof fn fitting_depth_is_in_range(stair: Stair, shallowest: Int, deepest: Int) {
  spec tape = stair.job.tape

  require tape.has_mark_at(shallowest) and shallowest < stair.job.min_depth + tape.mark
  require tape.has_mark_at(deepest) and deepest > stair.job.max_depth - tape.mark
  require tape.has_mark_at(stair.depth) and some_landing_suits(stair)

  claim shallowest <= stair.depth <= deepest

  prove every landing: Int {
    if suits_at(stair, landing) { stair.job.min_depth <= stair.depth <= stair.job.max_depth }
  } by {
    prove keeps(stair.landing_at(landing), :min_depth)
      and keeps(stair.landing_at(landing), :max_depth)
  }
}

proof fn heights_fit_at_any_depth(fitting: Stair, other: Stair) {
  require fitting.job == other.job and fitting.steps == other.steps
  require fits(fitting) and depth_suits(other)
  claim fits(other)
}
