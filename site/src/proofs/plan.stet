part of plan

proof fn fitting_depth_is_in_range(stair: Stair, shallowest: Int, deepest: Int) {
  spec tape = stair.job.tape

  require tape.has_mark_at(shallowest) and shallowest < stair.job.min_depth + tape.mark
  require tape.has_mark_at(deepest) and deepest > stair.job.max_depth - tape.mark
  require tape.has_mark_at(stair.depth) and some_landing_suits(stair)

  claim shallowest <= stair.depth <= deepest
}
