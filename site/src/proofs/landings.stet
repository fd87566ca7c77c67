part of landings

spec fn differ_in_landing(stair: Stair, other: Stair) -> Bool {
  stair.job == other.job and stair.steps == other.steps and stair.depth == other.depth
}

spec fn far_edge(stair: Stair, turn: Turn, landing: Int) -> Int {
  point_out(stair, stair.steps.heights.size, landing + 1, 0) + turn.width
}

spec fn is_covered(stair: Stair, landing: Int) -> Bool {
  stair.job.turn is some(turn)
    and stair.job.ceiling is some(ceiling)
    and ceiling.opening < far_edge(stair, turn, landing)
}

spec fn board_could_suit(stair: Stair) -> Bool {
  keeps(stair, :throat)
    and stands_for(stair, front_cut(stair, 0), stair.steps.heights[0])
    and any height in stair.steps.distinct {
      stands_for(stair, height + stair.job.landing_thickness() - stair.job.tread_thickness, height)
    }
}

proof fn has_room_and_run(stair: Stair, turn: Turn) {
  spec count = stair.steps.heights.size
  spec least = stair.job.min_foot_length

  require stair.job.turn == turn and depth_suits(stair)

  claim far_edge(stair, turn, stair.landing) <= stair.job.room
  claim least.ceil_div(stair.depth) < min(stair.landing, count - stair.landing)
}

proof fn board_suits_anywhere(suited: Stair, stair: Stair) {
  spec heights = stair.steps.heights
  spec wood = max(stair.job.min_throat, 1)

  require differ_in_landing(suited, stair) and stair.job.turn is not none and depth_suits(suited)

  claim board_could_suit(stair)

  prove keeps(suited, :throat) and keeps(suited, :foot) and keeps(suited, :foot_length)
  throats_join(suited, suited.landing, wood)
  stands_for_first_step(suited, suited.landing, heights.size)
  prove stair.steps.distinct.has(heights[suited.landing])
}

proof fn throats_join(stair: Stair, landing: Int, wood: Int) {
  spec heights = stair.steps.heights

  require 0 < landing < heights.size

  claim (has_throat(stair, 0, landing, wood) and has_throat(stair, landing, heights.size, wood))
    == every height in heights {
      reaches_at_most(height, height, stair.depth, stair.job.board_width - wood)
    }
}

proof fn stands_for_first_step(stair: Stair, bottom: Int, top: Int) {
  require 0 <= bottom < top <= stair.steps.heights.size
  require can_stand(stair, bottom, top)
  require has_foot_length(stair, bottom, top, stair.job.min_foot_length)
  claim stands_for(stair, front_cut(stair, bottom), stair.steps.heights[bottom])
}

// A lower landing needs less side space. It has more headroom too, unless it's under the ceiling
// and the higher one isn't.
proof fn lower_landing_is_clearer(low: Stair, high: Stair) {
  require differ_in_landing(low, high) and low.landing <= high.landing
  require low.job.turn is not none and is_covered(low, low.landing) == is_covered(low, high.landing)
  claim if depth_suits(high) { keeps(low, :side_room) and keeps(low, :headroom) }

  if depth_suits(high) and low.job.turn is some(turn) and low.job.ceiling is some(ceiling) {
    lower_landing_has_headroom(low, high, turn, ceiling)
  }
}

proof fn lower_landing_has_headroom(low: Stair, high: Stair, turn: Turn, ceiling: Ceiling) {
  require differ_in_landing(low, high) and low.landing <= high.landing and low.job.turn == turn
  require (ceiling.opening < far_edge(low, turn, low.landing))
    == (ceiling.opening < far_edge(high, turn, high.landing))
  require has_headroom(high, ceiling, ceiling.min_headroom)
  claim has_headroom(low, ceiling, ceiling.min_headroom)

  highest = low.job.rise - low.job.upper_flooring - ceiling.thickness - ceiling.min_headroom
  shorter_flight_stays_under(low, high, turn.side_opening - turn.width, highest)
  if ceiling.opening < far_edge(low, turn, low.landing) {
    longer_flight_stays_under(low, high, ceiling.opening, highest)
    prove low.steps.heights[..low.landing].sum() <= low.steps.heights[..high.landing].sum()
  }
}

proof fn shorter_flight_stays_under(low: Stair, high: Stair, out: Int, highest: Int) {
  require differ_in_landing(low, high) and low.landing <= high.landing
  require stays_under(high, 0, high.landing, out, highest)
  claim stays_under(low, 0, low.landing, out, highest)

  mul_monotonic(low.landing, high.landing, low.depth)
}

// The steps that the upper flight gains were in the lower one.
proof fn longer_flight_stays_under(low: Stair, high: Stair, out: Int, highest: Int) {
  spec count = low.steps.heights.size

  require differ_in_landing(low, high) and low.landing <= high.landing < count
  require stays_under(high, 0, high.landing, 0, highest)
  require stays_under(high, high.landing, count, out, highest)

  claim stays_under(low, low.landing, count, out, highest)

  prove every tread in low.landing..count {
    every back in 0..=low.depth {
      if point_out(low, count, tread, back) >= out {
        point_height_times_depth(low, tread, back) <= highest * low.depth
      }
    }
  }
}
