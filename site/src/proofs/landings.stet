part of landings

spec fn differ_in_landing(stair: Stair, other: Stair) -> Bool {
  stair.job == other.job and stair.count() == other.count() and stair.depth == other.depth
}

spec fn far_edge(stair: Stair, turn: Turn, landing: Int) -> Int {
  point_out(stair, stair.steps.heights.size, landing + 1, 0) + turn.width
}

spec fn is_covered(stair: Stair, landing: Int) -> Bool {
  stair.job.turn is some(turn)
    and stair.job.ceiling is some(ceiling)
    and ceiling.opening < far_edge(stair, turn, landing)
}

spec fn board_could_suit(stair: Stair) -> Bool {
  keeps(stair, :throat)
    and starts_in(stair, stair.job.lower_flooring)
    and starts_in(stair, stair.job.landing_thickness())
}

spec fn starts_in(stair: Stair, flooring: Int) -> Bool {
  any height in stair.steps.distinct {
    stands_for(stair, height + flooring - stair.job.tread_thickness, height)
  }
}

spec fn nearly_has_headroom(stair: Stair) -> Bool {
  if stair.job.ceiling is some(ceiling) {
    has_headroom(stair, ceiling, ceiling.min_headroom - most_drift(stair.job))
  } else {
    true
  }
}

proof fn has_room_and_run(stair: Stair, turn: Turn) {
  spec count = stair.steps.heights.size
  spec least = stair.job.min_foot_length

  require stair.job.turn == turn and depth_suits(stair)

  claim far_edge(stair, turn, stair.landing) <= stair.job.room
  claim least.ceil_div(stair.depth) < min(stair.landing, count - stair.landing)
}

proof fn board_suits_anywhere(suited: Stair, stair: Stair) {
  spec heights = suited.steps.heights
  spec wood = max(stair.job.min_throat, 1)

  require differ_in_landing(suited, stair) and stair.job.turn is not none and depth_suits(suited)

  claim board_could_suit(stair)

  prove keeps(suited, :throat) and keeps(suited, :foot) and keeps(suited, :foot_length)
  landings_agree(suited, stair)
  throats_join(suited, suited.landing, wood)
  throats_join(stair, stair.landing, wood)
  stands_for_first_step(suited, 0, suited.landing)
  stands_for_first_step(suited, suited.landing, heights.size)
  prove stair.steps.distinct.has(heights[0])
  prove stair.steps.distinct.has(heights[suited.landing])
}

proof fn throats_join(stair: Stair, landing: Int, wood: Int) {
  spec heights = stair.steps.heights

  require 0 < landing < heights.size

  claim (has_throat(stair, 0, landing, wood) and has_throat(stair, landing, heights.size, wood))
    == every height in heights {
      reaches_at_most(height, height, stair.depth, stair.job.board_width - wood)
    }
}

proof fn stands_for_first_step(stair: Stair, bottom: Int, top: Int) {
  require 0 <= bottom < top <= stair.steps.heights.size
  require can_stand(stair, bottom, top)
  require has_foot_length(stair, bottom, top, stair.job.min_foot_length)
  claim stands_for(stair, front_cut(stair, bottom), stair.steps.heights[bottom])
}

// A lower landing needs less side space. It has about as much headroom too, or more, unless it's
// under the ceiling and the higher one isn't.
proof fn lower_landing_is_clearer(low: Stair, high: Stair) {
  require differ_in_landing(low, high) and low.landing <= high.landing
  require low.job.turn is not none and is_covered(low, low.landing) == is_covered(low, high.landing)
  claim if depth_suits(high) { keeps(low, :side_room) and nearly_has_headroom(low) }

  if depth_suits(high) and low.job.turn is some(turn) and low.job.ceiling is some(ceiling) {
    lower_landing_has_headroom(low, high, turn, ceiling)
  }
}

proof fn lower_landing_has_headroom(low: Stair, high: Stair, turn: Turn, ceiling: Ceiling) {
  require differ_in_landing(low, high) and low.landing <= high.landing and low.job.turn == turn
  require (ceiling.opening < far_edge(low, turn, low.landing))
    == (ceiling.opening < far_edge(high, turn, high.landing))
  require has_headroom(high, ceiling, ceiling.min_headroom)
  claim has_headroom(low, ceiling, ceiling.min_headroom - most_drift(low.job))

  highest = low.job.rise - low.job.upper_flooring - ceiling.thickness - ceiling.min_headroom
  shorter_flight_stays_under(low, high, turn.side_opening - turn.width, highest)
  if ceiling.opening < far_edge(low, turn, low.landing) {
    longer_flight_stays_under(low, high, ceiling.opening, highest)
    shorter_flight_stays_under(low, high, 0, highest)
    landings_agree(low, high)
  }
}

proof fn shorter_flight_stays_under(low: Stair, high: Stair, out: Int, highest: Int) {
  require differ_in_landing(low, high) and low.landing <= high.landing
  require stays_under(high, 0, high.landing, out, highest)
  claim stays_under(low, 0, low.landing, out, highest + most_drift(low.job))

  line_drifts(low, high, 0, low.landing, out, highest)
}

// The steps that the upper flight gains were in the lower one.
proof fn longer_flight_stays_under(low: Stair, high: Stair, out: Int, highest: Int) {
  spec count = low.steps.heights.size

  require differ_in_landing(low, high) and low.landing <= high.landing < count
  require stays_under(high, 0, high.landing, 0, highest)
  require stays_under(high, high.landing, count, out, highest)

  claim stays_under(low, low.landing, count, out, highest + most_drift(low.job))

  line_drifts(low, high, low.landing, count, out, highest)
}

proof fn line_drifts(one: Stair, other: Stair, bottom: Int, top: Int, out: Int, highest: Int) {
  require differ_in_landing(one, other) and 0 <= bottom < top <= one.count()
  require stays_under(other, bottom, top, out, highest)
  claim stays_under(one, bottom, top, out, highest + most_drift(one.job))

  prove every tread in bottom..top {
    every back in 0..=one.depth {
      if point_out(one, top, tread, back) >= out {
        point_height_times_depth(one, tread, back) <= (highest + most_drift(one.job)) * one.depth
      }
    }
  } by {
    point_drifts(one, other, tread, back)
  }
}

// A point of the nosings' line lies between two levels, and moves no further than they do.
proof fn point_drifts(one: Stair, other: Stair, tread: Int, back: Int) {
  spec drift = most_drift(one.job)

  require differ_in_landing(one, other) and 0 <= tread < one.count() and 0 <= back <= one.depth

  claim point_height_times_depth(one, tread, back)
    <= point_height_times_depth(other, tread, back) + drift * one.depth

  landings_agree(one, other)
  (own, others) = (one.steps.heights, other.steps.heights)
  prove own[..tread + 1].sum() <= others[..tread + 1].sum() + drift
}
