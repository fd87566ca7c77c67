part of landings

spec fn differ_in_landing(stair: Stair, other: Stair) -> Bool {
  stair.job == other.job and stair.count() == other.count() and stair.depth == other.depth
}

spec fn is_as_gentle(stair: Stair, other: Stair) -> Bool {
  stair.tallest_rise() <= other.tallest_rise()
}

spec fn far_edge(stair: Stair, turn: Turn, landing: Int) -> Int {
  point_out(stair, stair.steps.heights.size, landing + 1, 0) + turn.width
}

spec fn is_covered(stair: Stair, landing: Int) -> Bool {
  stair.job.turn is some(turn)
    and stair.job.ceiling is some(ceiling)
    and ceiling.opening < far_edge(stair, turn, landing)
}

spec fn board_could_suit(stair: Stair) -> Bool {
  keeps(stair, :throat)
    and starts_in(stair, stair.job.lower_flooring)
    and starts_in(stair, stair.job.landing_thickness())
}

spec fn starts_in(stair: Stair, flooring: Int) -> Bool {
  any height in stair.steps.distinct {
    stands_for_some_rise(stair, height + flooring - stair.job.tread_thickness)
  }
}

spec fn stands_for_some_rise(stair: Stair, front: Int) -> Bool {
  any rise: Int {
    (stair.steps.distinct.has(rise) or stair.straight.distinct.has(rise))
      and stands_for(stair, front, rise)
  }
}

spec fn nearly_has_headroom(stair: Stair) -> Bool {
  if stair.job.ceiling is some(ceiling) {
    has_headroom(stair, ceiling, ceiling.min_headroom - most_drift(stair.job))
  } else {
    true
  }
}

proof fn has_room_and_run(stair: Stair, turn: Turn) {
  spec count = stair.steps.heights.size
  spec least = stair.job.min_foot_length

  require stair.job.turn == turn and depth_suits(stair)

  claim far_edge(stair, turn, stair.landing) <= stair.job.room
  claim least.ceil_div(stair.depth) < min(stair.landing, count - stair.landing)
}

proof fn board_suits_anywhere(suited: Stair, stair: Stair) {
  spec heights = suited.steps.heights

  require differ_in_landing(suited, stair) and stair.job.turn is not none and depth_suits(suited)
  require has_gentlest_rises(stair)

  claim board_could_suit(stair)

  prove stair.landing_at(suited.landing) == suited
  gentler_rises_keep_throat(stair, suited)
  starts_flight(suited, stair, 0, suited.landing, stair.job.lower_flooring)
  starts_flight(suited, stair, suited.landing, heights.size, stair.job.landing_thickness())
}

proof fn gentler_rises_keep_throat(gentle: Stair, steep: Stair) {
  require differ_in_landing(gentle, steep) and is_as_gentle(gentle, steep)
  require keeps(steep, :throat)

  claim keeps(gentle, :throat)

  tallest = steep.tallest_rise()
  has_throat_under(gentle.first_flight(), tallest, max(gentle.job.min_throat, 1))
  has_throat_under(gentle.top_flight(), tallest, max(gentle.job.min_throat, 1))
}

proof fn has_throat_under(flight: Flight, tallest: Int, wood: Int) {
  spec stair = flight.stair

  require stringer.tallest_rise(flight) <= tallest
  require reaches_at_most(tallest, tallest, stair.depth, stair.job.board_width - wood)

  claim has_throat(stair, flight.bottom, flight.top, wood)

  prove every rise in marked_rises(stair, flight.bottom, flight.top) {
    reaches_at_most(rise, rise, stair.depth, stair.job.board_width - wood)
  } by {
    lower_rise_reaches_less(rise, tallest, stair.depth, stair.job.board_width - wood)
  }
}

proof fn starts_flight(suited: Stair, stair: Stair, bottom: Int, top: Int, flooring: Int) {
  require 0 <= bottom and bottom + 2 <= top <= suited.steps.heights.size
  require differ_in_landing(suited, stair)
  require front_cut(suited, bottom)
    == suited.steps.heights[bottom] + flooring - suited.job.tread_thickness
  require can_stand(suited, bottom, top)
  require has_foot_length(suited, bottom, top, suited.job.min_foot_length)
  claim starts_in(stair, flooring)

  landings_agree(suited, stair)
  rise = marked_rises(suited, bottom, top)[top - bottom - 2]
  prove stands_for(stair, front_cut(suited, bottom), rise)
  prove stair.steps.distinct.has(suited.steps.heights[bottom])
  prove stair.steps.distinct.has(rise) or stair.straight.distinct.has(rise)
}

proof fn lower_notch_stands(stair: Stair, low: Int, high: Int, rise: Int) {
  claim if 0 < low <= high and rise >= 0 and stands_for(stair, high, rise) {
    stands_for(stair, low, rise)
  }
}

// A lower landing needs less side space. It has about as much headroom too, or more, unless it's
// under the ceiling and the higher one isn't.
proof fn lower_landing_is_clearer(low: Stair, high: Stair) {
  require differ_in_landing(low, high) and low.landing <= high.landing
  require low.job.turn is not none and is_covered(low, low.landing) == is_covered(low, high.landing)
  claim if depth_suits(high) { keeps(low, :side_room) and nearly_has_headroom(low) }

  if depth_suits(high) and low.job.turn is some(turn) and low.job.ceiling is some(ceiling) {
    lower_landing_has_headroom(low, high, turn, ceiling)
  }
}

proof fn lower_landing_has_headroom(low: Stair, high: Stair, turn: Turn, ceiling: Ceiling) {
  require differ_in_landing(low, high) and low.landing <= high.landing and low.job.turn == turn
  require (ceiling.opening < far_edge(low, turn, low.landing))
    == (ceiling.opening < far_edge(high, turn, high.landing))
  require has_headroom(high, ceiling, ceiling.min_headroom)
  claim has_headroom(low, ceiling, ceiling.min_headroom - most_drift(low.job))

  highest = low.job.total_rise - low.job.upper_flooring - ceiling.thickness - ceiling.min_headroom
  shorter_flight_stays_under(low, high, turn.side_opening - turn.width, highest)
  if ceiling.opening < far_edge(low, turn, low.landing) {
    longer_flight_stays_under(low, high, ceiling.opening, highest)
    shorter_flight_stays_under(low, high, 0, highest)
    landings_agree(low, high)
  }
}

proof fn shorter_flight_stays_under(low: Stair, high: Stair, out: Int, highest: Int) {
  require differ_in_landing(low, high) and low.landing <= high.landing
  require stays_under(high, 0, high.landing, out, highest)
  claim stays_under(low, 0, low.landing, out, highest + most_drift(low.job))

  line_drifts(low, high, 0, low.landing, out, highest)
}

// The steps that the upper flight gains were in the lower one.
proof fn longer_flight_stays_under(low: Stair, high: Stair, out: Int, highest: Int) {
  spec count = low.steps.heights.size

  require differ_in_landing(low, high) and low.landing <= high.landing < count
  require stays_under(high, 0, high.landing, 0, highest)
  require stays_under(high, high.landing, count, out, highest)

  claim stays_under(low, low.landing, count, out, highest + most_drift(low.job))

  line_drifts(low, high, low.landing, count, out, highest)
}

proof fn line_drifts(one: Stair, other: Stair, bottom: Int, top: Int, out: Int, highest: Int) {
  require differ_in_landing(one, other) and 0 <= bottom < top <= one.count()
  require stays_under(other, bottom, top, out, highest)
  claim stays_under(one, bottom, top, out, highest + most_drift(one.job))

  prove every tread in bottom..top {
    every back in 0..=one.depth {
      if point_out(one, top, tread, back) >= out {
        point_height_times_depth(one, tread, back) <= (highest + most_drift(one.job)) * one.depth
      }
    }
  } by {
    point_drifts(one, other, tread, back)
  }
}

// A point of the nosings' line lies between two levels, and moves no further than they do.
proof fn point_drifts(one: Stair, other: Stair, tread: Int, back: Int) {
  spec drift = most_drift(one.job)

  require differ_in_landing(one, other) and 0 <= tread < one.count() and 0 <= back <= one.depth

  claim point_height_times_depth(one, tread, back)
    <= point_height_times_depth(other, tread, back) + drift * one.depth

  landings_agree(one, other)
  (own, others) = (one.steps.heights, other.steps.heights)
  prove own[..tread + 1].sum() <= others[..tread + 1].sum() + drift
}
