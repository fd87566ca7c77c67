part of flight

proof fn squares_keep_order(small: Int, large: Int) {
  require 0 <= small <= large
  claim small * small <= large * large
}

// A reach that's enough, where a tick less isn't, is the least that's enough.
proof fn is_least_reach(cut: Int, rise: Int, depth: Int, least: Int, other: Int) {
  require reaches_at_most(cut, rise, depth, least)
  require not reaches_at_most(cut, rise, depth, least - 1)
  claim reaches_at_most(cut, rise, depth, other) == (least <= other)
}

proof fn steeper_cut_reaches_less(cut: Int, low: Int, high: Int, depth: Int, reach: Int) {
  require 0 <= low <= high and reaches_at_most(cut, low, depth, reach)
  claim reaches_at_most(cut, high, depth, reach)
}

pub proof fn lower_rise_reaches_less(low: Int, high: Int, depth: Int, reach: Int) {
  require 0 <= low <= high and depth > 0
  claim if reaches_at_most(high, high, depth, reach) { reaches_at_most(low, low, depth, reach) }
}

proof fn shorter_cut_ends_in_board(
  down: Int,
  short: Int,
  long: Int,
  rise: Int,
  depth: Int,
  width: Int,
) {
  require down >= 0 and rise >= 0 and depth >= 0
  claim if 0 <= short <= long and ends_in_board(down, long, rise, depth, width) {
    ends_in_board(down, short, rise, depth, width)
  }
}

// A level cut that's worked out from too long a slope is no shorter than the true one.
proof fn rounded_slope_overshoots(down: Int, rise: Int, depth: Int, width: Int, slope: Int) {
  require down >= 0 and rise > 0 and depth > 0 and slope > 0
  require slope * slope >= rise * rise + depth * depth
  require reaches_at_most(down, rise, depth, width - 1)
  claim ends_in_board(down, 0, rise, depth, width) and down * depth <= width * slope
  claim not ends_in_board(down, (width * slope - down * depth) / rise + 1, rise, depth, width)

  length = (width * slope - down * depth) / rise + 1
  squares_keep_order(width * slope + 1, down * depth + length * rise)
}

// Of the points that are at least `out`, the one that's nearest to the top is the highest.
proof fn line_is_highest_at(flight: Flight, out: Int, tread: Int, back: Int, height: Int) {
  spec stair = flight.stair
  spec bottom = flight.bottom
  spec top = flight.top

  require bottom <= tread < top and 0 <= back <= stair.depth
  require point_out(stair, top, tread, back)
    == max(out, stair.job.riser_thickness + stair.job.nosing)
  require (height - 1) * stair.depth < point_height_times_depth(stair, tread, back)
  require point_height_times_depth(stair, tread, back) <= height * stair.depth

  claim stays_under(stair, bottom, top, out, height)
    and not stays_under(stair, bottom, top, out, height - 1)

  prove every lower in bottom..top {
    every lower_back in 0..=stair.depth {
      if point_out(stair, top, lower, lower_back) >= out {
        point_height_times_depth(stair, lower, lower_back) <= height * stair.depth
      }
    }
  } by {
    line_climbs(stair, top, lower, lower_back, tread, back)
  }
}

proof fn line_climbs(
  stair: Stair,
  top: Int,
  lower: Int,
  lower_back: Int,
  upper: Int,
  upper_back: Int,
) {
  require 0 <= lower < stair.steps.heights.size and 0 <= lower_back <= stair.depth
  require 0 <= upper < stair.steps.heights.size and 0 <= upper_back <= stair.depth
  require point_out(stair, top, lower, lower_back) >= point_out(stair, top, upper, upper_back)
  claim point_height_times_depth(stair, lower, lower_back)
    <= point_height_times_depth(stair, upper, upper_back)

  heights = stair.steps.heights
  if lower < upper {
    prove heights[..lower].sum() + heights[lower] <= heights[..upper].sum()
  } else if lower > upper {
    // The back of one tread is the same point as the next one's nosing.
    mul_monotonic(1, lower - upper, stair.depth)
    prove lower == upper + 1 and lower_back == 0 and upper_back == stair.depth
  }
}

// Each level cut up to this long ends inside a board that's pitched for this rise.
spec fn reaches_back(flight: Flight, rise: Int, most: Int) -> Bool {
  stair = flight.stair
  every length in 0..=most {
    ends_in_board(front_cut(stair, flight.bottom), length, rise, stair.depth, stair.job.board_width)
  }
}

proof fn foot_is_at_least(flight: Flight, least: Int) {
  require can_stand(flight.stair, flight.bottom, flight.top) and least <= flight.run()
  require every rise in marked_rises(flight.stair, flight.bottom, flight.top) {
    reaches_back(flight, rise, least)
  }

  claim every length: Int {
    if length <= least {
      has_foot_length(flight.stair, flight.bottom, flight.top, length)
    }
  }
}

// Each level cut that's any longer, up to the whole run, leaves a board that's pitched for this
// rise.
spec fn leaves_board(flight: Flight, rise: Int, most: Int) -> Bool {
  stair = flight.stair
  every length in most + 1..=flight.run() {
    not ends_in_board(
      front_cut(stair, flight.bottom),
      length,
      rise,
      stair.depth,
      stair.job.board_width,
    )
  }
}

proof fn foot_is_at_most(flight: Flight, most: Int) {
  require most >= 0
  require every rise in marked_rises(flight.stair, flight.bottom, flight.top) {
    leaves_board(flight, rise, most)
  }

  claim every length: Int {
    if most <= length {
      foot_ends_within(flight.stair, flight.bottom, flight.top, length)
    }
  }
}
