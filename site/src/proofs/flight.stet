part of flight

// Of the points that are at least `out`, the one that's nearest to the top is the highest.
proof fn line_is_highest_at(flight: Flight, out: Int, tread: Int, back: Int, height: Int) {
  spec stair = flight.stair
  spec bottom = flight.bottom
  spec top = flight.top

  require bottom <= tread < top and 0 <= back <= stair.depth
  require point_out(stair, top, tread, back)
    == max(out, stair.job.riser_thickness + stair.job.nosing)
  require (height - 1) * stair.depth < point_height_times_depth(stair, tread, back)
  require point_height_times_depth(stair, tread, back) <= height * stair.depth

  claim stays_under(stair, bottom, top, out, height)
    and not stays_under(stair, bottom, top, out, height - 1)

  prove every lower in bottom..top {
    every lower_back in 0..=stair.depth {
      if point_out(stair, top, lower, lower_back) >= out {
        point_height_times_depth(stair, lower, lower_back) <= height * stair.depth
      }
    }
  } by {
    line_climbs(stair, top, lower, lower_back, tread, back)
  }
}

proof fn line_climbs(
  stair: Stair,
  top: Int,
  lower: Int,
  lower_back: Int,
  upper: Int,
  upper_back: Int,
) {
  require 0 <= lower < stair.steps.heights.size and 0 <= lower_back <= stair.depth
  require 0 <= upper < stair.steps.heights.size and 0 <= upper_back <= stair.depth
  require point_out(stair, top, lower, lower_back) >= point_out(stair, top, upper, upper_back)
  claim point_height_times_depth(stair, lower, lower_back)
    <= point_height_times_depth(stair, upper, upper_back)

  heights = stair.steps.heights
  if lower < upper {
    prove heights[..lower].sum() + heights[lower] <= heights[..upper].sum()
  } else if lower > upper {
    // The back of one tread is the same point as the next one's nosing.
    mul_monotonic(1, lower - upper, stair.depth)
    prove lower == upper + 1 and lower_back == 0 and upper_back == stair.depth
  }
}
