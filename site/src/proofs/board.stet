part of board

proof fn squares_keep_order(small: Int, large: Int) {
  require 0 <= small <= large
  claim small * small <= large * large
}

// A reach that's enough, where a tick less isn't, is the least that's enough.
proof fn is_least_reach(cut: Int, rise: Int, depth: Int, least: Int, other: Int) {
  require reaches_at_most(cut, rise, depth, least)
  require not reaches_at_most(cut, rise, depth, least - 1)
  claim reaches_at_most(cut, rise, depth, other) == (least <= other)
}

pub proof fn steeper_cut_reaches_less(cut: Int, low: Int, high: Int, depth: Int, reach: Int) {
  require 0 <= low <= high and reaches_at_most(cut, low, depth, reach)
  claim reaches_at_most(cut, high, depth, reach)
}

pub proof fn lower_rise_reaches_less(low: Int, high: Int, depth: Int, reach: Int) {
  require 0 <= low <= high and depth > 0
  claim if reaches_at_most(high, high, depth, reach) { reaches_at_most(low, low, depth, reach) }
}

proof fn shorter_cut_ends_in_board(
  down: Int,
  short: Int,
  long: Int,
  rise: Int,
  depth: Int,
  width: Int,
) {
  require down >= 0 and rise >= 0 and depth >= 0
  claim if 0 <= short <= long and ends_in_board(down, long, rise, depth, width) {
    ends_in_board(down, short, rise, depth, width)
  }
}

// A level cut that's worked out from too long a slope is no shorter than the true one.
proof fn rounded_slope_overshoots(down: Int, rise: Int, depth: Int, width: Int, slope: Int) {
  require down >= 0 and rise > 0 and depth > 0 and slope > 0
  require slope * slope >= rise * rise + depth * depth
  require reaches_at_most(down, rise, depth, width - 1)
  claim ends_in_board(down, 0, rise, depth, width) and down * depth <= width * slope
  claim not ends_in_board(down, (width * slope - down * depth) / rise + 1, rise, depth, width)

  length = (width * slope - down * depth) / rise + 1
  squares_keep_order(width * slope + 1, down * depth + length * rise)
}
