part of stair

proof fn squares_keep_order(small: Int, large: Int) {
  require 0 <= small <= large
  claim small * small <= large * large
}

// A reach that's enough, where a tick less isn't, is the least that's enough.
proof fn is_least_reach(cut: Int, height: Int, depth: Int, least: Int, other: Int) {
  require reaches_at_most(cut, height, depth, least)
  require not reaches_at_most(cut, height, depth, least - 1)
  claim reaches_at_most(cut, height, depth, other) == (least <= other)

  slope_squared = height * height + depth * depth
  if least <= other {
    squares_keep_order(least, other)
    mul_monotonic(least * least, other * other, slope_squared)
  } else if other >= 0 {
    squares_keep_order(other, least - 1)
    mul_monotonic(other * other, (least - 1) * (least - 1), slope_squared)
  }
}

proof fn lower_notch_reaches_less(low: Int, high: Int, depth: Int, reach: Int) {
  require 0 <= low <= high and reaches_at_most(high, high, depth, reach)
  claim reaches_at_most(low, low, depth, reach)

  squares_keep_order(low, high)
  if reach * reach <= depth * depth {
    mul_monotonic(low * low, high * high, depth * depth - reach * reach)
  } else {
    mul_monotonic(depth * depth, reach * reach, low * low)
    mul_nonnegative(reach * reach, depth * depth)
  }
}

proof fn steeper_cut_reaches_less(cut: Int, low: Int, high: Int, depth: Int, reach: Int) {
  require 0 <= low <= high and reaches_at_most(cut, low, depth, reach)
  claim reaches_at_most(cut, high, depth, reach)

  squares_keep_order(low, high)
  mul_monotonic(low * low, high * high, reach * reach)
}
