part of steps

pub proof fn whole_marks_add(a: Int, b: Int, mark: Mark) {
  require a.floor_mod(mark) == 0 and b.floor_mod(mark) == 0
  claim (a + b).floor_mod(mark) == 0
}

// Whichever step is lifted, the same heights come out.
pub proof fn lifts_share_heights(steps: Steps, low: Int, high: Int, lift: Int, mark: Mark) {
  spec count = steps.heights.size

  require 2 <= low < high <= count - 2 and 2 * lift.abs() <= mark
  require is_even(steps.heights, mark) and steps.tallest >= mark and steps.heights.sum() <= longest
  require every a in 1..count - 1 {
    every b in 1..count - 1 { is_a_mark_or_none(steps.heights[a] - steps.heights[b], mark) }
  }

  claim every height: Int {
    steps.lifted(low, lift, mark).heights.has(height)
      == steps.lifted(high, lift, mark).heights.has(height)
  }

  // Once the lifted steps are lined up, any two that differ do so by a mark or more.
  (one, other) = (steps.lifted(low, lift, mark).heights, steps.lifted(high, lift, mark).heights)
  once = other.swapped(low - 1, high - 1)
  twice = once.swapped(low, high)
  permutation_swapped(other, low - 1, high - 1)
  prove every index in 0..count {
    one[index] == twice[index] or (one[index] - twice[index]).abs() >= mark
  }

  even_steps_match(one, twice, mark)
  even_steps_match(twice, one, mark)
}

// If a step is a mark taller in one list, another is a mark shorter, and they've just changed
// places.
proof fn even_steps_match(one: [Int], other: [Int], mark: Mark) {
  require one.size == other.size
    and one.sum() == other.sum()
    and is_even(one, mark)
    and is_even(other, mark)
  require every index in 0..one.size {
    one[index] == other[index] or (one[index] - other[index]).abs() >= mark
  }

  claim every height in one { other.has(height) }
}
