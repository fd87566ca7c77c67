// Shares the total rise among a number of steps.
import ./tape { Length, Mark, longest }

part proofs/steps

pub const most_steps = 200

// A count includes the last step, onto the upper floor, so a stair has one tread fewer.
pub type Count = Int where 2 <= it <= most_steps

// The finished heights of a stair's steps, from the bottom up.
pub type Steps {
  pub readonly heights: List<Int>,
  pub readonly shortest: Length,
  pub readonly tallest: Length,

  // Each height once. There are only a few, however long the stair is.
  pub readonly distinct: List<Int>,
}
  claim 2 <= @heights.size <= most_steps
  claim every height in @heights { @shortest <= height <= @tallest }
  claim @heights.has(@shortest) and @heights.has(@tallest)
  claim every height: Int { @distinct.has(height) == @heights.has(height) }
  claim @distinct.size <= @heights.size

pub fn Steps.count(self) -> Count { @heights.size }

// How far above the finished lower floor someone stands after climbing this many steps.
pub fn Steps.level(self, climbed: Int) -> Int {
  require 0 <= climbed <= @heights.size
  claim 0 <= result <= most_steps * longest
  claim never panics

  prove every size in 0..=climbed { 0 <= @heights[..size].sum() <= size * longest }
  @heights[..climbed].sum()
}

// `drop` is how much less a notch's height is than the finished level of its tread.
pub fn divide(total_rise: Length, count: Count, mark: Mark, drop: Int) -> Steps {
  require total_rise >= mark
  claim result.count() == count
  claim result.heights.sum() == total_rise
  claim every a in result.heights {
    every b in result.heights { a - b <= mark }
  }

  // Every notch falls on a mark, so no rounding at the bench can spoil the two claims above.
  claim every tread in 1..count { (result.heights[..tread].sum() - drop).floor_mod(mark) == 0 }

  claim every a in 1..count - 1 {
    every b in 1..count - 1 {
      is_a_mark_or_none(result.heights[a] - result.heights[b], mark)
    }
  }

  claim if total_rise >= 3 * mark { result.tallest >= mark }

  // Any part of a mark has to go in the first or the last step, as the rest lie between notches.
  first_part = drop.floor_mod(mark)
  last_part = (total_rise - first_part) % mark
  whole_marks = (total_rise - first_part) / mark
  base = whole_marks / count * mark
  var first = base + first_part, last = base + last_part, spare = whole_marks % count

  // An end step takes a spare mark only if each step in the middle takes one too.
  if spare == count - 1 {
    if first <= last { first += mark } else { last += mark }
    spare -= 1
  }

  middle = spread(count - 2, base, mark, spare)
  spec between = middle
  heights = [first] + middle + [last]
  prove every tread in 1..count { heights[..tread].sum() == first + between[..tread - 1].sum() }
  prove every tread in 1..count { (heights[..tread].sum() - drop).floor_mod(mark) == 0 } by {
    whole_marks_add(first - drop, between[..tread - 1].sum(), mark)
  }

  prove every height in heights { height <= total_rise }
  Steps(heights)
}

// Raises the top of one step by up to half a mark, or lowers it. The treads stay where they are,
// unless that would leave two steps more than a mark apart.
pub fn Steps.lifted(self, step: Int, lift: Int, mark: Mark) -> Steps {
  spec asked = lifted_alone(@heights, step, lift)

  require 1 <= step < @heights.size and 2 * lift.abs() <= mark
  proved require is_even(@heights, mark) and @tallest >= mark and @heights.sum() <= longest

  claim result.heights.size == @heights.size and result.heights.sum() == @heights.sum()
  claim is_even(result.heights, mark)
  claim every climbed in 0..=@heights.size {
    moved = result.heights[..climbed].sum()
      - @heights[..climbed].sum()
      - if climbed == step { lift } else { 0 }
    is_a_mark_or_none(moved, mark) and (moved == 0 or not is_even(asked, mark))
  }

  claim every index, height in result.heights {
    is_a_mark_or_none(height - @heights[index] - gain(index, step, lift), mark)
  }

  claim never panics

  var heights = copy @heights
  pass_on(edit heights, lift, step, step - 1)
  prove heights == asked

  // Passing on a whole mark keeps every notch on one, and the nearest steps move the fewest treads.
  var tall = step, short = step
  for index, height in heights {
    invariant every other in heights[..index] { heights[short] <= other <= heights[tall] }

    if (-height, distance(index, step)) < (-heights[tall], distance(tall, step)) { tall = index }
    if (height, distance(index, step)) < (heights[short], distance(short, step)) { short = index }
  }

  if heights[tall] - heights[short] > mark { pass_on(edit heights, mark, tall, short) }
  prove every height in heights { height >= 0 }
  prove every height in heights { height <= heights.sum() }
  Steps(heights)
}

// Takes some height from the step at one index, and gives it to another.
fn pass_on(edit heights: List<Int>, amount: Int, from: Int, to: Int) {
  require 0 <= from < heights.size and 0 <= to < heights.size and from != to
  proved require amount.abs() <= longest and every height in heights { height.abs() <= 2 * longest }
  claim heights == (old heights)
    .with_item_at(from, old heights[from] - amount)
    .with_item_at(to, old heights[to] + amount)
  claim every size in 0..=heights.size {
    heights[..size].sum() - (old heights)[..size].sum()
      == (if to < size { amount } else { 0 }) - (if from < size { amount } else { 0 })
  }

  heights[from] -= amount
  heights[to] += amount
}

pub spec fn is_even(heights: [Int], mark: Int) -> Bool {
  every a in heights {
    every b in heights { a - b <= mark }
  }
}

pub spec fn is_a_mark_or_none(change: Int, mark: Int) -> Bool {
  change == 0 or change.abs() == mark
}

// The heights if the top of one step is lifted, and every other stays where it is.
pub spec fn lifted_alone(heights: [Int], step: Int, lift: Int) -> [Int] {
  range_list(0, heights.size).map(index => heights[index] + gain(index, step, lift))
}

// How much taller the step at `index` gets when only the top of `step` is lifted.
pub spec fn gain(index: Int, step: Int, lift: Int) -> Int {
  if index == step - 1 { lift } else if index == step { -lift } else { 0 }
}

// This is measured from just above the top of `step`, so that the upper of two is the nearer.
fn distance(index: Int, step: Int) -> Int { (4 * (index - step) + 1).abs() }

fn Steps.new(take heights: List<Int>) -> Steps {
  proved require 2 <= heights.size <= most_steps
    and every height in heights { 0 <= height <= longest }
  claim result.heights == heights
  claim never panics

  shortest = heights.min() else panic("a stair has steps")
  tallest = heights.max() else panic("a stair has steps")
  var distinct = List<Int>()
  for height in heights { distinct.push_unique(height) }
  Steps { heights, shortest, tallest, distinct }
}

// Makes `count` steps of one height, and adds a mark to `spare` evenly spaced ones.
fn spread(count: Size, base: Int, mark: Mark, spare: Size) -> List<Int> {
  require spare <= count and base % mark == 0
  claim result.size == count and result.sum() == base * count + spare * mark
  claim every height in result { height == base or height == base + mark }
  claim if spare == count {
    every height in result { height == base + mark }
  }

  claim every size in 0..=count { result[..size].sum().floor_mod(mark) == 0 }

  var heights = List<Int>(), owed = count / 2, given = 0
  for step in 0..count {
    invariant heights.size == step and heights.sum() == base * step + given * mark
    invariant 0 <= owed < max(count, 1) and given * count + owed == count / 2 + spare * step
    invariant 0 <= given <= step
    invariant if spare == count {
      every height in heights { height == base + mark }
    }

    owed += spare
    if owed >= count {
      heights.push(base + mark)
      owed -= count
      given += 1
    } else {
      heights.push(base)
    }
  }

  heights
}
