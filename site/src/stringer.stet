// Measures a flight's stringer as it's cut: its rises and notches, its throat and its foot.
import ./board { across_board, level_cut, lower_rise_reaches_less, steeper_cut_reaches_less }
import ./clearances {
  can_stand, ends_in_board, foot_ends_within, front_cut, has_foot_length, has_throat, marked_rises,
  reaches_at_most,
}
import ./flight { Flight }
import ./role { Edge }
import ./stair { rests_on_mark }
import ./tape { Length, longest }

part proofs/stringer

// The rise that a step is marked out for. A lower stringer is cut as for a landing of tread
// stock, wherever setting the deck to a mark leaves the finished one.
pub fn marked_rise(flight: Flight, step: Int) -> Int {
  claim if flight.bottom + 1 < step < flight.top {
    result == notch_height(flight, step) - notch_height(flight, step - 1)
  }

  steps = if step == flight.top and flight.role() == :lower {
    flight.stair.straight
  } else {
    flight.stair.steps
  }

  steps.heights[step - 1]
}

// The rises that are marked from each tick to the next, each once. The first step isn't one of
// them, since it only settles the first notch.
pub fn rises(flight: Flight) -> List<Int> {
  claim every rise: Int {
    result.has(rise) == marked_rises(flight.stair, flight.bottom, flight.top).has(rise)
  }

  claim not result.is_empty() and every rise in result { 0 <= rise <= longest }
  claim never panics
  claim terminates

  between = flight.heights()[1..flight.treads()]
  var found = flight.stair.steps.distinct.filter(height => between.has(height))
  found.push_unique(marked_rise(flight, flight.top))
  found
}

pub fn tallest_rise(flight: Flight) -> Length {
  claim marked_rises(flight.stair, flight.bottom, flight.top).has(result)
  claim every rise in marked_rises(flight.stair, flight.bottom, flight.top) { 0 <= rise <= result }
  claim never panics
  claim terminates

  rises(flight).max() else panic("a flight has a rise")
}

// In radians above the level.
pub fn pitch(flight: Flight) -> F64 {
  F64(flight.heights()[..flight.treads()].sum() + marked_rise(flight, flight.top))
    .atan2(F64(flight.count() * flight.stair.depth))
}

// A stringer stands on the lower subfloor, or else on the deck.
pub fn base_height(flight: Flight) -> Int {
  if flight.bottom == 0 { 0 } else { flight.stair.deck_height() }
}

// How high the level cut for a tread is above what the stringer stands on.
pub fn notch_height(flight: Flight, step: Int) -> Int {
  require flight.bottom < step <= flight.top
  claim if step < flight.top { flight.stair.job.tape.has_mark_at(result) }
  claim never panics

  (height, base) = (flight.stair.notch_height(step), base_height(flight))
  prove if step < flight.top {
    rests_on_mark(flight.stair.job, flight.stair.steps, flight.stair.landing, step)
  }

  height - base
}

pub fn first_notch(flight: Flight) -> Int {
  claim result == front_cut(flight.stair, flight.bottom)
  claim never panics

  notch_height(flight, flight.bottom + 1)
}

// How far the top level cut is above the top of the edge that it meets, which is usually negative.
pub fn top_cut(flight: Flight) -> Int {
  flight.stair.notch_height(flight.top - 1) - Edge(flight).height
}

// How far that cut is above the edge's underside, which is the ceiling, if there's one to go by.
pub fn bearing(flight: Flight) -> Int? { top_cut(flight) + try Edge(flight).depth }

// The wood that's left behind the deepest notch, measured square to the board's edge.
pub fn throat(flight: Flight) -> Int {
  claim every wood: Length {
    has_throat(flight.stair, flight.bottom, flight.top, wood) == (wood <= result)
  }

  claim never panics

  (tallest, depth) = (tallest_rise(flight), flight.stair.depth)

  // The tallest rise has the deepest notch.
  prove every reach: Length {
    every rise in marked_rises(flight.stair, flight.bottom, flight.top) {
      if reaches_at_most(tallest, tallest, depth, reach) {
        reaches_at_most(rise, rise, depth, reach)
      }
    }
  } by {
    // A notch's upright cut grows faster than its slope does.
    lower_rise_reaches_less(rise, tallest, depth, reach)
  }

  flight.stair.job.board_width - across_board(tallest, tallest, depth)
}

// A stringer stands if the cut down its front reaches its foot before it leaves the board.
pub fn stands(flight: Flight) -> Bool {
  claim result == can_stand(flight.stair, flight.bottom, flight.top)
  claim never panics

  (front, depth, width) = (first_notch(flight), flight.stair.depth, flight.stair.job.board_width)
  shortest = rises(flight).min() else panic("a flight has a rise")

  // The cut reaches furthest when the board is pitched for the shortest rise.
  prove every rise in marked_rises(flight.stair, flight.bottom, flight.top) {
    0 <= shortest <= rise
  }

  prove every rise in marked_rises(flight.stair, flight.bottom, flight.top) {
    if reaches_at_most(front, shortest, depth, width - 1) {
      reaches_at_most(front, rise, depth, width - 1)
    }
  } by {
    // A steeper board has a longer slope to divide the cut by.
    steeper_cut_reaches_less(front, shortest, rise, depth, width - 1)
  }

  front > 0 and across_board(front, shortest, depth) < width
}

// Marks are given only for a stringer that stands, and is still in one piece.
pub fn can_be_cut(flight: Flight) -> Bool { stands(flight) and throat(flight) > 0 }

// The level cut that stands on the subfloor or the deck, at its shortest, rounded down to a tick.
pub fn shortest_foot(flight: Flight) -> Int {
  claim every length: Int {
    has_foot_length(flight.stair, flight.bottom, flight.top, length) == (length <= result)
  }

  claim 0 <= result <= flight.run()
  claim never panics

  if not stands(flight) { return 0 }

  // A taller rise shortens the foot in thin flooring, but lengthens it in deep.
  var least = flight.run()
  marked = rises(flight)
  for at, rise in marked {
    invariant 0 <= least <= flight.run()
    invariant every other in marked[..at] { reaches_back(flight, other, least) }

    invariant every length: Int {
      if has_foot_length(flight.stair, flight.bottom, flight.top, length) { length <= least }
    }

    least = min(least, foot_for(flight, rise))
  }

  proof foot_is_at_least(flight, least)
  least
}

// The same cut at its longest, which is what a deck has to be under.
pub fn longest_foot(flight: Flight) -> Int {
  claim every length: Int {
    foot_ends_within(flight.stair, flight.bottom, flight.top, length) == (result <= length)
  }

  if not stands(flight) { return 0 }
  var most = 0
  marked = rises(flight)
  for at, rise in marked {
    invariant 0 <= most <= flight.run()
    invariant every other in marked[..at] { leaves_board(flight, other, most) }
    invariant every length: Int {
      if foot_ends_within(flight.stair, flight.bottom, flight.top, length) { most <= length }
    }

    most = max(most, foot_for(flight, rise))
  }

  proof foot_is_at_most(flight, most)
  most
}

// The foot's length if the board is pitched for this rise.
pub fn foot_for(flight: Flight, rise: Length) -> Int {
  proved require can_stand(flight.stair, flight.bottom, flight.top)
    and marked_rises(flight.stair, flight.bottom, flight.top).has(rise)
  claim 0 <= result <= flight.run() and reaches_back(flight, rise, result)
  claim leaves_board(flight, rise, result)
  claim every length: Int {
    if foot_ends_within(flight.stair, flight.bottom, flight.top, length) { result <= length }
  }

  claim every length: Int {
    if has_foot_length(flight.stair, flight.bottom, flight.top, length) { length <= result }
  }

  claim never panics

  level_cut(
    first_notch(flight),
    rise,
    flight.stair.depth,
    flight.stair.job.board_width,
    flight.run(),
  )
}

// Nothing counts but the board and what's marked on it, whichever stairs two stringers are from.
pub proof fn same_cuts_measure_alike(one: Flight, other: Flight) {
  require one.stair.job.board_width == other.stair.job.board_width
  require one.stair.depth == other.stair.depth and first_notch(one) == first_notch(other)
  require one.count() == other.count() and every tick in 2..=one.count() {
    marked_rise(one, one.bottom + tick) == marked_rise(other, other.bottom + tick)
  }

  claim throat(one) == throat(other)
  claim stands(one) == stands(other) and shortest_foot(one) == shortest_foot(other)
  claim longest_foot(one) == longest_foot(other)

  own = marked_rises(one.stair, one.bottom, one.top)
  others = marked_rises(other.stair, other.bottom, other.top)
  prove every at in 0..one.treads() {
    own[at] == marked_rise(one, one.bottom + at + 2) == others[at]
  }

  prove own == others
  prove tallest_rise(one) == tallest_rise(other)
  prove can_stand(one.stair, one.bottom, one.top) == can_stand(other.stair, other.bottom, other.top)
  prove has_foot_length(other.stair, other.bottom, other.top, shortest_foot(one))
  prove has_foot_length(one.stair, one.bottom, one.top, shortest_foot(other))
  prove foot_ends_within(other.stair, other.bottom, other.top, longest_foot(one))
  prove foot_ends_within(one.stair, one.bottom, one.top, longest_foot(other))
}
