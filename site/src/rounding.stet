// Rounds a stair's figures for showing. Clearances are rounded down to the tape and shortfalls are
// rounded up, so that neither looks better than it is.
import ./flight { Flight }
import ./job { Ceiling }
import ./limits { Check, Limit, check }
import ./stair { Stair }
import ./stringer
import ./tape { Tape, inch, longest }

// A step height that would need decimal inches goes to the nearest mark, or to the next one out if
// that would make its limit look kept.
pub fn shown_step_height(tape: Tape, made: Check) -> Int {
  spec needs_decimals = tape != :millimeter and made.actual % (inch / 64) != 0
  claim if needs_decimals { tape.has_mark_at(result) } else { result == made.actual }
  claim (result - made.actual).abs() < tape.mark
  claim made.margin() < 0 or 2 * (result - made.actual).abs() <= tape.mark

  // Whoever compares the figure with a broken limit sees that it's broken.
  claim if made.limit == :max_height and made.actual > made.allowed { result > made.allowed }
  claim if made.limit == :min_height and made.actual < made.allowed { result < made.allowed }

  nearest = Check { ..made, actual: tape.readable(made.actual) }
  if made.margin() >= 0 or nearest.margin() < 0 { return nearest.actual }
  if made.limit.is_maximum { tape.round_up(made.actual) } else { tape.round_down(made.actual) }
}

pub fn shown_headroom(stair: Stair, ceiling: Ceiling) -> Int {
  shown_clearance(stair.job.tape, stair.headroom(ceiling), ceiling.min_headroom)
}

pub fn shown_throat(flight: Flight) -> Int {
  shown_clearance(flight.stair.job.tape, stringer.throat(flight), flight.stair.job.min_throat)
}

pub fn shown_foot_length(flight: Flight) -> Int {
  shown_clearance(
    flight.stair.job.tape,
    stringer.shortest_foot(flight),
    flight.stair.job.min_foot_length,
  )
}

// Rounds down to the tape, but not past a limit that's kept.
pub fn shown_clearance(tape: Tape, actual: Int, least: Int) -> Int {
  claim actual - tape.mark < result <= actual
  claim tape.has_mark_at(result) or result == least

  // Whoever compares the figure with the limit comes to the same verdict as the page.
  claim (result >= least) == (actual >= least)

  rounded = tape.round_down(actual)
  if actual < least { rounded } else { max(rounded, least) }
}

pub fn shown_shortfall(tape: Tape, made: Check) -> Int { tape.round_up(max(-made.margin(), 0)) }

// Adds up the amounts that are shown as over or under.
pub fn total_shortfall(stair: Stair) -> Int {
  claim never panics

  var total = 0
  for index, limit in Limit.all {
    invariant 0 <= total <= index * 2000 * longest

    if check(stair, limit) is some(made) { total += shown_shortfall(stair.job.tape, made) }
  }

  total
}
