// Puts a stair's figures into words. Clearances are rounded down to the tape and shortfalls are
// rounded up, so that neither looks better than it is.
import ./flight { Flight }
import ./job { Ceiling, Turn }
import ./limits { Check, Limit, check }
import ./notes { barely_meets_upper_floor, is_thin_under_first_tread, misses_upper_floor }
import ./stair { Stair }
import ./stringer
import ./tape { Tape, inch, longest }

pub fn upper_edge_note(stair: Stair) -> Text? {
  remedy = "the upper floor's edge, and needs a hanger board or a post."
  if misses_upper_floor(stair) { return "The stringer misses {remedy}" }
  if barely_meets_upper_floor(stair) { "The stringer barely meets {remedy}" } else { none }
}

pub fn first_tread_note(flight: Flight) -> Text? {
  if not is_thin_under_first_tread(flight) { return none }
  "Only {flight.stair.job.tape.show(stringer.first_notch(flight))} of wood is left under the first tread."
}

pub fn step_heights(stair: Stair) -> Text {
  tape = stair.job.tape

  // Rounding one end can take it past another that's between marks.
  ends = [Limit.min_height, :max_height]
    .filter_map(limit => check(stair, limit))
    .sorted_by(made => shown_step_height(tape, made))
    .map(made => tape.show_as(made.actual, shown_step_height(tape, made)))
  (low, high) = (ends[0], ends[1])
  if high == low or high == "≈{low}" { return high }
  if low == "≈{high}" { return low }
  "{low.strip_suffix(tape.unit.suffix) else low} to {high}"
}

// A step height that would need decimal inches goes to the nearest mark, or to the next one out if
// that would make its limit look kept.
pub fn shown_step_height(tape: Tape, made: Check) -> Int {
  spec needs_decimals = tape != :millimeter and made.actual % (inch / 64) != 0
  claim if needs_decimals { tape.has_mark_at(result) } else { result == made.actual }
  claim (result - made.actual).abs() < tape.mark
  claim made.margin() < 0 or 2 * (result - made.actual).abs() <= tape.mark

  // Whoever compares the figure with a broken limit sees that it's broken.
  claim if made.limit == :max_height and made.actual > made.allowed { result > made.allowed }
  claim if made.limit == :min_height and made.actual < made.allowed { result < made.allowed }

  nearest = Check { ..made, actual: tape.readable(made.actual) }
  if made.margin() >= 0 or nearest.margin() < 0 { return nearest.actual }
  if made.limit.is_maximum { tape.round_up(made.actual) } else { tape.round_down(made.actual) }
}

// Metric stock is better known by its own size than by a rounded one in inches.
pub fn stock_size(tape: Tape, thickness: Int) -> Text {
  shown = tape.show(thickness)
  if shown.starts_with("≈") { Tape.millimeter.show(thickness) } else { shown }
}

pub fn pitch(stair: Stair) -> Text { "{stair.pitch().to_degrees().to_fixed(1)}°" }

pub fn direction(turn: Turn) -> Str {
  if turn.goes_left { "left" } else { "right" }
}

pub fn shown_headroom(stair: Stair, ceiling: Ceiling) -> Int {
  shown_clearance(stair.job.tape, stair.headroom(ceiling), ceiling.min_headroom)
}

pub fn shown_throat(flight: Flight) -> Int {
  shown_clearance(flight.stair.job.tape, stringer.throat(flight), flight.stair.job.min_throat)
}

pub fn shown_foot_length(flight: Flight) -> Int {
  shown_clearance(
    flight.stair.job.tape,
    stringer.shortest_foot(flight),
    flight.stair.job.min_foot_length,
  )
}

// Rounds down to the tape, but not past a limit that's kept.
pub fn shown_clearance(tape: Tape, actual: Int, least: Int) -> Int {
  claim actual - tape.mark < result <= actual
  claim tape.has_mark_at(result) or result == least

  // Whoever compares the figure with the limit comes to the same verdict as the page.
  claim (result >= least) == (actual >= least)

  rounded = tape.round_down(actual)
  if actual < least { rounded } else { max(rounded, least) }
}

fn shown_shortfall(tape: Tape, made: Check) -> Int { tape.round_up(max(-made.margin(), 0)) }

// Adds up the amounts that are shown as over or under.
pub fn total_shortfall(stair: Stair) -> Int {
  claim never panics

  var total = 0
  for index, limit in Limit.all {
    invariant 0 <= total <= index * 2000 * longest

    if check(stair, limit) is some(made) { total += shown_shortfall(stair.job.tape, made) }
  }

  total
}

// Says how a stair misses a limit that it breaks.
pub fn shortfall(stair: Stair, limit: Limit) -> Text {
  made = check(stair, limit) else {
    is_buried = stair.flights().any(flight => stringer.first_notch(flight) <= 0)
    return if is_buried { "tread too thick" } else { "board too narrow" }
  }

  if limit == :throat and made.margin() == 0 { return "no wood left" }
  amount = stair.job.tape.show(shown_shortfall(stair.job.tape, made))
  if limit.is_maximum { "{amount} over" } else { "{amount} under" }
}

pub fn spare(tape: Tape, margin: Int) -> Text {
  if margin < tape.mark { "at the limit" } else { "{tape.show(tape.round_down(margin))} to spare" }
}
