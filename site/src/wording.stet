// Puts a stair's figures into words.
import ./flight { Flight }
import ./job { Turn }
import ./limits { Check, Limit, check }
import ./notes { barely_meets_upper_floor, is_thin_under_first_tread, misses_upper_floor }
import ./rounding { shown_shortfall, shown_step_height }
import ./stair { Stair }
import ./stringer
import ./tape { Figure, Tape }

pub fn upper_edge_note(stair: Stair) -> Text? {
  remedy = "the upper floor's edge, and needs a hanger board or a post."
  if misses_upper_floor(stair) { return "The stringer misses {remedy}" }
  if barely_meets_upper_floor(stair) { "The stringer barely meets {remedy}" } else { none }
}

pub fn first_tread_note(flight: Flight) -> Text? {
  if not is_thin_under_first_tread(flight) { return none }
  "Only {flight.stair.job.tape.show(stringer.first_notch(flight))} of wood is left under the first tread."
}

pub fn step_heights(stair: Stair) -> Text {
  tape = stair.job.tape

  // Rounding one end can take it past another that's between marks.
  ends = [Limit.min_height, :max_height]
    .filter_map(limit => check(stair, limit))
    .sorted_by(made => shown_step_height(tape, made))
    .map(made => step_height(tape, made))
  (low, high) = (ends[0], ends[1])
  if low.number != high.number { return "{low.text()} to {tape.write(high)}" }
  tape.write(if low.is_exact { high } else { low })
}

pub fn step_height(tape: Tape, made: Check) -> Figure {
  tape.rounded_figure(made.actual, shown_step_height(tape, made))
}

// Metric stock is better known by its own size than by a rounded one in inches.
pub fn stock_size(tape: Tape, thickness: Int) -> Text {
  if tape.figure(thickness).is_exact {
    tape.show(thickness)
  } else {
    Tape.millimeter.show(thickness)
  }
}

pub fn pitch(stair: Stair) -> Text { "{stair.pitch().to_degrees().to_fixed(1)}°" }

pub fn direction(turn: Turn) -> Str {
  if turn.goes_left { "left" } else { "right" }
}

// Says how a stair misses a limit that it breaks.
pub fn shortfall(stair: Stair, limit: Limit) -> Text {
  made = check(stair, limit) else {
    is_buried = stair.flights().any(flight => stringer.first_notch(flight) <= 0)
    return if is_buried { "tread too thick" } else { "board too narrow" }
  }

  if limit == :throat and made.margin() == 0 { return "no wood left" }
  amount = stair.job.tape.show(shown_shortfall(stair.job.tape, made))
  if limit.is_maximum { "{amount} over" } else { "{amount} under" }
}

pub fn spare(tape: Tape, margin: Int) -> Text {
  if margin < tape.mark { "at the limit" } else { "{tape.show(tape.round_down(margin))} to spare" }
}
