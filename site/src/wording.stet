// Puts a stair's figures into words. Clearances are rounded down to the tape and shortfalls are
// rounded up, so that neither looks better than it is.
import ./limits { Limit, check }
import ./stair { Stair }
import ./tape { Tape }

pub fn step_heights(stair: Stair) -> Text {
  tape = stair.job.tape
  (shortest, tallest) = (tape.show(stair.steps.shortest), tape.show(stair.steps.tallest))
  if shortest == tallest { return tallest }
  "{shortest.strip_suffix(tape.unit.suffix) else shortest} to {tallest}"
}

pub fn pitch(stair: Stair) -> Text { "{stair.pitch().to_degrees().to_fixed(1)}°" }

// Says how a stair misses a limit that it breaks.
pub fn shortfall(stair: Stair, limit: Limit) -> Text {
  made = check(stair, limit) else {
    return if stair.notch_height(1) <= 0 { "tread too thick" } else { "board too narrow" }
  }

  if limit == :throat and made.margin() == 0 { return "no wood left" }
  amount = stair.job.tape.show(stair.job.tape.round_up(-made.margin()))
  if limit.is_maximum { "{amount} over" } else { "{amount} under" }
}

pub fn spare(tape: Tape, margin: Int) -> Text {
  if margin < tape.mark { "at the limit" } else { "{tape.show(tape.round_down(margin))} to spare" }
}
