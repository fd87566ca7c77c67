part of stair

// What's underfoot at the tightest place settles the headroom everywhere.
proof fn is_tightest(
  stair: Stair,
  ceiling: Ceiling,
  bottom: Int,
  top: Int,
  out: Int,
  underfoot: Int,
  room: Int,
) {
  spec count = stair.steps.heights.size
  spec highest = stair.job.total_rise - stair.job.upper_flooring - ceiling.thickness - room

  require match stair.job.turn {
    none => bottom == 0 and top == count and out == ceiling.opening
    some(turn) => if ceiling.opening < point_out(stair, count, stair.landing + 1, 0) + turn.width {
      bottom == stair.landing and top == count and out == ceiling.opening
    } else {
      bottom == 0 and top == stair.landing and out == turn.side_opening - turn.width
    }
  }

  require underfoot >= stair.steps.heights[..bottom].sum()
  require stays_under(stair, bottom, top, out, underfoot)
  require underfoot == stair.steps.heights[..bottom].sum()
    or not stays_under(stair, bottom, top, out, underfoot - 1)

  claim has_headroom(stair, ceiling, room) == (underfoot <= highest)

  stays_under_higher(stair, bottom, top, out, highest, underfoot - 1)
  if stair.job.turn is some(turn) { stays_under_top(stair, stair.landing, 0, highest) }
}

proof fn stays_under_higher(stair: Stair, bottom: Int, top: Int, out: Int, low: Int, high: Int) {
  require 0 <= bottom < top <= stair.steps.heights.size
  claim if low <= high and stays_under(stair, bottom, top, out, low) {
    stays_under(stair, bottom, top, out, high)
  }
}

// No part of a flight is above its top step.
proof fn stays_under_top(stair: Stair, top: Int, out: Int, highest: Int) {
  spec heights = stair.steps.heights

  require 0 < top <= heights.size

  claim if heights[..top].sum() <= highest { stays_under(stair, 0, top, out, highest) }

  if heights[..top].sum() <= highest {
    prove every tread in 0..top {
      every back in 0..=stair.depth {
        point_height_times_depth(stair, tread, back) <= highest * stair.depth
      }
    } by {
      prove heights[..tread].sum() + heights[tread] <= heights[..top].sum()
    }
  }
}

proof fn stays_on_mark(job: Job, straight: Steps, lifted: Steps, landing: Int, step: Int) {
  spec notch = straight.heights[..step].sum() - job.drop()
  spec moved = lifted.heights[..step].sum()
    - straight.heights[..step].sum()
    - if step == landing { job.landing_lift() } else { 0 }

  require 0 <= step <= straight.heights.size == lifted.heights.size
  require job.tape.has_mark_at(notch) and is_a_mark_or_none(moved, job.tape.mark)

  claim rests_on_mark(job, lifted, landing, step)

  whole_marks_add(notch, moved, job.tape.mark)
}

proof fn is_landing_lift(job: Job, notch: Int, deck: Int, lift: Int) {
  require job.tape.has_mark_at(notch) and job.tape.has_mark_at(deck)
  require lift == deck - notch + job.landing_thickness() - job.tread_thickness
  require -job.tape.mark < 2 * lift <= job.tape.mark
  claim lift == job.landing_lift()
}

// Moving the landing can only reorder the heights, and hardly changes the levels.
pub proof fn landings_agree(one: Stair, other: Stair) {
  spec job = one.job

  require one.job == other.job and one.count() == other.count()

  claim every height: Int {
    one.steps.heights.has(height) == other.steps.heights.has(height)
  }

  claim every climbed in 0..=one.count() {
    one.steps.heights[..climbed].sum() <= other.steps.heights[..climbed].sum() + most_drift(job)
  }

  if job.landing_lift() != 0 and one.landing != other.landing {
    (low, high) = (min(one.landing, other.landing), max(one.landing, other.landing))
    lifts_share_heights(
      straight_steps(job, one.count()),
      low,
      high,
      job.landing_lift(),
      job.tape.mark,
    )
  }
}
