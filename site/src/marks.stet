// Where each step is marked on a stringer's board.
import fields
import ./flight { Flight }
import ./stair { Stair }
import ./stringer

// Where to mark one step. All but `step_height` are running totals, so that errors don't build up.
pub data LayoutMark {
  step: Int,

  // From the board's lower end, along its top edge, to where the step's upright cut meets it.
  along_edge: Int,

  // From the front of the stringer to that cut.
  run: Int,

  // From what the stringer stands on to the level cut. A flight's last step has none, since it's
  // onto the landing or the upper floor.
  notch_height: Int?,
  step_height: Int,
  finished_level: Int,
}

pub LayoutMark is fields.Fields

pub fn layout_marks(stair: Stair) -> List<LayoutMark> {
  spec job = stair.job
  claim result.size == stair.count()
  claim every index, mark in result {
    mark.step == index + 1
      and mark.run
        == (if index < stair.landing { index } else { index - stair.landing }) * stair.depth
  }

  // Every step but a flight's last has a notch, and every notch falls on a mark of the tape.
  claim every mark in result {
    (mark.notch_height is none) == (mark.step == stair.landing or mark.step == result.size)
  }

  claim every mark in result {
    if mark.notch_height is some(height) { height.floor_mod(job.tape.mark) == 0 }
  }

  // Cut those notches, build any deck, and lay the treads and the flooring. The steps are then the
  // ones that are printed, and that were held to the limits.
  claim every index, mark in result {
    built_step(stair, result, index) == mark.step_height == stair.steps.heights[index]
      and underfoot(stair, mark) == job.lower_flooring + mark.finished_level
  }

  // So they add up to the rise, and differ by at most one mark.
  claim range_list(0, result.size).sum(index => built_step(stair, result, index)) == job.total_rise
  claim every a in 0..result.size {
    every b in 0..result.size {
      built_step(stair, result, a) - built_step(stair, result, b) <= job.tape.mark
    }
  }

  var marks = List<LayoutMark>(), along_edge = 0.0
  for index, step_height in stair.steps.heights {
    invariant marks.size == index
    invariant every at, mark in marks {
      level = stair.steps.heights[..at + 1].sum()
      mark.step_height == stair.steps.heights[at]
        and mark.finished_level == level
        and underfoot(stair, mark) == job.lower_flooring + level
    }

    invariant every mark in marks {
      match mark.notch_height {
        some(height) =>
          job.tape.has_mark_at(height) and mark.step != stair.landing and mark.step != stair.count()
        none => mark.step == stair.landing or mark.step == stair.count()
      }
    }

    step = index + 1
    flight = if index < stair.landing { stair.first_flight() } else { stair.top_flight() }
    if index == flight.bottom {
      // The front corner of a stringer's foot lies on its board's lower end.
      along_edge = F64(stringer.first_notch(flight)) * stringer.pitch(flight).sin()
    } else {
      along_edge += F64(stringer.marked_rise(flight, step)).hypot(F64(stair.depth))
    }

    marks.push(LayoutMark {
      step,
      along_edge: stair.job.tape.round(along_edge.to_int_clamped()),
      run: (index - flight.bottom) * stair.depth,
      notch_height: if step < flight.top { stringer.notch_height(flight, step) } else { none },
      step_height,
      finished_level: stair.steps.level(step),
    })
  }

  prove every index in 0..marks.size {
    built_step(stair, marks, index) == stair.steps.heights[index]
  }

  marks
}

// How far above the subfloor a step is, once it has its tread or its flooring.
spec fn underfoot(stair: Stair, mark: LayoutMark) -> Int {
  opaque

  job = stair.job
  match mark.notch_height {
    some(height) if mark.step > stair.landing => stair.deck_height() + height + job.tread_thickness
    some(height) => height + job.tread_thickness
    none if mark.step < stair.count() =>
      stair.deck_height() + (job.turn?.flooring else job.tread_thickness)
    none => job.floor_height() + job.upper_flooring
  }
}

spec fn built_step(stair: Stair, marks: [LayoutMark], index: Int) -> Int {
  require 0 <= index < marks.size

  below = if index == 0 { stair.job.lower_flooring } else { underfoot(stair, marks[index - 1]) }
  underfoot(stair, marks[index]) - below
}

pub fn marks_for(flight: Flight) -> List<LayoutMark> {
  claim result.size == flight.count()
  claim every index, mark in result { mark.step == flight.bottom + index + 1 }

  layout_marks(flight.stair)[flight.bottom..flight.top]
}

// The shortest board that has room for every mark.
pub fn board_length(flight: Flight) -> Int { marks_for(flight)[flight.treads()].along_edge }
