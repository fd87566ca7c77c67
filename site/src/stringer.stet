// Lays out the notched boards that carry a stair's treads, and the deck that carries its landing.
import fields
import ./clearances { can_stand, foot_ends_within, front_cut, has_throat }
import ./flight { Flight }
import ./job { Turn }
import ./role { Edge }
import ./stair { Stair }
import ./tape { Unit, inch, mm }

// A stringer that has less than this of the upper floor's edge to bear on needs other support.
table least_bearing(unit: Unit) -> Int {
  :millimeters => 38 * mm
  :inches      => inch * 3 / 2
}

// Where to mark one step. All but `step_height` are running totals, so that errors don't build up.
pub data LayoutMark {
  step: Int,

  // From the board's lower end, along its top edge, to where the step's upright cut meets it.
  along_edge: Int,

  // From the front of the stringer to that cut.
  run: Int,

  // From what the stringer stands on to the level cut. A flight's last step has none, since it's
  // onto the landing or the upper floor.
  notch_height: Int?,
  step_height: Int,
  finished_level: Int,
}

pub LayoutMark is fields.Fields

pub fn layout_marks(stair: Stair) -> List<LayoutMark> {
  spec job = stair.job
  claim result.size == stair.count()
  claim every index, mark in result {
    mark.step == index + 1
      and mark.run
        == (if index < stair.landing { index } else { index - stair.landing }) * stair.depth
  }

  // Every step but a flight's last has a notch, and every notch falls on a mark of the tape.
  claim every mark in result {
    (mark.notch_height is none) == (mark.step == stair.landing or mark.step == result.size)
  }

  claim every mark in result {
    if mark.notch_height is some(height) { height.floor_mod(job.tape.mark) == 0 }
  }

  // Cut those notches, build any deck, and lay the treads and the flooring. The steps are then the
  // ones that are printed, and that were held to the limits.
  claim every index, mark in result {
    built_step(stair, result, index) == mark.step_height == stair.steps.heights[index]
      and underfoot(stair, mark) == job.lower_flooring + mark.finished_level
  }

  // So they add up to the rise, and differ by at most one mark.
  claim range_list(0, result.size).sum(index => built_step(stair, result, index)) == job.total_rise
  claim every a in 0..result.size {
    every b in 0..result.size {
      built_step(stair, result, a) - built_step(stair, result, b) <= job.tape.mark
    }
  }

  var marks = List<LayoutMark>(), along_edge = 0.0
  for index, step_height in stair.steps.heights {
    invariant marks.size == index
    invariant every at, mark in marks {
      level = stair.steps.heights[..at + 1].sum()
      mark.step_height == stair.steps.heights[at]
        and mark.finished_level == level
        and underfoot(stair, mark) == job.lower_flooring + level
    }

    invariant every mark in marks {
      match mark.notch_height {
        some(height) =>
          job.tape.has_mark_at(height) and mark.step != stair.landing and mark.step != stair.count()
        none => mark.step == stair.landing or mark.step == stair.count()
      }
    }

    step = index + 1
    flight = if index < stair.landing { stair.first_flight() } else { stair.top_flight() }
    if index == flight.bottom {
      // The front corner of a stringer's foot lies on its board's lower end.
      along_edge = F64(flight.first_notch()) * flight.pitch().sin()
    } else {
      along_edge += F64(flight.marked_rise(step)).hypot(F64(stair.depth))
    }

    marks.push(LayoutMark {
      step,
      along_edge: stair.job.tape.round(along_edge.to_int_clamped()),
      run: (index - flight.bottom) * stair.depth,
      notch_height: if step < flight.top { flight.notch_height(step) } else { none },
      step_height,
      finished_level: stair.steps.level(step),
    })
  }

  prove every index in 0..marks.size {
    built_step(stair, marks, index) == stair.steps.heights[index]
  }

  marks
}

// How far above the subfloor a step is, once it has its tread or its flooring.
spec fn underfoot(stair: Stair, mark: LayoutMark) -> Int {
  opaque

  job = stair.job
  match mark.notch_height {
    some(height) if mark.step > stair.landing => stair.deck_height() + height + job.tread_thickness
    some(height) => height + job.tread_thickness
    none if mark.step < stair.count() =>
      stair.deck_height() + (job.turn?.flooring else job.tread_thickness)
    none => job.floor_height() + job.upper_flooring
  }
}

spec fn built_step(stair: Stair, marks: [LayoutMark], index: Int) -> Int {
  require 0 <= index < marks.size

  below = if index == 0 { stair.job.lower_flooring } else { underfoot(stair, marks[index - 1]) }
  underfoot(stair, marks[index]) - below
}

// From the landing's far edge toward the upper floor.
pub fn deck_length(stair: Stair, turn: Turn) -> Int {
  // It's under the whole landing and the upper stringer's whole foot, with less than a mark over.
  spec upper = stair.top_flight()
  spec under_foot = upper.run() - (stair.floor_needed() - result)
  claim if stair.job.turn == turn {
    foot_ends_within(stair, upper.bottom, upper.top, under_foot)
      and not foot_ends_within(stair, upper.bottom, upper.top, under_foot - stair.job.tape.mark)
  }

  claim stair.job.tape.has_mark_at(result)

  stair.job.tape.round_up(turn.width + stair.job.overhang() + stair.top_flight().longest_foot())
}

// How far the top level cut is above the top of the edge that it meets, which is usually negative.
pub fn top_cut(flight: Flight) -> Int {
  flight.stair.notch_height(flight.top - 1) - Edge(flight).height
}

// How far that cut is above the edge's underside, which is the ceiling, if there's one to go by.
pub fn bearing(flight: Flight) -> Int? { top_cut(flight) + try Edge(flight).depth }

// With no ceiling, the upper floor's depth isn't known, so this is false.
pub fn misses_upper_floor(stair: Stair) -> Bool {
  // Going down from the finished upper floor, its edge ends before any of the stringer is reached.
  spec job = stair.job
  spec to_stringer = stair.steps.heights[stair.steps.heights.size - 1] + job.tread_thickness
  claim result
    == (job.ceiling is some(ceiling) and job.upper_flooring + ceiling.thickness <= to_stringer)

  bearing(stair.top_flight()) is some(gap) and gap <= 0
}

pub fn barely_meets_upper_floor(stair: Stair) -> Bool {
  // Going down from the finished upper floor, its edge ends soon after the stringer is reached.
  spec job = stair.job
  spec to_stringer = stair.steps.heights[stair.steps.heights.size - 1] + job.tread_thickness
  spec enough = if job.tape == :millimeter { 38 * mm } else { inch + inch / 2 }
  claim result
    == (job.ceiling is some(ceiling)
      and to_stringer < job.upper_flooring + ceiling.thickness < to_stringer + enough)

  bearing(stair.top_flight()) is some(gap) and 0 < gap < least_bearing(stair.job.tape.unit)
}

// That wood rests on the floor or the deck, so it's no limit.
pub fn is_thin_under_first_tread(flight: Flight) -> Bool {
  spec stair = flight.stair
  claim result
    == (can_stand(stair, flight.bottom, flight.top)
      and has_throat(stair, flight.bottom, flight.top, 1)
      and front_cut(stair, flight.bottom) < stair.job.min_throat)

  flight.can_be_cut() and flight.first_notch() < flight.stair.job.min_throat
}

pub fn marks_for(flight: Flight) -> List<LayoutMark> {
  claim result.size == flight.count()
  claim every index, mark in result { mark.step == flight.bottom + index + 1 }

  layout_marks(flight.stair)[flight.bottom..flight.top]
}

// The shortest board that has room for every mark.
pub fn board_length(flight: Flight) -> Int { marks_for(flight)[flight.treads()].along_edge }

// The corners of the stringer as it stands, each as its run from the front and its height above its
// foot.
pub fn outline(flight: Flight) -> List<(Int, Int)> {
  (depth, run, pitch) = (flight.stair.depth, flight.run(), flight.pitch())
  var corners: List<(Int, Int)> = [(0, 0)]
  for tread in 1..=flight.treads() {
    height = flight.notch_height(flight.bottom + tread)
    corners.extend([((tread - 1) * depth, height), (tread * depth, height)])
  }

  // The board's lower edge, if it went on, would pass this far below the front corner.
  below_front = F64(flight.stair.job.board_width) / pitch.cos() - F64(flight.first_notch())
  back = (F64(run) * pitch.tan() - below_front).round().to_int_clamped(0)
  heel = (below_front / pitch.tan()).round().to_int_clamped(0, run)
  corners + [(run, back), (heel, 0)]
}

// The first notch, counting from 1, whose throat lies wholly on the cut stringer. The foot can cut
// across a low notch's, and the last upright cut across a high one's.
pub fn notch_for_throat(flight: Flight) -> Int? {
  (sine, cosine) = (flight.pitch().sin(), flight.pitch().cos())
  for notch in 1..flight.treads() {
    (run, height) = (notch * flight.stair.depth, flight.notch_height(flight.bottom + notch))
    reach = F64(run) * sine + F64(flight.first_notch() - height) * cosine
    wood = F64(flight.stair.job.board_width) - reach
    if wood > 0.0 and wood * cosine <= F64(height) and wood * sine <= F64(flight.run() - run) {
      return notch
    }
  }

  none
}
