// Finds where a landing can go, once the steps have a depth. A straight stair's one "landing" is
// the upper floor.
//
// A depth or a landing "suits" if it keeps every limit but those on step height. The functions with
// that word are the spec, and never run. Those that say "works" are the code, and each claims to
// give the same answer as its spec.
import ./board { across_board, level_cut, lower_rise_reaches_less }
import ./clearances {
  can_stand, front_cut, has_foot_length, has_headroom, has_throat, marked_rises,
  point_height_times_depth, point_out, reaches_at_most, stands_for, stays_under,
}
import ./flight { Flight }
import ./job { Ceiling, Turn }
import ./limits { Limit, breaks, keeps }
import ./rounding { total_shortfall }
import ./stair { Stair, can_land_at, landings_agree, most_drift }
import ./stringer
import ./tape { Length, longest }

part proofs/landings

// Of the landings that suit the depth, or else of those that fall least short, takes the nearest to
// halfway.
pub fn place_landing(stair: Stair) -> Stair {
  claim differ_in_landing(stair, result)
  claim every landing: Int {
    if suits_at(stair, landing) {
      depth_suits(result) and off_center(result) <= off_center(stair.landing_at(landing))
    }
  }

  claim never panics

  placings = with_each_landing(stair)
  if placings.filter(depth_works).min_by(off_center) is some(best) { return best }
  placings.min_by(it => (total_shortfall(it), off_center(it))) else panic("a stair has a landing")
}

// Moves the landing to where it leaves the most throat. That's the same place at every depth.
pub fn with_most_throat(stair: Stair) -> Stair {
  claim differ_in_landing(stair, result) and has_gentlest_rises(result)
  claim never panics

  with_each_landing(stair).min_by(it => it.tallest_rise()) else panic("a stair has a landing")
}

// No other landing makes the tallest rise any lower.
pub spec fn has_gentlest_rises(stair: Stair) -> Bool {
  every landing: Int {
    if can_land_at(stair.job, stair.count(), landing) {
      is_as_gentle(stair, stair.landing_at(landing))
    }
  }
}

fn with_each_landing(stair: Stair) -> List<Stair> {
  claim not result.is_empty() and every other in result { differ_in_landing(stair, other) }
  claim every landing: Int {
    if can_land_at(stair.job, stair.count(), landing) { result.has(stair.landing_at(landing)) }
  }

  claim never panics

  (lowest, highest) = stair.landing_range()
  List.filled_by(highest - lowest + 1, index => stair.landing_at(lowest + index))
}

// This is measured from a quarter of a step under halfway, so that the lower one wins a tie.
fn off_center(stair: Stair) -> Int { (4 * stair.landing - (2 * stair.count() - 1)).abs() }

pub spec fn some_landing_suits(stair: Stair) -> Bool {
  any landing: Int { suits_at(stair, landing) }
}

pub spec fn suits_at(stair: Stair, landing: Int) -> Bool {
  can_land_at(stair.job, stair.count(), landing) and depth_suits(stair.landing_at(landing))
}

// The widest job has millions of depths and landings, so this tries only those that stand a chance.
pub fn some_landing_works(stair: Stair) -> Bool {
  proved require has_gentlest_rises(stair)
  claim result == some_landing_suits(stair)
  claim never panics

  job = stair.job
  prove stair.landing_at(stair.landing) == stair
  turn = job.turn else return depth_works(stair)

  // A foot is no longer than its flight's run.
  fewest = max(job.min_foot_length.ceil_div(stair.depth), 1) + 1
  from = max(fewest, lowest_landing_within(stair, turn, job.room))
  to = stair.count() - fewest + 1
  prove every landing: Int {
    if suits_at(stair, landing) { from <= landing < to and board_could_suit(stair) }
  } by {
    has_room_and_run(stair.landing_at(landing), turn)
    board_suits_anywhere(stair.landing_at(landing), stair)
  }

  if from >= to or not board_could_work(stair) { return false }

  // The landings below this one are partly under the ceiling.
  clear = match job.ceiling {
    some(ceiling) => lowest_landing_within(stair, turn, ceiling.opening).clamp(from, to)
    none => from
  }

  works_between(stair, from, clear) or works_between(stair, clear, to)
}

// The lowest landing whose far edge is no further out than this.
fn lowest_landing_within(stair: Stair, turn: Turn, out: Length) -> Int {
  claim every landing: Int {
    (far_edge(stair, turn, landing) <= out) == (result <= landing)
  }

  stair.count() - 1 - (out - turn.width - stair.job.overhang()).floor_div(stair.depth)
}

// Whether the board might give enough throat and foot with some landing. If not, none need be
// tried.
//
// One landing is enough to tell. The stair that's given has the one that leaves the most throat.
// With any other, it has the same heights in some order, and each stringer starts with one of them.
// Its rises are among those or the straight stair's.
fn board_could_work(stair: Stair) -> Bool {
  claim result == board_could_suit(stair)
  claim never panics

  not breaks(stair, :throat)
    and could_start(stair, stair.job.lower_flooring)
    and could_start(stair, stair.job.landing_thickness())
}

// Whether any of the steps could be the first of a stringer that has this flooring laid round it.
fn could_start(stair: Stair, flooring: Length) -> Bool {
  claim result == starts_in(stair, flooring)
  claim never panics

  // The lowest first notch leaves the longest foot.
  drop = stair.job.tread_thickness - flooring
  first = stair.steps.distinct.filter(height => height > drop).min() else return false
  prove every height in stair.steps.distinct {
    every rise: Length {
      if stands_for(stair, height - drop, rise) { stands_for(stair, first - drop, rise) }
    }
  } by {
    lower_notch_stands(stair, first - drop, height - drop, rise)
  }

  stair.steps.distinct.any(rise => could_stand(stair, first - drop, rise))
    or stair.straight.distinct.any(rise => {
      not stair.steps.distinct.has(rise) and could_stand(stair, first - drop, rise)
    })
}

// Whether a stringer with this first notch would have a long enough foot, if it were pitched for
// this rise and had the run.
fn could_stand(stair: Stair, front: Int, rise: Length) -> Bool {
  require front <= 2 * longest
  claim result == stands_for(stair, front, rise)
  claim never panics

  (depth, width, least) = (stair.depth, stair.job.board_width, stair.job.min_foot_length)
  front > 0
    and across_board(front, rise, depth) < width
    and level_cut(front, rise, depth, width, least) == least
}

fn works_between(stair: Stair, from: Int, to: Int) -> Bool {
  proved require stair.job.turn is not none and from >= 2 and to < stair.count()

  // The ceiling covers part of each of these landings, or of none.
  proved require every landing in from..to { is_covered(stair, landing) == is_covered(stair, from) }
  claim result == any landing in from..to { suits_at(stair, landing) }
  claim never panics

  for landing in from..to {
    placed = stair.landing_at(landing)

    // A higher landing can't mend these.
    if breaks(placed, :side_room) or is_well_short_of_headroom(placed) {
      prove every higher in landing..to { not suits_at(stair, higher) } by {
        lower_landing_is_clearer(placed, stair.landing_at(higher))
      }

      return false
    }

    if depth_works(placed) { return true }
  }

  false
}

fn is_well_short_of_headroom(stair: Stair) -> Bool {
  claim result == not nearly_has_headroom(stair)
  claim never panics

  stair.job.ceiling is some(ceiling)
    and stair.headroom(ceiling) < ceiling.min_headroom - most_drift(stair.job)
}

pub spec fn depth_suits(stair: Stair) -> Bool {
  every limit: Limit { limit is :min_height | :max_height or keeps(stair, limit) }
}

fn depth_works(stair: Stair) -> Bool {
  claim result == depth_suits(stair)
  claim never panics

  not Limit.all.any(limit => limit.depends_on_depth and breaks(stair, limit))
}
