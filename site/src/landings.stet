// Finds where a landing can go, once the steps have a depth. A straight stair's one "landing" is
// the upper floor.
import ./clearances {
  can_stand, front_cut, has_foot_length, has_headroom, has_throat, point_height_times_depth,
  point_out, reaches_at_most, stands_for, stays_under,
}
import ./flight { could_stand }
import ./job { Ceiling, Turn }
import ./limits { Limit, breaks, keeps }
import ./stair { Stair, can_land_at, landings_agree, most_drift }
import ./tape { Length }
import ./wording { total_shortfall }

part proofs/landings

// Of the landings that suit the depth, or else of those that fall least short, takes the nearest to
// halfway.
pub fn place_landing(stair: Stair) -> Stair {
  claim differ_in_landing(stair, result)
  claim every landing: Int {
    if suits_at(stair, landing) {
      depth_suits(result) and off_center(result) <= off_center(stair.landing_at(landing))
    }
  }

  claim never panics

  (lowest, highest) = stair.landing_range()
  placings = List.filled_by(highest - lowest + 1, index => stair.landing_at(lowest + index))
  prove every landing in lowest..=highest {
    placings[landing - lowest] == stair.landing_at(landing)
  }

  if placings.filter(depth_works).min_by(off_center) is some(best) { return best }
  placings.min_by(it => (total_shortfall(it), off_center(it))) else panic("a stair has a landing")
}

// This is measured from a quarter of a step under halfway, so that the lower one wins a tie.
fn off_center(stair: Stair) -> Int { (4 * stair.landing - (2 * stair.count() - 1)).abs() }

pub spec fn some_landing_suits(stair: Stair) -> Bool {
  any landing: Int { suits_at(stair, landing) }
}

pub spec fn suits_at(stair: Stair, landing: Int) -> Bool {
  can_land_at(stair.job, stair.count(), landing) and depth_suits(stair.landing_at(landing))
}

// The widest job has millions of depths and landings, so this tries only those that stand a chance.
pub fn some_landing_works(stair: Stair) -> Bool {
  claim result == some_landing_suits(stair)
  claim never panics

  job = stair.job
  prove stair.landing_at(stair.landing) == stair
  turn = job.turn else return depth_works(stair)

  // A foot is no longer than its flight's run.
  fewest = max(job.min_foot_length.ceil_div(stair.depth), 1) + 1
  from = max(fewest, lowest_landing_within(stair, turn, job.room))
  to = stair.count() - fewest + 1
  prove every landing: Int {
    if suits_at(stair, landing) { from <= landing < to and board_could_suit(stair) }
  } by {
    has_room_and_run(stair.landing_at(landing), turn)
    board_suits_anywhere(stair.landing_at(landing), stair)
  }

  if from >= to or not board_could_work(stair) { return false }

  // The landings below this one are partly under the ceiling.
  clear = match job.ceiling {
    some(ceiling) => lowest_landing_within(stair, turn, ceiling.opening).clamp(from, to)
    none => from
  }

  works_between(stair, from, clear) or works_between(stair, clear, to)
}

// The lowest landing whose far edge is no further out than this.
fn lowest_landing_within(stair: Stair, turn: Turn, out: Length) -> Int {
  claim every landing: Int {
    (far_edge(stair, turn, landing) <= out) == (result <= landing)
  }

  stair.count() - 1 - (out - turn.width - stair.job.overhang()).floor_div(stair.depth)
}

// Wherever the landing is, the stair has the same heights in some order. One of the stringers has
// the tallest, and each starts with one of them.
fn board_could_work(stair: Stair) -> Bool {
  claim result == board_could_suit(stair)
  claim never panics

  not breaks(stair, :throat)
    and could_start(stair, stair.job.lower_flooring)
    and could_start(stair, stair.job.landing_thickness())
}

fn could_start(stair: Stair, flooring: Length) -> Bool {
  claim result == starts_in(stair, flooring)
  claim never panics

  stair.steps.distinct.any(height => {
    could_stand(stair, height + flooring - stair.job.tread_thickness, height)
  })
}

fn works_between(stair: Stair, from: Int, to: Int) -> Bool {
  proved require stair.job.turn is not none and from >= 2 and to < stair.count()

  // The ceiling covers part of each of these landings, or of none.
  proved require every landing in from..to { is_covered(stair, landing) == is_covered(stair, from) }
  claim result == any landing in from..to { suits_at(stair, landing) }
  claim never panics

  for landing in from..to {
    placed = stair.landing_at(landing)

    // A higher landing can't mend these.
    if breaks(placed, :side_room) or is_well_short_of_headroom(placed) {
      prove every higher in landing..to { not suits_at(stair, higher) } by {
        lower_landing_is_clearer(placed, stair.landing_at(higher))
      }

      return false
    }

    if depth_works(placed) { return true }
  }

  false
}

fn is_well_short_of_headroom(stair: Stair) -> Bool {
  claim result == not nearly_has_headroom(stair)
  claim never panics

  stair.job.ceiling is some(ceiling)
    and stair.headroom(ceiling) < ceiling.min_headroom - most_drift(stair.job)
}

pub spec fn depth_suits(stair: Stair) -> Bool {
  every limit: Limit { limit is :min_height | :max_height or keeps(stair, limit) }
}

fn depth_works(stair: Stair) -> Bool {
  claim result == depth_suits(stair)
  claim never panics

  not Limit.all.any(limit => limit.depends_on_depth and breaks(stair, limit))
}
