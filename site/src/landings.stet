// Finds where a landing can go, once the steps have a depth. A straight stair's one "landing" is
// the upper floor.
import ./flight { could_stand }
import ./job { Turn }
import ./limits { Limit, breaks, keeps }
import ./stair { Stair, can_land_at }
import ./wording { total_shortfall }

// Of the landings that suit the depth, or else of those that fall least short, takes the nearest to
// halfway.
pub fn place_landing(stair: Stair) -> Stair {
  (lowest, highest) = stair.landing_range()
  placings = List.filled_by(highest - lowest + 1, index => stair.landing_at(lowest + index))
  if placings.filter(depth_works).min_by(off_center) is some(best) { return best }
  placings.min_by(it => (total_shortfall(it), off_center(it))) else panic("a stair has a landing")
}

// This is measured from a quarter of a step under halfway, so that the lower one wins a tie.
fn off_center(stair: Stair) -> Int { (4 * stair.landing - (2 * stair.count() - 1)).abs() }

pub spec fn some_landing_suits(stair: Stair) -> Bool {
  any landing: Int {
    can_land_at(stair.job, stair.count(), landing) and depth_suits(stair.landing_at(landing))
  }
}

// The widest job has millions of depths and landings, so this tries only those that stand a chance.
pub fn some_landing_works(stair: Stair) -> Bool {
  claim result == some_landing_suits(stair)

  job = stair.job
  turn = job.turn else return depth_works(stair)

  // A foot is no longer than its flight's run.
  fewest = max(job.min_foot_length.ceil_div(stair.depth), 1) + 1
  from = max(fewest, lowest_landing_within(stair, turn, job.room))
  to = stair.count() - fewest + 1
  if from >= to or not board_could_work(stair) { return false }

  // The landings below this one are partly under the ceiling.
  clear = match job.ceiling {
    some(ceiling) => lowest_landing_within(stair, turn, ceiling.opening).clamp(from, to)
    none => from
  }

  works_between(stair, from, clear) or works_between(stair, clear, to)
}

// The lowest landing whose far edge is no further out than this.
fn lowest_landing_within(stair: Stair, turn: Turn, out: Int) -> Int {
  stair.count() - 1 - (out - turn.width - stair.job.overhang()).floor_div(stair.depth)
}

// Wherever the landing is, one of the stringers has the tallest step, and each has its own first.
fn board_could_work(stair: Stair) -> Bool {
  not breaks(stair, :throat)
    and could_stand(stair, stair.notch_height(1), stair.steps.heights[0])
    and stair.steps.distinct.any(height => could_stand(stair, height, height))
}

// The ceiling has to cover part of each of these landings, or of none.
fn works_between(stair: Stair, from: Int, to: Int) -> Bool {
  for landing in from..to {
    placed = stair.landing_at(landing)

    // A higher landing only makes these worse.
    if breaks(placed, :side_room) or breaks(placed, :headroom) { return false }
    if depth_works(placed) { return true }
  }

  false
}

pub spec fn depth_suits(stair: Stair) -> Bool {
  every limit: Limit { limit is :min_height | :max_height or keeps(stair, limit) }
}

fn depth_works(stair: Stair) -> Bool {
  claim result == depth_suits(stair)

  not Limit.all.any(limit => limit.depends_on_depth and breaks(stair, limit))
}
