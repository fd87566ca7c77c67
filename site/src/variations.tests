// Generated jobs, from a doorstep to the tallest flight that the page takes.
import random { Rng }
import ./job { Ceiling, Job, Turn }
import ./limits { Limit, broken_by }
import ./plan { Plan }
import ./stair { Stair }
import ./tape { Tape, mm }

// A range of total rises, in millimeters.
pub table RiseRange | lowest: Int | highest: Int {
  porch             | 100         | 900
  split_level       | 900         | 2400
  storey            | 2400        | 3100
  tall              | 3100        | 8000
}

// Lengths that are on marks often meet a limit exactly, and the others test the rounding.
pub data Variation { rise_range: RiseRange, tape: Tape, is_on_marks: Bool, seed: u32 }

type Dice { rng: Rng, grain: Int }

// A length from `low` to `high` millimeters.
fn Dice.length(edit self, low: Int, high: Int) -> Int {
  least = (low * mm).ceil_div(@grain)
  (least + @rng.below(high * mm / @grain - least + 1)) * @grain
}

// The size of a part that many stairs don't have.
fn Dice.length_or_zero(edit self, high: Int) -> Int {
  if @rng.chance(0.25) { 0 } else { @length(0, high) }
}

// The space and the limits are near to what the total rise needs, so that each of them often
// decides.
pub fn Variation.job(self) -> Job {
  var dice = Dice { rng: random.new(@seed), grain: if @is_on_marks { @tape.mark } else { 1 } }
  total_rise = dice.length(@rise_range.lowest, @rise_range.highest)
  (min_height, min_depth) = (dice.length(110, 185), dice.length(180, 300))
  ceiling = Ceiling {
    opening: dice.length(0, min(total_rise / mm * 2, 5000)),
    thickness: dice.length(0, min(total_rise / mm / 3, 400)),
    min_headroom: dice.length(0, min(total_rise / mm, 2200)),
  }

  Job {
    tape: @tape,
    total_rise,
    lower_flooring: dice.length_or_zero(80),
    upper_flooring: dice.length_or_zero(80),
    room: dice.length(total_rise / mm, total_rise / mm * 2 + 400),
    ceiling: if dice.rng.chance(0.6) { ceiling } else { none },
    tread_thickness: if dice.rng.chance(0.1) { dice.length(130, 250) } else { dice.length(0, 60) },
    riser_thickness: dice.length_or_zero(25),
    nosing: dice.length_or_zero(40),
    board_width: dice.length(180, 320),
    min_height,
    max_height: min_height + dice.length(0, 80),
    min_depth,
    max_depth: min_depth + dice.length(0, 90),
    min_throat: dice.length(50, 130),
    min_foot_length: dice.length_or_zero(250),
  }
}

// A stair for the job, which needn't fit.
pub fn Variation.stair(self) -> Stair {
  job = @job()
  var dice = Dice { rng: random.stream(@seed, 1), grain: @tape.mark }
  Stair(job, max(job.total_rise / dice.length(120, 230), 2), dice.length(170, 460))
}

// The same job with a turn, in spaces that are near to what half of its total rise needs.
pub fn Variation.turned_job(self) -> Job {
  var job = @job()
  var dice = Dice { rng: random.stream(@seed, 2), grain: if @is_on_marks { @tape.mark } else { 1 } }
  width = dice.length(300, if dice.rng.chance(0.1) { 3000 } else { 1100 })
  total_rise = job.total_rise / mm
  job.room = width + dice.length(total_rise / 2, total_rise + 400)
  if edit job.ceiling is some(ceiling) { ceiling.opening += width / 2 }
  job.turn = Turn {
    goes_left: dice.rng.chance(0.5),
    width,
    side_room: width + dice.length(total_rise / 3, total_rise + 400),
    side_opening: width + dice.length_or_zero(total_rise + 100),
    flooring: if dice.rng.chance(0.7) { dice.length_or_zero(80) } else { none },
  }

  job
}

// That job, with its landing boarded with tread stock.
pub fn Variation.boarded_job(self) -> Job {
  var job = @turned_job()
  if edit job.turn is some(turn) { turn.flooring = none }
  job
}

// A stair for the turned job, with its landing anywhere.
pub fn Variation.turned_stair(self) -> Stair {
  straight = @stair()
  stair = Stair(@turned_job(), max(straight.count(), 4), straight.depth)
  stair.landing_at(2 + Int(@seed) % (stair.count() - 3))
}

// Without this, the tests on generated jobs could pass by never meeting a stair that fits.
test "the generated jobs have every kind of stair, and miss each limit" {
  rise_range = each(RiseRange.porch, RiseRange.split_level, RiseRange.storey, RiseRange.tall)
  plans = List.filled_by(200, seed => {
    tape = Tape.all[seed % Tape.all.size]
    Plan(Variation { rise_range, tape, is_on_marks: seed % 3 == 0, seed: u32(seed) }.job())
  })

  solved = plans.filter_map(plan => plan.recommended?.job)
  expect 30 <= solved.size <= 170
  expect solved.any(job => job.riser_thickness == 0) and solved.any(job => job.nosing == 0)
  expect solved.any(job => job.lower_flooring > job.tread_thickness)
  expect solved.any(job => job.upper_flooring > job.tread_thickness)
  expect solved.any(job => job.ceiling is none) and solved.any(job => job.ceiling is not none)
  for limit in [Limit.min_height, :max_height, :room, :headroom, :throat, :foot_length, :standing] {
    expect plans.any(plan => plan.options.any(stair => broken_by(stair) == [limit]))
  }
}

test "the generated turns often fit, with landings high and low, and miss each limit" {
  plans = List.filled_by(300, seed => {
    (rise_range, tape) =
      (RiseRange.all[seed / 4 % RiseRange.all.size], Tape.all[seed % Tape.all.size])
    Plan(Variation { rise_range, tape, is_on_marks: seed % 3 == 0, seed: u32(seed) }.turned_job())
  })

  solved = plans.filter_map(plan => plan.recommended)
  expect 45 <= solved.size <= 255
  expect solved.any(it => 2 * it.landing < it.count() - 1)
  expect solved.any(it => 2 * it.landing > it.count() + 1)
  expect solved.any(it => it.job.turn?.flooring is none)
  expect solved.any(it => it.job.landing_lift() < 0) and solved.any(it => it.job.landing_lift() > 0)
  for is_covered in [true, false] {
    expect solved.any(
      it => it.job.ceiling is some(above) and (above.opening < it.floor_needed()) == is_covered
    )
  }

  for limit in [Limit.room, :side_room, :headroom, :throat, :foot_length, :standing] {
    expect plans.any(plan => plan.options.any(stair => broken_by(stair) == [limit]))
  }
}
