// The geometry of a whole stair.
//
// Heights are above the finished lower floor.
import ./clearances {
  foot_ends_within, has_headroom, is_under_ceiling, point_height_times_depth, point_out,
  stays_under,
}
import ./flight { Flight }
import ./job { Ceiling, Job, Turn }
import ./steps {
  Count, Steps, divide, is_a_mark_or_none, is_even, lifted_alone, lifts_share_heights,
  whole_marks_add,
}
import ./stringer
import ./tape { longest }

part proofs/stair

// From one nosing to the next.
pub type Depth = Int where 0 < it <= longest

pub type Stair {
  pub readonly job: Job,
  pub readonly steps: Steps,
  pub depth: Depth,

  // The step that the first flight ends on. With no turn, that's the upper floor.
  pub readonly landing: Int,

  // The straight stair's steps. They're a turn's too, if its landing is boarded with tread stock.
  pub readonly straight: Steps,
}
  claim can_land_at(@job, @steps.heights.size, @landing)
  // The finished steps add up exactly to the rise, and differ by at most one mark on the tape.
  claim @steps.heights.sum() == @job.total_rise
  claim every a in @steps.heights {
    every b in @steps.heights { a - b <= @job.tape.mark }
  }

  // Every tread's underside is a whole number of marks above the subfloor, and so is any deck's
  // top.
  claim every step in 1..@steps.heights.size { rests_on_mark(@job, @steps, @landing, step) }

  // The job, the count and the landing settle the steps.
  claim @straight.heights.size == @steps.heights.size
  claim @straight == straight_steps(@job, @steps.heights.size)
  claim @steps == steps_for(@job, @straight, @landing)

pub spec fn can_land_at(job: Job, count: Int, step: Int) -> Bool {
  if job.turn is none { step == count } else { step >= 2 and count - step >= 2 }
}

// A turn starts with its landing halfway up.
pub fn Stair.new(job: Job, count: Count, depth: Depth) -> Stair {
  require count >= job.fewest_steps()
  claim result.job == job and result.count() == count and result.depth == depth
  claim never panics
  claim terminates

  landing = if job.turn is none { count } else { count / 2 }
  straight = straight_steps(job, count)
  Stair { job, steps: steps_for(job, straight, landing), depth, landing, straight }
}

fn straight_steps(job: Job, count: Count) -> Steps {
  claim never panics

  divide(job.total_rise, count, job.tape.mark, job.drop())
}

fn steps_for(job: Job, straight: Steps, landing: Int) -> Steps {
  spec count = straight.count()

  proved require straight == straight_steps(job, count) and can_land_at(job, count, landing)

  claim result.heights.size == count and result.heights.sum() == job.total_rise
  claim is_even(result.heights, job.tape.mark)
  claim every step in 1..count { rests_on_mark(job, result, landing, step) }
  claim never panics
  claim terminates

  lift = job.landing_lift()
  if lift == 0 { return straight }
  lifted = straight.lifted(landing, lift, job.tape.mark)
  prove every step in 1..count { rests_on_mark(job, lifted, landing, step) } by {
    stays_on_mark(job, straight, lifted, landing, step)
  }

  lifted
}

pub spec fn rests_on_mark(job: Job, steps: Steps, landing: Int, step: Int) -> Bool {
  require 0 <= step <= steps.heights.size

  thickness = if step == landing { job.landing_thickness() } else { job.tread_thickness }
  job.tape.has_mark_at(job.lower_flooring + steps.heights[..step].sum() - thickness)
}

// The deck is at the nearest mark to where its flooring calls for, and the treads are the straight
// stair's, whenever that gives even steps. No tread is ever more than a mark from there.
pub proof fn deck_is_at_nearest_mark(stair: Stair, turn: Turn, deck: Int) {
  spec job = stair.job
  spec straight = straight_steps(job, stair.count()).heights
  spec lift = deck
    + (turn.flooring else job.tread_thickness)
    - job.lower_flooring
    - straight[..stair.landing].sum()
  spec asked = lifted_alone(straight, stair.landing, lift)

  require job.turn == turn
    and job.tape.has_mark_at(deck)
    and -job.tape.mark < 2 * lift <= job.tape.mark

  claim if is_even(asked, job.tape.mark) { stair.deck_height() == deck }
  claim every tread in 1..straight.size {
    moved = stair.steps.heights[..tread].sum() - straight[..tread].sum()
    tread == stair.landing
      or moved == 0
      or (moved.abs() == job.tape.mark and not is_even(asked, job.tape.mark))
  }

  claim if turn.flooring is none { stair.steps.heights == straight }

  prove lift == job.landing_lift() by {
    is_landing_lift(
      job,
      job.lower_flooring + straight[..stair.landing].sum() - job.tread_thickness,
      deck,
      lift,
    )
  }

  prove asked == lifted_alone(straight, stair.landing, job.landing_lift())
}

// The most that moving the landing can change a step's level. Setting the deck to a mark moves the
// landing by up to half of one, and evening the steps can then move any of them by a whole one. So
// a level is within a mark and a half of the straight stair's, either way, and within three marks
// of where another landing leaves it. `landings_agree` proves that.
pub fn most_drift(job: Job) -> Int {
  if job.landing_lift() == 0 { 0 } else { 3 * job.tape.mark }
}

pub spec fn Stair.at_depth(self, depth: Depth) -> Stair { Stair { ..self, depth } }

// The lowest and highest steps that the landing can be.
pub fn Stair.landing_range(self) -> (Int, Int) {
  if @job.turn is none { (@count(), @count()) } else { (2, @count() - 2) }
}

pub fn Stair.landing_at(self, landing: Int) -> Stair {
  proved require can_land_at(@job, @steps.heights.size, landing)
  claim result.job == @job
    and result.count() == @count()
    and result.depth == @depth
    and result.landing == landing
  claim never panics

  if @job.landing_lift() == 0 { return Stair { ..copy self, landing } }
  Stair {
    job: @job,
    steps: steps_for(@job, @straight, landing),
    depth: @depth,
    landing,
    straight: copy @straight,
  }
}

pub fn Stair.count(self) -> Count { @steps.count() }

// With no turn, these two are the same flight.
pub fn Stair.first_flight(self) -> Flight { Flight(self, 0, @landing) }

pub fn Stair.top_flight(self) -> Flight {
  Flight(self, if @job.turn is none { 0 } else { @landing }, @count())
}

// From the bottom up.
pub fn Stair.flights(self) -> List<Flight> {
  if @job.turn is none { [@first_flight()] } else { [@first_flight(), @top_flight()] }
}

// Out from the upper floor's edge, to the first nosing or to a landing's far edge.
pub fn Stair.floor_needed(self) -> Int { @top_flight().length() + (@job.turn?.width else 0) }

// From the wall to the lower flight's first nosing.
pub fn Stair.side_needed(self, turn: Turn) -> Int { @first_flight().length() + turn.width }

pub fn Stair.average_height(self) -> Int { @job.total_rise / @count() }

// Two step heights and a depth, which should come to about one walking pace.
pub fn Stair.stride(self) -> Int { 2 * @average_height() + @depth }

// In radians above the level.
pub fn Stair.pitch(self) -> F64 { F64(@job.total_rise).atan2(F64(@count() * @depth)) }

// The stair falls away under a level ceiling, so the tightest place is where it first passes under
// an end of the opening. This gives the flight there, and how far out along it that end is.
pub fn Stair.tightest_place(self, ceiling: Ceiling) -> (Flight, Int) {
  if @job.turn is some(turn) and ceiling.opening >= @floor_needed() {
    return (@first_flight(), turn.side_opening - turn.width)
  }

  (@top_flight(), ceiling.opening)
}

pub fn Stair.headroom(self, ceiling: Ceiling) -> Int {
  // Nobody who stands on a step or a landing that reaches under the ceiling has less room than
  // this.
  claim every step in 1..=@count() {
    if is_under_ceiling(self, ceiling, step) {
      @steps.heights[..step].sum() + result + ceiling.thickness + @job.upper_flooring
        <= @job.total_rise
    }
  }

  // There's this much between the nosings too, and somewhere there isn't a tick more.
  claim every room: Int { has_headroom(self, ceiling, room) == (room <= result) }

  (flight, out) = @tightest_place(ceiling)
  underfoot = flight.nosing_line(out)
  prove every room: Int {
    has_headroom(self, ceiling, room) == (room <= @job.height_of(ceiling) - underfoot)
  } by {
    is_tightest(self, ceiling, flight.bottom, flight.top, out, underfoot, room)
  }

  @job.height_of(ceiling) - underfoot
}

// How high the level cut for a tread is above the lower subfloor.
pub fn Stair.notch_height(self, tread: Int) -> Int { @steps.level(tread) - @job.drop() }

// From the lower subfloor to the top of a turn's deck, before anything is laid on it.
pub fn Stair.deck_height(self) -> Int {
  claim if @job.turn is not none { @job.tape.has_mark_at(result) }

  prove if @job.turn is not none { rests_on_mark(@job, @steps, @landing, @landing) }
  @job.lower_flooring + @steps.level(@landing) - @job.landing_thickness()
}

// From the landing's far edge toward the upper floor.
pub fn Stair.deck_length(self, turn: Turn) -> Int {
  // It's under the whole landing and the upper stringer's whole foot, with less than a mark over.
  spec upper = @top_flight()
  spec under_foot = upper.run() - (@floor_needed() - result)
  claim if @job.turn == turn {
    foot_ends_within(self, upper.bottom, upper.top, under_foot)
      and not foot_ends_within(self, upper.bottom, upper.top, under_foot - @job.tape.mark)
  }

  claim @job.tape.has_mark_at(result)

  @job.tape.round_up(turn.width + @job.overhang() + stringer.longest_foot(@top_flight()))
}

// Of those that are marked on any of its stringers.
pub fn Stair.tallest_rise(self) -> Int {
  claim never panics
  claim terminates

  max(stringer.tallest_rise(@first_flight()), stringer.tallest_rise(@top_flight()))
}

pub fn Stair.throat(self) -> Int { @worst(flight => stringer.throat(flight)) }

pub fn Stair.shortest_foot(self) -> Int { @worst(flight => stringer.shortest_foot(flight)) }

pub fn Stair.stands(self) -> Bool { @flights().all(flight => stringer.stands(flight)) }

// Of two stringers, the one with the lower figure counts.
fn Stair.worst(self, figure: fn(Flight) -> Int) -> Int {
  first = figure(@first_flight())
  if @job.turn is none { first } else { min(first, figure(@top_flight())) }
}
