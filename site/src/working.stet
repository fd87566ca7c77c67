// The arithmetic behind the chosen stair, written out so that it can be checked with a pencil.
import ./flight { Flight }
import ./job { Ceiling, Turn }
import ./plan { ideal_height, ideal_stride }
import ./prose { Prose }
import ./role { Covering, Span, beyond_the_line }
import ./rounding { shown_foot_length, shown_headroom, shown_throat }
import ./stair { Stair }
import ./stringer
import ./tape { Figure }

data Sum { key title: Text, figures: Text, reason: Text }

pub view Working(stair: Stair) {
  <section class="working">
    <h2>"The working"</h2>
    <dl>
      for sum in sums(stair) {
        <div>
          <dt>{sum.title}</dt>
          <dd class="figures"><Prose text={sum.figures}/></dd>
          <dd class="reason muted"><Prose text={sum.reason}/></dd>
        </div>
      }
    </dl>
  </section>
}

fn sums(stair: Stair) -> List<Sum> {
  var all: List<Sum> = [total_rise(stair), step_heights(stair), stride(stair), floor_needed(stair)]
  if stair.job.turn is some(turn) { all.push(side_needed(stair, turn)) }
  if stair.job.ceiling is some(ceiling) {
    all.extend([ceiling_height(stair, ceiling), headroom(stair, ceiling)])
  }

  for flight in stair.flights() {
    for sum in [first_cut(flight), throat(flight), foot_length(flight)] {
      all.push(Sum { ..sum, title: flight.role().titled(sum.title) })
    }
  }

  if stair.job.turn is some(turn) { all.extend([deck_height(stair), deck_length(stair, turn)]) }
  all
}

fn total_rise(stair: Stair) -> Sum {
  (job, tape) = (stair.job, stair.job.tape)
  Sum {
    title: "Total rise",
    figures: "{tape.show(job.floor_height())} + {tape.show(job.upper_flooring)}"
      + " − {tape.show(job.lower_flooring)} = {tape.show(job.total_rise)}",
    reason: "The height between floors, plus the flooring above, less the flooring below.",
  }
}

fn step_heights(stair: Stair) -> Sum {
  tape = stair.job.tape
  var groups = Map<Int, List<Int>>()
  for height in stair.steps.heights.sorted_by(it => tape.readable(it)) {
    groups.get_or_insert(tape.readable(height), []).push(height)
  }

  terms = groups.map((rounded, heights) => {
    is_exact = heights.all(height => tape.rounded_figure(height, rounded).is_exact)
    "{heights.size} × {tape.write(Figure { ..tape.figure(rounded), is_exact })}"
  })

  Sum {
    title: "Step heights",
    figures: "{terms.join(" + ")} = {tape.show_readable(stair.job.total_rise)}",
    reason: if stair.steps.distinct.size == 1 {
      "The rise divides evenly, so every step is the same."
    } else {
      "Every notch falls on a mark, and no two steps differ by more than {tape.show(tape.mark)}."
    },
  }
}

fn stride(stair: Stair) -> Sum {
  tape = stair.job.tape
  Sum {
    title: "Stride",
    figures: "2 × {tape.show(stair.job.total_rise)} ÷ {stair.count()} + {tape.show(stair.depth)}"
      + " ≈ {tape.show(tape.round(stair.stride()))}",
    reason: "Two heights and a depth. Stairs that fit are ranked by how near this is to "
      + "{tape.show(ideal_stride(tape.unit))}, and a step to {tape.show(ideal_height(tape.unit))} high.",
  }
}

fn floor_needed(stair: Stair) -> Sum {
  Sum {
    title: "Floor needed",
    figures: space_for(stair.top_flight(), stair.floor_needed()),
    reason: if stair.job.turn is none {
      "The treads, plus the first riser and nosing. The last step needs no tread."
    } else {
      "The upper flight's treads, plus its first riser and nosing, plus the landing."
    },
  }
}

fn side_needed(stair: Stair, turn: Turn) -> Sum {
  Sum {
    title: "Side space needed",
    figures: space_for(stair.first_flight(), stair.side_needed(turn)),
    reason: "The lower flight's treads, plus its first riser and nosing, plus the landing.",
  }
}

fn space_for(flight: Flight, needed: Int) -> Text {
  (job, tape) = (flight.stair.job, flight.stair.job.tape)
  landing = if job.turn is some(turn) { " + {tape.show(turn.width)}" } else { "" }
  "{flight.treads()} × {tape.show(flight.stair.depth)} + {tape.show(job.riser_thickness)}"
    + " + {tape.show(job.nosing)}{landing} = {tape.show(needed)}"
}

fn ceiling_height(stair: Stair, ceiling: Ceiling) -> Sum {
  (job, tape) = (stair.job, stair.job.tape)
  Sum {
    title: "Ceiling height",
    figures: "{tape.show(job.floor_height())} − {tape.show(ceiling.thickness)}"
      + " − {tape.show(job.lower_flooring)} = {tape.show(job.height_of(ceiling))}",
    reason: "The height between floors, less the upper floor's depth and the flooring below.",
  }
}

fn headroom(stair: Stair, ceiling: Ceiling) -> Sum {
  Sum {
    title: "Tightest headroom",
    figures: clearance(stair, stair.job.height_of(ceiling), shown_headroom(stair, ceiling)),
    reason: headroom_reason(stair, ceiling),
  }
}

fn headroom_reason(stair: Stair, ceiling: Ceiling) -> Text {
  (flight, out) = stair.tightest_place(ceiling)
  if out >= flight.line_end() { return beyond_the_line(flight) }
  opening = Span(flight).space.opening
  under = "The ceiling, less the line of the nosings under the end of the {opening}, rounded down."
  if out <= flight.length() { return under }
  below = flight.role().start.surface
  "{under} The line runs on to the {below}, one step depth past the first nosing."
}

fn first_cut(flight: Flight) -> Sum {
  (job, tape) = (flight.stair.job, flight.stair.job.tape)
  covering = Covering(flight)
  Sum {
    title: "First notch",
    figures: "{tape.show(flight.heights()[0])} − {tape.show(job.tread_thickness)}"
      + " + {tape.show(covering.thickness)} = {tape.show(stringer.first_notch(flight))}",
    reason: "The first step, less its tread, plus the {covering.name} that's laid round the stringer.",
  }
}

fn throat(flight: Flight) -> Sum {
  Sum {
    title: "Throat",
    figures: clearance(flight.stair, flight.stair.job.board_width, shown_throat(flight)),
    reason: "The stringer's width, less the deepest notch square to its edge, rounded down. "
      + "That's for the tallest rise that's marked on it, {flight.stair.job.tape.show(stringer.tallest_rise(flight))}.",
  }
}

fn foot_length(flight: Flight) -> Sum {
  stair = flight.stair
  (title, tape) = ("Foot length", stair.job.tape)
  (depth, length) = (tape.show(stair.depth), tape.show(shown_foot_length(flight)))
  if not stringer.stands(flight) {
    return Sum { title, figures: length, reason: "This stringer can't stand, so it has no foot." }
  }

  if stringer.shortest_foot(flight) == flight.run() {
    return Sum {
      title,
      figures: "{flight.treads()} × {depth} = {length}",
      reason: "The stringer's whole run stands on the {flight.role().start.base}.",
    }
  }

  worst = stringer.rises(flight).min_by(it => stringer.foot_for(flight, it))
    else panic("a flight has a rise")
  rise = tape.show(worst)
  Sum {
    title,
    figures: "({tape.show(stair.job.board_width)} × √(({rise})² + ({depth})²)"
      + " − {tape.show(stringer.first_notch(flight))} × {depth}) ÷ {rise} = {length}",
    reason: "The level cut on the {flight.role().start.base}, from the stringer's width and its first notch. "
      + "Your limit takes the shortest foot that any marked rise gives, rounded down.",
  }
}

fn deck_height(stair: Stair) -> Sum {
  (job, tape) = (stair.job, stair.job.tape)
  Sum {
    title: "Deck height",
    figures: "{tape.show(stair.steps.level(stair.landing))} − {tape.show(job.landing_thickness())}"
      + " + {tape.show(job.lower_flooring)} = {tape.show(stair.deck_height())}",
    reason: deck_height_reason(stair),
  }
}

fn deck_height_reason(stair: Stair) -> Text {
  job = stair.job
  laid = if job.turn?.flooring is none { "tread stock" } else { "flooring" }
  sum = "The landing's level, less its {laid}, plus the flooring below."
  if job.landing_lift() == 0 { return sum }

  rounded = "{sum} That level is set so that the deck is on a mark."
  straight = stair.straight
  moved = List
    .filled_by(stair.count(), step => step)
    .count(step => step != stair.landing and stair.steps.level(step) != straight.level(step))
  if moved > 0 {
    "{rounded} To keep the steps even, {moved.with_noun("tread is", "treads are")} moved by a mark."
  } else if stair.steps.level(stair.landing) != straight.level(stair.landing) + job.landing_lift() {
    "{rounded} The other neighboring mark would make the steps uneven."
  } else {
    rounded
  }
}

fn deck_length(stair: Stair, turn: Turn) -> Sum {
  (job, tape) = (stair.job, stair.job.tape)
  length = stair.deck_length(turn)
  Sum {
    title: "Deck length",
    figures: "{tape.show(turn.width)} + {tape.show(job.riser_thickness)} + {tape.show(job.nosing)}"
      + " + {tape.show(length - turn.width - job.overhang())} = {tape.show(length)}",
    reason: "The landing, a riser, a nosing and the upper stringer's foot. "
      + "The deck takes the longest foot that any marked rise gives, rounded up, so that all of it is on the deck.",
  }
}

// Writes the subtraction that leaves `left` of `whole`.
fn clearance(stair: Stair, whole: Int, left: Int) -> Text {
  tape = stair.job.tape
  "{tape.show(whole)} − {tape.show(whole - left)} = {tape.show(left)}"
}
