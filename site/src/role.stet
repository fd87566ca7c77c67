// What sets the three kinds of flight apart: a straight stair's only one, and a turn's lower and
// upper ones. The views ask here, and don't tell them apart for themselves.
import ./flight { Flight }
import ./limits { Limit }

pub table Role | start: Start | arrival: Arrival | stringer: Str    | subject: Str {
  only         | :floor       | :upper_floor     | "stringer"       | "stair"
  lower        | :floor       | :landing         | "lower stringer" | "landing and lower flight"
  upper        | :landing     | :upper_floor     | "upper stringer" | "landing and upper flight"
}

// Where a flight starts. `surface` is walked on, and the stringer stands on `base`.
pub table Start | surface: Str | base: Str  | levels_note: Str? {
  floor         | "floor"      | "subfloor" | none
  landing       | "landing"    | "deck"     | "Levels are from the lower floor."
}

// Where it arrives. The stringer meets the edge of `structure`, whose top is `base`.
pub table Arrival | surface: Str  | base: Str        | structure: Str {
  upper_floor     | "upper floor" | "upper subfloor" | "upper floor"
  landing         | "landing"     | "deck"           | "deck"
}

// The space and the opening that a flight runs along. They're measured out from the upper floor's
// edge, or else from the wall.
pub table Space | limit: Limit | label: Str   | opening: Str   | is_from_wall: Bool {
  floor         | :room        | "floor"      | "opening"      | false
  side          | :side_room   | "side space" | "side opening" | true
}

// Tells a turn's two flights apart.
pub fn Role.titled(self, title: Str) -> Text {
  if self == :only { title } else { "{title}, {@name} flight" }
}

// What's laid round a flight's stringer.
pub data Covering { name: Text, thickness: Int }

pub fn Covering.new(flight: Flight) -> Covering {
  job = flight.stair.job
  match flight.role().start {
    :floor => Covering { name: "flooring", thickness: job.lower_flooring }
    :landing => Covering {
      name: if job.turn?.flooring is none { "boarding" } else { "landing flooring" },
      thickness: job.landing_thickness(),
    }
  }
}

// The edge that a stringer's top meets. `height` is from the lower subfloor to its top. How far it
// reaches down is known only for an upper floor that has a ceiling.
pub data Edge { height: Int, depth: Int? }

pub fn Edge.new(flight: Flight) -> Edge {
  job = flight.stair.job
  match flight.role().arrival {
    :upper_floor => Edge {
      height: job.floor_height(),
      depth: job.ceiling.map(ceiling => Int(ceiling.thickness)),
    }
    :landing => Edge { height: flight.stair.deck_height(), depth: none }
  }
}

// What lies along a flight, each measured from where its space begins.
pub data Span {
  space: Space,
  stringer_top: Int,
  needed: Int,
  room: Int,
  opening: Int?,
  deck: DeckSpan?,

  // Where the line that's underfoot begins, so that it always reaches the tightest place. That's a
  // landing's far edge, or on the floor, the end of the opening.
  approach: Int,
}

// A deck's two ends, and how far the landing's flooring stands out past the far one.
pub data DeckSpan { near: Int, far: Int, overhang: Int }

pub fn Span.new(flight: Flight) -> Span {
  (stair, job) = (flight.stair, flight.stair.job)
  (needed, opening) = (stair.floor_needed(), job.ceiling.map(ceiling => Int(ceiling.opening)))
  straight = Span {
    space: :floor,
    stringer_top: 0,
    needed,
    room: job.room,
    opening,
    deck: none,
    approach: opening else 0,
  }

  turn = job.turn else return straight
  match flight.role().arrival {
    :upper_floor => Span {
      ..straight,
      deck: DeckSpan { near: needed - stair.deck_length(turn), far: needed, overhang: 0 },
      approach: needed,
    }
    :landing => {
      side_opening = job.ceiling.map(_ => Int(turn.side_opening))
      Span {
        space: :side,
        stringer_top: turn.width,
        needed: stair.side_needed(turn),
        room: turn.side_room,
        opening: side_opening,
        deck: DeckSpan { near: 0, far: turn.width, overhang: job.overhang() },
        approach: side_opening else 0,
      }
    }
  }
}

// Explains the headroom where the opening ends beyond a flight's line of nosings.
pub fn beyond_the_line(flight: Flight) -> Text {
  opening = Span(flight).space.opening
  match flight.role().start {
    :floor =>
      "The {opening} clears the whole line of the nosings, so the ceiling is only over the floor."
    :landing => "The {opening} ends short of the landing's far edge, so this is the ceiling, less the landing."
  }
}
