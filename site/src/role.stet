// What sets the three kinds of flight apart: a straight stair's only one, and a turn's lower and
// upper ones. The views ask here, and don't tell them apart for themselves.
import ./flight { Flight }

pub table Role | start: Start | arrival: Arrival | stringer: Str    | subject: Str {
  only         | :floor       | :upper_floor     | "stringer"       | "stair"
  lower        | :floor       | :landing         | "lower stringer" | "landing and lower flight"
  upper        | :landing     | :upper_floor     | "upper stringer" | "landing and upper flight"
}

// Where a flight starts. `surface` is walked on, and the stringer stands on `base`.
pub table Start | surface: Str | base: Str  | levels_note: Str? {
  floor         | "floor"      | "subfloor" | none
  landing       | "landing"    | "deck"     | "Levels are from the lower floor."
}

// Where it arrives. The stringer meets the edge of `structure`, whose top is `base`.
pub table Arrival | surface: Str  | base: Str        | structure: Str {
  upper_floor     | "upper floor" | "upper subfloor" | "upper floor"
  landing         | "landing"     | "deck"           | "deck"
}

// Tells a turn's two flights apart.
pub fn Role.titled(self, title: Str) -> Text {
  if self == :only { title } else { "{title}, {@name} flight" }
}

// What's laid round a flight's stringer.
pub data Covering { name: Text, thickness: Int }

pub fn Covering.new(flight: Flight) -> Covering {
  job = flight.stair.job
  match flight.role().start {
    :floor => Covering { name: "flooring", thickness: job.lower_flooring }
    :landing => Covering {
      name: if job.turn?.flooring is none { "boarding" } else { "landing flooring" },
      thickness: job.landing_thickness(),
    }
  }
}

// The edge that a stringer's top meets. `height` is from the lower subfloor to its top. How far it
// reaches down is known only for an upper floor that has a ceiling.
pub data Edge { height: Int, depth: Int? }

pub fn Edge.new(flight: Flight) -> Edge {
  job = flight.stair.job
  match flight.role().arrival {
    :upper_floor => Edge {
      height: job.floor_height(),
      depth: job.ceiling.map(ceiling => Int(ceiling.thickness)),
    }
    :landing => Edge { height: flight.stair.deck_height(), depth: none }
  }
}
