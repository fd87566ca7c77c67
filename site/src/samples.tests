// Jobs for the other tests to share.
import ./entries { Entries }
import ./field { Field }
import ./job { Ceiling, Job, LandingFlooring, Turn }
import ./tape { mm }

pub const ceiling = Ceiling { opening: 3000 * mm, thickness: 250 * mm, min_headroom: 2000 * mm }

// With 15 steps that are 240 deep, each is 180 high and 300 along the board, which is easy to check
// by hand. No two thicknesses are alike, so that mixing them up changes an answer.
pub const house = Job {
  tape: :millimeter,
  total_rise: 2700 * mm,
  lower_flooring: 10 * mm,
  upper_flooring: 20 * mm,
  room: 4000 * mm,
  ceiling,
  tread_thickness: 40 * mm,
  riser_thickness: 15 * mm,
  nosing: 25 * mm,
  board_width: 280 * mm,
  min_height: 160 * mm,
  max_height: 200 * mm,
  min_depth: 220 * mm,
  max_depth: 300 * mm,
  min_throat: 120 * mm,
  min_foot_length: 100 * mm,
}

pub const left_turn = Turn {
  goes_left: true,
  width: 900 * mm,
  side_room: 2600 * mm,
  side_opening: 2200 * mm,
}

pub const turned_house = Job { ..house, turn: left_turn }

// The turned house, with this much flooring on its landing.
pub fn floored_house(flooring: LandingFlooring) -> Job {
  Job { ..house, turn: Turn { ..left_turn, flooring } }
}

pub fn house_entries() -> Entries {
  lengths: [(Field, Int)] = [
    (:floor_height, 2690), (:lower_flooring, 10), (:upper_flooring, 20), (:room, 4000),
    (:opening, 3000), (:floor_thickness, 250), (:tread_thickness, 40), (:riser_thickness, 15),
    (:nosing, 25), (:board_width, 280), (:min_height, 160), (:max_height, 200), (:min_depth, 220),
    (:max_depth, 300), (:min_headroom, 2000), (:min_throat, 120), (:min_foot_length, 100),
  ]
  Entries { tape: :millimeter, typed: Map.of(lengths, ((field, length)) => (field, "{length}")) }
}

pub fn turned_house_entries() -> Entries {
  var entries = Entries { ..house_entries(), shape: :turn_left }
  entries.typed[:landing_flooring] = ""
  entries.typed[:width] = "900"
  entries.typed[:side_room] = "2600"
  entries.typed[:side_opening] = "2200"
  entries
}

// These changes leave the example with a first notch that's only 1 9/16" high.
pub const thick_treads: [(Str, Str)] = [
  ("Tread thickness", "6"), ("Flooring below", "0"), ("Upper floor depth", "14"),
]

// The table of marks for the example that the page opens on.
pub const example_marks: List<Text> = [
  `1 | 4 1/4" | 7" | 0" | 7 1/2" | 7 1/2"`,
  `2 | 16 3/4" | 14 9/16" | 10" | 7 9/16" | 15 1/16"`,
  `3 | 29 5/16" | 22 1/8" | 20" | 7 9/16" | 22 5/8"`,
  `4 | 41 13/16" | 29 11/16" | 30" | 7 9/16" | 30 3/16"`,
  `5 | 54 3/8" | 37 1/4" | 40" | 7 9/16" | 37 3/4"`,
  `6 | 66 15/16" | 44 13/16" | 50" | 7 9/16" | 45 5/16"`,
  `7 | 79 7/16" | 52 3/8" | 60" | 7 9/16" | 52 7/8"`,
  `8 | 92" | 59 15/16" | 70" | 7 9/16" | 60 7/16"`,
  `9 | 104 1/2" | 67 1/2" | 80" | 7 9/16" | 68"`,
  `10 | 117 1/16" | 75 1/16" | 90" | 7 9/16" | 75 9/16"`,
  `11 | 129 5/8" | 82 5/8" | 100" | 7 9/16" | 83 1/8"`,
  `12 | 142 1/8" | 90 3/16" | 110" | 7 9/16" | 90 11/16"`,
  `13 | 154 11/16" | 97 3/4" | 120" | 7 9/16" | 98 1/4"`,
  `14 | 167 3/16" | upper floor | 130" | 7 1/2" | 105 3/4"`,
]
