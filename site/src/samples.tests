// Jobs for the other tests to share.
import ./entries { Entries }
import ./field { Field }
import ./job { Ceiling, Job }
import ./tape { mm }

pub const ceiling = Ceiling { opening: 3000 * mm, thickness: 250 * mm, min_headroom: 2000 * mm }

// With 15 steps that are 240 deep, each is 180 high and 300 along the board, which is easy to check
// by hand. No two thicknesses are alike, so that mixing them up changes an answer.
pub const house = Job {
  tape: :millimeter,
  rise: 2700 * mm,
  lower_flooring: 10 * mm,
  upper_flooring: 20 * mm,
  room: 4000 * mm,
  ceiling,
  tread_thickness: 40 * mm,
  riser_thickness: 15 * mm,
  nosing: 25 * mm,
  board_width: 280 * mm,
  min_height: 160 * mm,
  max_height: 200 * mm,
  min_depth: 220 * mm,
  max_depth: 300 * mm,
  min_throat: 120 * mm,
}

pub fn house_entries() -> Entries {
  lengths: [(Field, Int)] = [
    (:floor_height, 2690), (:lower_flooring, 10), (:upper_flooring, 20), (:room, 4000),
    (:opening, 3000), (:floor_thickness, 250), (:tread_thickness, 40), (:riser_thickness, 15),
    (:nosing, 25), (:board_width, 280), (:min_height, 160), (:max_height, 200), (:min_depth, 220),
    (:max_depth, 300), (:min_headroom, 2000), (:min_throat, 120),
  ]
  Entries { tape: :millimeter, typed: Map.of(lengths, ((field, length)) => (field, "{length}")) }
}
