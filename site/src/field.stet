// The measurements that the page asks for, and all that the form knows about each.
import json { Json }
import ./job { greatest_step, least_step, narrowest, thickest_flooring, widest }
import ./tape { Unit }

// A turn goes left or right as one climbs.
pub table Shape | label: Str {
  straight      | "Straight"
  turn_left     | "Turn left"
  turn_right    | "Turn right"
}

pub Shape is Json

pub table Group | title: Str {
  floors        | "Floors"
  space         | "Space"
  materials     | "Materials"
  limits        | "Your limits"
}

pub table Field    | group: Group | label: Str              | in_inches: Str | in_millimeters: Str {
  floor_height     | :floors      | "Height between floors" | `8' 9 1/2"`    | "2650"
  lower_flooring   | :floors      | "Flooring below"        | "1/2"          | "10"
  upper_flooring   | :floors      | "Flooring above"        | "3/4"          | "18"
  landing_flooring | :floors      | "Landing flooring"      | ""             | ""
  room             | :space       | "Floor space"           | "13'"          | "4000"
  side_room        | :space       | "Side space"            | "9'"           | "2700"
  opening          | :space       | "Ceiling opening"       | `10' 11"`      | "3300"
  side_opening     | :space       | "Side opening"          | "8'"           | "2400"
  floor_thickness  | :space       | "Upper floor depth"     | "10"           | "250"
  width            | :space       | "Stair width"           | "36"           | "900"
  tread_thickness  | :materials   | "Tread thickness"       | "1"            | "32"
  riser_thickness  | :materials   | "Riser thickness"       | "3/4"          | "12"
  nosing           | :materials   | "Nosing"                | "1"            | "20"
  board_width      | :materials   | "Stringer width"        | "11 1/4"       | "295"
  min_height       | :limits      | "Min step height"       | "6 1/2"        | "160"
  max_height       | :limits      | "Max step height"       | "7 3/4"        | "200"
  min_depth        | :limits      | "Min step depth"        | "10"           | "240"
  max_depth        | :limits      | "Max step depth"        | "12"           | "300"
  min_headroom     | :limits      | "Min headroom"          | `6' 8"`        | "2000"
  min_throat       | :limits      | "Min throat"            | "5"            | "125"
  min_foot_length  | :limits      | "Min foot length"       | "3 1/2"        | "90"
}

pub Field is Json

pub fn Field.example(self, unit: Unit) -> Str {
  match unit {
    :inches => @in_inches
    :millimeters => @in_millimeters
  }
}

pub table hint(field: Field) -> Str? {
  :floor_height                      => "Subfloor to subfloor"
  :lower_flooring or :upper_flooring => "0 if there's none to lay"
  :landing_flooring                  => "All that's laid on the deck. Blank means tread stock"
  :room                              => "Out from the edge of the upper floor"
  :side_room                         => "Along the lower flight, from the upper flight's outer wall"
  :side_opening                      => "From that same wall"
  :width                             => "The landing is this square"
  :opening                           => "Blank if there's no ceiling"
  :floor_thickness                   => "Ceiling to top of subfloor"
  :riser_thickness                   => "0 for open risers"
  :nosing                            => "Overhang of each tread"
  :board_width                       => "The board's actual size"
  :min_depth                         => "Nosing to nosing"
  :min_throat                        => "Wood behind a notch"
  :min_foot_length                   => "Level cut on the subfloor"
  else                               => none
}

// How a field differs from a plain length that's always asked for.
pub data Traits {
  is_for_turn: Bool = false,
  needs_ceiling: Bool = false,
  may_be_blank: Bool = false,
  takes_whole_row: Bool = false,
  range: (Int, Int)? = none,
  at_least: LowerBound? = none,

  // A field whose own example is blank suggests this one's.
  written_like: Field? = none,
}

// Another field that this one can't be less than. If that one is out of its own range, it still
// counts only if `even_out_of_range`.
pub data LowerBound { field: Field, name: Text, even_out_of_range: Bool }

const step_range: (Int, Int) = (least_step, greatest_step)

fn maximum_over(minimum: Field) -> Traits {
  Traits {
    range: step_range,
    at_least: LowerBound { field: minimum, name: "your minimum", even_out_of_range: true },
  }
}

pub table traits(field: Field) -> Traits {
  :floor_height or :room            => Traits { takes_whole_row: true }
  :landing_flooring                 => Traits {
    is_for_turn: true,
    may_be_blank: true,
    takes_whole_row: true,
    range: (0, thickest_flooring),
    written_like: :upper_flooring,
  }
  :side_room                        => Traits { is_for_turn: true, takes_whole_row: true }
  :opening                          => Traits { may_be_blank: true }
  :side_opening                     => Traits {
    is_for_turn: true,
    needs_ceiling: true,
    at_least: LowerBound { field: :width, name: "the stair's width", even_out_of_range: false },
  }
  :floor_thickness or :min_headroom => Traits { needs_ceiling: true }
  :width                            => Traits { is_for_turn: true, range: (narrowest, widest) }
  :min_height or :min_depth         => Traits { range: step_range }
  :max_height                       => maximum_over(:min_height)
  :max_depth                        => maximum_over(:min_depth)
  else                              => Traits {}
}

pub fn Field.allows(self, length: Int) -> Bool {
  (low, high) = traits(self).range else return true
  low <= length <= high
}
