// The measurements that the page asks for.
import json { Json }
import ./tape { Unit }

// A turn goes left or right as one climbs.
pub table Shape | label: Str {
  straight      | "Straight"
  turn_left     | "Turn left"
  turn_right    | "Turn right"
}

pub Shape is Json

pub table Group | title: Str {
  floors        | "Floors"
  space         | "Space"
  materials     | "Materials"
  limits        | "Your limits"
}

pub table Field    | group: Group | label: Str              | in_inches: Str | in_millimeters: Str {
  floor_height     | :floors      | "Height between floors" | `8' 9 1/2"`    | "2650"
  lower_flooring   | :floors      | "Flooring below"        | "1/2"          | "10"
  upper_flooring   | :floors      | "Flooring above"        | "3/4"          | "18"
  landing_flooring | :floors      | "Landing flooring"      | ""             | ""
  room             | :space       | "Floor space"           | "13'"          | "4000"
  side_room        | :space       | "Side space"            | "9'"           | "2700"
  opening          | :space       | "Ceiling opening"       | `10' 11"`      | "3300"
  side_opening     | :space       | "Side opening"          | "8'"           | "2400"
  floor_thickness  | :space       | "Upper floor depth"     | "10"           | "250"
  width            | :space       | "Stair width"           | "36"           | "900"
  tread_thickness  | :materials   | "Tread thickness"       | "1"            | "32"
  riser_thickness  | :materials   | "Riser thickness"       | "3/4"          | "12"
  nosing           | :materials   | "Nosing"                | "1"            | "20"
  board_width      | :materials   | "Stringer width"        | "11 1/4"       | "295"
  min_height       | :limits      | "Min step height"       | "6 1/2"        | "160"
  max_height       | :limits      | "Max step height"       | "7 3/4"        | "200"
  min_depth        | :limits      | "Min step depth"        | "10"           | "240"
  max_depth        | :limits      | "Max step depth"        | "12"           | "300"
  min_headroom     | :limits      | "Min headroom"          | `6' 8"`        | "2000"
  min_throat       | :limits      | "Min throat"            | "5"            | "125"
  min_foot_length  | :limits      | "Min foot length"       | "3 1/2"        | "90"
}

pub Field is Json

pub fn Field.example(self, unit: Unit) -> Str {
  match unit {
    :inches => @in_inches
    :millimeters => @in_millimeters
  }
}

pub table hint(field: Field) -> Str? {
  :floor_height                      => "Subfloor to subfloor"
  :lower_flooring or :upper_flooring => "0 if there's none to lay"
  :landing_flooring                  => "All that's laid on the deck. Blank means tread stock"
  :room                              => "Out from the edge of the upper floor"
  :side_room                         => "Along the lower flight, from the upper flight's outer wall"
  :side_opening                      => "From that same wall"
  :width                             => "The landing is this square"
  :opening                           => "Blank if there's no ceiling"
  :floor_thickness                   => "Ceiling to top of subfloor"
  :riser_thickness                   => "0 for open risers"
  :nosing                            => "Overhang of each tread"
  :board_width                       => "The board's actual size"
  :min_depth                         => "Nosing to nosing"
  :min_throat                        => "Wood behind a notch"
  :min_foot_length                   => "Level cut on the subfloor"
  else                               => none
}
