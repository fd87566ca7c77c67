// Lengths, and the tapes that measure them.
//
// A length is a whole number of ticks. A tick is 25 nanometers, which divides a thousandth of a
// millimeter, a thousandth of an inch and a 64th of an inch, so sums are exact in both systems.

pub const mm = 40_000
pub const inch = 1_016_000

// No measurement is over 30 m, which keeps the product of two lengths within an Int.
pub const longest = 30_000 * mm

pub type Length = Int where 0 <= it <= longest

// The distance from one mark on a tape to the next.
pub type Mark = Int where inch / 32 <= it <= inch / 8

pub table Unit | ticks: Int | symbol: Str | suffix: Str | places: Int {
  millimeters  | mm         | "mm"        | " mm"       | 2
  inches       | inch       | "in"        | `"`         | 3
}

pub table Tape  | mark: Mark | unit: Unit {
  eighth        | inch / 8   | :inches
  sixteenth     | inch / 16  | :inches
  thirty_second | inch / 32  | :inches
  millimeter    | mm         | :millimeters
}

pub spec fn Tape.has_mark_at(self, length: Int) -> Bool { length.floor_mod(@mark) == 0 }

pub fn Tape.round_down(self, length: Int) -> Int {
  claim @has_mark_at(result) and length - @mark < result <= length

  length.floor_div(@mark) * @mark
}

pub fn Tape.round_up(self, length: Int) -> Int {
  claim @has_mark_at(result) and length <= result < length + @mark

  @round_down(length + @mark - 1)
}

pub fn Tape.round(self, length: Int) -> Int {
  claim @has_mark_at(result) and -@mark <= 2 * (result - length) <= @mark

  @round_down(length + @mark / 2)
}

// A length as it's written, without its unit.
pub data Figure { number: Text, is_exact: Bool }

pub fn Figure.text(self) -> Text {
  if @is_exact { @number } else { "≈{@number}" }
}

// Inches are written as fractions, down to 64ths.
fn Tape.needs_decimal_inches(self, length: Int) -> Bool {
  @unit == :inches and length % (inch / 64) != 0
}

pub fn Tape.figure(self, length: Int) -> Figure {
  sign = if length < 0 { "−" } else { "" }
  if @unit == :inches and not @needs_decimal_inches(length) {
    return Figure { number: "{sign}{mixed_fraction(length.abs() / (inch / 64))}", is_exact: true }
  }

  scaled = length.abs() * Int(10).pow(@unit.places)
  digits = (scaled + @unit.ticks / 2) / @unit.ticks
  Figure { number: "{sign}{decimal(digits, @unit.places)}", is_exact: scaled % @unit.ticks == 0 }
}

// The figure for a length that's been rounded, which is exact only if that didn't move it.
pub fn Tape.rounded_figure(self, length: Int, rounded: Int) -> Figure {
  var figure = @figure(rounded)
  if rounded != length { figure.is_exact = false }
  figure
}

pub fn Tape.write(self, figure: Figure) -> Text { "{figure.text()}{@unit.suffix}" }

// Writes a length in the tape's unit. One that can't be written exactly begins with "≈".
pub fn Tape.show(self, length: Int) -> Text { @write(@figure(length)) }

// No tape has decimal inches, so a length that needs them goes to the nearest mark.
pub fn Tape.readable(self, length: Int) -> Int {
  if @needs_decimal_inches(length) { @round(length) } else { length }
}

pub fn Tape.show_readable(self, length: Int) -> Text {
  @write(@rounded_figure(length, @readable(length)))
}

fn mixed_fraction(sixty_fourths: Int) -> Text {
  whole = sixty_fourths / 64
  var numerator = sixty_fourths % 64, denominator = 64
  if numerator == 0 { return "{whole}" }
  while numerator % 2 == 0 {
    numerator /= 2
    denominator /= 2
  }

  if whole == 0 { "{numerator}/{denominator}" } else { "{whole} {numerator}/{denominator}" }
}

// Puts a point before the last `places` digits, and leaves out any zeros at the end.
fn decimal(digits: Int, places: Int) -> Text {
  if places == 0 { return "{digits}" }
  if digits % 10 == 0 { return decimal(digits / 10, places - 1) }
  scale = Int(10).pow(places)
  "{digits / scale}.{(digits % scale).zero_pad(places)}"
}
