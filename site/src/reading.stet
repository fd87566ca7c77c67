// Reads a length as a carpenter would write it. Nothing is rounded: text that doesn't name an exact
// number of ticks is refused.
import unicode
import ./tape { Length, Unit, inch, mm }

// Phones turn quotes into curly ones, and pasted text may have primes or fraction characters.
const respellings: [(Str, Str)] = [
  ("\u{2018}", "'"), ("\u{2019}", "'"), ("\u{2032}", "'"),
  ("\u{201C}", "in"), ("\u{201D}", "in"), ("\u{2033}", "in"),
  ("''", "in"), (`"`, "in"), ("inches", "in"), ("inch", "in"),
  ("feet", "'"), ("foot", "'"), ("ft", "'"),
  ("¼", " 1/4"), ("½", " 1/2"), ("¾", " 3/4"),
  ("⅛", " 1/8"), ("⅜", " 3/8"), ("⅝", " 5/8"), ("⅞", " 7/8"),
]

const suffixes: [(Str, Int)] = [("in", inch), ("mm", mm), ("cm", 10 * mm), ("m", 1000 * mm)]

// This many digits can be multiplied by any unit without overflowing.
const most_digits = 9

// Reads text such as 2650, 2.65 m, 105 1/2 or 8' 9-1/2". A bare number is in `unit`.
pub fn read_length(typed: Str, unit: Unit) -> Length? {
  var text: Text = unicode.trim(typed).lower_ascii()
  for (from, to) in respellings { text = text.replace(from, to) }
  Length.of(try read_ticks(text.trim(), unit))
}

fn read_ticks(text: Str, unit: Unit) -> Int? {
  if text.cut('\'') is (feet, some(rest)) { return read_feet_and_inches(feet, rest.trim()) }
  for (suffix, ticks) in suffixes {
    if text.strip_suffix(suffix) is some(number) { return read_number(number, ticks) }
  }

  read_number(text, unit.ticks)
}

fn read_feet_and_inches(feet: Str, rest: Str) -> Int? {
  whole = try read_number(feet, 12 * inch)
  if rest.is_empty() { return whole }
  inches = rest.strip_prefix("-") else rest
  whole + try read_number(inches.strip_suffix("in") else inches, inch)
}

// Reads 7, 7.5, 1/2, 7 1/2 or 7-1/2, and multiplies it by `unit`.
fn read_number(text: Str, unit: Int) -> Int? {
  (before, some(under)) = text.trim().cut('/') else return read_decimal(text.trim(), unit)
  top = before.trim()
  (whole, some(over)) =
    top.cut(if top.has('-') { '-' } else { ' ' }) else return read_fraction(top, under, unit)

  (try read_digits(whole.trim())) * unit + try read_fraction(over, under, unit)
}

// A fraction has to be less than one, since 71/2 is far likelier to be a slip for 7 1/2 than 35.5.
fn read_fraction(over: Str, under: Str, unit: Int) -> Int? {
  (numerator, denominator) = (try read_digits(over.trim()), try read_digits(under.trim()))
  if numerator >= denominator { return none }
  divide_exactly(numerator * unit, denominator)
}

fn read_decimal(text: Str, unit: Int) -> Int? {
  (whole, after_point) = text.cut('.')
  places = after_point else ""
  digits = try read_digits("{whole}{places}")
  divide_exactly(digits * unit, Int(10).pow(places.size))
}

fn read_digits(text: Str) -> Int? {
  if text.size > most_digits { none } else { text.parse_digits(10) }
}

fn divide_exactly(ticks: Int, divisor: Int) -> Int? {
  if ticks % divisor == 0 { ticks / divisor } else { none }
}
