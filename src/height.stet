// A person's height, as typed on the command line.

// Nobody has been outside 30 cm to 3 m, so a number that is has the wrong unit.
pub type Millimeters = Int where 300 <= it <= 3000

// A height remembers its units, so that the cards can answer in the same ones.
pub type Units = metric | imperial
pub data Height { millimeters: Millimeters, units: Units, remainder: Remainder = 0 }

// What was lost in rounding to millimeters, in nanometers. Comparing two heights needs it.
pub type Remainder = Int where -500_000 <= it <= 500_000
const nanometers_per_mm = 1_000_000

pub data Couple { parent: Height, child: Height }

const inch = 25.4

// Reads a height such as 180, 180cm, 1.8m, 71in, 5ft11 or 5'11". A bare number is in centimeters.
pub fn parse(text: Str) -> Height? {
  (length, units) = try read_length(text.trim().lower_ascii())
  millimeters = try Millimeters.of(try length.round().to_int())
  lost = (length - F64(millimeters)) * F64(nanometers_per_mm)
  Height { millimeters, units, remainder: lost.round().to_int() else panic("a height is finite") }
}

// The true height. A whole number lets 5ft4 equal 162.56 cm, and half an inch be exactly half.
pub fn Height.nanometers(self) -> Int { @millimeters * nanometers_per_mm + @remainder }

// Whether two arguments could be one height that was typed without quotes.
pub fn is_in_halves(first: Str, second: Str) -> Bool {
  not first.is_blank() and not second.is_blank() and parse("{first} {second}") is not none
}

fn read_length(text: Str) -> (F64, Units)? {
  spelled = text.replace("'", "ft").replace("\"", "in")
  if spelled.cut_text("ft") is (feet, some(rest)) {
    inches = if rest.is_empty() { 0.0 } else { try read_number(rest.trim_suffix("in")) }
    if inches >= 12.0 { return none }
    return ((try read_number(feet) * 12.0 + inches) * inch, :imperial)
  }

  if spelled.strip_suffix("in") is some(inches) {
    return (try read_number(inches) * inch, :imperial)
  }

  if spelled.strip_suffix("cm") is some(number) { return (try read_number(number) * 10.0, :metric) }
  if spelled.strip_suffix("m") is some(meters) {
    return (try read_number(meters) * 1000.0, :metric)
  }

  (try read_number(spelled) * 10.0, :metric)
}

// Unlike `to_float`, this takes spaces around the number, and no sign or exponent.
fn read_number(text: Str) -> F64? {
  number = text.trim()
  if number.bytes.all(byte => byte.is_digit() or byte == '.') { number.to_float() } else { none }
}

// Writes a length to the nearest centimeter or inch.
pub fn Units.describe(self, millimeters: F64) -> Text {
  match self {
    :metric => "{(millimeters / 10.0).round()} cm"
    :imperial => {
      inches = (millimeters / inch).round()
      feet = (inches / 12.0).floor()
      if feet == 0.0 { "{inches} in" } else { "{feet} ft {inches - feet * 12.0} in" }
    }
  }
}

pub fn Height.describe(self) -> Text { @units.describe(F64(@millimeters)) }

// How much taller this is, in whole centimeters or inches of its own, or none if that's zero.
pub fn Height.describe_growth(self, since: Height) -> Text? {
  require since.nanometers() <= @nanometers()

  unit = if @units == :metric { 10_000_000 } else { 25_400_000 }
  count = (@nanometers() - since.nanometers() + unit / 2) / unit
  if count == 0 { none } else { @units.describe(F64(count * unit) / F64(nanometers_per_mm)) }
}
