// A person's height, as typed on the command line.

// Nobody has been outside 30 cm to 3 m, so a number that is has the wrong unit.
pub type Millimeters = Int where 300 <= it <= 3000

// A height remembers its units, so that the cards can answer in the same ones.
pub type Units = metric | imperial

pub data Height {
  millimeters: Millimeters,
  units: Units,
  rounded: Int,  // To the nearest centimeter or inch, as it's printed.
  remainder: Remainder = 0,
}

// What was lost in rounding to millimeters, in nanometers. Comparing two heights needs it.
pub type Remainder = Int where -500_000 <= it <= 500_000
const nanometers_per_mm = 1_000_000

pub data Couple { parent: Height, child: Height }

const inch = 25.4

// What can come after a height's last number. A bare number is in centimeters.
table Unit    | suffix: Str | millimeters: F64 | units: Units {
  inches      | "in"        | inch             | :imperial
  centimeters | "cm"        | 10.0             | :metric
  meters      | "m"         | 1000.0           | :metric
  bare        | ""          | 10.0             | :metric
}

// The parts of a height, which may not be numbers. 5ft11 has 5 feet, and then 11 inches.
data Spelling { feet: Text? = none, number: Text, unit: Unit }

fn spell_out(text: Str) -> Spelling {
  spelled = text.trim().lower_ascii().replace("'", "ft").replace("\"", "in")
  if spelled.cut_text("ft") is (feet, some(rest)) {
    number = if rest.is_empty() { "0" } else { rest.trim_suffix("in").trim() }
    return Spelling { feet: feet.trim(), number, unit: :inches }
  }

  unit = Unit.all.first_where(one => spelled.ends_with(one.suffix)) else panic("bare fits anything")
  Spelling { number: spelled.trim_suffix(unit.suffix).trim(), unit }
}

// This is none unless the parts are numbers that add up to a person's height.
fn Spelling.measure(self) -> (Millimeters, Remainder)? {
  number = try read_number(@number)
  if @feet is not none and number >= 12.0 { return none }
  length = (try read_number(@feet else "0") * 12.0 + number) * @unit.millimeters
  millimeters = try Millimeters.of(try length.round().to_int())
  lost = (length - F64(millimeters)) * F64(nanometers_per_mm)
  (millimeters, lost.round().to_int() else panic("a height is finite"))
}

// The nearest centimeter or inch, with a half going up. This goes by the digits, since any length
// that's measured from them has been rounded already.
fn Spelling.round(self) -> Int? {
  (whole, fraction) = @number.cut('.')
  places = if @unit == :meters { 3 } else { 1 }
  tenths = try "{whole}{(fraction else "").pad_end(places, '0')[..places]}".parse_digits(10)
  12 * try (@feet else "0").parse_digits(10) + (tenths + 5) / 10
}

// Reads a height such as 180, 180cm, 1.8m, 71in, 5ft11 or 5'11".
pub fn parse(text: Str) -> Height? {
  if has_decimal_feet(text) { return none }
  spelling = spell_out(text)
  (millimeters, remainder) = try spelling.measure()
  Height { millimeters, units: spelling.unit.units, rounded: try spelling.round(), remainder }
}

// Such feet aren't read, since 5.11ft is as likely to mean 5 ft 11 in.
pub fn has_decimal_feet(text: Str) -> Bool { spell_out(text).feet?.has('.') else false }

// Whether this is a bare number that could be in inches, for someone who's no taller than `beside`.
pub fn could_be_inches(text: Str, beside: Height) -> Bool {
  spelling = spell_out(text)
  inches = read_number(spelling.number) else return false
  spelling.unit == :bare
    and beside.units == :imperial
    and (inches * inch * F64(nanometers_per_mm)).round() <= F64(beside.nanometers())
}

// The true height. A whole number lets 5ft4 equal 162.56 cm, and half an inch be exactly half.
pub fn Height.nanometers(self) -> Int { @millimeters * nanometers_per_mm + @remainder }

// Whether two arguments could be one height that was typed without quotes.
pub fn is_in_halves(first: Str, second: Str) -> Bool {
  not first.is_blank()
    and not second.is_blank()
    and spell_out("{first} {second}").measure() is not none
}

// Whether two arguments could be a meter and the centimeters that go with it, as in 1m 20.
pub fn is_meter_and_rest(first: Str, second: Str) -> Bool {
  rest = spell_out(second)
  spell_out(first) == Spelling { number: "1", unit: :meters }
    and rest.unit is :centimeters | :bare
    and rest.number.parse_digits(10) is some(1..=99)
}

// Unlike `to_float`, this takes no sign or exponent.
fn read_number(text: Str) -> F64? {
  if text.bytes.all(byte => byte.is_digit() or byte == '.') { text.to_float() } else { none }
}

// Writes a whole number of centimeters or inches.
fn Units.write(self, count: Int) -> Text {
  match self {
    :metric => "{count} cm"
    :imperial => if count < 12 { "{count} in" } else { "{count / 12} ft {count % 12} in" }
  }
}

// Writes a distance to the nearest centimeter or inch.
pub fn Units.describe(self, millimeters: F64) -> Text {
  unit = if self == :metric { 10.0 } else { inch }
  @write((millimeters / unit).round().to_int() else panic("a distance is finite"))
}

pub fn Height.describe(self) -> Text { @units.write(@rounded) }

// How much taller this is, in whole centimeters or inches of its own, or none if that's zero.
pub fn Height.describe_growth(self, since: Height) -> Text? {
  require since.nanometers() <= @nanometers()

  unit = if @units == :metric { 10_000_000 } else { 25_400_000 }
  count = (@nanometers() - since.nanometers() + unit / 2) / unit
  if count == 0 { none } else { @units.write(count) }
}
