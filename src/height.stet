// A person's height, as typed on the command line.

// Nobody has been outside 30 cm to 3 m, so a number that is has the wrong unit.
pub type Millimeters = Int where 300 <= it <= 3000

const nanometers_per_mm = 1_000_000

// What a length is printed in. Inches are written as feet and inches.
pub table Unit | nanometers: Int {
  centimeters  | 10_000_000
  inches       | 25_400_000
}

fn Unit.millimeters(self) -> F64 { F64(@nanometers) / F64(nanometers_per_mm) }

// A height is one length, and only `parse` makes one. Its two roundings are kept because a length
// that comes out on a half may have been typed as a hair under it, and then they go down.
pub type Height {
  // A whole number lets 5ft4 equal 162.56 cm, and half an inch be exactly half.
  pub readonly nanometers: Int,
  pub readonly unit: Unit,                // The cards answer in the one that was typed.
  pub readonly millimeters: Millimeters,  // As it's drawn.
  whole_units: Int,                       // As it's printed.
}
  where is_nearest(millimeters, nanometers_per_mm, nanometers),
    is_nearest(whole_units, unit.nanometers, nanometers)

// Whether no other count of steps is nearer to the length.
fn is_nearest(count: Int, step: Int, length: Int) -> Bool {
  2 * (count * step - length).abs() <= step
}

pub data Couple { parent: Height, child: Height }

// What can come after a height's last number. Moving that number's point `shift` places to the
// right puts it in the unit.
table Suffix  | text: Str | unit: Unit   | shift: Size {
  inches      | "in"      | :inches      | 0
  centimeters | "cm"      | :centimeters | 0
  meters      | "m"       | :centimeters | 2
  bare        | ""        | :centimeters | 0
}

// The parts of a height, which may not be numbers. 5ft11 has 5 feet, and then 11 inches.
data Spelling { feet: Text? = none, number: Text, suffix: Suffix }

fn spell_out(text: Str) -> Spelling {
  spelled = text.trim().lower_ascii().replace("'", "ft").replace("\"", "in")
  if spelled.cut_text("ft") is (feet, some(rest)) {
    number = if rest.is_empty() { "0" } else { rest.trim_suffix("in").trim() }
    return Spelling { feet: feet.trim(), number, suffix: :inches }
  }

  suffix =
    Suffix.all.first_where(one => spelled.ends_with(one.text)) else panic("bare fits anything")
  Spelling { number: spelled.trim_suffix(suffix.text).trim(), suffix }
}

// The length to the nearest millimeter, and in nanometers. This is none unless the parts are
// numbers that add up to a person's height.
fn Spelling.measure(self) -> (Millimeters, Int)? {
  number = try read_number(@number)
  if @feet is not none and number >= 12.0 { return none }
  step = @suffix.unit.millimeters() * F64(Int(10).pow(@suffix.shift))
  length = (try read_number(@feet else "0") * 12.0 + number) * step
  millimeters = try Millimeters.of(try length.round().to_int())
  lost = ((length - F64(millimeters)) * F64(nanometers_per_mm)).round().to_int()
    else panic("a height is finite")
  (millimeters, millimeters * nanometers_per_mm + lost)
}

// The nearest centimeter or inch, with a half going up. This goes by the digits, since any length
// that's measured from them has been rounded already.
fn Spelling.round(self) -> Int? {
  (whole, fraction) = @number.cut('.')

  // Only the tenths of the unit say whether there's a half, and they're one place past its point.
  places = @suffix.shift + 1
  tenths = try "{whole}{(fraction else "").pad_end(places, '0')[..places]}".parse_digits(10)
  12 * try (@feet else "0").parse_digits(10) + (tenths + 5) / 10
}

// Reads a height such as 180, 180cm, 1.8m, 71in, 5ft11 or 5'11".
pub fn parse(text: Str) -> Height? {
  if has_decimal_feet(text) { return none }
  spelling = spell_out(text)
  (millimeters, nanometers) = try spelling.measure()
  Height { nanometers, unit: spelling.suffix.unit, millimeters, whole_units: try spelling.round() }
}

// Such feet aren't read, since 5.11ft is as likely to mean 5 ft 11 in.
pub fn has_decimal_feet(text: Str) -> Bool { spell_out(text).feet?.has('.') else false }

// Whether this is a bare number that could be in inches, for someone who's no taller than `beside`.
pub fn could_be_inches(text: Str, beside: Height) -> Bool {
  spelling = spell_out(text)
  inches = read_number(spelling.number) else return false
  millimeters = inches * Unit.inches.millimeters()
  spelling.suffix == :bare
    and beside.unit == :inches
    and (millimeters * F64(nanometers_per_mm)).round() <= F64(beside.nanometers)
}

// Whether two arguments could be one height that was typed without quotes.
pub fn is_in_halves(first: Str, second: Str) -> Bool {
  not first.is_blank()
    and not second.is_blank()
    and spell_out("{first} {second}").measure() is not none
}

// Whether two arguments could be a meter and the centimeters that go with it, as in 1m 20.
pub fn is_meter_and_rest(first: Str, second: Str) -> Bool {
  rest = spell_out(second)
  spell_out(first) == Spelling { number: "1", suffix: :meters }
    and rest.suffix is :centimeters | :bare
    and rest.number.parse_digits(10) is some(1..=99)
}

// Unlike `to_float`, this takes no sign or exponent.
fn read_number(text: Str) -> F64? {
  if text.bytes.all(byte => byte.is_digit() or byte == '.') { text.to_float() } else { none }
}

// Writes a whole number of centimeters or inches.
fn Unit.write(self, count: Int) -> Text {
  match self {
    :centimeters => "{count} cm"
    :inches => if count < 12 { "{count} in" } else { "{count / 12} ft {count % 12} in" }
  }
}

// Writes a distance to the nearest centimeter or inch.
pub fn Unit.describe(self, millimeters: F64) -> Text {
  @write((millimeters / @millimeters()).round().to_int() else panic("a distance is finite"))
}

pub fn Height.describe(self) -> Text { @unit.write(@whole_units) }

// How much taller this is, in whole centimeters or inches of its own, or none if that's zero.
pub fn Height.describe_growth(self, since: Height) -> Text? {
  require since.nanometers <= @nanometers

  count = (@nanometers - since.nanometers + @unit.nanometers / 2) / @unit.nanometers
  if count == 0 { none } else { @unit.write(count) }
}
