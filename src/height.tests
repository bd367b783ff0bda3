import ../test/heights

test "reads metric heights" {
  expect parse(each("180", "180cm", "180 CM", "1.8m"))
    == Height { nanometers: 1_800_000_000, unit: :centimeters, millimeters: 1800, whole_units: 180 }
  expect parse("180.04")
    == Height { nanometers: 1_800_400_000, unit: :centimeters, millimeters: 1800, whole_units: 180 }
}

test "reads feet and inches" {
  expect parse(each("71in", "71\"", "5ft11", "5ft 11in", "5'11", "5'11\""))
    == Height { nanometers: 1_803_400_000, unit: :inches, millimeters: 1803, whole_units: 71 }
  expect parse("6ft")
    == Height { nanometers: 1_828_800_000, unit: :inches, millimeters: 1829, whole_units: 72 }
}

test "a length on half a millimeter goes the way that it was measured" {
  (typed, millimeters) = each(("50.05", 501), ("50.0499999999", 500), ("0.5005m", 500))
  expect parse(typed)?.millimeters == millimeters and parse(typed)?.nanometers == 500_500_000
}

test "refuses what isn't a person's height" {
  expect parse(
    each("", "tall", "1.8", "29.9", "300.1", "-180", "1e2", "nan", "5ft12", "ft11", "1800mm")
  ) is none
}

test "feet are whole, though the inches after them needn't be" {
  expect parse(each("5.11ft", "5.5ft6", "6.0ft", "5.5'")) is none
  expect parse("3ft5.5") == parse("41.5in")
}

test "feet and inches with only a space between aren't read as one number" {
  expect parse(each("3 5\"", "3 5", "4 2in")) is none
}

test "a space is fine at either end and beside a unit, but never inside a number" {
  typed = each("180", "104.5cm", "1.85m", "41.5in", "41\"", "5ft11", "3ft10.5in", "5'11\"", "6ft")
  at = each(0..=typed.size)
  (before, after) = (typed[..at], typed[at..])
  spaced = parse("{before} {after}")
  sides = [before.bytes.last(), after.bytes.first()]
  if sides.all(side => side is some('0'..='9' | '.')) {
    expect spaced is none
  } else if not sides.all(side => side is some('a'..='z')) {
    expect spaced is not none and spaced == parse(typed)
  }
}

test "a blank is never half of a height" {
  blank = each("", " ", "\t", "\r\n", "\u{b}", "\u{c}", "\u{a0}")
  expect not is_in_halves("105", blank) and not is_in_halves(blank, "105")
}

test "a height reads back as it's described" {
  typed = each("30 cm", "104 cm", "300 cm", "1 ft 0 in", "3 ft 5 in", "5 ft 11 in")
  expect parse(typed)?.describe() == typed
}

test "any text is read or refused" (text: Text) { _ = parse(text) }

expect Unit.inches.describe(250.0) == "10 in"

fn growth(before: Str, after: Str) -> Text? {
  heights.typed(after).describe_growth(heights.typed(before))
}

test "growth is rounded once, in the later height's units" {
  (before, after, grown) = each(
    ("98", "105", "7 cm"),
    ("98.4", "104.6", "6 cm"),
    ("104.5", "105", "1 cm"),
    ("3ft", "105", "14 cm"),
    ("98", "3ft5", "2 in"),
    ("50", "3ft5", "1 ft 9 in"),
  )
  expect growth(before, after) == grown
}

test "growth that rounds to zero is none, even if whole millimeters would round up" {
  (before, after) =
    each(("105", "105"), ("162.56", "5ft4"), ("104.4", "104.8"), ("104.64", "105.06"))
  expect growth(before, after) is none
}

test "half an inch rounds up, and a sixteenth less rounds down, at every height" {
  for sixteenths in 12 * 16..117 * 16 {
    [before, nearly, half] =
      [0, 7, 8].map(more => "{F64(sixteenths + more) / 16.0}in") else panic("three heights")
    expect growth(before, nearly) is none and growth(before, half) == "1 in"
  }
}

// The digits after a whole centimeter or inch, and whether they make a half or more.
fn each_fraction() -> (Text, Bool) {
  (tenths, more) = (each(0, 4, 5, 9), each("", "5", "9", "0".repeat(20) + "1", "9".repeat(20)))
  ("{tenths}{more}", tenths >= 5)
}

test "any metric height is described to the nearest centimeter, however many digits it has" {
  (fraction, goes_up) = each_fraction()
  for whole in 30..300 {
    nearest = if goes_up { whole + 1 } else { whole }
    meters = "{whole / 100}.{(whole % 100).zero_pad(2)}{fraction}m"
    for typed in ["{whole}.{fraction}", "{whole}.{fraction} cm", meters] {
      expect parse(typed)?.describe() == "{nearest} cm"
    }
  }
}

test "any other height is described to the nearest inch" {
  (fraction, goes_up) = each_fraction()
  for whole in 12..118 {
    nearest = if goes_up { whole + 1 } else { whole }
    expect parse("{whole}.{fraction}in")?.describe() == "{nearest / 12} ft {nearest % 12} in"

    // So many nines after 11 inches are read as 12, which is refused.
    if whole % 12 == 11 and fraction == "9".repeat(21) { continue }
    expect parse("{whole / 12}ft{whole % 12}.{fraction}")?.describe()
      == "{nearest / 12} ft {nearest % 12} in"
  }
}
