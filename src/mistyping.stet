// Guesses at arguments that could be read, but probably not as they were meant. Each guess only
// says what it has found, and `request.read` decides which is asked first.
import ./arguments
import ./birthdays
import ./envelope
import ./height { Height }

pub type Slip =
  | lost_dash
  | halves(first: Text, second: Text)
  | meter_and_rest(first: Text, second: Text)
  | stray_birthday(Text)
  | stray_unit(Text)
  | decimal_feet(Text)
  | could_be_inches(Text)

pub fn Slip.message(self) -> Text {
  match self {
    :lost_dash =>
      "a bare -- would end the options, and not be printed, so put quotes round all the words"
    :halves(first, second) => "\"{first}\" and \"{second}\" could be one height, so put quotes round the whole height or the whole title"
    :meter_and_rest(first, second) => "\"{first}\" and \"{second}\" could be one height, so give it in centimeters, as in 120 for 1 m 20"
    :stray_birthday(typed) =>
      "\"{typed}\" could be another birthday, and each one needs its own --earlier"
    :stray_unit(typed) =>
      "an envelope is always in millimeters, so leave out the \"{typed}\" after it"
    :decimal_feet(typed) => "\"{typed}\" has a decimal point in its feet, so give whole feet and inches, as in 5ft11 or 3ft5.5"
    :could_be_inches(typed) =>
      "\"{typed}\" could be in inches or centimeters, so give its unit, as in 38in or 98cm"
  }
}

// A bare -- among the words is more likely to be a dash than the end of the options.
pub fn find_lost_dash(words: [Text], typed: [Text]) -> Slip? {
  before = arguments.before_dashes(words, typed)
  if before.any(word => not word.is_blank()) { :lost_dash } else { none }
}

// The rest of a birthday's height, or another birthday, straight after an --earlier.
pub fn find_stray_after_birthday(given: [arguments.Use]) -> Slip? {
  for earlier in given {
    (some(parts), some(next)) = (birthdays.split(earlier.value), earlier.next) else continue
    if height.is_in_halves(parts.height, next) { return :halves(parts.height, next) }
    if height.is_meter_and_rest(parts.height, next) { return :meter_and_rest(parts.height, next) }
    if birthdays.parse(next) is not none { return :stray_birthday(next) }
  }

  none
}

// An mm straight after an envelope.
pub fn find_stray_after_envelope(sizes: [arguments.Use]) -> Slip? {
  for size in sizes {
    next = size.next else continue
    if envelope.parse(size.value) is not none and next.trim().equals_no_case_ascii("mm") {
      return :stray_unit(next)
    }
  }

  none
}

// The centimeters that go with a dancer's meter, as in 1m 20.
pub fn find_stray_after_meter(heights: [arguments.Use]) -> Slip? {
  for tall in heights {
    next = tall.next else continue
    if height.is_meter_and_rest(tall.value, next) { return :meter_and_rest(tall.value, next) }
  }

  none
}

// The rest of the child's height as the first of the words, as in 3ft 5in.
pub fn find_stray_in_words(child: Str, words: [Text]) -> Slip? {
  word = try words.first()
  if height.is_in_halves(child, word) { :halves(child, word) } else { none }
}

// `beside` is a height whose units this one may have been meant to share.
pub fn find_unclear_unit(typed: Str, beside: Height? = none) -> Slip? {
  if height.has_decimal_feet(typed) { return :decimal_feet(typed) }
  if height.could_be_inches(typed, try beside) { :could_be_inches(typed) } else { none }
}
