import random
import ./film
import ../test/printer

fn cards(text: Str) -> List<Text> { compose(text).map(title => title.lines.join("|")) }

test "words are shared evenly, in order" {
  expect cards("Hold on  tight,\nI have got you now")
    == ["Hold", "on", "tight, I", "have", "got", "you now"]
}

test "a few words are counted in" {
  expect cards("Happy birthday, Ada") == ["one…", "two…", "three…", "Happy", "birthday,", "Ada"]
  expect cards(" ") == ["one…", "two…", "three…", "four…", "five…", "six…"]
}

test "a slash by itself starts a new card" {
  expect cards("May I? / / Yes and/or yes / b / c / d")
    == ["May I?", "two…", "Yes and/or yes", "b", "c", "d"]
  expect cards("a b / c") == ["one…", "two…", "three…", "four…", "a b", "c"]
  expect compose("a / b / c / d / e / f / g") fails Problem.too_many_cards
}

const no_break_spaces = ["\u{a0}", "\u{202f}"]
const other_spaces = [" ", "\t", "\n", "\u{85}", "\u{2007}", "\u{2009}", "\u{3000}"]

test "a run of spaces parts two words unless it's all no-break, and is dropped at either end" {
  spaces = List.filled_by(each(1..=3), _ => each(no_break_spaces[..] + other_spaces[..]))
  gap = spaces.join("")
  ending = cards("{gap}Tu{gap}danses{gap}")[3..]
  if spaces.all(space => no_break_spaces.has(space)) {
    expect ending == ["four…", "five…", "Tu{gap}danses"]
  } else {
    expect ending == ["four…", "Tu", "danses"]
  }

  expect cards(gap) == cards("")
}

test "a slash that's tied to a word doesn't start a card" {
  tie = each(no_break_spaces)
  expect cards("oui{tie}/ non")[3..] == ["four…", "oui{tie}/", "non"]
  expect cards("oui {tie}/{tie} non merci")[3..] == ["four…", "oui", "non merci"]
}

test "wherever it falls on a line, a no-break space is printed and isn't broken at" {
  word = "danses{each(no_break_spaces)}?"
  text = "{"tu ".repeat(each(0..30))}{word} Oui"
  expect compose("/ {text}")[5].lines.join(" ") == text
}

test "a no-break space takes no more room than a plain one" {
  expect compose("/ Tu danses{each(no_break_spaces)}? Oui")[5].size
    == compose("/ Tu danses ? Oui")[5].size
  expect width(each(no_break_spaces)) == width(" ")
}

test "a long title wraps, and a very long word is broken" {
  expect cards("/ One evening, when the gramophone was wound")[5]
    == "One evening, when the|gramophone was wound"
  long = each("W".repeat(70), "舞".repeat(40), "e\u{301}".repeat(60))
  expect cards(long)[5].contains("|") and cards(long)[5].replace("|", "") == long
}

test "words that can't fit are refused, not dropped" {
  expect compose("waltz ".repeat(2000)) fails Problem.too_many_words
}

// Five of the longest fit on a card. Many more are refused, as the test above shows.
type Word = a | papa | long | wide

test "every letter is set, in order, and within the border" (picks: List<Word>) {
  text = picks.first_items(30)
    .map(pick => match pick {
      :a => "a"
      :papa => "Papa's"
      :long => "Donaudampfschifffahrtsgesellschaftskapitänswitwenrente"
      :wide => "舞踏会"
    })
    .join(" ")
  titles = compose(text)
  lines = titles.flat_map(title => copy title.lines).filter(line => not line.ends_with("…"))
  expect lines.join("").replace(" ", "") == text.replace(" ", "")
  for title in titles {
    expect title.lines.all(line => F64(width(line)) / 100.0 * title.size <= measure + 0.001)
  }
}

test "a word that ends exactly at the margin isn't broken" {
  expect cards("/ Will now darling Emma Will Hold my dance")[5]
    == "Will now darling Emma|Will Hold my dance"
}

test "however they fall on the line, short words stay whole" (seed: u64) {
  choices = "Emma Will little waltz with my Papa I it's tight, birthday, Zoë and".words().list()
  var rng = random.new(seed)
  for count in 1..=12 {
    words = List.filled_by(count, _ => copy (rng.choice(choices) else panic("there are some")))
    expect set(words).lines.join(" ") == words.join(" ")
  }
}

test "whatever the letters, breaking lines loses none and overruns no line" (text: Text, room: u8) {
  words = find_words(text)
  lines = wrap(words, 120 + Int(room))
  expect lines.join("").replace(" ", "") == words.join("")
  expect lines.all(line => width(line) <= 120 + Int(room))
}

test "no letter, digit or common mark is wider in Times Italic than is allowed for" {
  // In thousandths of an em, as a browser measures Liberation Serif Italic, which has Times's
  // widths.
  for (letters, real) in [
    (" ,.'", 250),
    ("fijlt", 278),
    ("I()-", 333),
    ("rsz\"", 420),
    ("cekvxyJ", 444),
    ("abdghnopquS0123456789?", 500),
    ("LTYZ", 556),
    ("ABEFPRVX", 611),
    ("wCKN", 667),
    ("mDGHOQU", 722),
    ("MW&%", 833),
    ("@", 920),
  ] {
    for letter in letters.chars { expect 10 * width("{letter}") >= real }
  }
}

// Which way each card's lines are printed.
fn directions(text: Str) -> List<Text> {
  compose(text).map(title => {
    body = Html.join([ink.draw([:wash(film.edge(), :slate)]), title.draw()])
    page = printer.print(ink.document("title", 150.0, 130.0, body))
    Set.of(page.labels.map(label => label.direction)).keys().join(" and ")
  })
}

test "a title reads the way its language does, wherever a foreign name or a number falls" {
  (word, name, direction) = each(
    ("שמח!", "Ada", "rtl"),
    ("«سعيد»", "Ada", "rtl"),
    ("مبارک،", "Маша", "rtl"),
    ("އުފާވެރި", "Ada", "rtl"),
    ("𞤀𞤣𞤤𞤢𞤥", "Ada", "rtl"),
    ("happy!", "שרה", "ltr"),
    ("«днём»", "ليلى", "ltr"),
    ("誕生日", "שרה", "ltr"),
  )
  count = each(12, 18, 30)
  var words = List.filled(count, copy word)
  words[each(0..count / 6)] = copy name
  words[count - 1] = "5"
  expect directions(words.join(" ")).all(found => found == direction)
}

test "each card can have its own language, and the count is always English" {
  expect directions("Happy birthday! / יום הולדת שמח! / / Again! / مرة أخرى!")
    == ["ltr", "ltr", "rtl", "ltr", "ltr", "rtl"]
}
