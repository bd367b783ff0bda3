// Shares the user's words among the six title cards, and sets them in type.
import markup
import unicode
import ./ink { Lettering, Mark, Picture }
import ./shapes { Axes, at }
import ./waltz { Beat }

pub table Problem | message: Str {
  too_many_cards  | "there are only six title cards, so at most five slashes"
  too_many_words  | "that's more words than a title card can hold"
  unprintable     | "the words have a character that can't be printed, such as a control code"
}

pub data Title { lines: List<Text>, size: F64, is_right_to_left: Bool = false }

// A title for each beat. A card with no words counts the dancers in.
pub fn compose(text: Str) -> List<Title> {
  words = find_words(text)
  if not words.all(ink.can_write) { fail Problem.unprintable }
  cards = share_out(words)
  Beat.all.map(beat => {
    own = cards[Int(beat)]
    if own.is_empty() { return set(["{beat.count}…"]) }

    // A card reads the way that most of its words do, and the whole message settles a tie.
    lean = if leftward(own) != 0 { leftward(own) } else { leftward(words) }
    Title { ..set(own), is_right_to_left: lean > 0 }
  })
}

// A no-break space is kept inside a word, and dropped at either end of one.
fn find_words(text: Str) -> List<Text> {
  unicode
    .split_where(text, c => c.is_space() and not is_no_break(c))
    .map(word => copy unicode.trim(word))
    .filter(word => not word.is_empty())
}

fn is_no_break(c: Char) -> Bool { c is '\u{a0}' | '\u{202f}' }

// How many more of the words read from right to left than the other way, by their first letters.
fn leftward(words: [Text]) -> Int {
  words.sum(word => {
    letter = word.char_list().first_where(c => unicode.is_letter(c)) else return 0

    // Unicode keeps these blocks for right-to-left scripts.
    match Int(letter) {
      0x590..=0x8FF | 0xFB1D..=0xFDFF | 0xFE70..=0xFEFF | 0x10800..=0x10FFF | 0x1E800..=0x1EFFF => 1
      else => -1
    }
  })
}

// The words for each card. A slash by itself starts a new card, and without one the words are
// shared evenly. If they don't need all six, they go on the last.
fn share_out(words: [Text]) -> List<List<Text>> {
  claim fails == (words.count(word => word == "/") > 5)

  // No word is lost, repeated or moved.
  claim if succeeds {
    result.size == 6 and result.flat_map(card => card) == words.filter(word => word != "/")
  }

  if not words.has("/") { return deal(words) }
  groups = words.split_where(word => word == "/").map(group => copy group)
  if groups.size > Beat.all.size { fail Problem.too_many_cards }
  blanks = List.filled(Beat.all.size - groups.size, List<Text>())
  proof splitting_keeps_words(words)
  proof flat_map_same(groups, card => card, words.split_where(word => word == "/"), card => card)
  proof flat_map_join(blanks, groups, card => card)
  blanks + groups
}

proof fn splitting_keeps_words(words: [Text]) {
  decreases words.size
  claim words.split_where(word => word == "/").flat_map(group => group)
    == words.filter(word => word != "/")

  if words.find_where(word => word == "/") is some(slash) {
    splitting_keeps_words(words[slash + 1..])
    prove words[..slash].filter(word => word != "/") == words[..slash]
  }
}

fn deal(words: [Text]) -> List<List<Text>> {
  // No word is lost, repeated or moved.
  claim result.size == 6
  claim result[0] + result[1] + result[2] + result[3] + result[4] + result[5] == words

  // No card has two more than another.
  claim every card in result { words.size / 6 <= card.size <= words.size / 6 + 1 }

  n = words.size
  (a, b, c, d, e) = (share(n, 1), share(n, 2), share(n, 3), share(n, 4), share(n, 5))
  [
    copy words[..a],
    copy words[a..b],
    copy words[b..c],
    copy words[c..d],
    copy words[d..e],
    copy words[e..],
  ]
}

// How many of the words go on the first few cards.
fn share(words: Size, cards: Int) -> Int {
  require 0 <= cards <= 6

  if words < 6 { max(words + cards - 6, 0) } else { words * cards / 6 }
}

// The room for type, in millimeters. It leaves some to spare, in case of a wider font.
const measure = 104.0
const depth = 27.0
const leading = 1.15

// Chooses the largest type that fits. A word is only broken once the type is small.
fn set(words: [Text]) -> Title {
  for size in [15.0, 13.0, 11.5, 10.0, 8.5, 7.5, 6.5, 5.5, 4.6, 3.9, 3.3] {
    room = (100.0 * measure / size).floor().to_int() else panic("a size isn't zero")
    if size > 6.0 and words.any(word => width(word) > room) { continue }
    lines = wrap(words, room)
    if F64(lines.size) * size * leading <= depth { return Title { lines, size } }
  }

  fail Problem.too_many_words
}

fn wrap(words: [Text], room: Int) -> List<Text> {
  var lines = List<Text>(), line = "", used = 0
  for word in words {
    for i, letter in unicode.graphemes(word).list() {
      needed = if i == 0 { width(" ") + width(word) } else { width(letter) }
      if not line.is_empty() and used + needed > room {
        lines.push(replace(edit line, ""))
        used = 0
      }

      piece = if i == 0 and not line.is_empty() { " {letter}" } else { copy letter }
      line += piece
      used += width(piece)
    }
  }

  lines + [line]
}

// About how wide some text is in Times Italic, in hundredths of an em, erring on the wide side.
// Whole numbers add up the same in any order, so a word that fits still fits letter by letter.
fn width(text: Str) -> Int {
  unicode.graphemes(text).list().sum(letter => if unicode.display_width(letter) > 1 {
    120
  } else if letter.chars.all(is_no_break) {
    32
  } else if letter.size > 1 {
    80
  } else {
    match letter[0] {
      ' ' | 'f' | 'i' | 'j' | 'l' | 't' | '.' | ',' | '\'' | '!' | ':' | ';' => 32
      'm' | 'w' | 'A'..='L' | 'N'..='V' | 'X'..='Z' => 73
      'a'..='z' | '0'..='9' => 50
      else => 92
    }
  })
}

// The title card lies on the floor, in front of the dancers.
const center = at(75.0, -66.5)

pub fn Title.draw(self) -> Html {
  var parts: List<Html> = [ink.draw(border())]
  for i, line in @lines {
    down = (F64(i) - F64(@lines.size - 1) / 2.0) * leading + 0.28
    parts.push(ink.write(line, center - at(0.0, down * @size), Lettering {
      size: @size,
      tone: :white,
      style: "italic",
      direction: if @is_right_to_left { "rtl" } else { "ltr" },
    }))
  }

  "<g class='title'>{parts}</g>"
}

// A double rule, with a fan in each corner.
fn border() -> Picture {
  var marks = Picture()
  for side in [at(1.0, 1.0), at(-1.0, 1.0), at(1.0, -1.0), at(-1.0, -1.0)] {
    quarter = Axes { origin: center, right: at(side.x, 0.0), up: at(0.0, side.y) }
    marks.extend([
      :line(quarter.points("0,19 69,19 69,0"), :white, 0.7),
      :line(quarter.points("3,17.2 58,17.2 58,15.6 60,15.6"), :silver, 0.3),
      :line(quarter.points("67.2,0 67.2,8 65.6,8 65.6,10"), :silver, 0.3),
      :wash(quarter.points("0,16 1.8,17.2 0,18.4"), :white),
    ])
    for ray in 0..5 {
      way = shapes.heading(0.1 + F64(ray) * 0.343)
      (from, to) = (at(67.2, 17.2) - way * 1.6, at(67.2, 17.2) - way * 6.0)
      marks.push(
        :wash(shapes.limb(quarter.at(from.x, from.y), 0.1, quarter.at(to.x, to.y), 0.6), :silver)
      )
    }
  }

  marks
}
