// Reads a printed page as a person would, by the look of its ink and by the key beside it.
import ./printer { Bounds, Label, Mark, Page, Point, at, black, white }

// Something that would spoil a card, or mislead whoever makes it.
pub data Fault { what: Text }

pub fn check(is_fine: Bool, otherwise: Str) {
  if not is_fine { fail Fault { what: otherwise } }
}

pub data Crease { is_valley: Bool, from: Point, to: Point }

// One card, with its own ink and what that tells a person to do.
pub data Card {
  frame: Bounds,
  page: Page,
  cuts: List<List<Point>>,
  creases: List<Crease>,
  crosses: List<Point>,
}

// How many times its usual size a card is.
pub fn scale_of(frame: Bounds) -> F64 { (frame.right - frame.left) / 150.0 }

// The cards on a page, from left to right.
pub fn read_cards(svg: Str) -> List<Card> {
  page = printer.print(svg)
  paper = printer.bounds([at(0.0, 0.0), page.size])
  frames = page.marks.filter(is_edge).map(edge => printer.bounds(edge.points))
  for i, frame in frames {
    check(
      paper.holds(frame.widened(4.0 * scale_of(frame))),
      "a card is where a printer can't reach",
    )
    check(not frames[..i].any(other => other.overlaps(frame)), "two cards overlap")
  }

  for mark in page.marks {
    check(
      frames.any(frame => frame.widened(scale_of(frame)).holds(mark.bounds)) or mark.paint == white,
      "there's ink that's on no one card",
    )
  }

  frames.sorted_by(frame => frame.left).map(frame => read(page, frame))
}

pub fn read_card(svg: Str) -> Card {
  [card] = read_cards(svg) else fail Fault { what: "there isn't just one card" }
  fits = [printer.a4, printer.letter].all(sheet => card.page.fits_on(sheet))
  check(fits or scale_of(card.frame) > 1.0, "it takes two sheets")
  card
}

fn is_edge(mark: Mark) -> Bool {
  mark.paint == black and mark.points.size == 5 and mark.bounds.bottom - mark.bounds.top > 130.0
}

fn read(whole: Page, frame: Bounds) -> Card {
  page = whole.around(frame.widened(scale_of(frame)))
  check_key(page)
  var card = Card { frame, page, cuts: [], creases: [], crosses: crosses(page, scale_of(frame)) }
  for mark in page.marks {
    // The edges of the cards on each side are near, but aren't this one's.
    if mark.paint != black or not frame.widened(0.5 * scale_of(frame)).holds(mark.bounds) {
      continue
    }

    match look(page, mark) else fail Fault { what: "a black line can't be made out" } {
      :solid => card.cuts.push(mark.points)
      :dotted =>
        card.creases.push(Crease { is_valley: true, from: mark.points[0], to: mark.points[1] })
      :dash_dot =>
        card.creases.push(Crease { is_valley: false, from: mark.points[0], to: mark.points[1] })
    }
  }

  card
}

type Look = solid | dotted | dash_dot

// The key has to agree with README.md, and with every other book of paper folding.
fn check_key(page: Page) {
  for (meaning, expected) in [
    ("cut", Look.solid),
    ("mountain fold", Look.dash_dot),
    ("valley fold", Look.dotted),
  ] {
    [sample] = page.marks.filter(
      mark => mark.pen is not none and mark.paint != white and is_beside(mark, page, meaning)
    ) else fail Fault { what: "the key has no {meaning}" }
    check(look(page, sample) == expected, "the key's {meaning} is wrong")
  }
}

// Whether a mark is just to the left of these words, on the same line.
fn is_beside(mark: Mark, page: Page, words: Str) -> Bool {
  end = mark.points[mark.points.size - 1]
  page.labels.any(label => {
    label.words == words
      and 0.0 < label.anchor.x - end.x < 2.5 * label.size
      and 0.0 < label.anchor.y - end.y < 0.7 * label.size
  })
}

// A line has no look if it's faint, is hidden, or doesn't stand clear of the picture.
fn look(page: Page, line: Mark) -> Look? {
  pen = try line.pen
  if pen.width < 0.3 { return none }
  near = page.around(line.bounds.widened(0.5))
  if not pen.is_dashed {
    return if is_clear(near, line, pen.width) { :solid } else { none }
  }

  // A cut may hide the marks at a fold's ends, and those that are left have to be enough.
  marks = try morse(near, line, pen.width)
  if marks.contains("...") and not marks.contains("-") { return :dotted }
  if marks.contains("-.-") and not marks.contains("..") { :dash_dot } else { none }
}

// Whether a solid line shows at every millimeter, with white or more of its own color on each side.
fn is_clear(page: Page, line: Mark, width: F64) -> Bool {
  for i in 1..line.points.size {
    (from, to) = (line.points[i - 1], line.points[i])
    aside = (to - from).normalize_or_zero().perpendicular() * (width / 2.0 + 0.1)
    for point in along(from, to, 1.0) {
      if page.paint_at(point) != line.paint { return false }
      for paint in [page.paint_at(point + aside), page.paint_at(point - aside)] {
        if paint != white and paint != line.paint { return false }
      }
    }
  }

  true
}

// The dots and dashes that show along a line, with ? for a mark that's neither. It's none unless
// the paper between them is white.
fn morse(page: Page, line: Mark, width: F64) -> Text? {
  step = width / 10.0
  own = page.marks.find(line)
  var marks = "", length = 0.0
  for point in along(line.points[0], line.points[1], step) {
    shown = page.mark_at(point)
    if shown == own {
      length += step
      continue
    }

    if shown is some(i) and page.marks[i].paint is not "#fff" | "#000" { return none }
    if length > 0.0 { marks.add(symbol(replace(edit length, 0.0), width)) }
  }

  if length > 0.0 { marks + symbol(length, width) } else { marks }
}

// A dot is about as long as it's wide, and a dash is over twice that.
fn symbol(length: F64, width: F64) -> Str {
  if 0.6 * width < length < 1.24 * width { "." } else if length > 2.0 * width { "-" } else { "?" }
}

// Evenly spaced points between two others, at most `step` apart.
pub fn along(from: Point, to: Point, step: F64) -> List<Point> {
  count = ((to - from).length() / step).ceil().to_int() else panic("a line is finite")
  List.filled_by(count, i => from.mix(to, (F64(i) + 0.5) / F64(count)))
}

// The centers of the crosses that show, apart from the one in the key.
fn crosses(page: Page, scale: F64) -> List<Point> {
  var found = List<Point>()
  for i in 1..page.marks.size {
    (first, second) = (page.marks[i - 1], page.marks[i])
    ([a, b], [c, d]) = (first.points[..], second.points[..]) else continue
    center = a.mix(b, 0.5)
    if (a - b).dot(c - d).abs() > 0.1 * scale * scale { continue }
    if (c.mix(d, 0.5) - center).length() > 0.02 * scale { continue }
    if is_beside(first, page, "scrap") { continue }
    if page.mark_at(center) == i and page.paint_at(center + at(0.5 * scale, 0.0)) != second.paint {
      found.push(center)
    }
  }

  found
}
