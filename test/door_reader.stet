// Reads the door frame as a person with a ruler would, by following the line from each label to its
// mark. It goes by the ink alone, and calls none of the program's code.
import ./printer { Bounds, Label, Mark, Page, Point, at, black, white }
import ./reader { Card, Fault, check }

// `height` is how many millimeters the mark is above the middle fold.
pub data Reading { words: Text, height: F64 }

// From the lowest label up. Any words on the wall are taken for a label.
pub fn read(card: Card) -> List<Reading> {
  gutter = (card.frame.top + card.frame.bottom) / 2.0
  scale = reader.scale_of(card.frame)
  labels =
    card.page.labels.filter(label => label.anchor.y < gutter).sorted_by(label => -label.anchor.y)
  var readings = List<Reading>(), leaders = List<Mark>(), marks = List<Mark>()
  for i, label in labels {
    area = room_for(label)
    check(label.size >= 2.5, "a label is too small")
    check(not labels[..i].any(other => room_for(other).overlaps(area)), "two labels overlap")
    check(is_blank(card.page, area), "a label isn't on blank paper")
    check(is_clear_of_black(card.page, area), "a cut or a fold is near a label")

    [leader] = card.page.marks.filter(
      line => line.pen is not none and ends_beside(line, area, scale)
    ) else fail Fault { what: "a label hasn't one line to its mark" }
    mark = card.page.marks.first_where(line => is_mark_at(line, leader))
      else fail Fault { what: "a label's line leads to no mark" }
    check(
      is_pencil(card.page, leader, scale) and is_pencil(card.page, mark, scale),
      "a line isn't in plain pencil",
    )
    check(is_clear_of_black(card.page, mark.bounds), "a cut or a fold is near a mark")
    check(not leaders.any(other => crosses(leader, other)), "two labels' lines cross")
    leaders.push(leader)
    marks.push(mark)
    readings.push(Reading { words: label.words, height: (gutter - mark.points[0].y).round_to(2) })
  }

  if marks.first() is some(first) {
    alike = card.page.marks.count(
      line => line.pen?.width == first.pen?.width and line.bounds.left == first.bounds.left
    )
    check(alike == labels.size, "a mark has no label")
  }

  readings
}

// The box that a label fills in Times Roman.
fn room_for(label: Label) -> Bounds {
  width = label.size * label.words.char_list().sum(letter_width)
  left = label.anchor.x - match label.alignment {
    "start" => 0.0
    "end" => width
    else => width / 2.0
  }

  Bounds {
    left,
    top: label.anchor.y - 0.75 * label.size,
    right: left + width,
    bottom: label.anchor.y + 0.25 * label.size,
  }
}

// In ems.
fn letter_width(letter: Char) -> F64 {
  match letter {
    ' ' => 0.25
    'i' | 't' => 0.278
    'f' | '·' => 0.333
    'c' => 0.444
    '0'..='9' | 'n' => 0.5
    'm' => 0.778
    else => panic("a label has no {letter}")
  }
}

// Whether an area is all on one white shape, with nothing drawn over it.
fn is_blank(page: Page, area: Bounds) -> Bool {
  near = page.around(area)
  ground = near.marks.find_last_where(mark => mark.pen is none) else return false
  near.marks[ground].paint == white
    and corners(area).all(corner => near.marks[ground].covers(corner))
    and not near.marks[ground + 1..].any(line => enters(line, area))
}

fn corners(area: Bounds) -> List<Point> {
  [
    at(area.left, area.top),
    at(area.right, area.top),
    at(area.right, area.bottom),
    at(area.left, area.bottom),
  ]
}

fn is_clear_of_black(page: Page, area: Bounds) -> Bool {
  not page.marks.any(line => line.paint == black and enters(line, area.widened(2.0)))
}

fn enters(line: Mark, area: Bounds) -> Bool {
  pen = line.pen else return false
  pen.strokes.any(((from, to)) => {
    reach = area.widened(pen.width / 2.0)
    printer.bounds([from, to]).overlaps(reach)
      and (reach.has(from) or reader.along(from, to, 0.1).any(point => reach.has(point)))
  })
}

// Whether a line stops within a millimeter of a label, to scale, level with the middle of its
// letters.
fn ends_beside(line: Mark, area: Bounds, scale: F64) -> Bool {
  end = line.points[line.points.size - 1]
  0.0 < end.x - area.right < scale and (end.y - (area.top + area.bottom) / 2.0).abs() < 0.5 * scale
}

// A mark is a level stroke, heavier than the line that leads to it.
fn is_mark_at(line: Mark, leader: Mark) -> Bool {
  ([from, to], some(pen), some(fine)) = (line.points[..], line.pen, leader.pen) else return false
  from == leader.points[0] and from.y == to.y and to.x - from.x >= 3.0 and pen.width > fine.width
}

// Pencil is dark gray, unbroken and finer than any cut or fold, and none of it is painted over.
fn is_pencil(page: Page, line: Mark, scale: F64) -> Bool {
  pen = line.pen else return false
  near = page.around(line.bounds)
  line.paint == "#666"
    and 0.1 <= pen.width < 0.3 * scale
    and not pen.is_dashed
    and pen.strokes.all(
      ((from, to)) => reader.along(from, to, 1.0).all(point => near.paint_at(point) == line.paint)
    )
}

// Lines that only meet at an end don't cross.
fn crosses(one: Mark, other: Mark) -> Bool {
  (some(first), some(second)) = (one.pen, other.pen) else return false
  first.strokes.any(a => second.strokes.any(b => straddles(a, b) and straddles(b, a)))
}

fn straddles(stroke: (Point, Point), line: (Point, Point)) -> Bool {
  way = line.1 - line.0
  way.cross(stroke.0 - line.0) * way.cross(stroke.1 - line.0) < 0.0
}
