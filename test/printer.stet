// A model of a printer, which says what ink an SVG leaves at each point of the page. It calls none
// of the program's code and ignores classes, since a person sees only the ink. It panics at any SVG
// that it doesn't know, so that it can't misread a page. Points are in millimeters from the page's
// top left corner, with y downward.
import vectors

pub type Point = vectors.Vec2<F64>

pub fn at(x: F64, y: F64) -> Point { vectors.vec2(x, y) }

pub const black = "#000"
pub const white = "#fff"

pub data Bounds { left: F64, top: F64, right: F64, bottom: F64 }

pub fn bounds(points: [Point]) -> Bounds {
  var box = Bounds { left: points[0].x, top: points[0].y, right: points[0].x, bottom: points[0].y }
  for point in points {
    (box.left, box.right) = (min(box.left, point.x), max(box.right, point.x))
    (box.top, box.bottom) = (min(box.top, point.y), max(box.bottom, point.y))
  }

  box
}

pub fn Bounds.widened(self, margin: F64) -> Bounds {
  Bounds {
    left: @left - margin,
    top: @top - margin,
    right: @right + margin,
    bottom: @bottom + margin,
  }
}

pub fn Bounds.has(self, point: Point) -> Bool {
  @left <= point.x <= @right and @top <= point.y <= @bottom
}

pub fn Bounds.holds(self, inner: Bounds) -> Bool {
  @has(at(inner.left, inner.top)) and @has(at(inner.right, inner.bottom))
}

pub fn Bounds.overlaps(self, other: Bounds) -> Bool {
  @left < other.right and other.left < @right and @top < other.bottom and other.top < @bottom
}

// `strokes` are the stretches for which the pen is down.
pub data Pen { width: F64, has_round_ends: Bool, is_dashed: Bool, strokes: List<(Point, Point)> }

// A line, or a filled shape if it has no pen.
pub data Mark { points: List<Point>, paint: Text, pen: Pen?, bounds: Bounds }

// `anchor` is on the baseline. The direction decides which end a line's last mark goes at, and the
// order of words in different scripts.
pub data Label {
  words: Text,
  anchor: Point,
  size: F64,
  paint: Text,
  direction: Text = "ltr",
  alignment: Text = "start",
}

// Later marks cover earlier ones. Letters have no shapes here, so a label is left out if its anchor
// has been painted over, or is on its own color.
// `margin` is what a browser leaves blank on each side of the sheet.
pub data Page { size: Point, margin: F64, marks: List<Mark>, labels: List<Label> }

// Chromium's, for a file that doesn't set its own.
const usual_margin = 10.0

pub const a4 = at(210.0, 297.0)
pub const letter = at(215.9, 279.4)

pub fn Page.fits_on(self, sheet: Point) -> Bool {
  @size.x + 2.0 * @margin <= sheet.x and @size.y + 2.0 * @margin <= sheet.y
}

// The position in `marks` of the one that shows at a point.
pub fn Page.mark_at(self, point: Point) -> Int? {
  @marks.find_last_where(mark => mark.covers(point))
}

pub fn Page.paint_at(self, point: Point) -> Text {
  if @mark_at(point) is some(i) { @marks[i].paint } else { white }
}

// Just the ink that's near an area, which is quicker to look through.
pub fn Page.around(self, area: Bounds) -> Page {
  Page {
    size: @size,
    margin: @margin,
    marks: @marks.filter(mark => mark.bounds.overlaps(area)),
    labels: @labels.filter(label => area.has(label.anchor)),
  }
}

pub fn Mark.covers(self, point: Point) -> Bool {
  if not @bounds.has(point) { return false }
  pen = @pen else return encloses(@points, point)
  pen.strokes.any(((from, to)) => {
    span = to - from
    share = if from == to { 0.0 } else { (point - from).dot(span) / span.length_squared() }
    (pen.has_round_ends or (from != to and 0.0 <= share <= 1.0))
      and distance(point, from, to) <= pen.width / 2.0
  })
}

// How far a point is from the straight line between two others.
pub fn distance(point: Point, from: Point, to: Point) -> F64 {
  span = to - from
  share = if from == to { 0.0 } else { (point - from).dot(span) / span.length_squared() }
  (point - from.mix(to, share.clamp(0.0, 1.0))).length()
}

// This is SVG's rule, by which a point is inside if the outline winds round it.
fn encloses(outline: [Point], point: Point) -> Bool {
  var turns = 0
  for i, from in outline {
    to = outline[(i + 1) % outline.size]
    side = (to - from).cross(point - from)
    if from.y <= point.y < to.y and side > 0.0 { turns += 1 }
    if to.y <= point.y < from.y and side < 0.0 { turns -= 1 }
  }

  turns != 0
}

// An element's attributes, with those that it inherits, and how far it has been moved. Its lengths
// are in the drawing's unit, which is `unit` millimeters.
data Style { values: Map<Text, Text>, origin: Point, unit: F64 = 1.0 }

const known_attributes = """
  xmlns width height viewBox class transform d x y fill stroke stroke-width stroke-linejoin
  stroke-linecap stroke-dasharray stroke-dashoffset font-family font-size font-style text-anchor
  direction
  """

pub fn print(svg: Str) -> Page {
  var page = Page { size: at(0.0, 0.0), margin: usual_margin, marks: [], labels: [] }
  var is_in_defs = false
  var open: List<Style> = [Style { values: Map(), origin: at(0.0, 0.0) }]
  var written = List<(Label, Int)>()  // With how many marks came before each.
  for piece in svg.split('<').list()[1..] {
    (tag, some(content)) = piece.cut('>') else panic("a tag is closed")
    if tag is "defs" | "/defs" { is_in_defs = tag == "defs" }
    if is_in_defs or tag == "/defs" { continue }
    if tag.starts_with("/") {
      _ = open.pop()
      continue
    }

    (name, attributes) = tag.trim_suffix("/").cut(' ')
    var style = open[open.size - 1].inner(attributes else "")
    match name {
      "svg" => (page.size, style.unit) = (style.paper_size(), style.drawing_unit())
      "g" | "title" => {}
      "style" => page.margin = read_number(content.trim_prefix("@page\{margin:").trim_suffix("mm}"))
      "rect" => {
        (width, height) = (style.number("width"), style.number("height"))
        corners = [at(0.0, 0.0), at(width, 0.0), at(width, height), at(0.0, height)]
        page.draw(corners.map(corner => style.corner() + corner), style)
      }
      "path" => for path in style.text("d", "").split('M').list()[1..] {
        points = path.trim_suffix("Z").words().map(word => style.origin + read_point(word, ','))
        page.draw(if path.ends_with("Z") { points + points[..1] } else { points }, style)
      }
      "text" => written.push(
        (
          Label {
            words: unescape(content),
            anchor: style.corner() * style.unit,
            size: style.number("font-size") * style.unit,
            paint: style.text("fill", black),
            direction: style.text("direction", "ltr"),
            alignment: style.text("text-anchor", "start"),
          },
          page.marks.size,
        )
      )
      else => panic("the printer doesn't know <{name}>")
    }

    if not tag.ends_with("/") { open.push(style) }
  }

  for (label, marks_before) in written {
    is_on_top = (page.mark_at(label.anchor) else -1) < marks_before
    if is_on_top and page.paint_at(label.anchor) != label.paint { page.labels.push(label) }
  }

  page
}

fn Style.inner(self, attributes: Str) -> Style {
  var style = copy self, rest = attributes
  while rest.cut('=') is (before, some(quoted)) {
    name = before.trim()
    (value, some(after)) = quoted[1..].cut_text(quoted[..1]) else panic("a quote is closed")
    if not known_attributes.words().has(name) { panic("the printer doesn't know {name}") }
    if name == "transform" {
      by = value.strip_prefix("translate(") else panic("the printer doesn't know {value}")
      style.origin += read_point(by.trim_suffix(")"), ' ')
    } else {
      style.values[name] = value
    }

    rest = after
  }

  style
}

fn Style.text(self, name: Str, otherwise: Str) -> Text { copy (@values.get(name) else otherwise) }

fn Style.number(self, name: Str, otherwise: Str = "0") -> F64 {
  read_number(@text(name, otherwise))
}

fn Style.corner(self) -> Point { @origin + at(@number("x"), @number("y")) }

fn Style.paper_size(self) -> Point {
  at(read_millimeters(@text("width", "")), read_millimeters(@text("height", "")))
}

fn Style.drawing_unit(self) -> F64 {
  (paper, drawing) = (@paper_size(), read_point(@text("viewBox", "").trim_prefix("0 0 "), ' '))
  unit = paper.x / drawing.x
  if not paper.y.is_near(drawing.y * unit, 1e-9) { panic("the drawing isn't the paper's shape") }
  unit
}

fn Page.draw(edit self, drawn: [Point], style: Style) {
  points = drawn.map(point => point * style.unit)
  (fill, stroke) = (style.text("fill", black), style.text("stroke", "none"))
  if fill != "none" {
    @marks.push(Mark { points, paint: fill, pen: none, bounds: bounds(points) })
  }

  if stroke == "none" { return }
  pattern = style.text("stroke-dasharray", "").words().map(word => read_number(word) * style.unit)
  pen = Pen {
    width: style.number("stroke-width", "1") * style.unit,
    has_round_ends: style.text("stroke-linecap", "butt") == "round",
    is_dashed: not pattern.is_empty(),
    strokes: if pattern.is_empty() {
      List.filled_by(points.size - 1, i => (points[i], points[i + 1]))
    } else {
      dashes(points, pattern, style.number("stroke-dashoffset") * style.unit)
    },
  }

  @marks.push(Mark { points, paint: stroke, bounds: bounds(points).widened(pen.width / 2.0), pen })
}

fn dashes(points: [Point], pattern: [F64], offset: F64) -> List<(Point, Point)> {
  [from, to] = points else panic("the printer only dashes a straight line")
  (length, period) = ((to - from).length(), 2.0 * pattern.sum())
  var strokes = List<(Point, Point)>(), i = 0
  var start = (offset / period).floor() * period - offset
  while start <= length {
    end = start + pattern[i % pattern.size]
    if i % 2 == 0 and end >= 0.0 {
      strokes.push(
        (from.mix(to, max(start, 0.0) / length), from.mix(to, min(end, length) / length))
      )
    }

    start = end
    i += 1
  }

  strokes
}

fn read_point(text: Str, separator: u8) -> Point {
  [x, y] = text.split(separator).map(read_number) else panic("{text} isn't a point")
  at(x, y)
}

fn read_number(text: Str) -> F64 { text.to_float() else panic("{text} isn't a number") }

fn read_millimeters(text: Str) -> F64 {
  read_number(text.strip_suffix("mm") else panic("{text} isn't in millimeters"))
}

fn unescape(text: Str) -> Text {
  text
    .replace("&lt;", "<")
    .replace("&gt;", ">")
    .replace("&quot;", "\"")
    .replace("&#39;", "'")
    .replace("&amp;", "&")
}
