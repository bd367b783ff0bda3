// Closed outlines, in millimeters, with y upward.
import math { pi, tau }
import vectors

pub type Point = vectors.Vec2<F64>
pub type Outline = List<Point>

pub fn at(x: F64, y: F64) -> Point { vectors.vec2(x, y) }

// The direction that's this many radians counterclockwise from the right.
pub fn heading(angle: F64) -> Point { at(angle.cos(), angle.sin()) }

pub fn box(left: F64, bottom: F64, right: F64, top: F64) -> Outline {
  [at(left, bottom), at(right, bottom), at(right, top), at(left, top)]
}

// An outline as a line that comes back to its start.
pub fn closed(outline: [Point]) -> List<Point> { outline + outline[..1] }

pub fn rounded_box(left: F64, bottom: F64, right: F64, top: F64, radius: F64) -> Outline {
  centers = box(left + radius, bottom + radius, right - radius, top - radius)
  var outline = Outline()
  for i, center in centers {
    outline.append(arc(center, radius, F64(i + 2) * pi / 2.0, pi / 2.0))
  }

  outline
}

// Both ends are included.
pub fn arc(center: Point, radius: F64, from: F64, sweep: F64) -> List<Point> {
  steps = (sweep.abs() * (2.0 + radius.sqrt() * 2.0)).ceil().to_int_clamped(1, 200)
  List.filled_by(steps + 1, i => center + heading(from + sweep * F64(i) / F64(steps)) * radius)
}

pub fn circle(center: Point, radius: F64) -> Outline { arc(center, radius, 0.0, tau) }

// A bone with round ends, which tapers from one radius to the other.
pub fn limb(from: Point, from_radius: F64, to: Point, to_radius: F64) -> Outline {
  angle = (to.y - from.y).atan2(to.x - from.x)
  arc(from, from_radius, angle + pi / 2.0, pi) + arc(to, to_radius, angle - pi / 2.0, pi)
}

// Rounds an outline by cutting its corners three times. A corner that's given twice stays sharp.
pub fn rounded(corners: [Point]) -> Outline {
  var outline = copy corners
  for _ in 0..3 {
    var finer = Outline()
    for i, point in outline {
      next = outline[(i + 1) % outline.size]
      finer.extend([point.mix(next, 0.25), point.mix(next, 0.75)])
    }

    outline = finer
  }

  outline.dedup()
  outline
}

// Where the elbow or the knee is, when two equal bones span `from` and `to`. It's to the left of
// that line if `bend` is positive, by that share of what the bones allow. A limb that can't reach
// is drawn straight.
pub fn joint(from: Point, to: Point, length: F64, bend: F64) -> Point {
  span = to - from
  slack = max(length * length - span.length_squared(), 0.0).sqrt() / 2.0
  from.mix(to, 0.5) + span.normalize_or_zero().perpendicular() * slack * bend
}

// A body part's own axes, in which it's drawn facing right.
pub data Axes { origin: Point, right: Point, up: Point }

// Axes whose unit is `size` long, tipped forward by `lean` radians. `facing` is 1 or -1.
pub fn Axes.new(origin: Point, size: F64, lean: F64, facing: F64) -> Axes {
  Axes {
    origin,
    right: at(facing * lean.cos(), -lean.sin()) * size,
    up: at(facing * lean.sin(), lean.cos()) * size,
  }
}

pub fn Axes.at(self, x: F64, y: F64) -> Point { @origin + @right * x + @up * y }

pub fn Axes.size(self) -> F64 { @up.length() }

// Reads a sketch such as "0,0! 4,1 2,3", in which ! marks a corner that's to stay sharp.
pub fn Axes.points(self, sketch: Literal) -> List<Point> {
  var points = List<Point>()
  for word in sketch.words() {
    (left, some(right)) = word.trim_suffix("!").cut(',') else panic("a point has a comma")
    (some(x), some(y)) = (left.to_float(), right.to_float()) else panic("a point is two numbers")
    points.grow_by(if word.ends_with("!") { 2 } else { 1 }, @at(x, y))
  }

  points
}

pub fn Axes.rounded(self, sketch: Literal) -> Outline { rounded(@points(sketch)) }

pub fn Axes.circle(self, x: F64, y: F64, radius: F64) -> Outline {
  circle(@at(x, y), radius * @size())
}

// How far a point is from the nearest part of a line segment.
pub fn distance_to_segment(point: Point, from: Point, to: Point) -> F64 {
  (point - nearest_on_segment(point, from, to)).length()
}

pub fn nearest_on_segment(point: Point, from: Point, to: Point) -> Point {
  span = to - from
  if span.length_squared() == 0.0 { return from }
  from.mix(to, ((point - from).dot(span) / span.length_squared()).clamp(0.0, 1.0))
}
