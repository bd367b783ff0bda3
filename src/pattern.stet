// Turns a sheet's cells into the lines that a person cuts and folds, in millimeters.
import ./folding { Face, Hinge }
import ./grid { Grid }
import ./shapes { Outline, Point, at }
import ./sheet { Sheet, is_page }
import ./stage { Span, to_mm }

pub data Fold { hinge: Hinge, level: Int, span: Span }

// One edge of a face that pops up, or of a scrap if there's no face. A hole has its own.
pub data Border { face: Face?, outline: Outline }

pub data Pattern {
  cuts: List<List<Point>>,
  folds: List<Fold>,
  borders: List<Border>,
  scraps: List<Point>,  // A point well inside each one.
}

pub fn trace(paper: Sheet) -> Pattern {
  var pattern = Pattern { cuts: [], folds: folds(paper), borders: [], scraps: [] }
  var is_walked = List.filled(paper.faces.size, false)
  for cell, face in paper.faces {
    if is_page(face) or is_walked[cell] or paper.faces[cell - paper.grid.width] == face { continue }
    var outline = Outline()
    for side in sides(walk(paper, cell, edit is_walked)) {
      line = smooth(side)
      outline.extend(line)

      // A cut between two faces that pop up is on both their borders, but is drawn once.
      across = side[0].across
      if side[0].is_cut and (is_page(across) or rank(across) < rank(face)) {
        pattern.cuts.push(line)
      }
    }

    if face is none { pattern.scraps.push(deepest(paper.grid, outline)) }
    pattern.borders.push(Border { face, outline })
  }

  pattern
}

// The place inside an outline that's furthest from it, of those that are a multiple of 3 cells.
fn deepest(grid: Grid, outline: [Point]) -> Point {
  var places = List<Point>()
  grid.each_inside(outline, cell => {
    (x, level) = (grid.x(cell), grid.level(cell))
    if x % 3 == 0 and level % 3 == 0 { places.push(at(to_mm(x), to_mm(level))) }
  })

  places.max_by(place => clearance(place, outline)) else panic("a scrap has room for a disc")
}

fn clearance(place: Point, outline: [Point]) -> F64 {
  var least = F64.infinity()
  for i in 1..outline.size {
    least = min(least, shapes.distance_to_segment(place, outline[i - 1], outline[i]))
  }

  least
}

fn rank(face: Face?) -> Int {
  if face is some(known) { Int(known) } else { -1 }
}

// Each unbroken stretch of each hinge, as far as the sides of the grid.
pub fn folds(paper: Sheet) -> List<Fold> {
  var found = List<Fold>()
  for hinge in Hinge.all {
    level = paper.frame.level(hinge)
    for x in paper.grid.left..paper.grid.left + paper.grid.width {
      cell = paper.grid.cell(x, level - 1) else continue
      if paper.hinge_above(cell) != hinge { continue }
      if edit found.last() is some(fold) and fold.hinge == hinge and fold.span.right == x {
        fold.span.right = x + 1
      } else {
        found.push(Fold { hinge, level, span: Span { left: x, right: x + 1 } })
      }
    }
  }

  found
}

// One side of one cell.
data Edge { from: Point, to: Point, across: Face?, is_cut: Bool }

// Goes once around a border with the face on the left, from the bottom of the cell `start`. It
// marks the cells whose bottoms it passes.
fn walk(paper: Sheet, start: Int, edit is_walked: List<Bool>) -> List<Edge> {
  grid = paper.grid
  strides = [1, grid.width, -1, -grid.width]  // Right, up, left and down.
  corners = [(0, 0), (1, 0), (1, 1), (0, 1)]
  face = paper.faces[start]
  var edges = List<Edge>(), cell = start, way = 0
  loop {
    if way == 0 { is_walked[cell] = true }
    (ahead, outward) = (strides[way], strides[(way + 3) % 4])
    ends = [corners[way], corners[(way + 1) % 4]].map(
      ((x, y)) => at(to_mm(grid.x(cell) + x), to_mm(grid.level(cell) + y))
    )
    edges.push(Edge {
      from: ends[0],
      to: ends[1],
      across: paper.faces[cell + outward],
      is_cut: not paper.are_joined(cell, cell + outward),
    })

    if paper.faces[cell + ahead] != face {
      way = (way + 1) % 4
    } else if paper.faces[cell + ahead + outward] == face {
      cell += ahead + outward
      way = (way + 3) % 4
    } else {
      cell += ahead
    }

    if cell == start and way == 0 { return edges }
  }
}

// Parts a border wherever the neighbor changes, or a cut gives way to a fold.
fn sides(edges: [Edge]) -> List<List<Edge>> {
  first = edges.find_where(edge => edge.kind() != edges[0].kind()) else 0
  (edges[first..] + edges[..first]).chunks_by(edge => edge.kind()).map(side => copy side)
}

fn Edge.kind(self) -> (Face?, Bool) { (@across, @is_cut) }

// Irons out the cells' steps. The ends don't move, so that cuts and folds meet exactly.
fn smooth(side: [Edge]) -> List<Point> {
  var points: List<Point> = [side[0].from]
  for edge in side { points.push(edge.from.mix(edge.to, 0.5)) }
  points.push(side[side.size - 1].to)
  for _ in 0..8 {
    var before = points[0]
    for i in 1..points.size - 1 {
      here = points[i]
      points[i] = (before + here * 2.0 + points[i + 1]) / 4.0
      before = here
    }
  }

  var kept: List<Point> = [points[0]]
  simplify(points, edit kept)
  kept
}

// Adds as few of the points after the first as keep the line true to 0.08 mm (Douglas-Peucker).
fn simplify(points: [Point], edit kept: List<Point>) {
  (first, last) = (points[0], points[points.size - 1])
  furthest = points.find_max_by(point => shapes.distance_to_segment(point, first, last))
    else panic("a line has points")
  if shapes.distance_to_segment(points[furthest], first, last) <= 0.08 {
    kept.push(last)
  } else {
    simplify(points[..furthest + 1], edit kept)
    simplify(points[furthest..], edit kept)
  }
}
