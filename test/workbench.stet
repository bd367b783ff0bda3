// Makes a card as a person would, from nothing but the ink on its page. This calls none of the
// program's code, so it doesn't share its mistakes. It works in tenths of a millimeter, with y
// downward from the card's top left corner.
import ./printer { Point }
import ./reader

pub data Fold { is_valley: Bool, y: Int, left: Int, right: Int }

// `across` and `down` count the points on the card, with those on its edges.
pub data Printout {
  across: Int,
  down: Int,
  cuts: List<List<(Int, Int)>>,
  folds: List<Fold>,
  crosses: List<(Int, Int)>,
}

pub fn lay_out(card: reader.Card) -> Printout {
  Printout {
    across: tenths(card.frame.right - card.frame.left) + 1,
    down: tenths(card.frame.bottom - card.frame.top) + 1,
    cuts: card.cuts.map(cut => cut.map(point => in_tenths(card, point))),
    folds: card.creases.map(crease => {
      ((left, y), (right, end_y)) = (in_tenths(card, crease.from), in_tenths(card, crease.to))
      if y != end_y { panic("a fold is parallel to the gutter") }
      Fold { is_valley: crease.is_valley, y, left, right }
    }),
    crosses: card.crosses.map(point => in_tenths(card, point)),
  }
}

fn in_tenths(card: reader.Card, point: Point) -> (Int, Int) {
  (tenths(point.x - card.frame.left), tenths(point.y - card.frame.top))
}

// This goes by way of hundredths, so that a tie rounds the same way wherever the card is on a page.
fn tenths(mm: F64) -> Int {
  hundredths = (mm * 100.0).round().to_int() else panic("a finite number")
  (hundredths + 5).floor_div(10)
}

// What's at each point: 0 for the knife's line, or else the number of a region.
type Regions = List<i32>

fn Printout.index(self, x: Int, y: Int) -> Int { y * @across + x }

// Blocks off every point within `radius` of the lines.
fn Printout.blocked_by(self, lines: [List<(Int, Int)>], radius: Int) -> List<Bool> {
  var blocked = List.filled(@across * @down, false)
  for line in lines {
    for i in 1..line.size {
      ((x0, y0), (x1, y1)) = (line[i - 1], line[i])
      steps = max(max((x1 - x0).abs(), (y1 - y0).abs()), 1)
      for step in 0..=steps {
        (x, y) = (
          x0 + (2 * (x1 - x0) * step + steps).floor_div(2 * steps),
          y0 + (2 * (y1 - y0) * step + steps).floor_div(2 * steps),
        )
        for row in max(y - radius, 0)..min(y + radius + 1, @down) {
          reach = (radius * radius - (row - y) * (row - y)).isqrt()
          for column in max(x - reach, 0)..min(x + reach + 1, @across) {
            blocked[@index(column, row)] = true
          }
        }
      }
    }
  }

  blocked
}

data Region { top: Int, area: Int }

// Numbers the regions from 1, a stretch of a row at a time, and measures them too. The card's edge
// is a cut, so no region reaches the end of a row.
fn Printout.flood(self, blocked: [Bool]) -> (Regions, List<Region>) {
  var regions = List.filled(blocked.size, i32(0))
  var found: List<Region> = [Region { top: 0, area: 0 }]
  for start in 0..blocked.size {
    if blocked[start] or regions[start] != 0 { continue }
    var waiting: List<Int> = [start], area = 0
    while waiting.pop() is some(point) {
      if regions[point] != 0 { continue }
      var left = point, right = point + 1
      while not blocked[left - 1] { left -= 1 }
      while not blocked[right] { right += 1 }
      regions[left..right].fill(i32(found.size))
      area += right - left
      for row in [-@across, @across] {
        for next in left + row..right + row {
          if not blocked[next] and (next == left + row or blocked[next - 1]) { waiting.push(next) }
        }
      }
    }

    found.push(Region { top: start / @across, area })
  }

  (regions, found)
}

// Cuts with a blade that takes off `kerf` on each side, throws away the scraps, and counts what's
// left. A crumb of a few points is an artifact of the raster, where two lines meet at a slant.
pub fn Printout.count_pieces(self, kerf: Int) -> Int {
  (whole, found) = @flood(@blocked_by(@cuts, 0))
  var is_scrap = List.filled(found.size, false)
  for (x, y) in @crosses { is_scrap[whole[@index(x, y)]] = true }
  var blocked = @blocked_by(@cuts, kerf)
  for point, region in whole {
    if is_scrap[region] { blocked[point] = true }
  }

  @flood(blocked).1.count(region => region.area > crumb)
}

const crumb = 4

// Whether every cross is more than `radius` from the nearest cut.
pub fn Printout.has_roomy_scraps(self, radius: Int) -> Bool {
  blocked = @blocked_by(@cuts, radius)
  @crosses.all(((x, y)) => not blocked[@index(x, y)])
}

// How far the furthest speck of paper, scraps included, is from any that's more than `radius` from
// every cut. It's counted in steps along the rows and columns, which can't cross the knife's line.
pub fn Printout.longest_point(self, radius: Int) -> Int {
  (knife, pared) = (@blocked_by(@cuts, 0), @blocked_by(@cuts, radius))
  var is_reached = pared.map(is_pared => not is_pared), waiting = List<Int>(), steps = 0
  for point, is_pared in pared {
    if is_pared and not knife[point] { waiting.push(point) }
  }

  loop {
    next = waiting.filter(point => [-@across, -1, 1, @across].any(way => is_reached[point + way]))
    if next.is_empty() { return steps }
    for point in next { is_reached[point] = true }
    waiting.retain(point => not is_reached[point])
    steps += 1
  }
}

// The narrowest bridge of paper, in millimeters, between two cuts that don't lead into each other.
// Cutting through such a bridge leaves the card in one piece, so `count_pieces` can't find it.
pub fn narrowest_bridge(cuts: [List<Point>]) -> F64 {
  var network = List.filled_by(cuts.size, i => i), apart = List<(Int, Int, F64)>()
  for i, cut in cuts {
    for j, other in cuts[..i] {
      gap = min(distance(cut, other), distance(other, cut))
      if gap > 0.02 {
        apart.push((i, j, gap))
      } else {
        (from, to) = (network[i], network[j])
        network = network.map(own => if own == from { to } else { own })
      }
    }
  }

  apart.filter(((i, j, _)) => network[i] != network[j]).map(pair => pair.2).min()
    else panic("the card's edge is apart from its holes")
}

// How near the corners of one line come to another line.
fn distance(corners: [Point], line: [Point]) -> F64 {
  var least = F64.infinity()
  for corner in corners {
    for i in 1..line.size {
      least = min(least, printer.distance(corner, line[i - 1], line[i]))
    }
  }

  least
}

// The longest stretch of any fold, in millimeters, that has a cut less than a millimeter straight
// above or below it. This looks at every hundredth of a millimeter.
pub fn longest_cut_beside_fold(card: reader.Card) -> F64 {
  strokes = card.cuts.flat_map(cut => List.filled_by(cut.size - 1, i => (cut[i], cut[i + 1])))
  var longest = 0
  for crease in card.creases {
    area = printer.bounds([crease.from, crease.to]).widened(1.0)
    near = strokes.filter(((from, to)) => printer.bounds([from, to]).overlaps(area))
    var stretch = 0
    for point in reader.along(crease.from, crease.to, 0.01) {
      stretch = if near.any(((from, to)) => passes_close(from, to, point)) {
        stretch + 1
      } else {
        0
      }

      longest = max(longest, stretch)
    }
  }

  F64(longest) / 100.0
}

fn passes_close(from: Point, to: Point, point: Point) -> Bool {
  (from.x < point.x) != (to.x < point.x)
    and (from.mix(to, (point.x - from.x) / (to.x - from.x)).y - point.y).abs() < 1.0
}

// Where a panel is, seen from the side: the paper at y is at `origin + way * y`. The first number
// is the distance from the wall, and the second the height.
pub data Placing { origin: (Int, Int), way: (Int, Int) }

pub fn Placing.at(self, y: Int) -> (Int, Int) { (@origin.0 + @way.0 * y, @origin.1 + @way.1 * y) }

// A fold, and the panels above and below it on the sheet. The upper one reaches as far as `top`.
pub data Joint { fold: Fold, upper: i32, lower: i32, top: Int }

pub fn Printout.joints(self) -> List<Joint> {
  creases = @folds.map(fold => copy [(fold.left, fold.y), (fold.right, fold.y)][..])
  (panels, found) = @flood(@blocked_by(@cuts + creases, 0))
  @folds.map(fold => {
    // A cut may come close to a fold for a short way, so this looks for a place that's clear.
    xs = List
      .filled_by(fold.right - fold.left, i => fold.left + i)
      .sorted_by(x => (2 * x - fold.left - fold.right).abs())
    x = xs.first_where(
      x => panels[@index(x, fold.y - 1)] != 0 and panels[@index(x, fold.y + 1)] != 0
    ) else panic("a fold has paper on both sides")
    (upper, lower) = (panels[@index(x, fold.y - 1)], panels[@index(x, fold.y + 1)])

    // The knife's own line is a point thick.
    Joint { fold, upper, lower, top: found[upper].top - 1 }
  })
}

// Lays the floor on the table and bends every fold the way that it's marked, by one quarter turn to
// open the card square or by two to shut it. Returns none if the paper would have to tear.
pub fn fold_up(joints: [Joint], floor: i32, quarter_turns: Int) -> Map<i32, Placing>? {
  gutter = try joints.first_where(joint => joint.fold.left == 0)
  var placed = Map.of_pairs([(floor, Placing { origin: (-gutter.fold.y, 0), way: (1, 0) })])
  for _ in joints {
    for joint in joints {
      turns = if joint.fold.is_valley { -quarter_turns } else { quarter_turns }
      for (from, to, turn) in [
        (joint.lower, joint.upper, turns),
        (joint.upper, joint.lower, -turns),
      ] {
        known = copy (placed.get(from) else continue)
        bent = bend(known, joint.fold.y, turn)
        if placed.get_or_insert(to, bent) != bent { return none }
      }
    }
  }

  placed
}

fn bend(panel: Placing, y: Int, quarter_turns: Int) -> Placing {
  var way = panel.way
  for _ in 0..quarter_turns.floor_mod(4) { way = (-way.1, way.0) }
  hinge = panel.at(y)
  Placing { origin: (hinge.0 - way.0 * y, hinge.1 - way.1 * y), way }
}
