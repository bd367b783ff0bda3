// Looks over a sheet for anything that would spoil the card. It knows nothing of how the dancers
// were drawn, so the costumes can change freely. What only shows once the cuts have been traced is
// left to misprint.stet.
import ./folding { Face, Hinge, Level, cells_per_mm }
import ./pattern { Fold }
import ./sheet { Sheet }
import ./stage { Footing, Stance }

pub table Flaw | message: Str {
  in_pieces    | "it would fall into pieces"
  loose        | "a face would lack a hinge"
  foot_off     | "her foot would be off his shoe"
  pokes_out    | "it would poke out when shut"
  narrow_neck  | "two cuts would be too close together"
  sliver       | "a point would be too thin to cut"
  short_fold   | "a fold would be too short to read"
}

pub fn find_flaw(paper: Sheet, stance: Stance) -> Flaw? {
  // A sheet that passes has none of its paper outside the covers, open or shut.
  claim if result is none {
    every cell in 0..paper.faces.size { is_cell_covered(paper, cell) }
  }

  folds = pattern.folds(paper)
  if not is_one_piece(paper) { return :in_pieces }
  if not is_fully_hinged(paper, folds) { return :loose }
  if not (stands_on(stance.left, folds) and stands_on(stance.right, folds)) { return :foot_off }
  if not is_covered(paper) { return :pokes_out }
  if folds.any(fold => fold.hinge != :gutter and fold.span.right - fold.span.left < shortest_fold) {
    return :short_fold
  }

  thinness(paper)
}

const shortest_fold = 4 * cells_per_mm

fn is_one_piece(paper: Sheet) -> Bool {
  paper.grid.pieces(
    paper.faces.map(face => face is not none),
    (a, b) => paper.are_joined(a, b),
  ).count == 1
}

// Every face is there, and each separate part of one has all of that face's hinges. Then every
// parallelogram is closed, and nothing can move unless the card does.
fn is_fully_hinged(paper: Sheet, folds: [Fold]) -> Bool {
  grid = paper.grid
  parts = grid.pieces(
    paper.faces.map(face => face is not none),
    (a, b) => paper.faces[a] == paper.faces[b],
  )
  var held = Set<(i32, Hinge)>()
  for fold in folds {
    above = grid.cell(fold.span.left, fold.level) else panic("a fold is on the grid")
    held.extend([(parts.of[above], fold.hinge), (parts.of[above - grid.width], fold.hinge)])
  }

  var is_seen = List.filled(parts.count, false)
  for cell, part in parts.of {
    face = paper.faces[cell] else continue
    if replace(edit is_seen[part], true) { continue }
    if Hinge.all.any(hinge => hinge.holds(face) and not held.has((part, hinge))) { return false }
  }

  parts.count > 0
}

// The whole width of her foot is hinged to the top of the shoe, and his toe cap is under it.
fn stands_on(footing: Footing, folds: [Fold]) -> Bool {
  foot = footing.her_foot
  [Hinge.her_feet, Hinge.toes, Hinge.soles].all(hinge => folds.any(fold => {
    fold.hinge == hinge and fold.span.left <= foot.left and foot.right <= fold.span.right
  }))
}

spec fn is_cell_covered(paper: Sheet, cell: Int) -> Bool {
  face = paper.faces[cell] else return true
  bottom = paper.grid.level(cell)
  0 <= paper.grid.x(cell) < folding.card_width
    and -folding.half_card <= bottom < folding.half_card
    and paper.frame.spot(face, bottom).is_covered()
    and paper.frame.spot(face, bottom + 1).is_covered()
}

fn is_covered(paper: Sheet) -> Bool {
  claim if result {
    every cell in 0..paper.faces.size { is_cell_covered(paper, cell) }
  }

  for cell, owner in paper.faces {
    invariant every earlier in 0..cell { is_cell_covered(paper, earlier) }

    face = owner else continue
    if not (0 <= paper.grid.x(cell) < folding.card_width) { return false }
    bottom = paper.grid.level(cell)
    for edge in [bottom, bottom + 1] {
      level = Level.of(edge) else return false
      if not paper.frame.spot(face, level).is_covered() { return false }
    }
  }

  true
}

// Paper is sturdy if it's more than this many cells from a cell that a cut touches. So a strip has
// to be 13 cells wide, which is 2.6 mm, to have any.
const margin = 5

// How far a corner may stick out from sturdy paper, in cells. It allows an angle of about 35°.
const longest_point = 22

// That alone would allow a short barb of any width. So a point also has to be within this many
// cells of paper that's a millimeter wide, which is what's left when one more cell is pared off.
const longest_tip = 7

// Pares the margin off both sides of every cut. If that parts the paper, or runs two cuts together,
// there was a neck.
fn thinness(paper: Sheet) -> Flaw? {
  grid = paper.grid
  var beside_cut = paper.faces.map(face => face is none)
  for cell in 0..grid.size() {
    grid.each_neighbor(cell, other => if not paper.are_joined(cell, other) {
      beside_cut[cell] = true
    })
  }

  pared = grid.grow(beside_cut, margin)
  sturdy = pared.map(is_pared => not is_pared)
  if count_pieces(paper, bridge_corners(paper, sturdy)) != 1
      or count_pieces(paper, pared) != count_cuts(paper) {
    return :narrow_neck
  }

  millimeter_wide = grid.grow(beside_cut, 1).map(is_pared => not is_pared)
  if has_sliver(paper, sturdy, longest_point) or has_sliver(paper, millimeter_wide, longest_tip) {
    return :sliver
  }

  none
}

// Spreads from the sturdy paper without crossing a cut, so that a sliver can't lean on its
// neighbor. A step to the side counts as one, so a diagonal point is held to a stricter limit.
fn has_sliver(paper: Sheet, sturdy: [Bool], longest: Int) -> Bool {
  var reached = copy sturdy, frontier = List<Int>()
  for cell, is_sturdy in sturdy {
    if is_sturdy { frontier.push(cell) }
  }

  for _ in 0..longest {
    for cell in replace(edit frontier, []) {
      paper.grid.each_neighbor(
        cell,
        other => if not reached[other] and paper.are_joined(cell, other) {
          reached[other] = true
          frontier.push(other)
        },
      )
    }
  }

  paper.grid.mask(cell => paper.faces[cell] is not none) != reached
}

// The tip of a slanting taper can be a cell that touches the rest only by its corner, which is no
// neck. This adds a cell to join any two that touch like that.
fn bridge_corners(paper: Sheet, region: [Bool]) -> List<Bool> {
  grid = paper.grid
  grid.mask(
    cell => region[cell]
      or (not grid.is_border(cell)
        and region[cell - 1]
        and (region[cell + grid.width] or region[cell - grid.width]))
  )
}

// Cuts that lead into each other count as one. They run between the cells' corners, and here each
// cell stands for its bottom left one.
fn count_cuts(paper: Sheet) -> Int {
  grid = paper.grid
  var is_on_cut = grid.mask(_ => false)
  for corner in 0..grid.size() {
    grid.each_neighbor(corner, other => if is_cut_between(paper, corner, other) {
      is_on_cut[corner] = true
    })
  }

  grid.pieces(is_on_cut, (a, b) => is_cut_between(paper, a, b)).count
}

fn is_cut_between(paper: Sheet, corner: Int, next_corner: Int) -> Bool {
  cell = min(corner, next_corner)
  across = if (corner - next_corner).abs() == 1 { cell - paper.grid.width } else { cell - 1 }
  not paper.grid.is_border(cell) and not paper.are_joined(cell, across)
}

fn count_pieces(paper: Sheet, region: [Bool]) -> Int {
  paper.grid.pieces(region, (_, _) => true).count
}
