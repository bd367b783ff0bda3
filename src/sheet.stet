// Shares out the middle of a card, so that each cell belongs to one face or is scrap. The cuts and
// folds are then just the borders between faces.
import ./daughter
import ./father
import ./folding { Face, Frame, Hinge, cells_per_mm }
import ./grid { Grid, Mask }
import ./ink
import ./pose { Pose }
import ./shapes { Outline }
import ./stage { Span, to_cells }

// A cell with no face is scrap. Beyond the grid there's only wall and floor.
pub data Sheet { grid: Grid, frame: Frame, faces: List<Face?> }

pub fn is_page(face: Face?) -> Bool { face == :wall or face == :floor }

// The hinge between a cell and the one above it.
pub fn Sheet.hinge_above(self, cell: Int) -> Hinge? {
  (below, above) = (try @faces[cell], try try @faces.get(cell + @grid.width))
  if below == above { return none }
  level = @grid.level(cell) + 1
  Hinge.all.first_where(
    hinge => hinge.below == below and hinge.above == above and @frame.level(hinge) == level
  )
}

// Whether there's no cut between two neighboring cells.
pub fn Sheet.are_joined(self, a: Int, b: Int) -> Bool {
  @faces[a] == @faces[b] or ((a - b).abs() == @grid.width and @hinge_above(min(a, b)) is not none)
}

// The page and the scraps reach only where a disc of this many cells' radius can, and from there
// into square corners. That's what keeps slivers out of the card.
const disc = 9
const disc_to_corner = 13

const widest_thread = 12  // In cells.

pub fn cut_out(posed: Pose) -> Sheet {
  (his, hers) = (ink.patches(father.picture(posed)), ink.patches(daughter.picture(posed)))
  grid = grid_around(his + hers, posed.frame)
  var sheet = Sheet { grid, frame: posed.frame, faces: List.filled(grid.size(), none) }
  sheet.place_father(his, posed.stance.right.ankle)
  for outline in hers {
    grid.each_inside(outline, cell => sheet.faces[cell] = :daughter)
  }

  sheet.place_strap(posed.hat, :hat, :hat_to_wall)
  sheet.place_strap(posed.upper_hand, :her_upper_hand, :his_upper_hand)
  sheet.place_strap(posed.lower_hand, :her_lower_hand, :his_lower_hand)

  roomy = grid.grow(sheet.faces.map(face => face is not none), disc).map(is_near => not is_near)
  sheet.place_page(roomy)
  scraps = sheet.scraps()
  crannies = grid.mask(cell => sheet.faces[cell] is none and not scraps[cell])
  sheet.fill_crannies(scraps)
  sheet.blunt_points(crannies)
  sheet.clear_gutter()
  sheet
}

fn grid_around(outlines: [Outline], frame: Frame) -> Grid {
  var left = Int.max_value(), right = Int.min_value(), top: Int = frame.level(:hat_to_wall)
  for outline in outlines {
    for point in outline {
      left = min(left, to_cells(point.x))
      right = max(right, to_cells(point.x))
      top = max(top, to_cells(point.y))
    }
  }

  margin = 2 * disc + 2
  bottom = frame.level(:soles)
  Grid {
    left: left - margin,
    bottom: bottom - margin,
    width: right - left + 2 * margin,
    height: top - bottom + 2 * margin,
  }
}

// His picture is creased across the shoes. What's behind `ankle` is the heel that he stands on.
fn Sheet.place_father(edit self, outlines: [Outline], ankle: Int) {
  (grid, frame) = (@grid, @frame)
  (heel, toes, instep) = (frame.level(:heel), frame.level(:toes), frame.level(:instep))
  for outline in outlines {
    grid.each_inside(outline, cell => {
      level = grid.level(cell)
      is_his_plane = level >= instep or (level >= heel and grid.x(cell) < ankle)
      @faces[cell] = if is_his_plane { :father } else if level >= toes { :shoes } else { :toe_caps }
    })
  }
}

fn Sheet.place_strap(edit self, span: Span, bottom: Hinge, top: Hinge) {
  for level in @frame.level(bottom)..@frame.level(top) {
    for x in span.left..span.right {
      @faces[@grid.cell(x, level) else panic("the grid covers the straps")] = bottom.above
    }
  }
}

// The wall and the floor each take what they can reach from their own side of the gutter. A tongue
// of one that crossed it would be a flap with nothing to hold it.
fn Sheet.place_page(edit self, roomy: [Bool]) {
  grid = @grid
  outside = grid
    .pieces(roomy, (a, b) => (grid.level(a) < 0) == (grid.level(b) < 0))
    .holding(cell => grid.is_border(cell))
  reached = @unclaimed_near(outside)
  page = grid
    .pieces(reached, (a, b) => (grid.level(a) < 0) == (grid.level(b) < 0))
    .holding(cell => outside[cell])
  for cell, is_reached in page {
    if is_reached {
      @faces[cell] = if grid.level(cell) < 0 { :floor } else { :wall }
    }
  }
}

// The gaps that are left, and are big enough to be worth cutting out. One that stops just short of
// the page is left in, since only a thread of paper would part them.
fn Sheet.scraps(self) -> Mask {
  roomy = @grid.grow(@faces.map(face => face is not none), disc).map(is_near => not is_near)
  gaps = @grid.pieces(@unclaimed_near(roomy), (_, _) => true)
  page = @faces.map(is_page)
  (beside_page, near_page) = (@grid.grow(page, 1), @grid.grow(page, widest_thread))
  is_big = gaps.holding(cell => roomy[cell])
  meets_page = gaps.holding(cell => beside_page[cell])
  nears_page = gaps.holding(cell => near_page[cell])
  @grid.mask(cell => is_big[cell] and (meets_page[cell] or not nears_page[cell]))
}

fn Sheet.unclaimed_near(self, centers: [Bool]) -> Mask {
  near = @grid.grow(centers, disc_to_corner)
  @grid.mask(cell => near[cell] and @faces[cell] is none)
}

// What's too narrow for the page or for a scrap goes to the nearest dancer, or failing that to
// whichever face can take it.
fn Sheet.fill_crannies(edit self, scraps: [Bool]) {
  grid = @grid
  for dancers_only in [true, false] {
    var frontier = Deque<(Int, Face)>()
    for cell, owner in @faces {
      if owner is some(face) and (face is :father | :daughter) == dancers_only {
        grid.each_neighbor(cell, other => if @faces[other] is none {
          frontier.push_back((other, face))
        })
      }
    }

    while frontier.pop_front() is some((cell, face)) {
      if @faces[cell] is not none or scraps[cell] or not has_room(@frame, face, grid.level(cell)) {
        continue
      }

      @faces[cell] = face
      grid.each_neighbor(cell, other => frontier.push_back((other, face)))
    }
  }
}

// Where two faces race into one cranny, either can be left with a barb. So a cranny's cell goes
// over to a neighbor that has more of the paper around it. That ends, since each change adds to the
// pairs of nearby cells that agree.
fn Sheet.blunt_points(edit self, crannies: [Bool]) {
  grid = @grid
  var is_settled = false
  while not is_settled {
    is_settled = true
    for cell, is_cranny in crannies {
      if not is_cranny { continue }
      grid.each_neighbor(cell, other => if @outnumbers(@faces[other], cell) {
        @faces[cell] = @faces[other]
        is_settled = false
      })
    }
  }
}

fn Sheet.outnumbers(self, rival: Face?, cell: Int) -> Bool {
  if rival == @faces[cell] { return false }
  if rival is some(face) and not has_room(@frame, face, @grid.level(cell)) { return false }
  @count_around(cell, rival) > @count_around(cell, @faces[cell])
}

// How many of the other cells within a millimeter belong to a face, or are scrap. A cranny is
// further than that from the grid's border.
fn Sheet.count_around(self, cell: Int, owner: Face?) -> Int {
  var count = 0
  for rise in -cells_per_mm..=cells_per_mm {
    for run in -cells_per_mm..=cells_per_mm {
      other = cell + rise * @grid.width + run
      if other != cell and @faces[other] == owner { count += 1 }
    }
  }

  count
}

// A cut may be in this many rows over the gutter, for this many cells at a stretch. That's a little
// stricter than the inspection, since tracing moves the cuts.
const rows_by_gutter = 6
const longest_by_gutter = 14

// A hem or a coattail that hangs just over the gutter would be cut alongside the fold. If that's at
// the fold's end, the dancer takes the sliver of wall, and the fold ends sooner. Anywhere else that
// would break the fold in two and leave a loose flap, so the dancer is trimmed.
fn Sheet.clear_gutter(edit self) {
  grid = @grid
  first = grid.cell(grid.left, 0) else panic("the grid spans the gutter")
  row = List.filled_by(grid.width, column => first + column)
  for stretch in row.chunks_by(cell => @dancer_over(cell)) {
    dancer = @dancer_over(stretch[0]) else continue
    if stretch.size <= longest_by_gutter { continue }
    is_mid_fold = @is_on_gutter(stretch[0] - 1) and @is_on_gutter(stretch[0] + stretch.size)
    for cell in stretch {
      for rise in 0..rows_by_gutter {
        @faces[cell + rise * grid.width] = if is_mid_fold { :wall } else { dancer }
      }
    }
  }
}

fn Sheet.is_on_gutter(self, cell: Int) -> Bool { @hinge_above(cell - @grid.width) == :gutter }

// Who hangs close over a cell of the wall that's on the gutter.
fn Sheet.dancer_over(self, cell: Int) -> Face? {
  if not @is_on_gutter(cell) { return none }
  for rise in 1..rows_by_gutter {
    face = @faces[cell + rise * @grid.width]
    if face is some(:father | :daughter) { return face }
  }

  none
}

// Whether a face can spread to a row without passing the creases that bound it.
fn has_room(frame: Frame, face: Face, level: Int) -> Bool {
  match face {
    :wall => level >= 0
    :floor => level < 0
    :father => level >= frame.level(:instep)
    :daughter => level >= frame.level(:her_feet)
    :toe_caps => frame.level(:soles) <= level < frame.level(:toes)
    :shoes => frame.level(:toes) <= level < frame.level(:instep)
    :hat_strap | :upper_hand | :lower_hand => false
  }
}
