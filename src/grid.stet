// Regions of a sheet, as square cells a fifth of a millimeter wide.
import ./folding { cells_per_mm }
import ./shapes { Point }

// A rectangle of cells, which are numbered by rows from the bottom. The cell at (x, level) has that
// point as its bottom left corner.
pub data Grid { left: Int, bottom: Int, width: Size, height: Size }

// Whether each cell is in a region.
pub type Mask = List<Bool>

pub fn Grid.size(self) -> Int { @width * @height }

pub fn Grid.x(self, cell: Int) -> Int { @left + cell % @width }

pub fn Grid.level(self, cell: Int) -> Int { @bottom + cell / @width }

pub fn Grid.cell(self, x: Int, level: Int) -> Int? {
  (column, row) = (x - @left, level - @bottom)
  if 0 <= column < @width and 0 <= row < @height { row * @width + column } else { none }
}

pub fn Grid.is_border(self, cell: Int) -> Bool {
  column = cell % @width
  column == 0 or column == @width - 1 or cell < @width or cell >= @size() - @width
}

pub fn Grid.mask(self, has: fn(Int) -> Bool) -> Mask { List.filled_by(@size(), has) }

// Visits the cells that share a side with this one.
pub inline fn Grid.each_neighbor(self, cell: Int, visit: fn(Int)) {
  column = cell % @width
  if column > 0 { visit(cell - 1) }
  if column < @width - 1 { visit(cell + 1) }
  if cell >= @width { visit(cell - @width) }
  if cell < @size() - @width { visit(cell + @width) }
}

// Visits the cells whose centers are inside an outline, which is in millimeters and on the grid.
pub fn Grid.each_inside(self, outline: [Point], visit: fn(Int)) {
  // Scaled like this, the center of a cell is at its whole-number position.
  corners = outline.map(point => point * F64(cells_per_mm) - 0.5)
  var crossings = List<(Int, Int)>()
  for i, from in corners {
    to = corners[(i + 1) % corners.size]
    for level in round_up(min(from.y, to.y))..round_up(max(from.y, to.y)) {
      x = from.x + (to.x - from.x) * (F64(level) - from.y) / (to.y - from.y)
      crossings.push((level, round_up(x)))
    }
  }

  crossings.sort()
  for i in 0..crossings.size by 2 {
    (level, left) = crossings[i]
    for x in left..crossings[i + 1].1 {
      visit(@cell(x, level) else panic("a shape is off the grid"))
    }
  }
}

fn round_up(value: F64) -> Int { value.ceil().to_int() else panic("an outline is finite") }

// The cells that are at most `radius` cells from a region.
pub fn Grid.grow(self, region: [Bool], radius: Size) -> Mask {
  reaches = List.filled_by(radius + 1, rise => (radius * radius + radius - rise * rise).isqrt())
  var grown = copy region
  for cell, is_inside in region {
    if not is_inside { continue }
    var is_edge = false
    @each_neighbor(cell, other => if not region[other] { is_edge = true })
    if not is_edge { continue }
    (column, row) = (cell % @width, cell / @width)
    for other_row in max(row - radius, 0)..min(row + radius + 1, @height) {
      reach = reaches[(other_row - row).abs()]
      for other in max(column - reach, 0)..min(column + reach + 1, @width) {
        grown[other_row * @width + other] = true
      }
    }
  }

  grown
}

// The connected pieces of a region. `of` gives each cell's piece, or -1 if it's outside the region.
pub data Pieces { count: Int, of: List<i32> }

// Two neighbors in the region are in the same piece if `are_joined` says so.
pub fn Grid.pieces(self, region: [Bool], are_joined: fn(Int, Int) -> Bool) -> Pieces {
  var of = List.filled(region.size, i32(-1)), count = 0, waiting = List<Int>()
  for start, is_inside in region {
    if not is_inside or of[start] >= 0 { continue }
    of[start] = i32(count)
    waiting.push(start)
    while waiting.pop() is some(cell) {
      @each_neighbor(cell, other => if region[other] and of[other] < 0 and are_joined(cell, other) {
        of[other] = i32(count)
        waiting.push(other)
      })
    }

    count += 1
  }

  Pieces { count, of }
}

// The cells of the pieces that have a seed in them.
pub fn Pieces.holding(self, is_seed: fn(Int) -> Bool) -> Mask {
  var is_kept = List.filled(@count, false)
  for cell, piece in @of {
    if piece >= 0 and not is_kept[piece] and is_seed(cell) { is_kept[piece] = true }
  }

  @of.map(piece => piece >= 0 and is_kept[piece])
}
