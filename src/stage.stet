// How big the dancers are on paper, and where their feet are on each card.
import ./folding { Depth, cells_per_mm }
import ./height { Millimeters }
import ./waltz { Beat, Foot }

// A dancer's height on paper, in half millimeters. The taller one always has the most, so a parent
// stays the same size from year to year. At less than the least, a figure is too small to cut.
pub const tallest = 180
pub const shortest = 60
pub type Stature = Int where shortest <= it <= tallest

pub data Sizes { father: Stature, daughter: Stature }

pub fn Sizes.new(parent: Millimeters, child: Millimeters) -> Sizes {
  claim max(result.father, result.daughter) == 180

  // Each stature is to scale, to the nearest half millimeter.
  claim if 3 * min(parent, child) >= max(parent, child) {
    (result.daughter * max(parent, child) - 180 * child).abs() * 2 <= max(parent, child)
      and (result.father * max(parent, child) - 180 * parent).abs() * 2 <= max(parent, child)
  }

  // One who's under a third of the other gets a third, and the other is still the taller.
  claim if 3 * child < parent { result == Sizes { father: 180, daughter: 60 } }
  claim if 3 * parent < child { result == Sizes { father: 60, daughter: 180 } }

  taller = max(parent, child)
  Sizes { father: stature(parent, taller), daughter: stature(child, taller) }
}

// She never shrinks from one birthday to the next, and he never grows.
pub proof fn she_only_grows(parent: Millimeters, last_year: Millimeters, this_year: Millimeters) {
  require last_year <= this_year
  claim Sizes(parent, last_year).daughter <= Sizes(parent, this_year).daughter
  claim Sizes(parent, last_year).father >= Sizes(parent, this_year).father
}

fn stature(person: Millimeters, taller: Millimeters) -> Stature {
  require person <= taller

  max((2 * tallest * person + taller) / (2 * taller), shortest)
}

// If this is false, the shorter one is drawn larger than life.
pub fn is_to_scale(parent: Millimeters, child: Millimeters) -> Bool {
  claim result == (3 * child >= parent and 3 * parent >= child)

  min(parent, child) * tallest >= max(parent, child) * shortest
}

// A stretch across the card, in cells from its left edge, up to but not including `right`.
pub data Span { left: Int, right: Int }

// Where one of his shoes is, and the foot of hers that rides on it.
pub data Footing { ankle: Int, toe: Span, her_foot: Span }

pub data Stance { depth: Depth, left: Footing, right: Footing }

// The box step's pace at the scale of the card, in cells.
type Pace = Int where 0 <= it <= 18

fn Sizes.pace(self) -> Pace { waltz.pace(@father, @daughter) * cells_per_mm / (120 * 2) }

// They're seen from three-quarters on, with him facing right and a little toward us. So a step
// forward goes right, a step to his right goes left, and both come away from the wall.
pub fn stance(sizes: Sizes, beat: Beat) -> Stance {
  claim rides(result.left) and rides(result.right)

  // Paper can't cross itself, so both his ankles have to be to the left of both her feet.
  claim result.right.ankle < result.left.ankle
  claim result.left.ankle + 5 * cells_per_mm <= result.right.her_foot.left

  // Her near foot hides no more than half a millimeter of the far one.
  claim 2 * (result.right.her_foot.right - result.left.her_foot.left) <= cells_per_mm

  pace = sizes.pace()
  (left, right) = (waltz.place(beat, :left), waltz.place(beat, :right))
  toward_us = pace * (left.aside + right.aside) * 4 / 9 + pace * (left.forward + right.forward) / 6
  Stance {
    depth: 12 * cells_per_mm + toward_us,
    left: footing(pace, beat, :left),
    right: footing(pace, beat, :right),
  }
}

// All of her foot is on the toe of his shoe.
spec fn rides(footing: Footing) -> Bool {
  footing.toe.left <= footing.her_foot.left
    and footing.her_foot.left + 4 * cells_per_mm <= footing.her_foot.right
    and footing.her_foot.right <= footing.toe.right
}

fn footing(pace: Pace, beat: Beat, foot: Foot) -> Footing {
  place = waltz.place(beat, foot)
  start = if foot == :left { 328 } else { 308 }
  ankle = start + pace * place.forward / 2 - pace * place.aside * 2 / 5
  Footing {
    ankle,
    toe: Span { left: ankle + 60, right: ankle + 110 },
    her_foot: Span { left: ankle + 82, right: ankle + 104 },
  }
}

// Her feet are carried wherever his go: each keeps its place on its shoe from beat to beat, the
// shoe that's stepping does move, and the other doesn't slide.
pub proof fn she_is_carried(sizes: Sizes, beat: Beat) {
  spec now = stance(sizes, beat)
  spec before = stance(sizes, beat.previous())
  claim now.left.her_foot.left - before.left.her_foot.left == now.left.ankle - before.left.ankle
  claim now.right.her_foot.left - before.right.her_foot.left == now.right.ankle - before.right.ankle
  claim if beat.moves == :left { now.left.ankle != before.left.ankle }
  claim if beat.moves == :right { now.right.ankle != before.right.ankle }
  claim if beat.moves == :left { now.right == before.right } else { now.left == before.left }
}

pub fn to_mm(cells: Int) -> F64 { F64(cells) / F64(cells_per_mm) }

// The nearest whole number of cells.
pub fn to_cells(mm: F64) -> Int {
  (mm * F64(cells_per_mm)).round().to_int() else panic("a length on a card is finite")
}
