// Each test spoils a good card in one way, to show that the inspection notices.
import ./pose
import ./shapes { at }
import ./stage { Sizes, Span }

const posed = pose.new(Sizes { father: 180, daughter: 105 }, :one)

fn flaw_after(spoil: fn(edit Sheet)) -> Flaw? {
  var paper = sheet.cut_out(posed)
  spoil(edit paper)
  find_flaw(paper, posed.stance)
}

fn Sheet.paint(edit self, left: Int, bottom: Int, width: Int, height: Int, face: Face?) {
  for level in bottom..bottom + height {
    for x in left..left + width {
      @faces[@grid.cell(x, level) else panic("on the grid")] = face
    }
  }
}

// Two holes in the top right of the wall, which is far from the dancers.
fn Sheet.punch_holes(edit self, apart: Int, height: Int) {
  (x, level) = (@grid.left + @grid.width - 70, @grid.bottom + @grid.height - 110)
  @paint(x, level, 10, height, none)
  @paint(x + 10 + apart, level, 10, height, none)
}

test "a good card passes" {
  expect flaw_after((edit _) => {}) is none
}

test "an island is found" {
  expect flaw_after((edit paper) => paper.paint(paper.grid.left + 5, 300, 20, 20, :daughter))
    == :in_pieces
}

test "a hand that has let go is found" {
  level = posed.frame.level(:his_upper_hand) - 1
  expect flaw_after((edit paper) => paper.paint(posed.upper_hand.left, level, 22, 1, none))
    == :loose
}

test "a crease in the wrong place is found" {
  expect flaw_after((edit paper) => paper.frame.hat += 1) == :in_pieces
}

test "a foot that's partly off its shoe is found" {
  foot = posed.stance.left.her_foot
  level = posed.frame.level(:her_feet) - 1
  expect flaw_after((edit paper) => paper.paint(foot.right - 2, level, 2, 1, none)) == :foot_off
}

test "paper that would poke out when shut is found" {
  var paper = sheet.cut_out(posed)
  paper.frame.depth = 200
  expect is_covered(sheet.cut_out(posed)) and not is_covered(paper)
}

test "so is paper that's off either side of the card" {
  var paper = sheet.cut_out(posed)
  furthest = 750 - paper.grid.width
  paper.grid.left = each(-1, 0, furthest, furthest + 1)
  expect is_covered(paper) == (0 <= paper.grid.left <= furthest)
}

test "a fold under 4 mm is found" {
  level = posed.frame.level(:her_lower_hand)
  expect flaw_after((edit paper) => paper.paint(posed.lower_hand.left, level, 3, 20, none))
    == :short_fold
}

test "a strip passes at 2.6 mm and at no width under that, however short it is" {
  (width, height) = (each(1..=13), each(1, 60))
  flaw = flaw_after((edit paper) => paper.punch_holes(width, height))
  if width == 13 { expect flaw is none } else { expect flaw == :narrow_neck }
}

test "a thin tongue is found" {
  expect flaw_after((edit paper) => {
    (x, level) =
      (paper.grid.left + paper.grid.width - 70, paper.grid.bottom + paper.grid.height - 110)
    paper.paint(x, level, 40, 50, none)
    paper.paint(x + 15, level, 8, 25, :wall)
  }) == :sliver
}

test "so is any barb that's under a millimeter wide and over a millimeter and a half long" {
  (width, length) = (each(1..5), each(8, 14, 20))
  expect flaw_after((edit paper) => {
    (x, level) =
      (paper.grid.left + paper.grid.width - 70, paper.grid.bottom + paper.grid.height - 110)
    paper.paint(x, level, 40, 50, none)
    paper.paint(x + 15, level, width, length, :wall)
  }) == :sliver
}

// The cuts are in millimeters from the left end of a fold that's 20 mm long.
fn flaw_with_cuts(cuts: [List<Point>], hinge: Hinge = :gutter) -> Flaw? {
  level = posed.frame.level(hinge)
  find_flaw_in_lines(Pattern {
    cuts: cuts.map(cut => cut.map(point => point + at(40.0, to_mm(level)))),
    folds: [
      Fold { hinge, level, span: Span { left: 0, right: 50 } },
      Fold { hinge, level, span: Span { left: 200, right: 300 } },
    ],
    borders: [],
    scraps: [],
  })
}

test "a cut is found beside any fold, if it's under a millimeter away for over three" {
  (gap, length) = (each(-1.01, -0.99, 0.0, 0.5, 0.99, 1.01), each(3.0, 3.01, 15.0))
  flaw = flaw_with_cuts([[at(5.0, gap), at(5.0 + length, gap)]], each(Hinge.all))
  if gap.abs() < 1.0 and length > 3.0 { expect flaw == :beside_fold } else { expect flaw is none }
}

test "a cut may cross a fold, unless it's at too shallow a slant" {
  (run, rise) = (each(0.0, 5.9, -5.9, 6.1, -6.1), each(4.0, -4.0))
  flaw = flaw_with_cuts([[at(10.0, -rise / 2.0), at(10.0 + run, rise / 2.0)]])
  expect (flaw is none) == (run.abs() < 6.0)
}

test "a cut may go on from either end of a fold, in line with it" {
  overlap = each(0.0, 2.9, 3.1)
  cut: List<Point> =
    each([at(-10.0, 0.0), at(overlap, 0.0)], [at(20.0 - overlap, 0.0), at(30.0, 0.0)])
  expect (flaw_with_cuts([cut]) is none) == (overlap < 3.0)
}

test "one stretch can be made of two cuts, even on opposite sides, but not across a gap" {
  (start, side) = (each(6.5, 7.0, 7.1), each(0.5, -0.5))
  flaw =
    flaw_with_cuts([[at(9.0, side), at(start, side)], [at(5.0, 0.5), at(6.0, 0.9), at(7.0, 0.5)]])
  expect (flaw is none) == (start > 7.0)
}
