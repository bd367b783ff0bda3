// Each test spoils a good card in one way, to show that the inspection notices.
import ./pose
import ./stage { Sizes }

const posed = pose.new(Sizes { father: 180, daughter: 105 }, :one)

fn flaw_after(spoil: fn(edit Sheet)) -> Flaw? {
  var paper = sheet.cut_out(posed)
  spoil(edit paper)
  find_flaw(paper, posed.stance)
}

fn Sheet.paint(edit self, left: Int, bottom: Int, width: Int, height: Int, face: Face?) {
  for level in bottom..bottom + height {
    for x in left..left + width {
      @faces[@grid.cell(x, level) else panic("on the grid")] = face
    }
  }
}

// Two holes in the top right of the wall, which is far from the dancers.
fn Sheet.punch_holes(edit self, apart: Int, height: Int) {
  (x, level) = (@grid.left + @grid.width - 70, @grid.bottom + @grid.height - 110)
  @paint(x, level, 10, height, none)
  @paint(x + 10 + apart, level, 10, height, none)
}

test "a good card passes" {
  expect flaw_after((edit _) => {}) is none
}

test "an island is found" {
  expect flaw_after((edit paper) => paper.paint(paper.grid.left + 5, 300, 20, 20, :daughter))
    == :in_pieces
}

test "a hand that has let go is found" {
  level = posed.frame.level(:his_upper_hand) - 1
  expect flaw_after((edit paper) => paper.paint(posed.upper_hand.left, level, 22, 1, none))
    == :loose
}

test "a crease in the wrong place is found" {
  expect flaw_after((edit paper) => paper.frame.hat += 1) == :in_pieces
}

test "a foot that's partly off its shoe is found" {
  foot = posed.stance.left.her_foot
  level = posed.frame.level(:her_feet) - 1
  expect flaw_after((edit paper) => paper.paint(foot.right - 2, level, 2, 1, none)) == :foot_off
}

test "paper that would poke out when shut is found" {
  var paper = sheet.cut_out(posed)
  paper.frame.depth = 200
  expect is_covered(sheet.cut_out(posed)) and not is_covered(paper)
}

test "so is paper that's off either side of the card" {
  var paper = sheet.cut_out(posed)
  furthest = 750 - paper.grid.width
  paper.grid.left = each(-1, 0, furthest, furthest + 1)
  expect is_covered(paper) == (0 <= paper.grid.left <= furthest)
}

test "a fold under 4 mm is found" {
  level = posed.frame.level(:her_lower_hand)
  expect flaw_after((edit paper) => paper.paint(posed.lower_hand.left, level, 3, 20, none))
    == :short_fold
}

test "a strip passes at 2.6 mm and at no width under that, however short it is" {
  (width, height) = (each(1..=13), each(1, 60))
  flaw = flaw_after((edit paper) => paper.punch_holes(width, height))
  if width == 13 { expect flaw is none } else { expect flaw == :narrow_neck }
}

test "a thin tongue is found" {
  expect flaw_after((edit paper) => {
    (x, level) =
      (paper.grid.left + paper.grid.width - 70, paper.grid.bottom + paper.grid.height - 110)
    paper.paint(x, level, 40, 50, none)
    paper.paint(x + 15, level, 8, 25, :wall)
  }) == :sliver
}

test "so is any barb that's under a millimeter wide and over a millimeter and a half long" {
  (width, length) = (each(1..5), each(8, 14, 20))
  expect flaw_after((edit paper) => {
    (x, level) =
      (paper.grid.left + paper.grid.width - 70, paper.grid.bottom + paper.grid.height - 110)
    paper.paint(x, level, 40, 50, none)
    paper.paint(x + 15, level, width, length, :wall)
  }) == :sliver
}
