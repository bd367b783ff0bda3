import ./stage { Sizes }
import ./waltz { Beat }

fn example(beat: Beat) -> Sheet {
  cut_out(pose.new(Sizes { father: 180, daughter: 105 }, beat))
}

test "a card has every face and every hinge, and only page at its border" {
  sheet = example(each(Beat.all))
  expect Face.all.all(face => sheet.faces.has(face))
  var hinges = Set<Hinge>()
  for cell, face in sheet.faces {
    if sheet.hinge_above(cell) is some(hinge) { hinges.add(hinge) }
    if sheet.grid.is_border(cell) { expect is_page(face) }
  }

  expect hinges.size == Hinge.all.size
}

test "faces that touch anywhere but at their crease are cut apart" {
  frame = Frame { depth: 100, hat: 480, upper_hand: 300, lower_hand: 200 }
  offset = each(-1, 0, 1)
  grid = Grid { left: 0, bottom: frame.level(:her_feet) - 1 + offset, width: 2, height: 2 }
  sheet = Sheet { grid, frame, faces: [:shoes, :shoes, :daughter, :shoes] }
  expect sheet.are_joined(0, 2) == (offset == 0)
  expect sheet.are_joined(0, 1) and not sheet.are_joined(2, 3)
}
