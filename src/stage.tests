test "the taller dancer sets the scale" {
  expect Sizes(1800, 1050) == Sizes { father: 180, daughter: 105 }
  expect Sizes(1500, 1800) == Sizes { father: 150, daughter: 180 }
  expect Sizes(1700, 1700) == Sizes { father: 180, daughter: 180 }
}

test "nobody is drawn at less than a third of the other" {
  expect is_to_scale(1800, 600) and not is_to_scale(1800, 599) and not is_to_scale(599, 1800)
  expect Sizes(3000, 300) == Sizes { father: 180, daughter: 60 }
}

test "the stepping shoe moves, and no two cards are alike" (
  parent: Millimeters,
  child: Millimeters,
) {
  stances = Beat.all.map(beat => stance(Sizes(parent, child), beat))
  for i, one in stances { expect not stances[..i].has(one) }
}
