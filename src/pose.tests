import ./height

test "the taller she grows, the higher their hands are" {
  beat = each(Beat.all)
  frames = [70, 100, 130, 160].map(daughter => new(Sizes { father: 180, daughter }, beat).frame)
  for i in 1..frames.size {
    expect frames[i].upper_hand > frames[i - 1].upper_hand
    expect frames[i].lower_hand > frames[i - 1].lower_hand
  }
}

test "a small child reaches up, and he reaches down" {
  pose = new(Sizes { father: 180, daughter: 80 }, each(Beat.all))
  expect pose.daughter.far_arm.end.y > pose.daughter.far_arm.root.y
  expect pose.father.far_arm.end.y < pose.father.far_arm.root.y
}

test "the two pairs of hands are a centimeter apart" (
  parent: height.Millimeters,
  child: height.Millimeters,
) {
  frame = new(Sizes(parent, child), each(Beat.all)).frame
  expect frame.upper_hand - frame.lower_hand >= 10 * folding.cells_per_mm
}
