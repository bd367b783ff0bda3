const example = Frame { depth: 100, hat: 480, upper_hand: 300, lower_hand: 200 }

test "each hinge is creased where its faces meet" {
  expect Hinge.all.map(hinge => example.level(hinge))
    == [0, -100, 380, 480, -135, -120, -85, -105, 180, 200, 80, 100]
}

test "her feet are on top of his shoes, between his ankles and his toe caps" (frame: Frame) {
  feet = frame.spot(:daughter, frame.level(:her_feet))
  expect feet.height == frame.spot(:father, frame.level(:instep)).height
  expect frame.depth < feet.depth < frame.spot(:toe_caps, frame.level(:toes)).depth
}

test "a spot under the floor, behind the wall or past the edge isn't covered" {
  expect Spot { height: 550, depth: 100 }.is_covered()
  (height, depth) = each((551, 100), (-1, 100), (100, -1))
  expect not Spot { height, depth }.is_covered()
}
