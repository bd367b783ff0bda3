import ./folding { Hinge }
import ./height { Couple }
import ./titles

test "every face is drawn" { expect Face.all.all(face => back_to_front.has(face)) }

test "the two faces of a hinge are seen to meet" (frame: Frame, hinge: Hinge) {
  level = frame.level(hinge)
  expect project(frame, hinge.below, level) == project(frame, hinge.above, level)
}

test "an upright face comes forward, and a flat one is lifted" {
  frame = Frame { depth: 50, hat: 500, upper_hand: 300, lower_hand: 200 }
  expect transform(frame, :wall) == "matrix(0.92 0.15 0 0.92 0 0)"
  expect transform(frame, :floor) == "matrix(0.92 0.15 -0.39 0.36 0 0)"
  expect transform(frame, :father) == "matrix(0.92 0.15 0 0.92 -3.9 -5.6)"
  expect transform(frame, :hat_strap) == "matrix(0.92 0.15 -0.39 0.36 -39 -56)"
}

test "each face is carried to its own place" {
  [parent, child] =
    ["180", "105"].filter_map(typed => height.parse(typed))[..] else panic("two heights")
  one = card.new(Couple { parent, child }, :one, titles.compose("")[0])
  svg = gallery([one])
  for face in Face.all {
    expect svg.contains("class='{face.name}' transform='{transform(one.pose.frame, face)}'")
  }
}
