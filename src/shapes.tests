fn area(outline: [Point]) -> F64 {
  var twice = 0.0
  for i, point in outline { twice += point.cross(outline[(i + 1) % outline.size]) }
  twice / 2.0
}

test "shapes have the areas that they should" {
  expect area(box(1.0, 2.0, 4.0, 6.0)) == 12.0
  expect area(circle(at(5.0, 5.0), 2.0)).is_near(4.0 * pi, 0.1)
  expect area(limb(at(0.0, 0.0), 1.0, at(3.0, 4.0), 1.0)).is_near(10.0 + pi, 0.1)
  expect area(rounded_box(0.0, 0.0, 6.0, 4.0, 1.0)).is_near(20.0 + pi, 0.1)
}

test "rounding keeps a corner that's given twice" {
  outline = rounded([at(0.0, 0.0), at(0.0, 0.0), at(8.0, 0.0), at(8.0, 8.0), at(0.0, 8.0)])
  expect outline.has(at(0.0, 0.0))
  expect outline.all(point => (point - at(8.0, 8.0)).length() > 1.0)
}

test "a joint keeps both bones their length, or else is straight" {
  expect joint(at(0.0, 0.0), at(8.0, 0.0), 10.0, 1.0) == at(4.0, 3.0)
  expect joint(at(0.0, 0.0), at(12.0, 0.0), 10.0, 1.0) == at(6.0, 0.0)
}

test "axes lean toward the way that they face" {
  axes = Axes(at(10.0, 0.0), 2.0, pi / 2.0, -1.0)
  expect (axes.at(0.0, 1.0) - at(8.0, 0.0)).length() < 0.000001
  expect (axes.at(1.0, 0.0) - at(10.0, -2.0)).length() < 0.000001
}

expect distance_to_segment(at(1.0, 2.0), at(0.0, 0.0), at(4.0, 0.0)) == 2.0
expect distance_to_segment(at(7.0, 4.0), at(0.0, 0.0), at(4.0, 0.0)) == 5.0

expect Axes(at(1.0, 0.0), 2.0, 0.0, 1.0).points("0,0! -1,.5")
  == [at(1.0, 0.0), at(1.0, 0.0), at(-1.0, 1.0)]
