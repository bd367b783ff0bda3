import ./shapes { at }

expect narrowest([]) == F64.infinity()

test "a bridge between two cuts is measured, however short they are" {
  cuts: List<List<Point>> = [[at(0.0, 0.0), at(2.0, 0.0)], [at(1.0, 1.5), at(1.0, 2.0)]]
  expect narrowest(cuts) == 1.5 and narrowest(cuts.reversed()) == 1.5
}

test "so is a neck in one cut" {
  head: List<Point> = [
    at(-5.0, 0.0),
    at(-1.0, 4.0),
    at(-5.0, 8.0),
    at(5.0, 8.0),
    at(1.0, 4.0),
    at(5.0, 0.0),
  ]
  expect narrowest([head]) == 2.0
}

test "a long tongue is a strip and a short one is a point, even if it's made of two cuts" {
  (length, width) = each((5.1, 2.0), (5.0, F64.infinity()))
  expect narrowest([
    [at(0.0, 0.0), at(0.0, length), at(2.0, length)],
    [at(2.0, 0.0), at(2.0, length)],
  ]) == width
}

test "a point may taper to nothing" {
  expect narrowest([[at(-3.0, 0.0), at(-0.5, 5.0), at(0.0, 6.0), at(0.5, 5.0), at(3.0, 0.0)]])
    == F64.infinity()
}
