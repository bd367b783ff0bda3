import ./shapes { at }

const small = Grid { left: -2, bottom: -3, width: 8, height: 7 }

test "a box covers exactly its cells" {
  var cells = List<(Int, Int)>()
  small.each_inside(
    shapes.box(-0.2, 0.0, 0.4, 0.4),
    cell => cells.push((small.x(cell), small.level(cell))),
  )
  expect cells == [(-1, 0), (0, 0), (1, 0), (-1, 1), (0, 1), (1, 1)]
}

test "a circle covers its area" {
  var count = 0
  Grid { left: 0, bottom: 0, width: 100, height: 100 }.each_inside(
    shapes.circle(at(10.0, 10.0), 8.0),
    _ => count += 1,
  )
  expect 4990 < count < 5040
}

type Radius = Int where 0 <= it <= 5

test "growing matches measuring every pair of cells" (seeds: List<u8>, radius: Radius) {
  region = small.mask(cell => seeds.any(seed => Int(seed) % small.size() == cell))
  expected = small.mask(cell => seeds.any(seed => {
    other = Int(seed) % small.size()
    distance =
      F64(small.x(cell) - small.x(other)).hypot(F64(small.level(cell) - small.level(other)))
    distance < F64(radius) + 0.5
  }))

  expect small.grow(region, radius) == expected
}

test "pieces are parted by gaps and by cuts, and don't wrap around" {
  region = small.mask(cell => small.x(cell) != 0)
  halves = small.pieces(region, (_, _) => true)
  expect halves.count == 2
  expect halves.holding(cell => cell == 0) == small.mask(cell => small.x(cell) < 0)
  expect small.pieces(region, (a, b) => (small.level(a) < 0) == (small.level(b) < 0)).count == 4
}
