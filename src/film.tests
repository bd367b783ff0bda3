test "the sprocket holes keep their pitch across the join between two cards" {
  row = sprockets().filter(center => center.y > 0.0).map(center => center.x)
  strip = row + row.map(x => x + width)
  for i in 1..strip.size { expect strip[i] - strip[i - 1] == 18.75 }
}

test "each hole has 3 mm of card around it" {
  for point in sprockets().flat_map(hole) {
    expect 3.0 <= point.x <= width - 3.0
    expect ballroom.top + 3.0 <= point.y.abs() <= half_height - 3.0
  }
}
