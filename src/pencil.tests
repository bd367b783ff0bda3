import ../test/heights { typed }

test "marks are in proportion to her true heights, above his shoes" {
  expect ["84", "98", "105"].map(then => mark_level(105, typed(then), typed("105")))
    == [4500, 5200, 5550]

  // She's drawn larger than life, and then she has outgrown him.
  expect ["40", "50"].map(then => mark_level(60, typed(then), typed("50"))) == [2700, 3300]
  expect ["30", "300"].map(then => mark_level(180, typed(then), typed("300"))) == [1200, 9300]
}

test "a label stays beside its mark unless it's crowded" {
  expect label_levels([1200, 4500, 5200, 5550, 9300]) == [1200, 4500, 5200, 5550, 9300]
  expect label_levels([3000, 5000, 5000, 5000, 7000]) == [3000, 4700, 5000, 5300, 7000]
}

test "a crowd at the top or the bottom of the door spreads into it" {
  expect label_levels([9300; 19]) == List.filled_by(19, i => 4000 + 300 * i)
  expect label_levels([1200; 19]) == List.filled_by(19, i => 1200 + 300 * i)
}
