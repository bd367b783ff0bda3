type Tenths = Int where 40 <= it <= 1500

test "a valley is at least three separate dots, from end to end" (tenths: Tenths) {
  length = F64(tenths) / 10.0 - 2.0 * inset
  [dot, gap] = dashes(:valley, length) else panic("two numbers")
  expect dot == 0.0 and 0.8 < gap < 1.3
  expect (length / gap).is_near((length / gap).round(), 0.000001) and length / gap > 1.99
}

test "a mountain begins and ends with a dash, and has a dot between each two" (tenths: Tenths) {
  length = F64(tenths) / 10.0 - 2.0 * inset
  [dash, gap, dot, _] = dashes(:mountain, length) else panic("four numbers")
  repeats = (length - dash) / (dash + 2.0 * gap)
  expect dot == 0.0 and dash > 0.6
  expect repeats.is_near(repeats.round(), 0.000001) and repeats > 0.99
}
