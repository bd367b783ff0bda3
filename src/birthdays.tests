import ../test/heights

// Birthdays as they'd be typed, with today's last.
fn ordered(typed: Str) -> List<Birthday> {
  all = typed.words().map(word => parse(word) else panic("a birthday"))
  in_order(all[..all.size - 1], all[all.size - 1])
}

test "reads an age and a height in any form" {
  (typed, age) = each(("0", 0), ("4", 4), ("99", 99))
  tall = each("98", "98.5cm", "0.98m", "38in", "3ft2", "3 ft 2 in", "3'2\"")
  expect parse("{typed}:{tall}")?.age == age
    and parse("{typed}:{tall}")?.height == height.parse(tall)
}

test "refuses what isn't a birthday" {
  expect parse(each("", "4", "4:", ":98", "4 98", "4:98:99", "4:tall", "4:29", "4:301")) is none
  expect parse("{each("100", "-1", "+4", "4.5", "four", "99999999999999999999")}:98") is none
}

test "any text is read or refused" (text: Text) { _ = parse(text) }

test "earlier birthdays can come in any order, and skip years" {
  expect ordered("4:98 0:50 2:84 6:112").map(birthday => birthday.age) == [0, 2, 4, 6]
}

test "an age has to be new, and below today's" {
  expect ordered("4:98 2:84 4:{each("98", "99", "97")} 5:105") fails Problem.twice(4)
  expect ordered("5:105 5:105") fails Problem.twice(5)
  expect ordered("6:110 4:98 5:105") fails Problem.not_earlier(6)
}

test "she can stay the same height, but can't shrink by a hair" {
  expect ordered("15:162.56 16:5ft4 17:64in 18:1.6256m") succeeds
  expect ordered("4:98 3:3ft3 5:105") fails Problem.shrinks(3, 4)
  expect ordered("4:105.01 5:105") fails Problem.shrinks(4, 5)
}

test "there can be 18 earlier birthdays, and no more" {
  expect ordered(List.filled_by(19, age => "{age}:100").join(" ")).size == 19
  expect ordered(List.filled_by(20, age => "{age}:100").join(" ")) fails Problem.too_many
}

type Young = Int where 0 <= it <= 5
type Small = Int where 1000 <= it <= 1002

test "birthdays are refused just when two of them clash" (drawn: List<(Young, Small)>) {
  all = drawn.first_items(4)
    .map(((age, millimeters)) => Birthday { age, height: heights.metric(millimeters) })

  today = all.last() else return
  earlier = all[..all.size - 1]
  is_fine = earlier.all(one => one.age < today.age)
    and all.all(one => all.count(other => other.age == one.age) == 1)
    and not all.any(
      one => all.any(
        other => one.age < other.age and one.height.millimeters > other.height.millimeters
      )
    )
  if is_fine {
    expect in_order(earlier, today) == all.sorted_by(birthday => birthday.age)
  } else {
    expect in_order(earlier, today) fails
  }
}

test "the caption compares today with the latest earlier birthday" {
  (typed, expected) = each(
    ("5:105", "Age 5"),
    ("4:98 2:84 5:105", "Age 5 · 7 cm taller than at 4"),
    ("0:50 5:3ft5", "Age 5 · 1 ft 9 in taller than at 0"),
    ("15:150 16:162 17:5ft4", "Age 17 · as tall as at 16"),
  )
  expect caption(ordered(typed)) == expected
}

expect caption([]) is none

test "the birthdays are spread evenly over the six cards" {
  (count, shown) = each(
    (2, [0, 0, 0, 1, 1, 1]),
    (4, [0, 1, 1, 2, 2, 3]),
    (6, [0, 1, 2, 3, 4, 5]),
    (19, [0, 4, 7, 11, 14, 18]),
  )
  expect Beat.all.map(beat => shown_on(beat, count)) == shown
}
