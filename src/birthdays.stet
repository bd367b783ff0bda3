// Her birthdays, and how tall she was at each.
import ./height { Height }
import ./waltz { Beat }

pub type Age = Int where 0 <= it <= 99
pub data Birthday { age: Age, height: Height }

pub const most_earlier = 18

pub type Problem = too_many | twice(Age) | not_earlier(Age) | shrinks(from: Age, to: Age)

pub fn Problem.message(self) -> Text {
  match self {
    :too_many => "there can be at most {most_earlier} --earlier birthdays"
    :twice(age) => "age {age} is given twice, but each --earlier age has to be new, and below --age"
    :not_earlier(age) => "an --earlier age has to be below today's --age, but {age} isn't"
    :shrinks(from, to) => "she can't have been taller at {from} than at {to}"
  }
}

// The two sides of AGE:HEIGHT, which may not be an age or a height.
pub data Parts { age: Str, height: Str }

pub fn split(text: Str) -> Parts? {
  (age, tall) = text.cut(':')
  Parts { age, height: try tall }
}

// Reads a birthday such as 4:98 or 4:3ft2.
pub fn parse(text: Str) -> Birthday? {
  parts = try split(text)
  age = try Age.of(try parts.age.parse_digits(10))
  Birthday { age, height: try height.parse(parts.height) }
}

// All her birthdays, youngest first, ending with today's.
pub fn in_order(earlier: [Birthday], today: Birthday) -> List<Birthday> {
  // None is lost or made up.
  claim if succeeds { is_permutation(result[..earlier.size], earlier) }
  claim if succeeds {
    result.size == earlier.size + 1 <= 19 and result[earlier.size] == today
  }

  // She gets older, and never shorter.
  claim if succeeds {
    every i in 1..result.size { can_follow(result[i - 1], result[i]) }
  }

  if earlier.size > most_earlier { fail Problem.too_many }
  all = earlier.sorted_by(birthday => birthday.age) + [today]
  if all.first_where(birthday => birthday.age > today.age) is some(late) {
    fail Problem.not_earlier(late.age)
  }

  for i in 1..all.size {
    if all[i - 1].age == all[i].age { fail Problem.twice(all[i].age) }
  }

  for i in 1..all.size {
    if all[i - 1].height.nanometers > all[i].height.nanometers {
      fail Problem.shrinks(all[i - 1].age, all[i].age)
    }
  }

  all
}

spec fn can_follow(before: Birthday, after: Birthday) -> Bool {
  before.age < after.age and before.height.nanometers <= after.height.nanometers
}

// When she grows from card to card, which of `count` birthdays a beat shows. The youngest is 0.
pub fn shown_on(beat: Beat, count: Size) -> Int {
  require count > 0

  // Card k shows the nearest to (k - 1)(count - 1) / 5, which is never a tie.
  claim (5 * result - (beat.number() - 1) * (count - 1)).abs() <= 2

  // The waltz starts with her youngest and ends with today's.
  claim 0 <= result < count
  claim if beat == :one { result == 0 }
  claim if beat == :six { result == count - 1 }

  (Int(beat) * (count - 1) + 2) / 5
}

// Her age at the last of these birthdays, and how she has grown since the one before.
pub fn caption(so_far: [Birthday]) -> Text? {
  today = try so_far.last()
  before = so_far.get(so_far.size - 2) else return "Age {today.age}"
  match today.height.describe_growth(before.height) {
    some(grown) => "Age {today.age} · {grown} taller than at {before.age}"
    none => "Age {today.age} · as tall as at {before.age}"
  }
}
