// The two heights: how they're drawn and printed, and those that are refused.
import shlex
import server/scenarios { CommandResult, run_command }
import ./helpers { diagram_of, door_of, print_and_save, refusal_of, scale_note, with_tool }
import /test/maker
import /test/reader

type Tenths = Int where 10 <= it <= 1180

fn decimal(tenths: Int) -> Text { "{tenths / 10}.{tenths % 10}".trim_suffix(".0") }

test "the first height is his and the second is hers, in paper and in print" with scenarios {
  set_time_limit(120s)
  (typed, parent, child, carried, heights) = each(
    ("180 105", 180, 105, "Carried 84 cm", "Papa 180 cm · his partner 105 cm"),
    ("105 180", 105, 180, "Carried 53 cm", "Papa 105 cm · his partner 180 cm"),
    ("6ft 127", 72, 50, "Carried 3 ft 0 in", "Papa 6 ft 0 in · his partner 127 cm"),
    ("200 50", 200, 50, "Carried 40 cm", "Papa 200 cm · his partner 50 cm"),
  )
  with_tool(() => {
    one = reader.read_card(run_command("{typed} --card 6").stdout)
    expect maker.make(one).check_scale(parent, child) succeeds
    expect diagram_of(one).has(carried) and diagram_of(one).has(heights)
  })
}

test "says when a dancer isn't to scale" with scenarios {
  with_tool(() => {
    expect run_command("{each("200 50", "50 200")} -o cards.svg")
      == CommandResult { stderr: scale_note }
  })
}

test "says nothing when one is exactly a third of the other" with scenarios {
  with_tool(() => {
    expect run_command("{each("180 60", "60 180")} --card 1 -o card.svg") == CommandResult {}
  })
}

test "half an inch rounds up, on the door and by the diagram" with scenarios {
  set_time_limit(120s)
  with_tool(() => {
    typed = "6ft 3ft5.5 --age 5 --earlier 4:3ft4.5 --card 6"
    one = reader.read_card(print_and_save(typed, "half.svg"))
    expect door_of(one).map(mark => mark.0) == ["4 · 3 ft 5 in", "5 · 3 ft 6 in"]
    expect diagram_of(one).has("Papa 6 ft 0 in · his partner 3 ft 6 in")
    expect diagram_of(one).last() == "Age 5 · 1 in taller than at 4"
  })
}

test "every height on a card is rounded just once" with scenarios {
  set_time_limit(120s)
  with_tool(() => {
    typed = "1.7949m 104.45 --age 5 --earlier 4:98.49 --card 6"
    one = reader.read_card(run_command(typed).stdout)
    expect door_of(one).map(mark => mark.0) == ["4 · 98 cm", "5 · 104 cm"]
    expect diagram_of(one).has("Papa 179 cm · his partner 104 cm")
  })
}

test "refuses a height that isn't one" with scenarios {
  with_tool(() => {
    expect run_command("180 1.05") == CommandResult {
      exit_code: 2,
      stderr: "papas-shoes: the child's height should be from 30 cm to 3 m, as in 180, 1.8m or 5ft11, but is \"1.05\"\n",
    }

    expect run_command("180").exit_code == 2
  })
}

test "a height isn't read in a unit that I didn't mean" with scenarios {
  (typed, why) = each(
    ("5ft11 3ft5 --age 5 --earlier 4:38", "unit"),
    ("5ft11 41", "unit"),
    ("5.11ft 105", "inches"),
    ("5.5ft6 105", "inches"),
  )
  with_tool(() => { expect refusal_of(typed).contains(why) })
}

test "a bare number that could be her height in inches is never drawn in centimeters" (
  one: Tenths,
  other: Tenths,
) with scenarios {
  // The one in inches is a person's height, and the bare one is no taller.
  tall = max(max(one, other), 120)
  bare = decimal(each(min(one, other), tall))
  beside = each("{decimal(tall)}in", "{tall / 120}ft{decimal(tall % 120)}")
  typed = each("{beside} {bare}", "180 {beside} --age 5 --earlier 3:30cm --earlier 4:{bare}")
  with_tool(() => {
    expect refusal_of("{typed} -o cards.svg").contains("its unit")
  })
}

test "any other bare number is in centimeters, and so is one that says so" with scenarios {
  set_time_limit(120s)
  (typed, printed) = each(
    ("5ft11 71.01", "his partner 71 cm"),
    ("5ft11 41cm", "his partner 41 cm"),
    ("180 41", "his partner 41 cm"),
    ("41 5ft11", "Papa 41 cm"),
    ("5ft11 3ft5 --age 5 --earlier 0:41.01", "0 · 41 cm"),
    ("5ft11 3ft5 --age 5 --earlier 0:38cm", "0 · 38 cm"),
    ("5ft11 3ft5 --age 5 --earlier 0:50", "0 · 50 cm"),
    ("5ft11 105 --age 5 --earlier 0:38", "0 · 38 cm"),
  )
  with_tool(() => {
    expect run_command("{typed} --card 1").stdout.contains(printed)
  })
}

test "feet are whole, in anybody's height" with scenarios {
  feet = each("3.5", "3.11", "3.0", "3.", ".5")
  tall = shlex.quote("{feet}{each("ft", " FT", "'", "ft6", "ft 5.5 in", "'6\"")}")
  typed = each("{tall} 105", "180 {tall}", "180 170 --age 17 --earlier 4:{tall}")
  with_tool(() => {
    expect refusal_of("{typed} -o cards.svg").contains("whole feet and inches")
  })
}
