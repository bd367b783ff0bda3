// Her birthdays: her age, the door frame, --growing, and the birthdays that are refused.
import server/scenarios { CommandResult, read_file, run_command }
import ./helpers {
  diagram_of, door_of, print_and_save, refusal_of, scale_note, title_of, with_tool,
}
import ../xml_rules { is_well_formed }
import /test/maker
import /test/reader

const growing = "180 112 --age 6 --earlier 2:84 --earlier 0:50 --earlier 4:98 --growing"

test "the card gives her age under the diagram's other lines" with scenarios {
  set_time_limit(120s)
  (typed, caption) = each(
    ("180 105 --age 5", "Age 5"),
    ("180 50 --age 0", "Age 0"),
    ("180 105 --age 5 --earlier 4:98 --earlier 2:84", "Age 5 · 7 cm taller than at 4"),
    ("180 3ft5 --age 99 --earlier '4:3 ft 4.5 in'", "Age 99 · 1 in taller than at 4"),
    ("5ft11 5ft4 --age 17 --earlier 16:5ft4 --earlier 15:162", "Age 17 · as tall as at 16"),
  )
  with_tool(() => {
    one = reader.read_card(run_command("{typed} --card 6").stdout)
    expect diagram_of(one).last() == caption
    lines = one.page.labels.filter(label => label.anchor.x == one.frame.left + 44.0)
    expect lines.size == 5
    for i in 1..lines.size {
      expect lines[i].anchor.y - lines[i - 1].anchor.y >= lines[i].size
    }
  })
}

test "the door frame has a mark for each birthday, in proportion to her heights" with scenarios {
  set_time_limit(120s)
  with_tool(() => {
    typed = "180 105 'Happy birthday, Ada' --age 5 --earlier 4:98 --earlier 2:84 --card 6"
    one = reader.read_card(print_and_save(typed, "five.svg"))
    expect door_of(one) == [("2 · 84 cm", 45.0), ("4 · 98 cm", 52.0), ("5 · 105 cm", 55.5)]
    expect diagram_of(one).has("Age 5 · 7 cm taller than at 4") and title_of(one) == ["Ada"]
    expect maker.make(one).check_scale(180, 105) succeeds
  })
}

test "marks that crowd or coincide have clear labels, each in its own units" with scenarios {
  set_time_limit(120s)
  with_tool(() => {
    typed = "5ft11 5ft4 --age 17 --earlier 16:5ft4 --earlier 15:162 --earlier 14:1.61m --card 1"
    one = reader.read_card(print_and_save(typed, "tall.svg"))
    expect door_of(one) == [
      ("14 · 161 cm", 83.22),
      ("15 · 162 cm", 83.72),
      ("16 · 5 ft 4 in", 84.0),
      ("17 · 5 ft 4 in", 84.0),
    ]
    expect diagram_of(one).has("Age 17 · as tall as at 16")
  })
}

test "the preview shows the door frame and her age, and a plain card has neither" with scenarios {
  with_tool(() => {
    svg = run_command("180 105 --age 5 --earlier 4:98 --preview").stdout
    expect is_well_formed(svg)
    expect svg.count(">4 · 98 cm<") == 6 and svg.count(">Age 5 · 7 cm taller than at 4<") == 6

    plain = reader.read_card(run_command("180 105 --card 1").stdout)
    expect door_of(plain).is_empty() and not diagram_of(plain).any(line => line.contains("Age"))
  })
}

test "she grows from card to card, with no marks from later birthdays" with scenarios {
  set_time_limit(120s)
  with_tool(() => {
    printed = run_command(growing).stdout
    expect run_command("{growing} -o film.svg") == CommandResult { stderr: scale_note }
    expect read_file("film.svg") == printed

    cards = reader.read_cards(printed)
    expect cards.map(one => diagram_of(one).last_items(1).join("")) == [
      "Age 0",
      "Age 2 · 34 cm taller than at 0",
      "Age 2 · 34 cm taller than at 0",
      "Age 4 · 14 cm taller than at 2",
      "Age 4 · 14 cm taller than at 2",
      "Age 6 · 14 cm taller than at 4",
    ]
    expect cards.map(one => door_of(one).size) == [1, 2, 2, 3, 3, 4]
    expect door_of(cards[0]) == [("0 · 50 cm", 33.0)]
    expect door_of(cards[1]) == [("0 · 50 cm", 28.0), ("2 · 84 cm", 45.0)]
  })
}

test "a growing card is just what its birthday would get, flat or open" with scenarios {
  set_time_limit(120s)
  (number, alone) = each(
    (1, "50 --age 0"),
    (3, "2ft9 --age 2 --earlier 0:50"),
    (4, "98 --age 4 --earlier 0:50 --earlier 2:2ft9"),
    (6, "190 --age 20 --earlier 0:50 --earlier 2:2ft9 --earlier 4:98"),
  )
  rest = "a b c d e f --card {number} {each("", "--preview")}"
  with_tool(() => {
    grown = run_command(
      "180 190 --age 20 --earlier 4:98 --earlier 2:2ft9 --earlier 0:50 --growing {rest}"
    )
    expect grown.exit_code == 0 and grown == run_command("180 {alone} {rest}")
  })
}

test "the note about scale comes once, and only for a card that's written" with scenarios {
  set_time_limit(120s)
  (typed, stderr) = each(
    ("180 55 --age 1 --earlier 0:50 --growing", scale_note),
    ("60 200 --age 20 --earlier 5:105 --growing", scale_note),
    ("{growing} --card 1", scale_note),
    ("{growing} --card 2", ""),
    ("180 112 --age 6 --earlier 0:50 --card 1", ""),
  )
  with_tool(() => {
    expect run_command("{typed} -o cards.svg") == CommandResult { stderr }
  })
}

test "birthdays that can't be right are refused by name, and nothing is saved" with scenarios {
  (typed, why) = each(
    ("--earlier 4:98", "needs --age"),
    ("--age 5 --growing", "needs --earlier"),
    ("--growing", "needs --earlier"),
    ("--growing --earlier 4:98", "needs --age"),
    ("--age 100", "--age"),
    ("--age -1", "--age"),
    ("--age 5.5", "--age"),
    ("--age 5 --age=6", "--age is given twice"),
    ("--age 5 --earlier 98", "but is \"98\""),
    ("--age 5 --earlier 4:0.98", "but is \"4:0.98\""),
    ("--age 5 --earlier 4:98 --earlier 4:99", "age 4 is given twice"),
    ("--age 5 --earlier 5:105", "below --age"),
    ("--age 5 --earlier 6:98", "below today's --age, but 6 isn't"),
    ("--age 5 --earlier 4:98 --earlier 3:3ft3", "taller at 3 than at 4"),
    ("--age 5 --earlier 4:106", "taller at 4 than at 5"),
    ("--age 19 {List.filled_by(19, age => "--earlier {age}:98").join(" ")}", "at most 18"),
  )
  with_tool(() => {
    expect refusal_of("180 105 {typed} -o cards.svg").contains(why)
  })
}

test "her heights are compared exactly as they were typed" with scenarios {
  with_tool(() => {
    expect refusal_of("180 5ft4 --age 17 --earlier 16:162.6").contains("taller")
  })
}
