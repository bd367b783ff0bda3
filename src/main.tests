// These tests run the real main on a simulated machine.
import codec
import shlex
import system
import server/scenarios { CommandResult, read_file, run_command }
import ./command/helpers {
  diagram_of, door_of, print_and_save, refusal_of, scale_note, title_of, with_tool,
}
import ./xml_rules { is_well_formed }
import ../test/maker
import ../test/printer
import ../test/reader
import ../test/workbench

test "prints six cards as one SVG, or saves them" with scenarios {
  with_tool(() => {
    printed = run_command("180 105")
    expect printed.exit_code == 0 and printed.stderr == ""
    expect printed.stdout.count("class=\"card\"") == 6
    expect is_well_formed(printed.stdout)
    expect run_command("1.8m 105cm -o cards.svg") == CommandResult {}
    expect read_file("cards.svg") == printed.stdout
  })
}

test "the first height is his and the second is hers, in paper and in print" with scenarios {
  set_time_limit(120s)
  (typed, parent, child, carried, heights) = each(
    ("180 105", 180, 105, "Carried 84 cm", "Papa 180 cm · his partner 105 cm"),
    ("105 180", 105, 180, "Carried 53 cm", "Papa 105 cm · his partner 180 cm"),
    ("6ft 127", 72, 50, "Carried 3 ft 0 in", "Papa 6 ft 0 in · his partner 127 cm"),
    ("200 50", 200, 50, "Carried 40 cm", "Papa 200 cm · his partner 50 cm"),
  )
  with_tool(() => {
    one = reader.read_card(run_command("{typed} --card 6").stdout)
    expect maker.make(one).check_scale(parent, child) succeeds
    expect diagram_of(one).has(carried) and diagram_of(one).has(heights)
  })
}

test "the strip reads from left to right and from the top down" with scenarios {
  set_time_limit(120s)
  with_tool(() => {
    words = "One evening, when the gramophone was wound / May I? / / Round / and round / Again!"
    cards = reader.read_cards(run_command("180 120 {words}").stdout)
    expect cards.map(one => title_of(one).join("|")) == [
      "One evening, when the|gramophone was wound",
      "May I?",
      "three…",
      "Round",
      "and round",
      "Again!",
    ]
    expect cards.map(one => diagram_of(one)[..2].join("|")) == [
      "1 · left foot forward|Carried 15 cm",
      "2 · right foot aside|Carried 34 cm",
      "3 · left foot closes|Carried 45 cm",
      "4 · right foot back|Carried 60 cm",
      "5 · left foot aside|Carried 79 cm",
      "6 · right foot closes|Carried 90 cm",
    ]
  })
}

test "the README's couple are saved with no cut alongside a fold" with scenarios {
  with_tool(() => {
    one = reader.read_card(print_and_save("180 105 --card 1", "hem.svg"))
    expect workbench.longest_cut_beside_fold(one) <= 3.0
  })
}

test "a card that's full of words shows them all, inside its border" with scenarios {
  with_tool(() => {
    words = List.filled_by(100, i => "{100 + i}").join(" ")
    one = reader.read_card(run_command("180 105 / {words} --card 6").stdout)
    expect title_of(one).size == 6 and title_of(one).join(" ") == words
    lines = one.page.labels.filter(label => title_of(one).has(label.words))
    for i in 1..lines.size {
      expect lines[i].anchor.y - lines[i - 1].anchor.y >= lines[i].size
    }
  })
}

test "says when a dancer isn't to scale" with scenarios {
  with_tool(() => {
    expect run_command("{each("200 50", "50 200")} -o cards.svg")
      == CommandResult { stderr: scale_note }
  })
}

test "says nothing when one is exactly a third of the other" with scenarios {
  with_tool(() => {
    expect run_command("{each("180 60", "60 180")} --card 1 -o card.svg") == CommandResult {}
  })
}

test "refuses a height that isn't one" with scenarios {
  with_tool(() => {
    expect run_command("180 1.05") == CommandResult {
      exit_code: 2,
      stderr: "papas-shoes: the child's height should be from 30 cm to 3 m, as in 180, 1.8m or 5ft11, but is \"1.05\"\n",
    }

    expect run_command("180").exit_code == 2
  })
}

test "says when it can't save" with scenarios {
  with_tool(() => {
    result = run_command("180 105 -o missing/cards.svg")
    expect result.exit_code == 1 and result.stderr.contains("no such file or folder")
  })
}

test "the words are printed as they were typed, and can't add markup" with scenarios {
  with_tool(() => {
    svg = run_command("180 105 Papa & <Zoë>").stdout
    expect svg.contains(">Papa</text>")
      and svg.contains(">&amp;</text>")
      and svg.contains(">&lt;Zoë&gt;</text>")
    expect run_command("180 105 / / / / / /") == CommandResult {
      exit_code: 2,
      stderr: "papas-shoes: there are only six title cards, so at most five slashes\n",
    }
  })
}

test "a name in Latin-1 is refused, and not printed as rubbish" with scenarios {
  with_tool(() => {
    name = system.decode_file_name([0x5A, 0x6F, 0xEB])
    expect refusal_of("180 105 {name} -o cards.svg").contains("UTF-8")
  })
}

// A request for the last card, with these bytes in the middle of its one word.
fn request_with(bytes: [u8]) -> Text {
  "180 105 / {shlex.quote(system.decode_file_name(concat(["a", bytes, "z"])))} --card 6"
}

test "any byte in a word is printed as it was typed, or I'm told why not" with scenarios {
  set_time_limit(120s)

  // No argument can hold a 0. The letters and digits are left to the other tests.
  byte = u8(each(1..=255))
  if byte.is_letter() or byte.is_digit() { return }
  with_tool(() => {
    typed = request_with([byte])
    if byte >= 0x80 {
      expect refusal_of(typed).contains("UTF-8")
    } else if byte is 1..=8 | 14..=31 {
      expect refusal_of(typed).contains("can't be printed")
    } else {
      shown = if byte is 9..=13 { ' ' } else { Char(byte) }
      expect title_of(reader.read_card(run_command(typed).stdout)) == ["a{shown}z"]
    }
  })
}

test "so is a longer sequence, even one that looks like an escaped byte" with scenarios {
  set_time_limit(120s)
  with_tool(() => {
    // Cut short, too long, half of a surrogate pair and beyond Unicode.
    for bytes in ["e282", "c0af", "eda080", "f4908080"].filter_map(hex => codec.from_hex(hex)) {
      expect refusal_of(request_with(bytes)).contains("UTF-8")
    }

    for letter in ["\u{fffe}", "\u{ffff}"] {
      expect refusal_of(request_with(letter)).contains("can't be printed")
    }

    for letter in ["ë", "舞", "💃", "\u{e000}", "\u{fffd}", "\u{10feeb}"] {
      printed = run_command(request_with(letter)).stdout
      expect title_of(reader.read_card(printed)) == ["a{letter}z"]
    }
  })
}

test "a French question mark stays with its word" with scenarios {
  set_time_limit(120s)
  with_tool(() => {
    cards = reader.read_cards(print_and_save("180 105 'Tu danses\u{a0}?'", "french.svg"))
    expect cards[4..].map(one => title_of(one).join("|")) == ["Tu", "danses\u{a0}?"]
  })
}

test "a Hebrew title reads from right to left, even with a name in Latin letters" with scenarios {
  with_tool(() => {
    page = printer.print(run_command("180 105 / יום הולדת Ada שמח! --card 6").stdout)
    lines = page.labels.filter(label => label.paint == printer.white)
    expect lines.map(line => (line.words, line.direction))
      == [("יום הולדת Ada", "rtl"), ("שמח!", "rtl")]
  })
}

test "one card keeps its own words, and fits on A4 and on Letter" with scenarios {
  with_tool(() => {
    svg = run_command("180 105 a b c d e f --card 4").stdout
    expect svg.count("class=\"card\"") == 1 and svg.contains("width=\"160mm\" height=\"270mm\"")
    expect svg.contains(">d</text>") and svg.contains(">4 · right foot back<")
    expect run_command("180 105 --card {each(0, 7)}").exit_code == 2
  })
}

test "a browser prints one card on one sheet of Letter" with scenarios {
  with_tool(() => {
    expect printer.print(run_command("180 105 --card 2").stdout).fits_on(printer.letter)
  })
}

test "a preview shows each card open, with no lines to cut" with scenarios {
  with_tool(() => {
    svg = run_command("180 105 --preview").stdout
    expect is_well_formed(svg)
    expect svg.count("class='daughter'") == 6 and not svg.contains("class=\"cut\"")
  })
}

test "a height isn't read in a unit that I didn't mean" with scenarios {
  (typed, why) = each(
    ("5ft11 3ft5 --age 5 --earlier 4:38", "unit"),
    ("5ft11 41", "unit"),
    ("5.11ft 105", "inches"),
    ("5.5ft6 105", "inches"),
  )
  with_tool(() => { expect refusal_of(typed).contains(why) })
}

type Tenths = Int where 10 <= it <= 1180

fn decimal(tenths: Int) -> Text { "{tenths / 10}.{tenths % 10}".trim_suffix(".0") }

test "a bare number that could be her height in inches is never drawn in centimeters" (
  one: Tenths,
  other: Tenths,
) with scenarios {
  // The one in inches is a person's height, and the bare one is no taller.
  tall = max(max(one, other), 120)
  bare = decimal(each(min(one, other), tall))
  beside = each("{decimal(tall)}in", "{tall / 120}ft{decimal(tall % 120)}")
  typed = each("{beside} {bare}", "180 {beside} --age 5 --earlier 3:30cm --earlier 4:{bare}")
  with_tool(() => {
    expect refusal_of("{typed} -o cards.svg").contains("its unit")
  })
}

test "any other bare number is in centimeters, and so is one that says so" with scenarios {
  set_time_limit(120s)
  (typed, printed) = each(
    ("5ft11 71.01", "his partner 71 cm"),
    ("5ft11 41cm", "his partner 41 cm"),
    ("180 41", "his partner 41 cm"),
    ("41 5ft11", "Papa 41 cm"),
    ("5ft11 3ft5 --age 5 --earlier 0:41.01", "0 · 41 cm"),
    ("5ft11 3ft5 --age 5 --earlier 0:38cm", "0 · 38 cm"),
    ("5ft11 3ft5 --age 5 --earlier 0:50", "0 · 50 cm"),
    ("5ft11 105 --age 5 --earlier 0:38", "0 · 38 cm"),
  )
  with_tool(() => {
    expect run_command("{typed} --card 1").stdout.contains(printed)
  })
}

test "feet are whole, in anybody's height" with scenarios {
  feet = each("3.5", "3.11", "3.0", "3.", ".5")
  tall = shlex.quote("{feet}{each("ft", " FT", "'", "ft6", "ft 5.5 in", "'6\"")}")
  typed = each("{tall} 105", "180 {tall}", "180 170 --age 17 --earlier 4:{tall}")
  with_tool(() => {
    expect refusal_of("{typed} -o cards.svg").contains("whole feet and inches")
  })
}

test "half an inch rounds up, on the door and by the diagram" with scenarios {
  set_time_limit(120s)
  with_tool(() => {
    typed = "6ft 3ft5.5 --age 5 --earlier 4:3ft4.5 --card 6"
    one = reader.read_card(print_and_save(typed, "half.svg"))
    expect door_of(one).map(mark => mark.0) == ["4 · 3 ft 5 in", "5 · 3 ft 6 in"]
    expect diagram_of(one).has("Papa 6 ft 0 in · his partner 3 ft 6 in")
    expect diagram_of(one).last() == "Age 5 · 1 in taller than at 4"
  })
}

test "every height on a card is rounded just once" with scenarios {
  set_time_limit(120s)
  with_tool(() => {
    typed = "1.7949m 104.45 --age 5 --earlier 4:98.49 --card 6"
    one = reader.read_card(run_command(typed).stdout)
    expect door_of(one).map(mark => mark.0) == ["4 · 98 cm", "5 · 104 cm"]
    expect diagram_of(one).has("Papa 179 cm · his partner 104 cm")
  })
}
