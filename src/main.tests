// These tests run the real main on a simulated machine.
import codec
import shlex
import system
import server/scenarios { CommandResult, read_file, run_command }
import ./command/helpers {
  diagram_of, door_of, print_and_save, refusal_of, scale_note, title_of, with_tool,
}
import ./xml_rules { is_well_formed }
import ../test/maker
import ../test/printer
import ../test/reader
import ../test/workbench

test "prints six cards as one SVG, or saves them" with scenarios {
  with_tool(() => {
    printed = run_command("180 105")
    expect printed.exit_code == 0 and printed.stderr == ""
    expect printed.stdout.count("class=\"card\"") == 6
    expect is_well_formed(printed.stdout)
    expect run_command("1.8m 105cm -o cards.svg") == CommandResult {}
    expect read_file("cards.svg") == printed.stdout
  })
}

test "the first height is his and the second is hers, in paper and in print" with scenarios {
  set_time_limit(120s)
  (typed, parent, child, carried, heights) = each(
    ("180 105", 180, 105, "Carried 84 cm", "Papa 180 cm · his partner 105 cm"),
    ("105 180", 105, 180, "Carried 53 cm", "Papa 105 cm · his partner 180 cm"),
    ("6ft 127", 72, 50, "Carried 3 ft 0 in", "Papa 6 ft 0 in · his partner 127 cm"),
    ("200 50", 200, 50, "Carried 40 cm", "Papa 200 cm · his partner 50 cm"),
  )
  with_tool(() => {
    one = reader.read_card(run_command("{typed} --card 6").stdout)
    expect maker.make(one).check_scale(parent, child) succeeds
    expect diagram_of(one).has(carried) and diagram_of(one).has(heights)
  })
}

test "the strip reads from left to right and from the top down" with scenarios {
  set_time_limit(120s)
  with_tool(() => {
    words = "One evening, when the gramophone was wound / May I? / / Round / and round / Again!"
    cards = reader.read_cards(run_command("180 120 {words}").stdout)
    expect cards.map(one => title_of(one).join("|")) == [
      "One evening, when the|gramophone was wound",
      "May I?",
      "three…",
      "Round",
      "and round",
      "Again!",
    ]
    expect cards.map(one => diagram_of(one)[..2].join("|")) == [
      "1 · left foot forward|Carried 15 cm",
      "2 · right foot aside|Carried 34 cm",
      "3 · left foot closes|Carried 45 cm",
      "4 · right foot back|Carried 60 cm",
      "5 · left foot aside|Carried 79 cm",
      "6 · right foot closes|Carried 90 cm",
    ]
  })
}

test "the README's couple are saved with no cut alongside a fold" with scenarios {
  with_tool(() => {
    one = reader.read_card(print_and_save("180 105 --card 1", "hem.svg"))
    expect workbench.longest_cut_beside_fold(one) <= 3.0
  })
}

test "a card that's full of words shows them all, inside its border" with scenarios {
  with_tool(() => {
    words = List.filled_by(100, i => "{100 + i}").join(" ")
    one = reader.read_card(run_command("180 105 / {words} --card 6").stdout)
    expect title_of(one).size == 6 and title_of(one).join(" ") == words
    lines = one.page.labels.filter(label => title_of(one).has(label.words))
    for i in 1..lines.size {
      expect lines[i].anchor.y - lines[i - 1].anchor.y >= lines[i].size
    }
  })
}

test "says when a dancer isn't to scale" with scenarios {
  with_tool(() => {
    expect run_command("{each("200 50", "50 200")} -o cards.svg")
      == CommandResult { stderr: scale_note }
  })
}

test "says nothing when one is exactly a third of the other" with scenarios {
  with_tool(() => {
    expect run_command("{each("180 60", "60 180")} --card 1 -o card.svg") == CommandResult {}
  })
}

test "refuses a height that isn't one" with scenarios {
  with_tool(() => {
    expect run_command("180 1.05") == CommandResult {
      exit_code: 2,
      stderr: "papas-shoes: the child's height should be from 30 cm to 3 m, as in 180, 1.8m or 5ft11, but is \"1.05\"\n",
    }

    expect run_command("180").exit_code == 2
  })
}

test "half a height isn't taken for a title" with scenarios {
  typed = each(
    "6ft 3ft 5in",
    "180 60 in --card 1",
    "6ft 3ft 5 Happy birthday",
    "180 105 cm",
    "6ft 3.5 ft",
  )
  with_tool(() => { expect refusal_of(typed).contains("quotes") })
}

test "the message shows both halves" with scenarios {
  with_tool(() => {
    expect run_command("6ft 3ft 5in") == CommandResult {
      exit_code: 2,
      stderr: "papas-shoes: \"3ft\" and \"5in\" could be one height, so put quotes round the whole height or the whole title\n",
    }
  })
}

test "wherever a child's height is parted into arguments, it's refused and nothing is saved"
    with scenarios {
  parts = each(
    "104.5 cm",
    "105 CM",
    "1.05 m",
    "41 in",
    "41 \"",
    "3 ft",
    "3 ft 5",
    "3 ft 5.5 in",
    "3 ' 5 \"",
  )
    .words()
    .list()

  // The first argument ends at `cut`, and the rest are run together or are all apart.
  cut = each(1..parts.size)
  (first, rest) = (parts[..cut].join(each("", " ")), parts[cut..].join(each("", " ")))
  typed = "{shlex.quote(first)} {rest.words().map(part => shlex.quote(part)).join(" ")}"
  with_tool(() => {
    said = refusal_of("6ft {typed} {each("", "Happy birthday")} --card 1 -o card.svg")
    expect said.contains("quotes") and said.contains("\"{first}\"")
  })
}

test "words that don't complete a height leave it alone, and so does a blank" with scenarios {
  set_time_limit(120s)
  (typed, child, title) = each(
    ("6ft 3ft '5 years old today'", "3 ft 0 in", "today"),
    ("180 105 5 today", "105 cm", "today"),
    ("6ft 3ft 12", "3 ft 0 in", "12"),
    ("6ft '3ft 5in' 5", "3 ft 5 in", "5"),
    ("6ft 3ft / 5", "3 ft 0 in", "5"),
    ("180 105 ''", "105 cm", "six…"),
    ("180 105 ' \t' cm", "105 cm", "cm"),
  )
  with_tool(() => {
    one = reader.read_card(print_and_save("{typed} --card 6", "card.svg"))
    expect title_of(one) == [title]
    expect diagram_of(one).any(line => line.ends_with("his partner {child}"))
  })
}

test "says when it can't save" with scenarios {
  with_tool(() => {
    result = run_command("180 105 -o missing/cards.svg")
    expect result.exit_code == 1 and result.stderr.contains("no such file or folder")
  })
}

test "the words are printed as they were typed, and can't add markup" with scenarios {
  with_tool(() => {
    svg = run_command("180 105 Papa & <Zoë>").stdout
    expect svg.contains(">Papa</text>")
      and svg.contains(">&amp;</text>")
      and svg.contains(">&lt;Zoë&gt;</text>")
    expect run_command("180 105 / / / / / /") == CommandResult {
      exit_code: 2,
      stderr: "papas-shoes: there are only six title cards, so at most five slashes\n",
    }
  })
}

test "a name in Latin-1 is refused, and not printed as rubbish" with scenarios {
  with_tool(() => {
    name = system.decode_file_name([0x5A, 0x6F, 0xEB])
    expect refusal_of("180 105 {name} -o cards.svg").contains("UTF-8")
  })
}

// A request for the last card, with these bytes in the middle of its one word.
fn request_with(bytes: [u8]) -> Text {
  "180 105 / {shlex.quote(system.decode_file_name(concat(["a", bytes, "z"])))} --card 6"
}

test "any byte in a word is printed as it was typed, or I'm told why not" with scenarios {
  set_time_limit(120s)

  // No argument can hold a 0. The letters and digits are left to the other tests.
  byte = u8(each(1..=255))
  if byte.is_letter() or byte.is_digit() { return }
  with_tool(() => {
    typed = request_with([byte])
    if byte >= 0x80 {
      expect refusal_of(typed).contains("UTF-8")
    } else if byte is 1..=8 | 14..=31 {
      expect refusal_of(typed).contains("can't be printed")
    } else {
      shown = if byte is 9..=13 { ' ' } else { Char(byte) }
      expect title_of(reader.read_card(run_command(typed).stdout)) == ["a{shown}z"]
    }
  })
}

test "so is a longer sequence, even one that looks like an escaped byte" with scenarios {
  set_time_limit(120s)
  with_tool(() => {
    // Cut short, too long, half of a surrogate pair and beyond Unicode.
    for bytes in ["e282", "c0af", "eda080", "f4908080"].filter_map(hex => codec.from_hex(hex)) {
      expect refusal_of(request_with(bytes)).contains("UTF-8")
    }

    for letter in ["\u{fffe}", "\u{ffff}"] {
      expect refusal_of(request_with(letter)).contains("can't be printed")
    }

    for letter in ["ë", "舞", "💃", "\u{e000}", "\u{fffd}", "\u{10feeb}"] {
      printed = run_command(request_with(letter)).stdout
      expect title_of(reader.read_card(printed)) == ["a{letter}z"]
    }
  })
}

test "a French question mark stays with its word" with scenarios {
  set_time_limit(120s)
  with_tool(() => {
    cards = reader.read_cards(print_and_save("180 105 'Tu danses\u{a0}?'", "french.svg"))
    expect cards[4..].map(one => title_of(one).join("|")) == ["Tu", "danses\u{a0}?"]
  })
}

test "a Hebrew title reads from right to left, even with a name in Latin letters" with scenarios {
  with_tool(() => {
    page = printer.print(run_command("180 105 / יום הולדת Ada שמח! --card 6").stdout)
    lines = page.labels.filter(label => label.paint == printer.white)
    expect lines.map(line => (line.words, line.direction))
      == [("יום הולדת Ada", "rtl"), ("שמח!", "rtl")]
  })
}

test "one card keeps its own words, and fits on A4 and on Letter" with scenarios {
  with_tool(() => {
    svg = run_command("180 105 a b c d e f --card 4").stdout
    expect svg.count("class=\"card\"") == 1 and svg.contains("width=\"160mm\" height=\"270mm\"")
    expect svg.contains(">d</text>") and svg.contains(">4 · right foot back<")
    expect run_command("180 105 --card {each(0, 7)}").exit_code == 2
  })
}

test "a browser prints one card on one sheet of Letter" with scenarios {
  with_tool(() => {
    expect printer.print(run_command("180 105 --card 2").stdout).fits_on(printer.letter)
  })
}

test "a preview shows each card open, with no lines to cut" with scenarios {
  with_tool(() => {
    svg = run_command("180 105 --preview").stdout
    expect is_well_formed(svg)
    expect svg.count("class='daughter'") == 6 and not svg.contains("class=\"cut\"")
  })
}

test "an earlier height that the very next argument would complete is refused" with scenarios {
  typed = each(
    "6ft 3ft5 Happy birthday --age 5 --earlier 4:3ft 2in",
    "6ft 3ft5 --age 5 --earlier=4:3ft 2 Happy birthday",
    "6ft 3ft5 --age 5 --earlier 3:3 ft --earlier 4:98",
    "6ft 3ft5 --age 5 --earlier 3:90 --earlier 4:38 in",
    "--age 5 --earlier 4:98 cm 180 105",
    "180 --earlier 4:0.98 m 105 --age 5",
  )
  with_tool(() => { expect refusal_of("{typed} -o cards.svg").contains("quotes") })
}

test "any other argument after an earlier height is left alone" with scenarios {
  set_time_limit(120s)
  (typed, title) = each(
    ("6ft 3ft5 --age 5 --earlier 4:3ft '5 years old today'", "today"),
    ("6ft 3ft5 --earlier 4:3ft --age 5 2in", "2in"),
    ("6ft 3ft5 --age 5 --earlier '4:3ft 2in' 5", "5"),
    ("6ft 3ft5 --age 5 --earlier 4:3ft ''", "six…"),
    ("--age 5 --earlier 4:3ft 6ft 3ft5", "six…"),
    ("6ft 3ft5 -- --earlier 4:3ft 2in", "2in"),
  )
  with_tool(() => {
    expect title_of(reader.read_card(run_command("--card 6 {typed}").stdout)) == [title]
  })
}

test "a stray part of an argument isn't taken for a title" with scenarios {
  (typed, why) = each(
    ("180 1m 20", "centimeters"),
    ("180 105 --age 5 --earlier 4:98 3:90", "its own --earlier"),
    ("180 105 --envelope 229x162 mm", "envelope"),
  )
  with_tool(() => { expect refusal_of(typed).contains(why) })
}

// The ways to give an option its value, with what's typed next, at the start of a request or later.
fn each_way_to_give(option: Str, value: Str, next: Str, rest: Str) -> Text {
  given = "{option}{each(" ", "=")}{value} {next}"
  each("{given} {rest}", "{rest} {given}", "{rest} Happy {given} birthday")
}

test "nobody's meter is parted from their centimeters, wherever it's typed" with scenarios {
  meter = each("1m", "1M", "'1 m'")
  rest = each("1", "05", "20", "80cm", "'99 CM'", "99 cm")
  typed = match each("parent", "child", "earlier") {
    "parent" => "{each("", "--growing", "--card 2", "--card=2", "--")} {meter} {rest} 105"
    "child" => "{each("180", "180 --preview", "180 --age 5", "180 --", "1m")} {meter} {rest}"
    else => each_way_to_give("--earlier", "4:{meter}", rest, "180 200 --age 5")
  }

  with_tool(() => {
    expect refusal_of("-o cards.svg {typed}").contains("in centimeters")
  })
}

test "no birthday is lost for want of its own --earlier" with scenarios {
  another = each("3:90", "0:50cm", "3:0.9m", "3:3ft", "'3:2 ft 11 in'", "5:105", "3:90 2:80")
  typed = each_way_to_give("--earlier", "4:98", another, "180 105 --age 5 --earlier 1:75")
  with_tool(() => {
    expect refusal_of("{typed} -o cards.svg").contains("its own --earlier")
  })
}

test "an envelope's unit is never a title" with scenarios {
  rest = each("180 105", "180 105 --envelope 165x165")
  typed = each_way_to_give("--envelope", "229x162", each("mm", "MM"), rest)
  with_tool(() => {
    expect refusal_of("{typed} -o cards.svg").contains("envelope")
  })
}

test "a title that's only like a part of an argument is printed" with scenarios {
  set_time_limit(120s)
  (typed, title) = each(
    ("2m 95", "six…"),
    ("180 1m 0", "0"),
    ("180 1m 100", "100"),
    ("180 1m 5.5", "5.5"),
    ("180 1m 5in", "5in"),
    ("180 1m '5 today'", "today"),
    ("180 1m --age 5 20", "20"),
    ("180 1m / 20", "20"),
    ("180 1.0m 20", "20"),
    ("180 105 1m 20", "20"),
    ("--envelope 1m 90 60 --envelope 153x133", "six…"),
    ("180 105 --age 5 --earlier 4:98 3:15", "3:15"),
    ("180 105 --earlier 4:98 --age 5 3:90", "3:90"),
    ("180 105 --envelope 153x133 mmm", "mmm"),
    ("180 105 --envelope 153x133 / mm", "mm"),
  )
  with_tool(() => {
    expect title_of(reader.read_card(run_command("--card 6 {typed}").stdout)) == [title]
  })
}

test "no option's value can be taken for a height, since every option that has one is listed"
    with scenarios {
  with_tool(() => {
    usages = run_command("--help").stdout.lines().map(line => copy line.trim().cut_text("  ").0)
    with_values = usages
      .filter(usage => usage.starts_with("-") and usage != usage.lower_ascii())
      .flat_map(usage => usage.cut_last(' ').0.split_text(", ").map(name => copy name))
    expect with_values == options_with_values
  })
}

test "a height isn't read in a unit that I didn't mean" with scenarios {
  (typed, why) = each(
    ("5ft11 3ft5 --age 5 --earlier 4:38", "unit"),
    ("5ft11 41", "unit"),
    ("5.11ft 105", "inches"),
    ("5.5ft6 105", "inches"),
  )
  with_tool(() => { expect refusal_of(typed).contains(why) })
}

type Tenths = Int where 10 <= it <= 1180

fn decimal(tenths: Int) -> Text { "{tenths / 10}.{tenths % 10}".trim_suffix(".0") }

test "a bare number that could be her height in inches is never drawn in centimeters" (
  one: Tenths,
  other: Tenths,
) with scenarios {
  // The one in inches is a person's height, and the bare one is no taller.
  tall = max(max(one, other), 120)
  bare = decimal(each(min(one, other), tall))
  beside = each("{decimal(tall)}in", "{tall / 120}ft{decimal(tall % 120)}")
  typed = each("{beside} {bare}", "180 {beside} --age 5 --earlier 3:30cm --earlier 4:{bare}")
  with_tool(() => {
    expect refusal_of("{typed} -o cards.svg").contains("its unit")
  })
}

test "any other bare number is in centimeters, and so is one that says so" with scenarios {
  set_time_limit(120s)
  (typed, printed) = each(
    ("5ft11 71.01", "his partner 71 cm"),
    ("5ft11 41cm", "his partner 41 cm"),
    ("180 41", "his partner 41 cm"),
    ("41 5ft11", "Papa 41 cm"),
    ("5ft11 3ft5 --age 5 --earlier 0:41.01", "0 · 41 cm"),
    ("5ft11 3ft5 --age 5 --earlier 0:38cm", "0 · 38 cm"),
    ("5ft11 3ft5 --age 5 --earlier 0:50", "0 · 50 cm"),
    ("5ft11 105 --age 5 --earlier 0:38", "0 · 38 cm"),
  )
  with_tool(() => {
    expect run_command("{typed} --card 1").stdout.contains(printed)
  })
}

test "feet are whole, in anybody's height" with scenarios {
  feet = each("3.5", "3.11", "3.0", "3.", ".5")
  tall = shlex.quote("{feet}{each("ft", " FT", "'", "ft6", "ft 5.5 in", "'6\"")}")
  typed = each("{tall} 105", "180 {tall}", "180 170 --age 17 --earlier 4:{tall}")
  with_tool(() => {
    expect refusal_of("{typed} -o cards.svg").contains("whole feet and inches")
  })
}

test "my signature isn't lost to a bare --" with scenarios {
  with_tool(() => {
    expect refusal_of("180 105 I love you -- Papa --card 6 -o x.svg").contains("quotes")
  })
}

test "wherever a bare -- is, it only ends the options, or I'm told to use quotes" with scenarios {
  set_time_limit(120s)
  word = each("Love", "/", "-", "-3")
  typed: List<Text> = ["180", "105", "''", word, "Papa"]
  at = each(0..=typed.size)
  request = "--card 6 {typed[..at].join(" ")} {each("--", "--age 5 --")} {typed[at..].join(" ")}"
  with_tool(() => {
    if typed[..at].has(word) {
      expect refusal_of(request).contains("quotes round all the words")
    } else {
      result = run_command(request)
      expect result.exit_code == 0 and result.stdout.contains(">Papa</text>")
    }
  })
}

test "a dash is printed if it's in quotes, or after a -- that came before any word" with scenarios {
  set_time_limit(120s)
  with_tool(() => {
    printed = run_command("2m 95 --card 6 '/ Love -- Papa'").stdout
    expect title_of(reader.read_card(printed)).join(" ") == "Love -- Papa"
    expect run_command("2m 95 --card 6 -o signed.svg -- / Love -- Papa") == CommandResult {}
    expect read_file("signed.svg") == printed
  })
}

test "half an inch rounds up, on the door and by the diagram" with scenarios {
  set_time_limit(120s)
  with_tool(() => {
    typed = "6ft 3ft5.5 --age 5 --earlier 4:3ft4.5 --card 6"
    one = reader.read_card(print_and_save(typed, "half.svg"))
    expect door_of(one).map(mark => mark.0) == ["4 · 3 ft 5 in", "5 · 3 ft 6 in"]
    expect diagram_of(one).has("Papa 6 ft 0 in · his partner 3 ft 6 in")
    expect diagram_of(one).last() == "Age 5 · 1 in taller than at 4"
  })
}

test "every height on a card is rounded just once" with scenarios {
  set_time_limit(120s)
  with_tool(() => {
    typed = "1.7949m 104.45 --age 5 --earlier 4:98.49 --card 6"
    one = reader.read_card(run_command(typed).stdout)
    expect door_of(one).map(mark => mark.0) == ["4 · 98 cm", "5 · 104 cm"]
    expect diagram_of(one).has("Papa 179 cm · his partner 104 cm")
  })
}
