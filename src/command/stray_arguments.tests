// Arguments that would be misread: the rest of a height, a birthday without its --earlier, an
// envelope's unit and a bare --. Each is refused, and what only looks like one is printed.
import shlex
import server/scenarios { CommandResult, read_file, run_command }
import ../request { options_with_values }
import ./helpers { diagram_of, print_and_save, refusal_of, title_of, with_tool }
import /test/reader

// The ways to give an option its value, with what's typed next, at the start of a request or later.
fn each_way_to_give(option: Str, value: Str, next: Str, rest: Str) -> Text {
  given = "{option}{each(" ", "=")}{value} {next}"
  each("{given} {rest}", "{rest} {given}", "{rest} Happy {given} birthday")
}

test "half a height isn't taken for a title" with scenarios {
  typed = each(
    "6ft 3ft 5in",
    "180 60 in --card 1",
    "6ft 3ft 5 Happy birthday",
    "180 105 cm",
    "6ft 3.5 ft",
  )
  with_tool(() => { expect refusal_of(typed).contains("quotes") })
}

test "the message shows both halves" with scenarios {
  with_tool(() => {
    expect run_command("6ft 3ft 5in") == CommandResult {
      exit_code: 2,
      stderr: "papas-shoes: \"3ft\" and \"5in\" could be one height, so put quotes round the whole height or the whole title\n",
    }
  })
}

test "wherever a child's height is parted into arguments, it's refused and nothing is saved"
    with scenarios {
  parts = each(
    "104.5 cm",
    "105 CM",
    "1.05 m",
    "41 in",
    "41 \"",
    "3 ft",
    "3 ft 5",
    "3 ft 5.5 in",
    "3 ' 5 \"",
  )
    .words()
    .list()

  // The first argument ends at `cut`, and the rest are run together or are all apart.
  cut = each(1..parts.size)
  (first, rest) = (parts[..cut].join(each("", " ")), parts[cut..].join(each("", " ")))
  typed = "{shlex.quote(first)} {rest.words().map(part => shlex.quote(part)).join(" ")}"
  with_tool(() => {
    said = refusal_of("6ft {typed} {each("", "Happy birthday")} --card 1 -o card.svg")
    expect said.contains("quotes") and said.contains("\"{first}\"")
  })
}

test "words that don't complete a height leave it alone, and so does a blank" with scenarios {
  set_time_limit(120s)
  (typed, child, title) = each(
    ("6ft 3ft '5 years old today'", "3 ft 0 in", "today"),
    ("180 105 5 today", "105 cm", "today"),
    ("6ft 3ft 12", "3 ft 0 in", "12"),
    ("6ft '3ft 5in' 5", "3 ft 5 in", "5"),
    ("6ft 3ft / 5", "3 ft 0 in", "5"),
    ("180 105 ''", "105 cm", "six…"),
    ("180 105 ' \t' cm", "105 cm", "cm"),
  )
  with_tool(() => {
    one = reader.read_card(print_and_save("{typed} --card 6", "card.svg"))
    expect title_of(one) == [title]
    expect diagram_of(one).any(line => line.ends_with("his partner {child}"))
  })
}

test "an earlier height that the very next argument would complete is refused" with scenarios {
  typed = each(
    "6ft 3ft5 Happy birthday --age 5 --earlier 4:3ft 2in",
    "6ft 3ft5 --age 5 --earlier=4:3ft 2 Happy birthday",
    "6ft 3ft5 --age 5 --earlier 3:3 ft --earlier 4:98",
    "6ft 3ft5 --age 5 --earlier 3:90 --earlier 4:38 in",
    "--age 5 --earlier 4:98 cm 180 105",
    "180 --earlier 4:0.98 m 105 --age 5",
  )
  with_tool(() => { expect refusal_of("{typed} -o cards.svg").contains("quotes") })
}

test "any other argument after an earlier height is left alone" with scenarios {
  set_time_limit(120s)
  (typed, title) = each(
    ("6ft 3ft5 --age 5 --earlier 4:3ft '5 years old today'", "today"),
    ("6ft 3ft5 --earlier 4:3ft --age 5 2in", "2in"),
    ("6ft 3ft5 --age 5 --earlier '4:3ft 2in' 5", "5"),
    ("6ft 3ft5 --age 5 --earlier 4:3ft ''", "six…"),
    ("--age 5 --earlier 4:3ft 6ft 3ft5", "six…"),
    ("6ft 3ft5 -- --earlier 4:3ft 2in", "2in"),
  )
  with_tool(() => {
    expect title_of(reader.read_card(run_command("--card 6 {typed}").stdout)) == [title]
  })
}

test "a stray part of an argument isn't taken for a title" with scenarios {
  (typed, why) = each(
    ("180 1m 20", "centimeters"),
    ("180 105 --age 5 --earlier 4:98 3:90", "its own --earlier"),
    ("180 105 --age 5 --earlier 4:98 7:30", "its own --earlier"),
    ("180 105 --envelope 229x162 mm", "envelope"),
  )
  with_tool(() => { expect refusal_of(typed).contains(why) })
}

test "nobody's meter is parted from their centimeters, wherever it's typed" with scenarios {
  meter = each("1m", "1M", "'1 m'")
  rest = each("1", "05", "20", "80cm", "'99 CM'", "99 cm")
  typed = match each("parent", "child", "earlier") {
    "parent" => "{each("", "--growing", "--card 2", "--card=2", "--")} {meter} {rest} 105"
    "child" => "{each("180", "180 --preview", "180 --age 5", "180 --", "1m")} {meter} {rest}"
    else => each_way_to_give("--earlier", "4:{meter}", rest, "180 200 --age 5")
  }

  with_tool(() => {
    expect refusal_of("-o cards.svg {typed}").contains("in centimeters")
  })
}

test "no birthday is lost for want of its own --earlier" with scenarios {
  another = each("3:90", "0:50cm", "3:0.9m", "3:3ft", "'3:2 ft 11 in'", "5:105", "3:90 2:80")
  typed = each_way_to_give("--earlier", "4:98", another, "180 105 --age 5 --earlier 1:75")
  with_tool(() => {
    expect refusal_of("{typed} -o cards.svg").contains("its own --earlier")
  })
}

test "an envelope's unit is never a title" with scenarios {
  rest = each("180 105", "180 105 --envelope 165x165")
  typed = each_way_to_give("--envelope", "229x162", each("mm", "MM"), rest)
  with_tool(() => {
    expect refusal_of("{typed} -o cards.svg").contains("envelope")
  })
}

test "a title that's only like a part of an argument is printed" with scenarios {
  set_time_limit(120s)
  (typed, title) = each(
    ("2m 95", "six…"),
    ("180 1m 0", "0"),
    ("180 1m 100", "100"),
    ("180 1m 5.5", "5.5"),
    ("180 1m 5in", "5in"),
    ("180 1m '5 today'", "today"),
    ("180 1m --age 5 20", "20"),
    ("180 1m / 20", "20"),
    ("180 1.0m 20", "20"),
    ("180 105 1m 20", "20"),
    ("--envelope 1m 90 60 --envelope 153x133", "six…"),
    ("180 105 --age 5 --earlier 4:98 3:15", "3:15"),
    ("180 105 --earlier 4:98 --age 5 3:90", "3:90"),
    ("180 105 --envelope 153x133 mmm", "mmm"),
    ("180 105 --envelope 153x133 / mm", "mm"),
  )
  with_tool(() => {
    expect title_of(reader.read_card(run_command("--card 6 {typed}").stdout)) == [title]
  })
}

test "no option's value can be taken for a height, since every option that has one is listed"
    with scenarios {
  with_tool(() => {
    usages = run_command("--help").stdout.lines().map(line => copy line.trim().cut_text("  ").0)
    with_values = usages
      .filter(usage => usage.starts_with("-") and usage != usage.lower_ascii())
      .flat_map(usage => usage.cut_last(' ').0.split_text(", ").map(name => copy name))
    expect with_values == options_with_values
  })
}

test "my signature isn't lost to a bare --" with scenarios {
  with_tool(() => {
    expect refusal_of("180 105 I love you -- Papa --card 6 -o x.svg").contains("quotes")
  })
}

test "wherever a bare -- is, it only ends the options, or I'm told to use quotes" with scenarios {
  set_time_limit(120s)
  word = each("Love", "/", "-", "-3")
  typed: List<Text> = ["180", "105", "''", word, "Papa"]
  at = each(0..=typed.size)
  request = "--card 6 {typed[..at].join(" ")} {each("--", "--age 5 --")} {typed[at..].join(" ")}"
  with_tool(() => {
    if typed[..at].has(word) {
      expect refusal_of(request).contains("quotes round all the words")
    } else {
      result = run_command(request)
      expect result.exit_code == 0 and result.stdout.contains(">Papa</text>")
    }
  })
}

test "a dash is printed if it's in quotes, or after a -- that came before any word" with scenarios {
  set_time_limit(120s)
  with_tool(() => {
    printed = run_command("2m 95 --card 6 '/ Love -- Papa'").stdout
    expect title_of(reader.read_card(printed)).join(" ") == "Love -- Papa"
    expect run_command("2m 95 --card 6 -o signed.svg -- / Love -- Papa") == CommandResult {}
    expect read_file("signed.svg") == printed
  })
}
