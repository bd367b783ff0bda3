// The whole job, by the real main on a simulated machine. The command's other tests are in
// command/, with a file for each subject.
import server/scenarios { CommandResult, read_file, run_command }
import ./command/helpers { diagram_of, print_and_save, title_of, with_tool }
import ./xml_rules { is_well_formed }
import ../test/printer
import ../test/reader
import ../test/workbench

test "prints six cards as one SVG, or saves them" with scenarios {
  with_tool(() => {
    printed = run_command("180 105")
    expect printed.exit_code == 0 and printed.stderr == ""
    expect printed.stdout.count("class=\"card\"") == 6
    expect is_well_formed(printed.stdout)
    expect run_command("1.8m 105cm -o cards.svg") == CommandResult {}
    expect read_file("cards.svg") == printed.stdout
  })
}

test "says when it can't save" with scenarios {
  with_tool(() => {
    result = run_command("180 105 -o missing/cards.svg")
    expect result.exit_code == 1 and result.stderr.contains("no such file or folder")
  })
}

test "the strip reads from left to right and from the top down" with scenarios {
  set_time_limit(120s)
  with_tool(() => {
    words = "One evening, when the gramophone was wound / May I? / / Round / and round / Again!"
    cards = reader.read_cards(run_command("180 120 {words}").stdout)
    expect cards.map(one => title_of(one).join("|")) == [
      "One evening, when the|gramophone was wound",
      "May I?",
      "three…",
      "Round",
      "and round",
      "Again!",
    ]
    expect cards.map(one => diagram_of(one)[..2].join("|")) == [
      "1 · left foot forward|Carried 15 cm",
      "2 · right foot aside|Carried 34 cm",
      "3 · left foot closes|Carried 45 cm",
      "4 · right foot back|Carried 60 cm",
      "5 · left foot aside|Carried 79 cm",
      "6 · right foot closes|Carried 90 cm",
    ]
  })
}

test "the README's couple are saved with no cut alongside a fold" with scenarios {
  with_tool(() => {
    one = reader.read_card(print_and_save("180 105 --card 1", "hem.svg"))
    expect workbench.longest_cut_beside_fold(one) <= 3.0
  })
}

test "one card keeps its own words, and fits on A4 and on Letter" with scenarios {
  with_tool(() => {
    svg = run_command("180 105 a b c d e f --card 4").stdout
    expect svg.count("class=\"card\"") == 1 and svg.contains("width=\"160mm\" height=\"270mm\"")
    expect svg.contains(">d</text>") and svg.contains(">4 · right foot back<")
    expect run_command("180 105 --card {each(0, 7)}").exit_code == 2
  })
}

test "the last --card counts, and a slash puts all the words on it" with scenarios {
  with_tool(() => {
    svg = print_and_save("180 105 '/ Happy birthday, Ada' --card 2 --card 6", "last.svg")
    one = reader.read_card(svg)
    expect title_of(one).join(" ") == "Happy birthday, Ada"
    expect diagram_of(one).first() == "6 · right foot closes"
  })
}

test "a browser prints one card on one sheet of Letter" with scenarios {
  with_tool(() => {
    expect printer.print(run_command("180 105 --card 2").stdout).fits_on(printer.letter)
  })
}

test "a preview shows each card open, with no lines to cut" with scenarios {
  with_tool(() => {
    svg = run_command("180 105 --preview").stdout
    expect is_well_formed(svg)
    expect svg.count("class='daughter'") == 6 and not svg.contains("class=\"cut\"")
  })
}
