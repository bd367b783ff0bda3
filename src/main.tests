// These tests run the real main on a simulated machine.
import server/scenarios { CommandResult, read_file, run_command }
import ./xml_rules { is_well_formed }

fn with_tool(scene: fn()) { scenarios.run(main, autostart: false, scene) }

test "prints six cards as one SVG, or saves them" with scenarios {
  with_tool(() => {
    printed = run_command("180 105")
    expect printed.exit_code == 0 and printed.stderr == ""
    expect printed.stdout.count("class=\"card\"") == 6
    expect is_well_formed(printed.stdout)
    expect run_command("1.8m 105cm -o cards.svg") == CommandResult {}
    expect read_file("cards.svg") == printed.stdout
  })
}

test "says when a dancer isn't to scale" with scenarios {
  with_tool(() => {
    expect run_command("200 50 -o cards.svg") == CommandResult {
      stderr: "papas-shoes: to be big enough to cut, the shorter dancer is drawn at a third of the taller\n",
    }
  })
}

test "refuses a height that isn't one" with scenarios {
  with_tool(() => {
    expect run_command("180 1.05") == CommandResult {
      exit_code: 2,
      stderr: "papas-shoes: the child's height should be from 30 cm to 3 m, as in 180, 1.8m or 5ft11, but is \"1.05\"\n",
    }

    expect run_command("180").exit_code == 2
  })
}

test "says when it can't save" with scenarios {
  with_tool(() => {
    result = run_command("180 105 -o missing/cards.svg")
    expect result.exit_code == 1 and result.stderr.contains("no such file or folder")
  })
}

test "the words are printed as they were typed, and can't add markup" with scenarios {
  with_tool(() => {
    svg = run_command("180 105 Papa & <Zoë>").stdout
    expect svg.contains(">Papa</text>")
      and svg.contains(">&amp;</text>")
      and svg.contains(">&lt;Zoë&gt;</text>")
    expect run_command("180 105 / / / / / /") == CommandResult {
      exit_code: 2,
      stderr: "papas-shoes: there are only six title cards, so at most five slashes\n",
    }
  })
}

test "one card keeps its own words, and fits on A4 and on Letter" with scenarios {
  with_tool(() => {
    svg = run_command("180 105 a b c d e f --card 4").stdout
    expect svg.count("class=\"card\"") == 1 and svg.contains("width=\"160mm\" height=\"270mm\"")
    expect svg.contains(">d</text>") and svg.contains(">4 · right foot back<")
    expect run_command("180 105 --card {each(0, 7)}").exit_code == 2
  })
}

test "a preview shows each card open, with no lines to cut" with scenarios {
  with_tool(() => {
    svg = run_command("180 105 --preview").stdout
    expect is_well_formed(svg)
    expect svg.count("class='daughter'") == 6 and not svg.contains("class=\"cut\"")
  })
}
