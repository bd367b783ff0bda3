// The words on the title cards, which are printed as they were typed or else refused.
import codec
import shlex
import system
import server/scenarios { CommandResult, run_command }
import ./helpers { print_and_save, refusal_of, title_of, with_tool }
import /test/printer
import /test/reader

// A request for the last card, with these bytes in the middle of its one word.
fn request_with(bytes: [u8]) -> Text {
  "180 105 / {shlex.quote(system.decode_file_name(concat(["a", bytes, "z"])))} --card 6"
}

test "the words are printed as they were typed, and can't add markup" with scenarios {
  with_tool(() => {
    svg = run_command("180 105 Papa & <Zoë>").stdout
    expect svg.contains(">Papa</text>")
      and svg.contains(">&amp;</text>")
      and svg.contains(">&lt;Zoë&gt;</text>")
    expect run_command("180 105 / / / / / /") == CommandResult {
      exit_code: 2,
      stderr: "papas-shoes: there are only six title cards, so at most five slashes\n",
    }
  })
}

test "a card that's full of words shows them all, inside its border" with scenarios {
  with_tool(() => {
    words = List.filled_by(100, i => "{100 + i}").join(" ")
    one = reader.read_card(run_command("180 105 / {words} --card 6").stdout)
    expect title_of(one).size == 6 and title_of(one).join(" ") == words
    lines = one.page.labels.filter(label => title_of(one).has(label.words))
    for i in 1..lines.size {
      expect lines[i].anchor.y - lines[i - 1].anchor.y >= lines[i].size
    }
  })
}

test "a French question mark stays with its word" with scenarios {
  set_time_limit(120s)
  with_tool(() => {
    cards = reader.read_cards(print_and_save("180 105 'Tu danses\u{a0}?'", "french.svg"))
    expect cards[4..].map(one => title_of(one).join("|")) == ["Tu", "danses\u{a0}?"]
  })
}

test "a Hebrew title reads from right to left, even with a name in Latin letters" with scenarios {
  with_tool(() => {
    page = printer.print(run_command("180 105 / יום הולדת Ada שמח! --card 6").stdout)
    lines = page.labels.filter(label => label.paint == printer.white)
    expect lines.map(line => (line.words, line.direction))
      == [("יום הולדת Ada", "rtl"), ("שמח!", "rtl")]
  })
}

test "a name in Latin-1 is refused, and not printed as rubbish" with scenarios {
  with_tool(() => {
    name = system.decode_file_name([0x5A, 0x6F, 0xEB])
    expect refusal_of("180 105 {name} -o cards.svg").contains("UTF-8")
  })
}

test "any byte in a word is printed as it was typed, or I'm told why not" with scenarios {
  set_time_limit(120s)

  // No argument can hold a 0. The letters and digits are left to the other tests.
  byte = u8(each(1..=255))
  if byte.is_letter() or byte.is_digit() { return }
  with_tool(() => {
    typed = request_with([byte])
    if byte >= 0x80 {
      expect refusal_of(typed).contains("UTF-8")
    } else if byte is 1..=8 | 14..=31 {
      expect refusal_of(typed).contains("can't be printed")
    } else {
      shown = if byte is 9..=13 { ' ' } else { Char(byte) }
      expect title_of(reader.read_card(run_command(typed).stdout)) == ["a{shown}z"]
    }
  })
}

test "so is a longer sequence, even one that looks like an escaped byte" with scenarios {
  set_time_limit(120s)
  with_tool(() => {
    // Cut short, too long, half of a surrogate pair and beyond Unicode.
    for bytes in ["e282", "c0af", "eda080", "f4908080"].filter_map(hex => codec.from_hex(hex)) {
      expect refusal_of(request_with(bytes)).contains("UTF-8")
    }

    for letter in ["\u{fffe}", "\u{ffff}"] {
      expect refusal_of(request_with(letter)).contains("can't be printed")
    }

    for letter in ["ë", "舞", "💃", "\u{e000}", "\u{fffd}", "\u{10feeb}"] {
      printed = run_command(request_with(letter)).stdout
      expect title_of(reader.read_card(printed)) == ["a{letter}z"]
    }
  })
}
