// Cards for an envelope: first those that are drawn, and then the envelopes that are refused.
import server/scenarios { CommandResult, run_command }
import ../envelope
import ./helpers { door_of, print_and_save, refusal_of, scale_note, with_tool }
import /test/printer
import /test/reader

const c5_note = "papas-shoes: drawn at 122%, so a shut card is 183 by 158.6 mm\n"

// What a ruler finds when the card is shut along its middle fold.
fn shut_size(one: reader.Card) -> (F64, F64) {
  frame = one.frame
  gutter = one.creases.first_where(fold => fold.from.x == frame.left) else panic("it has a gutter")
  cover = max(gutter.from.y - frame.top, frame.bottom - gutter.from.y)
  ((frame.right - frame.left).round_to(2), cover.round_to(2))
}

test "a card for a C5 envelope is larger, and reads as before" with scenarios {
  set_time_limit(120s)
  with_tool(() => {
    typed = "180 105 'Happy birthday, Ada' --card 6"
    one = reader.read_card(print_and_save("{typed} --envelope 229x162", "c5.svg", c5_note))
    expect one.page.size == printer.at(195.2, 329.4)
    expect one.page.labels.map(label => label.words)
      == printer.print(run_command(typed).stdout).labels.map(label => label.words)
  })
}

test "all six cards get the same percentage" with scenarios {
  set_time_limit(120s)
  with_tool(() => {
    note = "papas-shoes: drawn at 108%, so a shut card is 162 by 140.4 mm\n"
    cards = reader.read_cards(print_and_save("180 105 --envelope 165x165", "square.svg", note))
    expect cards[0].page.size == printer.at(982.8, 291.6)
    expect cards.map(shut_size) == List.filled(6, (162.0, 140.4))
  })
}

test "a printed card goes into any envelope that's accepted, and is the size that I'm told" (
  first: envelope.Side,
  second: envelope.Side,
) with scenarios {
  set_time_limit(120s)
  (long, short) = (max(first, second), min(first, second))
  with_tool(() => {
    typed = "180 105 --card 5 --envelope {first}x{second}"

    // This card can be cut at 77%, which is 115.5 by 100.1 mm.
    if long < 119 or short < 104 {
      expect refusal_of(typed).contains("too thin")
    } else {
      result = run_command(typed)
      (across, down) = shut_size(reader.read_card(result.stdout))
      expect across + 3.0 <= F64(long) and down + 3.0 <= F64(short)
      expect result.stderr.ends_with("a shut card is {across} by {down} mm\n")
    }
  })
}

test "at 100%, and in a preview, an envelope changes nothing in the file" with scenarios {
  set_time_limit(120s)
  (typed, size, drawn) = each(
    ("5ft11 3ft5 --card 3", "133x184", "100%, so a shut card is 150 by 130"),
    ("180 105 --preview", "160x160", "104%, so a shut card is 156 by 135.2"),
  )
  with_tool(() => {
    svg = print_and_save(
      "{typed} --envelope {size}",
      "same.svg",
      "papas-shoes: drawn at {drawn} mm\n",
    )
    expect svg == run_command(typed).stdout
  })
}

test "the door frame's marks scale with the card, and keep their labels" with scenarios {
  set_time_limit(120s)
  with_tool(() => {
    typed = "180 105 --age 5 --earlier 4:98 --growing --envelope 162x229 --card 6"
    one = reader.read_card(print_and_save(typed, "five.svg", c5_note))
    expect door_of(one) == [("4 · 98 cm", 63.44), ("5 · 105 cm", 67.71)]
  })
}

test "the percentage comes beside the note about scale, and only once the cards are written"
    with scenarios {
  with_tool(() => {
    typed = "200 50 --card 1 --envelope 229x162"
    expect run_command(typed).stderr == c5_note + scale_note
    unsaved = run_command("{typed} -o missing/card.svg")
    expect unsaved.exit_code == 1 and not unsaved.stderr.contains("122%")
  })
}

test "an envelope that can't be used is refused with the reason, and nothing is saved"
    with scenarios {
  set_time_limit(120s)
  (typed, why) = each(
    ("105 --envelope 229.5x162", "whole numbers"),
    ("105 --envelope 162x401", "from 80 to 400"),
    ("105 --envelope -229x162", "but is \"-229x162\""),
    ("105 --envelope ''", "with an x between"),
    ("105 --envelope 80x80", "at 51%, but then on card 1 some paper would be too thin"),
    ("105 --envelope 80x80 --card 3 --preview", "on card 3 some paper would be too thin"),
    ("105 --envelope 162x114 --card 1 --age 5", "labels would be too small"),
    ("123 --envelope 229x162", "at 122%, but then on card 2 a cut would run alongside a fold"),
  )
  with_tool(() => {
    said = refusal_of("180 {typed} -o cards.svg")
    expect said.contains(why) and said.contains("envelope") and not said.contains("drawn at")
  })
}

test "only a card that's written can rule out an envelope" with scenarios {
  with_tool(() => {
    svg = print_and_save("180 123 --envelope 229x162 --card 1", "first.svg", c5_note)
    one = reader.read_card(svg)
    expect one.page.size == printer.at(195.2, 329.4)
    expect one.page.labels.any(label => label.words == "1 · left foot forward")
  })
}

test "a refused envelope names a size that works" with scenarios {
  set_time_limit(120s)
  (typed, advice) = each(
    ("123 --envelope 229x162", "a fold, so give --envelope 171x149 instead"),
    ("102 --card 5 --envelope 324x229", "a fold, so give --envelope 182x158 instead"),
    ("105 --age 5 --envelope 162x114", "to read, so you need a larger envelope, such as 149x130"),
  )
  with_tool(() => { expect refusal_of("180 {typed}").contains(advice) })
}

test "whatever the reason, the size that a refusal names is accepted for all six cards"
    with scenarios {
  set_time_limit(120s)
  (request, size, only, needs_larger) = each(
    ("180 105", "80x80", "--card 5", true),
    ("114 180", "115x100", "--card 6", true),
    ("180 105 --age 5", "110x220", "--preview", true),
    ("180 147", "146x127", "--card 3", true),
    ("180 106", "400x400", "", false),
    ("180 123 --age 6 --earlier 4:101 --growing", "324x229", "--card 1", false),
  )
  with_tool(() => {
    said = refusal_of("{request} --envelope {size} {only}")
    expect said.contains("envelope")
    [named] = said.words().filter(word => envelope.parse(word) is not none)[..]
      else panic("it names one size")
    accepted = run_command("{request} --envelope {named}")
    expect accepted.exit_code == 0 and accepted.stdout.count("class=\"card\"") == 6

    // Unless I'm told that I need a larger envelope, the cards go into the one that I have.
    [mine, other] =
      [size, named].filter_map(typed => envelope.parse(typed))[..] else panic("two envelopes")
    expect said.contains("larger") == needs_larger
    expect (other.percent() > mine.percent()) == needs_larger
  })
}
