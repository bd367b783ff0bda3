expect parse("229x162") == Envelope { first: 229, second: 162 }
expect parse("80x400") == Envelope { first: 80, second: 400 }

test "an envelope is two sides with an x between them" {
  expect parse(each("", "x", "229", "229x162x100", "229X162", "229×162", "229 162", "C5")) is none
}

test "each side is a whole number from 80 to 400" {
  bad = each("", "0", "79", "401", "229.5", "+229", "-229", " 229", "229mm", "99999999999999999999")
  expect parse("{bad}x162") is none and parse("162x{bad}") is none
}

test "whichever side is tighter sets the percentage, in either order" {
  (first, second, words) = each(
    (229, 162, "122%, so a shut card is 183 by 158.6"),
    (165, 165, "108%, so a shut card is 162 by 140.4"),
    (153, 133, "100%, so a shut card is 150 by 130"),
    (152, 133, "99%, so a shut card is 148.5 by 128.7"),
    (153, 132, "99%, so a shut card is 148.5 by 128.7"),
    (80, 80, "51%, so a shut card is 76.5 by 66.3"),
    (400, 80, "59%, so a shut card is 88.5 by 76.7"),
    (400, 400, "264%, so a shut card is 396 by 343.2"),
  )
  typed = each("{first}x{second}", "{second}x{first}")
  expect parse(typed)?.describe_cards() == "drawn at {words} mm"
}

test "the smallest envelope for a percentage reads back as it's named" {
  (percent, named) = each((51, "80x80"), (97, "149x130"), (112, "171x149"), (264, "399x347"))
  expect smallest_for(percent).describe() == named and parse(named)?.percent() == percent
}

test "a substitute is below the refused percentage if it can be, however near one above is" {
  (refused, substitute) = each((122, 112), (112, 51), (51, 112), (264, 123))
  expect find_substitute(refused, percent => percent is 51 | 112 | 123) == substitute
}
