# Standing on Papa's Shoes

This program makes pop-up cards of a child waltzing on her father's shoes. Give it his height, her
height and a few words, and it writes an SVG of six cards, one for each beat of the box step, to cut
and fold without glue. Open a card and the father stands up from the page. His daughter is hinged only
at his shoes and his hands, so she rises with him. Side by side, the cards are a strip of silent film,
with your words as its titles and a diagram of how far she's been carried.

## From two heights to a folded card

Build the program, and ask for one card. This is the sixth, for a father of 180 cm and a child of 105.

    stet build
    tmp/main 180 105 "/ Happy birthday, Ada" --card 6 -o card.svg

The `/` keeps all the words together on that card. Open card.svg in a browser, and then:

1. Print it at actual size on thin card, of about 160 g/m². It fits on A4 or Letter.
2. Score the folds. Dash-dot lines are mountains, which point toward you, and dotted lines are valleys.
3. Cut every solid black line, and throw away the pieces that are marked ×. Never cut anything gray.
4. Ease the father forward from behind, by his hat and his heel, as you start to close the card. Then
   pinch up the shoes and the two pairs of hands. She comes with them. Press it shut, and open it square.

The small print needs a font as narrow as Times, such as Liberation Serif. In DejaVu Serif it can run
into the key, so look at the card before you print it.

## Heights, words and cards

    tmp/main 180 105 "Hold on tight, Papa's got you" -o waltz.svg
    tmp/main 5ft11 3ft5 "May I? / You may / Round / and round / Again! / Happy birthday" --card 3 -o third.svg
    tmp/main 180 105 "Happy birthday, Ada" --preview -o opened.svg

- A height is in centimeters, or has its unit, as in `1.8m`, `71in` or `5ft11`. Put quotes around
  one with spaces, as in `"3 ft 5 in"`.
- Every height that's printed is the one that you typed, to the nearest centimeter or inch, with a half
  going up. So 104.45 is "104 cm", and `3ft5.5` is "3 ft 6 in".
- The words are shared among the cards. To choose the breaks, put a `/` with spaces around it, up to
  five times. A no-break space (U+00A0 or U+202F) inside a word keeps it one word, as in a French
  "danses ?".
- Without `--card`, you get all six cards in a strip of 91 by 27 cm. A browser shrinks and crops that,
  so for a home printer, draw one at a time with `--card 1` to `--card 6`. If `--card` is given twice,
  the last one counts.
- With `--card`, the words are still shared among all six cards. So `"Happy birthday, Ada"` leaves just
  "Ada" on card 6, while `"/ Happy birthday, Ada"` puts them all there.
- `--preview` shows the cards standing open.
- Without `-o`, the SVG goes to standard output.

## From birthday to birthday

    tmp/main 180 112 --age 6 --earlier 4:98 --earlier 2:84 --earlier 0:50 --growing -o film.svg

- `--age 5` gives her age now, from 0 to 99. The ballroom gets a door frame with her height penciled
  on it, and her age goes beside the diagram.
- `--earlier 4:98` adds an earlier age and her height then, up to 18 times and in any order. Each gets
  a mark and a label, and the card says how she has grown since the latest, as in "Age 5 · 7 cm taller
  than at 4". Labels move apart where they'd crowd, and a fine line joins each to its mark.
- Today's mark is her stature on paper above the top of his shoes. The others are in proportion to her
  true heights, even when she's drawn larger than life.
- `--growing` spreads the birthdays evenly over the six cards, from her youngest to today's. Each card
  is the one that its birthday would get, with no later marks.

## Cards for your envelope

    tmp/main 180 105 "/ Happy birthday, Ada" --envelope 229x162 --card 6 -o c5.svg

A shut card is usually 150 by 130 mm. `--envelope 229x162` gives an envelope's sides, in either order,
in whole millimeters from 80 to 400. The whole sheet is then drawn at the largest whole percentage that
leaves 3 mm to spare each way, and standard error says which, as in "drawn at 122%, so a shut card is
183 by 158.6 mm". The file has the new size, so still print it at actual size. A preview isn't scaled.

**A larger card may need paper larger than A4 or Letter.** Inside a browser's margins, one card fits on
Letter up to 100%, and on A4 up to 107%.

An envelope is refused, even for a preview, if its percentage would spoil a card that you asked for:
- **Too thin to cut.** No strip of paper may be under 2.5 mm. Any heights can go down to 96%, and most
  to 85% for C6 (162x114) or 82% for DL (220x110). None can go below 75%, where the lines get faint.
- **Labels too small.** The door frame's labels need 2.5 mm type, so birthdays need 97%, or 149x130.
- **A cut alongside a fold.** This happens to a few pairs of heights below 96% or above 112%. For C5
  (229x162) it's 5 pairs of sizes out of 241, such as 180 and 123.

After the reason, the refusal names a size that works for all six cards, even if you gave `--card`. It's
the smallest envelope for the largest percentage below yours that suits them, such as 171x149 for 112%,
so the cards still go into the one that you have. If there's none, it says that you need a larger
envelope, and names the size for the smallest percentage above yours that suits them.

If you print one card at a time, try your envelope without `--card` first, to check all six.

## When a request is refused

The program refuses what it can't draw, and also what it guesses that you didn't mean. Either way, it
says why on standard error and saves nothing.

### What can't be drawn
- Words that aren't in UTF-8 are refused. So are those with a character that an SVG can't hold: a
  control code below U+0020 that isn't white space, U+FFFE or U+FFFF.
- `--earlier` is refused without `--age`, and so is `--growing` without `--earlier`.
- Birthdays are refused if an age is given twice, an earlier age isn't below today's, or a height is
  taller than a later one.

### Guesses at mistyping, and their limits
- **Decimal feet.** Feet are whole, so `5.11ft` is refused, but `3ft5.5` is fine.
- **A bare height that could be in inches.** Beside a parent's height in feet or inches, her bare number
  needs a unit if, as inches, she'd be no taller. So `5ft11 41` is refused, but `5ft11 72` is a child of
  72 cm, even if you meant inches. The parent's bare number is always in centimeters.
- **A bare earlier height.** If today's height is in feet or inches, a bare earlier one needs a unit if,
  as inches, it would be no taller. So beside `3ft5`, `4:38` is refused, and `0:50` is 50 cm. The
  parent's units don't count here.
- **Half a height.** If the child's height and the first argument of the words, joined by a space, could
  be one height, the request is refused. A blank argument is never part of a height. So `6ft 3ft 5in`
  and `6ft 3ft 5 Happy birthday` need quotes round the whole height or the whole title, while
  `6ft 3ft "5 years old today"` is fine. For a title that's just "5", write `6ft 3ft / 5`. An earlier
  height is refused too if the very next argument would complete it, so write `--earlier "4:3ft 2in"`.
- **A meter and its centimeters.** `1m` is refused if the very next argument is a whole number from 1 to
  99, with or without `cm`, as in `180 1m 20`. Write `120`. That goes for any height, even in `1m 80`,
  but only for `1m`, whatever its case and spaces. So `2m 95` is two people, and `180 1.0m 20` and
  `180 1m "20 today"` have titles.
- **A stray birthday.** Each birthday needs its own `--earlier`, so `--earlier 4:98 3:90` is refused.
  That goes by whether the very next argument is an age and a height, and not by whether they fit the
  others. So "7:30" is refused there too, while "3:15" is a title. To have either as a title, put it
  before the option.
- **An envelope's unit.** If the very next argument after an envelope is just `mm`, in either case, it's
  refused. Any other unit there is a title.
- **A dash among the words.** If the first bare `--` comes after a word or a `/`, as in
  `I love you -- Papa`, it's refused, so put quotes round all the words. Before any word, it ends the
  options and isn't printed. A blank argument isn't a word.

## How near to scale
These lengths, and those under "How sure it is", are for a card at 100% unless they say otherwise.

The taller dancer has a stature of 90 mm, and the other's is in proportion, but at least 30 mm. They
bend, bow and reach, so the figures differ from those statures:
- The top of her head is within 3 mm of hers, measured from his shoes, and rises with her stature.
- A small child's raised hand is higher than her head, and up to 7.5 mm over her stature.
- The top of his hat is from 6.5 mm under his stature, when he bows to a toddler, to 9 mm over it.

## How sure it is

**Proved.** The proofs are about the design's numbers, and none is about the ink. So two jobs are only
tested, for every rule below: turning what you type into exact heights, birthdays, words and an
envelope, and drawing the right numbers and words on the right card.
- **Folding.** For paper of no thickness that folds as src/folding.stet says, no face stretches and no
  hinge tears. Until the card is shut, paper never passes through paper. Open square, each hinge is a
  right angle that turns the way its crease says.
- **What holds her up.** She's hinged only to his shoes and their joined hands.
- **Her feet.** Whatever the heights, each foot has a place on its shoe's toe, and keeps it from beat to
  beat. The shoe that's stepping moves left or right across the card, and the other doesn't. Both shoes
  share one fold, so only the picture shows which foot is on which.
- **Scale.** The dancers' statures on paper are in proportion to their heights, to half a millimeter,
  except that nobody is under a third of the other. Beside the same parent, hers never shrinks as she
  grows. How near the figures come to their statures is only tested.
- **The steps.** Each step's length in paces is the distance that the foot moves. Turning that into how
  far she's carried, in centimeters or inches, is only tested.
- **Your words.** Sharing them among the cards loses, repeats and reorders none, and more than five
  slashes are refused. That each slash starts a new card is only tested, as are breaking the lines and
  fitting them in.
- **Birthdays.** If they're accepted, there are at most 19, and all are kept, in order of age with
  today's last. She's never shorter than at the one before. That every good list is accepted, and how
  much the card says she has grown, are only tested.
- **The door frame.** Today's mark is her stature above the top of his shoes, and the others are in
  proportion to her heights, to within 0.01 mm. However the marks crowd, their labels stay in order, at
  least 3 mm apart and from 12 to 94 mm up the wall.
- **`--growing`.** The first card gets her youngest birthday, and the last gets today's. The four between
  go in equal steps along the list, each to the nearest birthday.
- **The envelope.** At the percentage that's picked, a card that was 150 by 130 mm goes in with 3 real
  millimeters to spare each way, and it wouldn't at any larger percentage. That the printed card has
  that size when it's shut is only tested.
- **Another size.** The percentage that's offered for a refused envelope is the largest below it that
  passes the checks on the cards, or failing that the smallest above. Its envelope is the smallest that
  gives that percentage, long side first. That the checks get all six cards, and that the size in the
  message is then accepted, are only tested.

**Checked on every run,** before anything is written. First the card is inspected on a 0.2 mm grid:
- It's one piece, every face has all its hinges, and both her feet are hinged to the top of his shoes.
- Nothing pokes out when it's shut.
- There's no neck under about 2.5 mm, and no point is under a millimeter wide for more than about its
  last 1.5 mm.

Then its lines are drawn, and no fold may have a cut less than 1 mm straight above or below it for more
than 3 mm at a stretch.

It's proved that no card skips the inspection on the grid, and that nothing on the grid pokes out of one
that passes. The other checks are only tested, by spoiling good cards, and none looks at the sprocket
holes. There are only 241 pairs of sizes on paper, and test/every_size.sh shows that all six cards pass
for each, and that no dancer is cut out near the door frame's labels.

With an envelope, each card's lines are checked again, in real millimeters at its printed size: no cut
runs alongside a fold, no strip is under 2.5 mm, and the lines and the door's labels are big enough.
Those checks are only tested, and don't look at points, or tongues up to about 5 mm long.

**Only tested:** everything about the SVG. The models in test/, of a printer, a reader and a maker,
share no code with the program. They print a card, read its lines by their ink and its key, and then
cut, fold and measure it:
- Each black line shows, clear of the picture, as solid, dash-dot or dotted, and the key agrees.
- The card is one piece, with no thin neck, barb or tiny scrap, and it shuts flat and opens square.
- No cut runs alongside a fold.
- At its usual size, it fits on one sheet of A4 or Letter, inside a browser's margins.
- Only he holds her up, and each slipper is printed on its own shoe's toe.
- His hat and her highest point are as near to scale as is said above.
- Each label on the door is on blank paper, clear of the others and of every cut and fold, and its line
  leads to a mark at her true height.
- Birthdays change no cut or fold.
- For an envelope, all the ink keeps its proportions, and the shut card goes in.

`stet test` does that for a sample of cards, and `stet run slow/every_card.stet` for all 1,446, in a few
minutes, at 100%. `stet run slow/every_scale.stet` cuts out each of them, without folding it, at the
smallest and the largest percentage that it's allowed.

The guesses at mistyping are only tested too, and so are which refusal wins and rounding the printed
heights.

The top of her head is measured in her drawing, at every size. For a few requests, the tests
also read the whole strip, the titles and the diagram. The model printer has no letter shapes, so a
title's fit rests on a table of Times Italic's widths, and a row of very wide letters from another
script can overrun its card. Nobody has yet made a card from real paper.

## Finding your way in the code

src/main.stet runs these steps in order:
1. src/request.stet reads the command line. Its `read` has the refusals in the order that they win, and
   asks src/mistyping.stet for the guesses.
2. src/deck.stet makes each card by src/card.stet, which poses the dancers, cuts out a sheet and traces
   its lines. src/inspection.stet looks over the sheet, and src/misprint.stet over the lines.
3. src/fitting.stet refuses an envelope that would spoil a card, and finds another size.
4. src/reel.stet writes the strip, or src/preview.stet shows the cards open.

A module's tests are beside it. Those that run the whole command are in src/main.tests and in
src/command/, which has a file for each subject. NOTES.md has the rules that a change has to keep.
Before one lands, `stet prove --thorough` and `stet test --thorough --scripts` have to pass.
