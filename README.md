# Standing on Papa's Shoes

Give it a parent's height, a child's height and a few words. It writes an SVG of six pop-up cards,
one for each beat of a waltz's box step, to cut and fold without glue. The father stands up from the
page, and his daughter is hinged only at his shoes and his hands. Side by side, the cards are a strip
of silent film, with your words as its titles and a diagram of how far she's been carried.

## Running it

    stet build
    tmp/main 180 105 "Hold on tight, Papa's got you" -o waltz.svg
    tmp/main 5ft11 3ft5 "May I? / You may / Round / and round / Again! / Happy birthday" --card 3 -o third.svg
    tmp/main 180 105 "Happy birthday, Ada" --preview -o opened.svg

- A height is in centimeters, or has its unit, as in `1.8m`, `71in` or `5ft11`.
- The words are shared among the cards. To choose the breaks, put a `/` with spaces around it.
- The whole strip is 91 by 27 cm. `--card N` draws one card, which fits on A4 or Letter.
- `--preview` shows the cards standing open. Without `-o`, the SVG goes to standard output.

## How near to scale
The taller dancer has a stature of 90 mm, and the other's is in proportion, but at least 30 mm. They
bend, bow and reach, so the figures differ from those statures:
- The top of her head is within 3 mm of hers, measured from his shoes, and rises as she grows.
- A small child's raised hand is higher than her head, and up to 7.5 mm over her stature.
- The top of his hat is from 6.5 mm under his stature, when he bows to a toddler, to 9 mm over it.

## Making a card

1. Print it at 100% on thin card, of about 160 g/m².
2. Score the folds. Dash-dot lines are mountains, which point toward you, and dotted lines are valleys.
3. Cut every solid black line, and throw away the pieces that are marked ×. Never cut anything gray.
4. Ease the father forward from behind, by his hat and his heel, as you start to close the card. Then
   pinch up the shoes and the two pairs of hands. She comes with them. Press it shut, and open it square.

## How sure it is

**Proved,** for paper of no thickness that folds as src/folding.stet says:
- No face stretches and no hinge tears. Until the card is shut, no two places on the sheet meet. Open
  square, each hinge is a right angle that turns the way its crease says.
- The design's only hinges to her are from his shoes and their joined hands.
- At every size, the layout gives each of her feet a place on his toe, which it keeps from beat to beat.
  The shoe that isn't stepping doesn't move across the card.
- The statures that the dancers are posed from are to scale, to half a millimeter, unless one is under
  a third of the other. The figures that are cut are only near to scale, and that's only tested.
- Each step's length in paces is the distance that the foot moves. Turning that into centimeters is
  only tested.
- Sharing words evenly loses, repeats and reorders none. Slashes and line breaks are only tested.

**Checked on every run,** on a 0.2 mm grid, before anything is written: the card is one piece, every
face has all its hinges, both her feet are hinged to his shoes, nothing pokes out when it's shut, and
there's no sliver, and no neck under about 2.5 mm. There are only 241 pairs of sizes on paper, and
test/every_size.sh shows that all six cards pass for each.

**Only tested:** that the SVG's lines match that grid. For a sample of sizes, src/workbench.tests cuts
and folds a card from its printed lines alone. The use of black, the fold patterns, the fit of the
titles and the diagram are tested too. Nobody has yet made one from real paper.
