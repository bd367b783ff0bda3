# Notes

## Open questions
- **Does a stray birthday have to fit the others to be refused?** After an `--earlier`, we refuse any
  argument that reads as an age and a height, even one that's too old or too tall to be given with
  these, such as "7:30" for a child of 5. Otherwise a mistyped birthday would be printed as a title.

## Rules that must always hold
Their millimeters are those of the printed card, whatever its percentage.

1. Every card stays in one piece, apart from its scraps: the sprocket holes, and the gaps that the
   dancers enclose. Each scrap is marked with a cross.
2. Every card closes flat, with nothing poking out, and opens square, and paper never passes
   through paper on the way.
3. She is hinged only at his shoes and his hands, so she rises because he does.
4. Her feet never leave his shoes, whatever the heights.
5. Nothing is too thin to cut by hand, which means under about 2.5 mm. A point may taper below that,
   but is under a millimeter wide only for about its last 1.5 mm.
6. Cuts, mountain folds and valley folds can't be mistaken for each other, or for the picture.
7. The title cards say my words as I typed them, all of them and in order, or I'm told why not. The
   diagram's distance is true.
8. No cut runs alongside a fold, whatever the heights. It may cross one or end it, but is never less
   than 1 mm straight above or below it for more than 3 mm at a stretch.
9. Every mark on the door frame is at her true height, to its card's scale, with a label that I can
   read, whatever the heights and however many. No cut or fold touches a mark or a label, or could
   be mistaken for one.
10. Birthdays never change a cut or a fold. Each card has exactly those of the plain card for its
    beat and heights.
11. A card that's made for my envelope goes into it when shut, with at least 3 mm to spare each way.
12. Every height on a card is the one that I typed, to the nearest centimeter or inch. It's rounded
    just once, and a half goes up.
13. A size that a refusal names is accepted when I give it instead, for all six cards.

## Other rules
Lengths on a card are given at 100%.

- A height outside 30 cm to 3 m is refused, as it must have the wrong unit. So is one with a space
  inside a number, such as "3 5".
- Nobody is drawn under a third of the other's height. When that makes a dancer larger than life,
  there's a note on standard error, and the diagram still uses the true heights.
- The shoes' folds are 3 mm apart, and both shoes share them. So the standing shoe comes out from the
  wall with the stepping one, by up to 7 mm from one card to the next.
- Some cards have a stub of wall under his coattails that's only about 2.5 mm high.
- A dancer who hangs just over the middle fold is cut straight there, up to about 1 mm off the
  drawing. At the fold's end, as under her hem, blank paper is added. Elsewhere, as at the tip of his
  coattail, the dancer is trimmed.
- His step forward is a sixth of his height, or 4/15 of hers if that's less. His step aside is three
  quarters of that.
- The distance that she's carried is that of the point between her feet, in the parent's units.
- The door frame takes the place of the right-hand window and the palm, so the moon rises in the
  other window.
- A height is printed in whole centimeters, or feet and inches, whichever it was typed in. So `1.61m`
  is "161 cm", and `41in` is "3 ft 5 in".
- How much she has grown comes from the heights as they were typed, and a half rounds up. So it can
  differ by one from the difference between two labels.
- Her heights are compared exactly as typed. So 162.6 at one birthday and 5ft4, which is 162.56 cm, at
  the next is refused.
- `--age` itself is refused if it's given twice.
- A card is never redrawn to suit an envelope. If plain scaling would break rule 5, 6, 8 or 9, the
  envelope is refused.
- Rule 13 isn't about the 229x162 in a malformed envelope's refusal, which only shows the form.
- An envelope is just digits and a small `x`, with no spaces or units. If it's given twice, the last
  one counts.
- A no-break space at either end of a word is dropped.
- Text with no spaces is one word, so unspaced Chinese or Japanese all goes on the last card.
- With fewer than six words or groups, they go on the last cards. A card with none shows its count,
  as in "one…".
- A title reads in the direction of most of its words, or of the whole message if that's a tie. The
  cards go from left to right in any language.
- The width of a letter beyond ASCII is a guess, so a row of very wide ones, such as "ǄǄǄǄǄǄǄǄ", may
  overrun its card.
- More than five slashes, or more words than a card can hold in small type, are refused.
- The exit code is 2 for a request that's refused, and 1 if the file can't be saved.
