# Notes

## Rules that must always hold
Their millimeters are those of the printed card, whatever its percentage.

1. Every card stays in one piece, apart from its scraps: the sprocket holes, and the gaps that the
   dancers enclose. Each scrap is marked with a cross.
2. Every card closes flat, with nothing poking out, and opens square, and paper never passes
   through paper on the way.
3. She is hinged only at his shoes and his hands, so she rises because he does. Her feet never leave
   his shoes, whatever the heights.
4. Nothing is too thin to cut by hand, which means under about 2.5 mm. A point may taper below that,
   but is under a millimeter wide only for about its last 1.5 mm.
5. Cuts, mountain folds and valley folds can't be mistaken for each other, for the picture, or for the
   marks and labels on the door frame.
6. No cut runs alongside a fold, whatever the heights. It may cross one or end it, but is never less
   than 1 mm straight above or below it for more than 3 mm at a stretch.
7. The title cards say my words as I typed them, all of them and in order, or I'm told why not.
8. The diagram's distance is true. It's that of the point between her feet, in the parent's units, and
   comes from the true heights even when a dancer is drawn larger than life.
9. Every height on a card is the one that I typed, in whole centimeters or in feet and inches,
   whichever it was typed in. It's rounded just once, and a half goes up. So `1.61m` is "161 cm", and
   `41in` is "3 ft 5 in".
10. Every mark on the door frame is at her true height, to its card's scale, with a label that I can
    read, whatever the heights and however many. No cut or fold touches a mark or a label.
11. Birthdays never change a cut or a fold. Each card has exactly those of the plain card for its
    beat and heights.
12. A card that's made for my envelope goes into it when shut, with at least 3 mm to spare each way.
    It's scaled and never redrawn, so if that would break another rule, the envelope is refused. The
    size that's offered instead is accepted when I give it, for all six cards.

## Other rules
Lengths on a card are given at 100%.

### The request
- The exit code is 2 for a request that's refused, and 1 if the file can't be saved.
- A height outside 30 cm to 3 m is refused, as it must have the wrong unit. So is one with a space
  inside a number, such as "3 5".
- An envelope is just digits and a small `x`, with no spaces or units. The 229x162 in the refusal of a
  malformed one only shows that form, and may not suit the heights.
- If `--envelope` is given twice, the last one counts. A second `--age` is refused.

### The dancers
- When a dancer is drawn larger than life, there's a note on standard error.
- His step forward is a sixth of his height, or 4/15 of hers if that's less. His step aside is three
  quarters of that.
- The shoes' folds are 3 mm apart, and both shoes share them. So the standing shoe comes out from the
  wall with the stepping one, by up to 7 mm from one card to the next.
- Some cards have a stub of wall under his coattails that's only about 2.5 mm high.
- A dancer who hangs just over the middle fold is cut straight there, up to about 1 mm off the
  drawing. At the fold's end, as under her hem, blank paper is added. Elsewhere, as at the tip of his
  coattail, the dancer is trimmed.

### Birthdays
- The door frame takes the place of the right-hand window and the palm, so the moon rises in the
  other window.
- Her heights are compared as they were typed, and not as they're printed. So 162.6 at one birthday
  and 5ft4, which is 162.56 cm, at the next is refused. How much she has grown is rounded with a half
  going up, and can differ by one from the difference between two labels.

### Titles
- A no-break space at either end of a word is dropped.
- With fewer than six words or groups, they go on the last cards. Text with no spaces, as in Chinese or
  Japanese, is one word. A card with none shows its count, as in "one…".
- A title reads in the direction of most of its words, or of the whole message if that's a tie. The
  cards go from left to right in any language.
- More words than a card can hold in small type are refused.
