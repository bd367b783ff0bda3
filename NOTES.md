# Notes

## Open questions
- **Is a card with scraps still "in one piece"?** Sprocket holes, and the gaps that the dancers
  enclose, have to come out. We take the rule to mean that everything else stays joined. Each scrap
  is marked with a cross.
- **How thin is "too thin to cut by hand"?** We take about 2.5 mm, for a craft knife and thin card. A
  point may taper below that, but is under a millimeter wide only for about its last 1.5 mm.
- **Is anything too small to fold?** Nobody has made a card from real paper. The folds on his shoes
  are 3 mm apart, and some cards have a stub of wall under his coattails that's about 2.5 mm high.
  Taller shoes would be easier, but clumsier. One real card would settle it.
- **Does "whatever the heights" have to be to scale?** A dancer under a third of the other's height
  would be too small to cut, and so is drawn at a third, with a note on standard error. The diagram
  still uses the true heights.
- **May his two shoes share one fold?** The dancers are seen from the side, so that both faces and
  all four arms show. In one sheet, their legs can't then cross. So his shoes are long, overlap and
  pop up as one step. The picture shows each of her feet on its own shoe's toe, even where that
  means painting the far toe over the tip of the near one. It also means that the standing shoe comes
  out from the wall with the stepping one, by up to 7 mm from one card to the next.
- **Should words that look like the rest of a height be refused?** Without quotes, `6ft 3ft 5in` is
  a child of 3 ft with the title "5in", and `180 60 in` is one of 60 cm. We leave it, since a title
  could begin with "5" or "in". The diagram prints the heights that were used.
- **What's a word?** We split at any space, even a no-break one, so the "?" of a French question can
  get a card to itself. Chinese or Japanese with no spaces all goes on the last card. Slashes get
  round both. We could keep no-break spaces, and share unspaced text by the letter.
- **Must a title fit in every script?** We guess the width of a letter beyond ASCII, with a quarter
  to spare. Ordinary Russian, Hebrew and Arabic fit, but "ǄǄǄǄǄǄǄǄ" runs off the card. To be sure,
  we'd have to embed a font, or stretch each line to a set width.

## Rules that must always hold
1. Every card stays in one piece.
2. Every card closes flat, with nothing poking out, and opens square, and paper never passes
   through paper on the way.
3. She is hinged only at his shoes and his hands, so she rises because he does.
4. Her feet never leave his shoes, whatever the heights.
5. Nothing is too thin to cut by hand.
6. Cuts, mountain folds and valley folds can't be mistaken for each other, or for the picture.
7. The title cards say my words, all of them and in order, and the diagram's distance is true.

## Other rules
- A height outside 30 cm to 3 m is refused, as it must have the wrong unit. So is one with a space
  inside a number, such as "3 5".
- His step forward is a sixth of his height, or 4/15 of hers if that's less. His step aside is three
  quarters of that.
- The distance that she's carried is that of the point between her feet, in the parent's units.
- With fewer than six words or groups, they go on the last cards. A card with none shows its count,
  as in "one…".
- A title reads in the direction of most of its words, or of the whole message if that's a tie. The
  cards go from left to right in any language.
- More than five slashes, or more words than a card can hold in small type, are refused.
- The exit code is 2 for a request that's refused, and 1 if the file can't be saved.
