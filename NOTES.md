# Notes

## Open questions
- **Is a card with scraps still "in one piece"?** Sprocket holes, and the gaps that the dancers
  enclose, have to come out. We take the rule to mean that everything else stays joined. Each scrap
  is marked with a cross.
- **How thin is "too thin to cut by hand"?** We take about 2.5 mm, for a craft knife and thin card.
- **Does "whatever the heights" have to be to scale?** A dancer under a third of the other's height
  would be too small to cut, and so is drawn at a third, with a note on standard error. The diagram
  still uses the true heights.
- **May his two shoes share one fold?** The dancers are seen from the side, so that both faces and
  all four arms show. In one sheet, their legs can't then cross. So his shoes are long, overlap and
  pop up as one step. The picture shows each of her feet on its own shoe's toe, even where that
  means painting the far toe over the tip of the near one.

## Rules that must always hold
1. Every card stays in one piece.
2. Every card closes flat, with nothing poking out, and opens square, and paper never passes
   through paper on the way.
3. She is hinged only at his shoes and his hands, so she rises because he does.
4. Her feet never leave his shoes, whatever the heights.
5. Nothing is too thin to cut by hand.
6. Cuts, mountain folds and valley folds can't be mistaken for each other, or for the picture.
7. The title cards say my words, all of them and in order, and the diagram's distance is true.

## Other rules
- A height outside 30 cm to 3 m is refused, as it must have the wrong unit.
- His step forward is a sixth of his height, or 4/15 of hers if that's less. His step aside is three
  quarters of that.
- The distance that she's carried is that of the point between her feet, in the parent's units.
- With fewer than six words or groups, they go on the last cards. A card with none shows its count,
  as in "one…".
- More than five slashes, or more words than a card can hold in small type, are refused.
- The exit code is 2 for a request that's refused, and 1 if the file can't be saved.
