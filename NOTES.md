# Notes

## Open questions
- **Is a card with scraps still "in one piece"?** Sprocket holes, and the gaps that the dancers
  enclose, have to come out. We take the rule to mean that everything else stays joined. Each scrap
  is marked with a cross.
- **How thin is "too thin to cut by hand"?** We take 2.5 mm, for a craft knife and thin card.

## Rules that must always hold
1. Every card stays in one piece.
2. Every card closes flat, with nothing poking out, and opens square, and paper never passes
   through paper on the way.
3. She is hinged only at his shoes and his hands, so she rises because he does.
4. Her feet never leave his shoes, whatever the heights.
5. Nothing is too thin to cut by hand.
6. Cuts, mountain folds and valley folds can't be mistaken for each other, or for the picture.
7. The title cards say my words, all of them and in order, and the diagram's distance is true.
