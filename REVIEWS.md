# Reviews

## 2027-01-07, at d5135c4, after `--envelope`

**No bug found.**

### What I tried
All of it was on the built program, measured by scripts that share no code with it or its tests.
- The 24 given cases, and envelopes that are malformed, repeated or at the edge of each limit.
- All 241 pairs of sizes, plain and at 13 percentages from 75 to 264. Each file that's written has the
  right size and is otherwise the plain one. README.md's limits and counts for refusals are right.
- Every card that's accepted at seven of those sizes, for thin points and tongues, which the envelope's
  checks skip, and for cuts alongside folds. None breaks rule 5 or 8, though see 3 below. No card has a
  cut alongside a fold at any percentage from 96 to 112.
- 800 random requests, with up to 19 birthdays, mixed units, `--growing`, an envelope and odd words
  (markup, Hebrew, emoji, combining marks). 45 were refused for a cut alongside a fold. In the rest, the
  words, marks, labels, growth, distance carried and percentage all matched exact arithmetic.
- In Chromium: the strip, a card and the preview by eye, and printing to PDF. A card takes one sheet of
  Letter at 100%, and of A4 at 107% but not 108%.
- Saving through a link, to a missing folder and from four runs at once, and printing to a full disk. A
  refusal leaves the old file alone. The largest request takes half a second.

Not tried: real paper, another browser, or Indic and CJK titles, for which there were no fonts.

### For the owner to decide
These follow README.md and NOTES.md, but could hurt a user. The worst is first.
1. **C5 is refused for some ordinary children.** Beside a parent of 180, that's 101, 102, 123, 129 and
   131 cm. With `--growing` an old height can do it, as in
   `180 112 --age 6 --earlier 4:101 --growing --envelope 229x162`. Card by card,
   `180 123 --envelope 229x162` writes five and refuses card 2, so some may be printed by then. C6 and
   DL are always refused with `--age`. No message says what would work, though for C5, 171x149 always
   does. This is the open question in NOTES.md.
2. **A stray part of an argument becomes a title, with no warning.** `180 1m 20` draws a child of 100 cm
   with the title "20". `--envelope 229x162 mm` adds "mm" to the words, and `--earlier 4:98 5:105` adds
   "5:105". The rule about half a height catches none of them.
3. **Rule 8 can be met by a hair.** On `180 146 --card 4 --envelope 220x110`, a cut is within 1 mm of the
   middle fold for 3.09 mm, but for a break of 0.002 mm, so it counts as two stretches.
4. **A half inch can round either way.** `6ft 3ft5.5 --age 5 --earlier 4:3ft4.5` labels both marks
   "3 ft 5 in", on a card that says "1 in taller than at 4".
5. **Folds get closer on a small card, and nothing limits that.** The shoes' folds are 3 mm apart at
   100%, so under 2.5 mm for DL. Only real paper can say if that still folds.

"ǄǄǄǄǄǄǄǄ" does overrun its card, as you've accepted. Ordinary Russian, Greek and Arabic titles fit.

## 2027-01-07, at 5160a4c, a second look

**No bug found.**

### What I tried
I looked where the review above didn't, on the built program and with scripts of my own.
- All 1,446 cards at 100%, rebuilt as polygons from the SVG's lines, with no grid, and folded. Each is one
  piece of nine faces, with no crossed cuts, loose fold ends or flaps. Every crease turns the way that it's
  marked, nothing tears or pokes out, and she has three hinges. Each scrap has one cross, and the shortest
  valley fold still shows four dots. The script did catch three cards that I spoiled.
- Every Unicode character that a title may hold, read back by an XML parser. All come out as typed, but
  for white space. Up to 1.4 MB of words, marks, joiners or slashes takes 0.3 seconds or less.
- 2,172 rows of emoji, symbols and ASCII, measured in Chromium. By eye: mixed directions, a long letter,
  the most unequal couples, the shoes close up, and a door with 19 real birthdays or 19 equal ones.
- About 70 odd command lines: dashes among the words, options as values, and ways of writing a height.
- Saving to a pipe, a folder, a loop of links, a private file and odd names, under a limit on file size,
  and with standard output or error closed. A save that fails leaves the old file and no stray one.
- All 241 pairs of sizes in nine more envelopes, from 78% to 264%. Each is drawn, or refused with a reason.

Not tried: real paper, another browser, or Indic and CJK titles on a page.

### For the owner to decide
An owner could fairly want each of these, but they could hurt a user. The worst is first.
1. **The refusals in 1 above reach other common envelopes, small and large.** Of the 241 pairs, US A2
   (146x111) refuses 59, 130x130 refuses 48, US A6 (165x121) 11 and C4 (324x229) 10. No. 10 (241x105)
   refuses 217. `180 106` is refused for all five, and for 400x400.
2. **A bare `--` among the words is dropped, and later options become titles.** That's the usual meaning
   of `--`, but it's also a way to sign a card, and rule 7 promises every word or a reason.
   `180 105 I love you -- Papa --card 6 -o x.svg` exits with 0, saves nothing, and prints six cards, of
   which the last three say "--card", "6" and "-o x.svg". With the words in quotes, it's right.
3. **A bare earlier height is in centimeters, even when all the others are in feet.**
   `5ft11 3ft5 --age 5 --earlier 4:38`, meant as inches, says "2 ft 2 in taller than at 4", with no
   warning. Likewise `5.11ft` is drawn as 5 ft 1 in.
4. **`--card` can give less than was meant, in silence.** `--card 2 --card 5` draws only card 5. And
   README.md's own `"Happy birthday, Ada" … --card 6` says just "Ada". For all the words on that card,
   it takes `"/ Happy birthday, Ada"`, which README.md doesn't show.
5. **The accepted overrun of wide letters takes in about 100 emoji,** such as 🕯, 🕊 and 🎞, when they come
   without U+FE0F. Eight bare candles (U+1F56F) run over both ends of the title's frame. With U+FE0F they fit.
6. **The small print needs a font as narrow as Times.** With the file's font changed to DejaVu Serif, to
   stand for a machine with no Times or Liberation, card 2 of `5ft10 5ft10` runs "without taking a step"
   into the key's sample of a valley fold. README.md warns only about titles.
