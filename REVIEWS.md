# Reviews

## 2027-01-07, at d5135c4, after `--envelope`

**No bug found.**

### What I tried
All of it was on the built program, measured by scripts that share no code with it or its tests.
- The 24 given cases, and envelopes that are malformed, repeated or at the edge of each limit.
- All 241 pairs of sizes, plain and at 13 percentages from 75 to 264. Each file that's written has the
  right size and is otherwise the plain one. README.md's limits and counts for refusals are right.
- Every card that's accepted at seven of those sizes, for thin points and tongues, which the envelope's
  checks skip, and for cuts alongside folds. None breaks rule 5 or 8, though see 3 below. No card has a
  cut alongside a fold at any percentage from 96 to 112.
- 800 random requests, with up to 19 birthdays, mixed units, `--growing`, an envelope and odd words
  (markup, Hebrew, emoji, combining marks). 45 were refused for a cut alongside a fold. In the rest, the
  words, marks, labels, growth, distance carried and percentage all matched exact arithmetic.
- In Chromium: the strip, a card and the preview by eye, and printing to PDF. A card takes one sheet of
  Letter at 100%, and of A4 at 107% but not 108%.
- Saving through a link, to a missing folder and from four runs at once, and printing to a full disk. A
  refusal leaves the old file alone. The largest request takes half a second.

Not tried: real paper, another browser, or Indic and CJK titles, for which there were no fonts.

### For the owner to decide
These follow README.md and NOTES.md, but could hurt a user. The worst is first.
1. **C5 is refused for some ordinary children.** Beside a parent of 180, that's 101, 102, 123, 129 and
   131 cm. With `--growing` an old height can do it, as in
   `180 112 --age 6 --earlier 4:101 --growing --envelope 229x162`. Card by card,
   `180 123 --envelope 229x162` writes five and refuses card 2, so some may be printed by then. C6 and
   DL are always refused with `--age`. No message says what would work, though for C5, 171x149 always
   does. This is the open question in NOTES.md.
2. **A stray part of an argument becomes a title, with no warning.** `180 1m 20` draws a child of 100 cm
   with the title "20". `--envelope 229x162 mm` adds "mm" to the words, and `--earlier 4:98 5:105` adds
   "5:105". The rule about half a height catches none of them.
3. **Rule 8 can be met by a hair.** On `180 146 --card 4 --envelope 220x110`, a cut is within 1 mm of the
   middle fold for 3.09 mm, but for a break of 0.002 mm, so it counts as two stretches.
4. **A half inch can round either way.** `6ft 3ft5.5 --age 5 --earlier 4:3ft4.5` labels both marks
   "3 ft 5 in", on a card that says "1 in taller than at 4".
5. **Folds get closer on a small card, and nothing limits that.** The shoes' folds are 3 mm apart at
   100%, so under 2.5 mm for DL. Only real paper can say if that still folds.

"ǄǄǄǄǄǄǄǄ" does overrun its card, as you've accepted. Ordinary Russian, Greek and Arabic titles fit.
