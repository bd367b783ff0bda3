#!/bin/sh
# The largest request: six full titles, nineteen birthdays and the largest envelope.
set -eu

"$PROGRAM" 180 180 $(seq 100 699) --age 18 $(seq -f '--earlier %g:150' 0 17) \
  --envelope 400x400 -o cards.svg 2> said
grep -qx 'papas-shoes: drawn at 264%, so a shut card is 396 by 343.2 mm' said
grep -q 'width="2402.4mm" height="712.8mm"' cards.svg
