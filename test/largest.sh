#!/bin/sh
# The largest request: six full titles, nineteen birthdays and the largest envelope.
set -eu

"$PROGRAM" 180 180 $(seq 100 699) --age 18 $(seq -f '--earlier %g:150' 0 17) \
  --envelope 400x400 -o cards.svg 2> said
grep -qx 'papas-shoes: drawn at 264%, so a shut card is 396 by 343.2 mm' said
grep -q 'width="2402.4mm" height="712.8mm"' cards.svg

# The longest search for another size goes from 264% down to 112%, which then has to be accepted.
request="180 123 $(seq 100 699) --age 18 $(seq -f '--earlier %g:123' 0 17) --growing -o other.svg"
status=0
"$PROGRAM" $request --envelope 400x400 --card 2 2> said || status=$?
test "$status" = 2
test ! -e other.svg
grep -q 'give --envelope 171x149 instead' said
"$PROGRAM" $request --envelope 171x149 2> said
test "$(grep -c 'class="card"' other.svg)" = 6
