#!/bin/sh
# The cuts and folds depend only on the dancers' sizes on paper, of which there are 241 pairs. These
# heights reach every one, and the program inspects each card before it writes anything.
set -eu

# The door frame's labels start 121.2 mm across a card at the earliest, so no dancer's cut may pass
# 119. A card's last 17 cuts are its sprocket holes and its edge.
is_clear_of_door() {
  awk -F '"' '$2 == "cut" {
    cards++
    cuts = split($4, cut, "M")
    for (i = 2; i <= cuts - 17; i++) {
      numbers = split(cut[i], number, "[ ,]")
      for (j = 1; j < numbers; j += 2) if (number[j] + 0 > 119) near++
    }
  } END { exit !(cards == 6 && near == 0) }' "$1"
}

# This envelope gives the usual file, at 100%, so no card may be refused for it.
check() {
  said=$("$PROGRAM" "$1" "$2" --envelope 153x133 -o "$3" 2>&1) ||
    { echo "failed for $1 and $2: $said"; exit 1; }
  is_clear_of_door "$3" || { echo "a cut is near the door for $1 and $2"; exit 1; }
}

# Four runs go at once, to keep this under a minute.
runs=
for first in 60 61; do
  (for child in $(seq "$first" 2 180); do check 180 "$child" "child$first.svg"; done) &
  runs="$runs $!"
  (for parent in $(seq "$first" 2 180); do check "$parent" 180 "parent$first.svg"; done) &
  runs="$runs $!"
done

status=0
for run in $runs; do wait "$run" || status=1; done
test "$status" = 0
test "$(grep -c 'class="card"' child60.svg)" = 6
