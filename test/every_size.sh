#!/bin/sh
# The cuts and folds depend only on the dancers' sizes on paper, of which there are 241 pairs. These
# heights reach every one, and the program inspects each card before it writes anything.
set -eu

for shorter in $(seq 60 180); do
  "$PROGRAM" 180 "$shorter" -o shorter_child.svg &
  other_run=$!
  "$PROGRAM" "$shorter" 180 -o shorter_parent.svg || { echo "failed for $shorter and 180"; exit 1; }
  wait "$other_run" || { echo "failed for 180 and $shorter"; exit 1; }
done

test "$(grep -c 'class="card"' shorter_child.svg)" = 6
