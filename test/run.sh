#!/bin/sh
# Runs the built program, $PROGRAM, on the example household.
set -eu

example="$(dirname "$0")/../example"
chores() {
  "$PROGRAM" "$example/household.txt" "$example/ann.txt" "$example/ben.txt" \
    "$example/cleo.txt" "$example/dev.txt" "$@"
}

chores > first
chores > second
diff first second

# Only the built program runs real vector instructions.
for seed in 0 1 2 18446744073709551615; do
  chores --seed $seed --searches 150 --tries 16 > lanes
  chores --seed $seed --searches 150 --tries 16 --plain > plain
  diff lanes plain
done

# Only Ann may clean the oven, and she's away.
grep -qx 'Sat 13  oven  nobody at home is old enough' first
