#!/bin/sh
# Runs the built program, $PROGRAM, on the example household.
set -eu

example="$(dirname "$0")/../example"
chores() {
  "$PROGRAM" "$example/household.txt" "$example/ann.txt" "$example/ben.txt" \
    "$example/cleo.txt" "$example/dev.txt" "$@"
}

chores > first
chores > second
diff first second

# Only the built program runs real vector instructions.
for seed in 0 1 2 18446744073709551615; do
  chores --seed $seed --searches 150 --tries 16 > lanes
  chores --seed $seed --searches 150 --tries 16 --plain > plain
  diff lanes plain
done

# These credits need 32-bit tilts only at first, and throughout.
for credit in 38500 500000; do
  sed "s/^credit Ann .*/credit Ann $credit/" "$example/household.txt" > house
  for flag in "" --plain; do
    "$PROGRAM" house "$example/ann.txt" "$example/ben.txt" "$example/cleo.txt" "$example/dev.txt" \
      --searches 70 --tries 4 $flag > "owed$flag"
  done
  diff owed owed--plain
done

# Only Ann may clean the oven, and she's away.
grep -qx 'Sat 13  oven  nobody at home is old enough' first
