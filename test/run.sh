#!/bin/sh
# Runs the built program, $PROGRAM, on the example household.
set -eu

example="$(dirname "$0")/../example"
chores() {
  "$PROGRAM" "$example/household.txt" "$example/ann.txt" "$example/ben.txt" \
    "$example/cleo.txt" "$example/dev.txt" "$@"
}

chores > first
chores > second
diff first second

# Only Ann may clean the oven, and she's away.
grep -qx 'Sat 13  oven  nobody at home is old enough' first
