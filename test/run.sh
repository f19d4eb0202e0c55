#!/bin/sh
# Runs the built program, $PROGRAM, on the example household.
set -eu

example="$(dirname "$0")/../example"
chores() {
  "$PROGRAM" "$example/household.txt" "$example/ann.txt" "$example/ben.txt" \
    "$example/cleo.txt" "$example/dev.txt" "$@"
}

chores > first
chores > second
diff first second

# Only the built program runs real vector instructions.
for seed in 0 1 2 18446744073709551615; do
  chores --seed $seed --searches 150 --tries 16 > lanes
  chores --seed $seed --searches 150 --tries 16 --plain > plain
  diff lanes plain
done

# They agree on a mend too, here of a chart that's far from the best.
chores --searches 1 --tries 1 > rough
for after in 0 14 28; do
  chores --mend rough --after $after --searches 150 --tries 16 > lanes
  chores --mend rough --after $after --searches 150 --tries 16 --plain > plain
  diff lanes plain
done

# And with kept chores, whose keepers are sometimes away or too young.
{ cat "$example/household.txt"; printf 'keeps Cleo %s\n' cat cook; } > house
for options in "" "--mend rough --after 14"; do
  for flag in "" --plain; do
    "$PROGRAM" house "$example/ann.txt" "$example/ben.txt" "$example/cleo.txt" "$example/dev.txt" \
      --searches 150 --tries 16 $options $flag > "kept$flag"
  done
  diff kept kept--plain
done

# These credits need 32-bit tilts only at first, and throughout.
for credit in 38500 500000; do
  sed "s/^credit Ann .*/credit Ann $credit/" "$example/household.txt" > house
  for flag in "" --plain; do
    "$PROGRAM" house "$example/ann.txt" "$example/ben.txt" "$example/cleo.txt" "$example/dev.txt" \
      --searches 70 --tries 4 $flag > "owed$flag"
  done
  diff owed owed--plain
done

warning="chores: this will be slow, because of a very large score or credit"

# Ann's score for the drain makes one job's swings wide. The first has to be checked against 16 bits
# every few hundred steps, the second starts in 32, and the third is too lopsided for the lanes.
for household in "290 0" "100 35000" "1000000 0"; do
  set -- $household
  {
    echo "month 2027-02"
    printf 'sibling %s born 2010-01-01\n' Ann Ben Cleo Dev
    printf 'credit Ann %s\nchore drain 1\n' "$2"
    printf 'chore c%s daily\n' $(seq 18)
  } > house
  for name in Ann Ben Cleo Dev; do
    if [ $name = Ann ]; then score=$1; else score=1; fi
    printf 'sheet %s\nscore drain %s\n' $name "$score" > $name
    printf 'score c%s 1\n' $(seq 18) >> $name
  done
  for flag in "" --plain; do
    "$PROGRAM" house Ann Ben Cleo Dev --searches 70 --tries 2 $flag > "lopsided$flag" 2> "said$flag"
  done
  diff lopsided lopsided--plain
  diff /dev/null said--plain
  if [ "$1" = 1000000 ]; then echo "$warning"; fi | diff - said
done

# The warning comes before the search, which here would take days.
mkfifo errors
timeout 20 "$PROGRAM" house Ann Ben Cleo Dev --tries 1000000000 > /dev/null 2> errors &
first_line=$(head -n 1 errors)
kill $!
[ "$first_line" = "$warning" ]

# Only Ann may clean the oven, and she's away.
grep -qx 'Sat 13  oven  nobody at home is old enough' first

# README.md shows what the example prints, and what its mend changes.
{ cat "$example/ann.txt"; echo "away 2027-02-18"; } > ann
"$PROGRAM" "$example/household.txt" ann "$example/ben.txt" "$example/cleo.txt" "$example/dev.txt" \
  --mend first --after 14 > mended
shown() { sed -n "/^    $1/,/$2/s/^    //p" "$example/../README.md"; }
shown "Chores for" "credit Dev" | grep -vx '\.\.\.' > readme
sed '/^Wed  3/,/^Sun 28/d; /^$/d' first | diff readme -
shown Changes '^$' > readme
sed -n '/^Changes/,/^$/{/./p;}' mended | diff readme -
