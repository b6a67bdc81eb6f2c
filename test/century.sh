#!/bin/sh
# Plays a hundred years of busy weekends through the built program, $PROGRAM.
set -e

# Each weekend tries more jobs than there are hours for. The crops move on by one bed each year.
awk 'BEGIN {
  split("potato kale onion pea squash parsnip tomato leek", crops)
  for (year = 0; year < 100; year++) for (week = 1; week <= 52; week++) {
    for (bed = 1; bed <= 8; bed++) print "sow", crops[(bed + year) % 8 + 1], bed
    print "harvest\npreserve tomato\ncompost", week % 8 + 1, "\nweed", week % 8 + 1, "\nnext"
  }
}' > moves

"$PROGRAM" --seed 1 < moves > out
test "$(grep -c '^== Notebook for year' out)" = 100
grep -qF '== Year 101, week 1 (March)' out

# The notebook's scores add up to the bare weeks that were reported one by one.
scored=$(awk '/^The table was bare for/ { total += $6 } END { print total }' out)
test "$scored" = "$(grep -c '^Week .* The table was bare\.$' out)"

# Every line fits a terminal.
test "$(awk 'length > 80' out | wc -l)" -eq 0
