#!/bin/sh
# Plays twenty years through the built program, $PROGRAM, with every crop penciled in for every bed.
set -e

# The almanac gives each crop's first sowing week. The plan is read on every weekend.
echo almanac | "$PROGRAM" | awk '
  $3 ~ /^[0-9]+-[0-9]+$/ { first[$1] = $3 + 0 }
  END {
    for (year = 0; year < 20; year++) {
      for (crop in first) for (bed = 1; bed <= 8; bed++) print "plan", crop, bed, first[crop]
      for (week = 1; week <= 52; week++) print "plan\nharvest\nsow radish", week % 8 + 1, "\nnext"
    }
  }' > moves

"$PROGRAM" --seed 1 < moves > out
test "$(grep -c '^You pencil in' out)" = $((20 * 17 * 8))
test "$(grep -c '^== Plan from' out)" = $((20 * 52))
test "$(awk 'length > 80' out | wc -l)" -eq 0

# The first plan tells of all 136 entries, each as sown or as not sown.
awk '/^== Plan from/ { plans++ } plans == 1 && /^Week 1\./ { exit } plans == 1' out > first
test "$(grep -c -e '(sown year' -e '(penciled in for' first)" = 136

# Without the planning, the same years are reported in just the same words.
grep -v '^plan' moves | "$PROGRAM" --seed 1 > unplanned
grep -e '^Week ' -e '^The table was' out > reports
grep -e '^Week ' -e '^The table was' unplanned | cmp - reports

# Each of those plans is tried again in the weather of a year that has begun, taking them in turn.
awk '$0 == "plan" { $0 = "plan like " (week % (int(week / 52) + 1) + 1); week++ } 1' moves > trials
"$PROGRAM" --seed 1 < trials > tried
test "$(grep -c '^This supposes year' tried)" = $((20 * 52))
test "$(awk 'length > 80' tried | wc -l)" -eq 0
grep -e '^Week ' -e '^The table was' tried | cmp - reports
