#!/bin/sh
# Plays the built program, $PROGRAM, in an empty folder.
set -e

printf 'harvest 1\nsow pea 3\nnext\nquit\n' | "$PROGRAM" --seed 1 > out
grep -qF 'Week 1. You ate 14 portions: leek pie (7).' out

# A line that isn't text, and one of a megabyte, are just mistakes.
{ printf '\377\376\n'; head -c 1000000 /dev/zero | tr '\0' x; echo; } | "$PROGRAM" > out
test "$(grep -c "That isn't a command" out)" = 2

# A saved game is resumed where it was left.
printf 'sow pea 3\nnext\n' | "$PROGRAM" plot --seed 1 > out
echo 'look 3' | "$PROGRAM" plot > out
grep -qF 'Bed 3: pea, ripe in 11 weeks.' out

# A pipe or a device is refused without being read, since reading it may never end.
mkfifo pipe
for file in pipe /dev/zero; do
  status=0
  timeout 5 "$PROGRAM" "$file" < /dev/null 2> out || status=$?
  test "$status" = 1
  grep -qF "isn't a saved game" out
done
