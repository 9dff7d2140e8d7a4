#!/bin/sh
# Runs the built program, $PROGRAM, in an empty folder.
set -eu

printf 'down\nsearch floor\nquit\n' | "$PROGRAM" --case 1 > out
grep -q 'Noted:' out

# Bytes that aren't text, and a line of 10 MB, are just lines that make no sense.
{ printf '\377\376\033[2J\n'; head -c 10000000 /dev/zero | tr '\0' x; } | "$PROGRAM" > out
test "$(grep -c "at least it's free" out)" = 2

"$PROGRAM" --case 9223372036854775807 --tide spring < /dev/null > out
grep -q 'case 9223372036854775807' out

# Of the fresh numbers, these take longest to deal, at about a tenth of a second. The limit is loose
# for the sake of slow machines, and is there to catch a dealer that plays every route to its end.
# Par plays the routes again at the end.
for number in 40346 75745; do
  timeout 3 "$PROGRAM" --tide spring --case $number < /dev/null > out
  echo 'give up' | timeout 3 "$PROGRAM" --tide spring --case $number > out
  grep -q '0 stars out of 4' out
done
