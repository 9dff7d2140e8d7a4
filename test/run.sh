#!/bin/sh
# Runs the built program, $PROGRAM, in an empty folder.
set -eu

"$PROGRAM" < /dev/null > out
grep -q 'HEAD (wall)' out
