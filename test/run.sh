#!/bin/sh
# Tests the output and exit codes of the built program, $PROGRAM.
set -e

"$PROGRAM" --help | grep -q usage
"$PROGRAM" --help | grep -q -e '--ignore-still .*stands still'

# A shower starts one meteor in each frame. Where two overlap, a few are split or merged.
for sky in meteors stars+meteors clouds+meteors stars+clouds+meteors; do
  "$PROGRAM" "$sky:1000" dark:6 > out
  found=$(grep -c ': meteor from ' out)
  echo "$sky: $found of 1000"
  test "$found" -ge 990
  test "$found" -le 1010
  tail -n 1 out | tr -d , | grep -q "^recorded 1006 frames and $found meteors "
done

code=0
"$PROGRAM" meteors:100 > /dev/full 2> err || code=$?
test "$code" = 3
grep -q 'output was lost' err
