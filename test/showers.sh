#!/bin/sh
# Checks that nearly all of a shower's meteors are listed and counted, under every sky.
set -e

# A shower starts one meteor in each frame. Where two overlap, a few are split or merged.
for sky in meteors stars+meteors clouds+meteors stars+clouds+meteors; do
  "$PROGRAM" "$sky:1000" dark:6 > out
  found=$(grep -c ': meteor from ' out)
  echo "$sky: $found of 1000"
  test "$found" -ge 990
  test "$found" -le 1010
  tail -n 1 out | tr -d , | grep -q "^recorded 1006 frames and $found meteors "
done
