#!/bin/sh
# Runs the largest frames, and long nights of the smallest.
set -e

# The third meteor is still above the top edge when this night ends.
"$PROGRAM" --width 8192 --height 8192 --pool 2 --window 1 stars+clouds+meteors:3 > out
tail -n 1 out | grep -q '^recorded 3 frames and 2 meteors,'

"$PROGRAM" --width 8 --height 8 stars+clouds:100000 > out
tail -n 1 out | grep -q '^recorded 100,000 frames and 0 meteors,'

# A night that's given frame by frame takes about as long as the same night in one spell, which is a
# fraction of a second.
"$PROGRAM" --width 8 --height 8 --threads 1 dark:80000 > expected
timeout 8 "$PROGRAM" --width 8 --height 8 --threads 1 $(yes dark:1 | head -n 80000) > out
cmp expected out
