#!/bin/sh
# Runs the largest frames, and a long night of the smallest.
set -e

# The third meteor is still above the top edge when this night ends.
"$PROGRAM" --width 8192 --height 8192 --pool 2 --window 1 stars+clouds+meteors:3 > out
tail -n 1 out | grep -q '^recorded 3 frames and 2 meteors,'

"$PROGRAM" --width 8 --height 8 stars+clouds:100000 > out
tail -n 1 out | grep -q '^recorded 100,000 frames and 0 meteors,'
