#!/bin/sh
# Runs one night on real threads in many arrangements, and compares the detections.
set -e
. "$(dirname "$0")/helpers.sh"

# The controller then plans for four cores on any machine.
export STET_CORES=4
night="stars:150 clouds:150 meteors:150 dark:50 stars+clouds+meteors:50"

"$PROGRAM" $night --threads 1 --pool 1 > expected
grep -q ': meteor from ' expected

check_night() {
  "$PROGRAM" $night "$@" > out
  same_detections expected out
}

for plan in $(every_plan); do
  check_night --threads 9 --margin 100 --plan "$plan"
  cmp expected out
done

check_night --threads 256 --pool 256 --plan capture:80,calibrate:80,background,streaks:94,record

# Change the plan as often as possible.
for threads in 2 3 4 8; do
  check_night --threads "$threads" --pool 5 --margin 0 --window 1
  test "$(grep -c ': new plan ' out)" -ge 2
done

# Each change has a reason whose gain, which is rounded, reaches the margin.
check_night --margin 20
justified=$(sed -n 's/.* a gain of \([0-9.]*\)% (margin 20%)$/\1/p' out | awk '$1 >= 20' | wc -l)
test "$justified" -eq "$(grep -c ': new plan ' out)"

# The stars bring threads to calibration, and the meteors bring them to streak finding. That
# only outweighs the stages that visit every pixel if the picture is small.
grep -q 'new plan .*calibrate:[23]' out
"$PROGRAM" --width 128 --height 128 stars:150 meteors:2000 > out
grep -q 'new plan .*streaks:2' out
