#!/bin/sh
# Checks that the options, and the number of cores, steer the controller of the built program.
set -e

# Lists each new plan of a changeable night, as "FRAME PLAN".
plans() {
  "$PROGRAM" stars:150 clouds:150 meteors:150 --margin 0 "$@" > out
  sed -n 's/^frame \([0-9]*\): new plan /\1 /p' out > plans
}

export STET_CORES=4

# A decision comes only at the end of a window, and the first one always separates some stages.
for window in 1 7 100; do
  plans --window "$window"
  head -n 1 plans | grep -q "^$((window - 1)) "
  awk -v window="$window" '($1 + 1) % window != 0 { exit 1 }' plans
done

plans --window 451
test ! -s plans

# Two threads allow two steps, with one thread each.
plans --threads 2
test -s plans
test "$(grep -c -e ':' -e ',.*,' plans)" = 0

# The first plan is the one that's given. Detections can't show that, but the first change does.
plans --plan capture+calibrate+background+streaks,record
grep -m 1 'slowest step' out | grep -q ': capture+calibrate+background+streaks$'

# A handoff can't gain anything with one frame in the pool, or with one core.
plans --pool 1
test ! -s plans

STET_CORES=1
plans
test ! -s plans
