#!/bin/sh
# Runs nights of the smallest frames on real threads, for long enough to forget a handoff's cost.
set -e
. "$(dirname "$0")/helpers.sh"

export STET_CORES=4
tiny="--width 8 --height 8"

# Free handoffs change no plan if they can't gain more than the margin.
never_changes() {
  "$PROGRAM" $tiny dark:5000 "$@" > out
  echo "recorded 5,000 frames and 0 meteors, checksum 3112dc94ebbb3dfc" | diff - out
}

never_changes --margin 100
never_changes --margin 75
never_changes --threads 2 --margin 50 --window 1
never_changes --threads 1 --margin 0 --window 1
never_changes --pool 1 --margin 0
never_changes --margin 100 --plan capture,calibrate,background,streaks+record

# These frames aren't worth a handoff, so the crew keeps separating and joining again.
frames=50000
"$PROGRAM" $tiny stars:$frames --threads 1 > expected
for window in 1 16 1000; do
  "$PROGRAM" $tiny stars:$frames --margin 0 --window $window > out
  same_detections expected out

  # The stages never stay joined past the limit, and their cost is only forgotten at the limit.
  awk -v limit=$(((4096 + window - 1) / window * window)) -v last=$((frames - 1)) '
    /: new plan / {
      joined_for = is_joined ? $2 - changed : 0
      changed = $2 + 0
      is_joined = $5 !~ /,/
      if (joined_for > limit) exit 1
    }
    /^  measured: / && joined_for > 0 && /handoff/ != (joined_for < limit) { exit 1 }
    END { if (is_joined && last - changed >= limit) exit 1 }
  ' out
done
