#!/bin/sh
# Runs thousands of meteors one at a time, and checks that none is listed in two parts.
set -e

for sky in stars clouds stars+clouds; do
  "$PROGRAM" --width 320 --height 240 $(yes "$sky+meteors:1 $sky:7" | head -n 2000) > out

  # Each line becomes "FIRST LAST X Y X Y LIGHT".
  grep ': meteor from ' out | tr -c '0-9\n' ' ' > meteors
  test "$(wc -l < meteors)" -ge 2000

  # A second part begins in the frame after the first ends, and where it ends. A stray meteor may
  # cross one of the others, so the frames that have two at once are left out.
  awk '
    function is_near(i, a, j, b) { return (x[i, a] - x[j, b]) ^ 2 + (y[i, a] - y[j, b]) ^ 2 < 200 }
    {
      first[NR] = $1; last[NR] = $2; x[NR, 0] = $3; y[NR, 0] = $4; x[NR, 1] = $5; y[NR, 1] = $6
      for (frame = $1; frame <= $2; frame++) in_view[frame]++
    }
    END {
      for (i = 1; i < NR; i++) {
        j = i + 1
        if (first[j] != last[i] + 1 || in_view[last[i]] > 1 || in_view[first[j]] > 1) continue
        if (is_near(i, 0, j, 0) || is_near(i, 0, j, 1) || is_near(i, 1, j, 0) || is_near(i, 1, j, 1)) {
          print "a meteor is split after frame " last[i]
          splits++
        }
      }
      exit splits > 0
    }
  ' meteors
done
