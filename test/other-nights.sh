#!/bin/sh
# Runs nights of other seeds and awkward sizes on real threads, with capture and calibration joined,
# apart and changing. The checksums are those that the plain code gave, before any of it was tuned.
set -e

export STET_CORES=4
night="stars:30 stars+clouds:30 clouds+meteors:30 dark:10 stars+meteors:30 stars+clouds+meteors:30"
apart=capture:2,calibrate:2,background,streaks:2,record

while read -r seed width height checksum; do
  scene="$night --seed $seed --width $width --height $height"
  "$PROGRAM" $scene --threads 1 --pool 1 > expected
  tail -n 1 expected | grep -q "checksum $checksum$"

  for crew in "--margin 100 --pool 7" "--margin 0 --window 1 --pool 3"; do
    "$PROGRAM" $scene --threads 8 --plan "$apart" $crew > out
    grep -E '^(frames|recorded) ' out | diff expected -
  done
done <<END
2 200 104 38d755262a6d040f
-3 8 328 720e8bd1cf77204c
4 1288 48 c26257b455197065
5 72 8 035eb7748ed378df
6 64 40 13e9a38c39e53937
7 8192 16 7a1629858d2483b0
9223372036854775807 504 376 fb44064a5cc9df55
END
