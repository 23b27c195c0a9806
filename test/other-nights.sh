#!/bin/sh
# Runs nights of other seeds and awkward sizes on real threads, with capture and calibration joined,
# apart and changing. The checksums are those that the plain code gives.
set -e
. "$(dirname "$0")/helpers.sh"

export STET_CORES=4
night="stars:30 stars+clouds:30 clouds+meteors:30 dark:10 stars+meteors:30 stars+clouds+meteors:30"
apart=capture:2,calibrate:2,background,streaks:2,record

while read -r seed width height checksum; do
  scene="$night --seed $seed --width $width --height $height"
  "$PROGRAM" $scene --threads 1 --pool 1 > expected
  tail -n 1 expected | grep -q "checksum $checksum$"

  for crew in "--margin 100 --pool 7" "--margin 0 --window 1 --pool 3"; do
    "$PROGRAM" $scene --threads 8 --plan "$apart" $crew > out
    same_detections expected out
  done
done <<END
2 200 104 3b16f6f299a60eb7
-3 8 328 38275566f90f4aff
4 1288 48 9f8e4f49f46aecaa
5 72 8 d9344d095b829739
6 64 40 925eb79701adde93
7 8192 16 5b696ef73f084254
9223372036854775807 504 376 a7e97ec6a77f53ca
END
