#!/bin/sh
# Ignores what stands still on real threads, in many arrangements and at the largest size.
set -e
. "$(dirname "$0")/helpers.sh"

export STET_CORES=4

# Prints 300 pictures with three meteors. If $1 is 1, they also have a mast and a ragged treeline.
# Those are narrow, so they leave the sky level alone.
night() {
  awk -v has_scenery="$1" 'BEGIN {
    for (y = 0; y < 96; y++) for (x = 0; x < 128; x++) {
      treetop = 93 - int(x / 16) % 2
      is_scenery = (x == 120 || x == 121) && 20 <= y && y < 88 || treetop <= y && y < treetop + 3
      sky = sky (has_scenery && is_scenery ? "z" : "0")
    }

    streak = "nnnnnnnnnnnnnnnnnnnnnnnnnnnnnn"
    for (frame = 0; frame < 300; frame++) {
      age = frame % 100 - 50
      start = (10 + int(frame / 100) * 20) * 128 + age * 30
      pixels = 0 <= age && age < 3 ? substr(sky, 1, start) streak substr(sky, start + 31) : sky
      printf "P5\n128 96\n255\n%s", pixels
    }
  }'
}

# With the switch, the scenery makes no difference, even to the checksum.
night 0 | "$PROGRAM" --input - --threads 1 > expected
tail -n 1 expected | grep -q '^recorded 300 frames and 3 meteors,'
night 1 > night.pgm
"$PROGRAM" --input night.pgm --threads 1 > out
test "$(grep -c ': meteor from ' out)" -ge 603

generated="--width 128 --height 128 stars+meteors:150 clouds+meteors:150 --ignore-still"
"$PROGRAM" $generated --threads 1 --pool 1 > expected-generated
grep -q ': meteor from ' expected-generated

check_nights() {
  "$PROGRAM" --input night.pgm --ignore-still "$@" > out
  same_detections expected out
  "$PROGRAM" $generated "$@" > out
  same_detections expected-generated out
}

for plan in $(every_input_plan); do
  check_nights --threads 9 --margin 100 --plan "$plan"
done

check_nights --margin 0 --window 1
grep -q ': new plan ' out

# Three of every eight columns are bright, which is 25 million pixels.
largest() {
  printf 'P5 8192 8192 255\n'
  yes zzz0000 | head -c $((8192 * 8192))
}

{ largest; largest; } | "$PROGRAM" --input - --ignore-still --pool 1 > out
grep -q '^recorded 2 frames and 0 meteors,' out
