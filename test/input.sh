#!/bin/sh
# Reads pictures on real threads, from files and pipes, in many arrangements.
set -e
. "$(dirname "$0")/helpers.sh"

export STET_CORES=4

# Each five of these 200 pictures have a meteor, and take 61,510 bytes.
awk 'BEGIN {
  for (at = 0; at < 128 * 96; at++) sky = sky "0"
  streak = "zzzzzzzzzzzzzzzzzzzzzzzzzzzzzz"
  for (frame = 0; frame < 200; frame++) {
    start = int(frame / 5) * 128 + frame % 5 * 30
    printf "P5\n128 96\n255\n%s", frame % 5 < 3 ? substr(sky, 1, start) streak substr(sky, start + 31) : sky
  }
}' > night.pgm

"$PROGRAM" --input night.pgm --threads 1 --pool 1 > expected
tail -n 1 expected | grep -q '^recorded 200 frames and 40 meteors,'

for plan in $(every_input_plan); do
  crew="--threads 9 --margin 100 --plan $plan"
  "$PROGRAM" --input night.pgm $crew | cmp expected -
  dd if=night.pgm bs=997 2> /dev/null | "$PROGRAM" --input - $crew | cmp expected -
done

# A camera sends nothing more until its last meteor is printed, while the plan keeps changing.
mkfifo camera
: > out
timeout 60 "$PROGRAM" --input camera --margin 0 --window 1 > out &
for sent in $(seq 40); do
  dd if=night.pgm bs=61510 skip=$((sent - 1)) count=1 2> /dev/null
  until test "$(grep -c ': meteor from ' out)" = "$sent"; do
    kill -0 $!
    sleep 0.01
  done
done > camera
wait $!
same_detections expected out
grep -q ': new plan ' out
test "$(grep -c -E 'new plan capture(\+calibrate)?:' out)" = 0

# The power fails during a meteor.
head -c $((61510 * 30 + 12302 * 2)) night.pgm | "$PROGRAM" --input - --threads 1 > expected
code=0
head -c $((61510 * 30 + 12302 * 3 - 1)) night.pgm |
  "$PROGRAM" --input - --margin 0 --window 1 > out 2> err || code=$?
test "$code" = 4
same_detections expected out
grep -q '^frames 150-151: ' out
grep -q 'frame 152 is cut short' err

# A camera that takes a second to send a picture keeps no core busy.
(
  { head -c 20000 night.pgm; sleep 1; tail -c +20001 night.pgm | head -c 4604; } |
    "$PROGRAM" --input - > out
  times > used
)
grep -q '^recorded 2 frames' out
awk -F '[ms ]' 'NR == 2 { exit $2 + $5 > 0.5 }' used

largest() {
  printf 'P5 8192 8192 65535\n'
  head -c $((2 * 8192 * 8192)) /dev/zero
}

largest > dark.pgm
{ largest; largest; } | "$PROGRAM" --input - --dark dark.pgm --pool 2 > out
grep -q '^recorded 2 frames and 0 meteors,' out
