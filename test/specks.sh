#!/bin/sh
# Checks that skies full of stars or grain are searched faster than a camera takes them.
set -e

# Prints a picture, given its width, its height, its number of stars, their side and its noise.
picture() {
  awk -v width="$1" -v height="$2" -v stars="$3" -v side="$4" -v sigma="$5" '
    # Every awk gives the same numbers for this.
    function uniform() { return (state = state * 48271 % 2147483647) / 2147483647 }
    BEGIN {
      state = 1
      for (i = 0; i < stars; i++) {
        corner = int(uniform() * (height - side)) * width + int(uniform() * (width - side))
        for (k = 0; k < side * side; k++) lit[corner + int(k / side) * width + k % side]
      }

      printf "P5 %d %d 255\n", width, height
      for (at = 0; at < width * height; at++) {
        noise = sigma ? sigma * sqrt(-2 * log(uniform())) * cos(6.283185 * uniform()) : 0
        printf "%c", (at in lit) ? 126 : int(64.5 + noise)
      }
    }'
}

# One thread has to get through 25 such pictures in a second of its own time.
keeps_up() {
  picture "$@" > picture.pgm
  cat $(yes picture.pgm | head -n 25) > night.pgm
  (
    timeout 20 "$PROGRAM" --input night.pgm --threads 1 > out
    times > used
  )
  awk -F '[ms ]' 'NR == 2 { exit $2 + $5 > 1 }' used
  grep -q '^recorded 25 frames and 0 meteors,' out
}

keeps_up 1920 1080 3000 3 0
keeps_up 1280 720 0 0 8

# Specks of any size are no harder, however many there are, so long as most of them stand apart.
for side in 1 2 3 5 8; do
  for percent in 1 2; do
    keeps_up 1280 720 $((9216 * percent / side / side)) "$side" 0
  done
done

keeps_up 1280 720 0 0 7
keeps_up 1280 720 0 0 9
keeps_up 1280 720 1000 3 7
keeps_up 8192 112 1000 3 7
