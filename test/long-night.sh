#!/bin/sh
# Runs a long night of changing weather. It's too long for the plain code, so the checksum is this
# program's own, and only a change to the rules should change it.
set -e

"$PROGRAM" --width 1280 --height 720 \
  stars:4000 stars+clouds:1000 clouds:3000 stars+meteors:2000 meteors:1000 dark:1000 > out
test "$(tail -n 1 out)" = "recorded 12,000 frames and 3,074 meteors, checksum 8033c43b7537cb17"
