# What the scripts share. They read it in, and it isn't a test itself.

# Lists a plan for each of the 16 ways to join the stages. A crew of 9 is enough for any of them.
every_plan() {
  for front in capture+calibrate+ capture:2,calibrate+ capture+calibrate:3, capture,calibrate:3,; do
    for back in +streaks+record +streaks,record ,streaks+record ,streaks:3,record; do
      echo "${front}background$back"
    done
  done
}

# The same with one thread for the first step, as an input needs.
every_input_plan() { every_plan | sed 's/^\([a-z+]*\):[0-9]*/\1/'; }

# Checks that the output in the file $2, less its rearrangements, is just what's in the file $1.
same_detections() { grep -E '^(frames|recorded) ' "$2" | diff "$1" -; }
