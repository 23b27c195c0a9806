# skywatch

A night-sky frame pipeline whose threads follow the bottleneck. It reads or generates frames, and
passes them through five stages. A controller measures each stage, then joins or separates neighbors
and moves a fixed crew of threads between them, while frames are in flight.

    stet build -o tmp/skywatch
    tmp/skywatch                                  # a sample night
    tmp/skywatch stars:48 clouds:48 meteors:24 --width 256 --height 192 --window 8
    tmp/skywatch stars+meteors:100 --margin 100 --plan capture+calibrate:3,background+streaks+record

A generated night is a list of `SKY:FRAMES`, where a sky is `dark`, or any of `stars`, `clouds` and
`meteors` joined by `+`. In a plan, `+` joins stages into a step, `,` is a handoff and `:3` gives a
step three threads. `--margin 100` keeps the first plan all night. `--help` lists the other options.

Here is part of the second run. The rearrangements vary with the machine; the detections don't.

    frames 97-100: meteor from (20, 100) to (204, 95), light 422251
    ...
    frame 111: new plan capture+calibrate+background,streaks:2,record
      measured: capture 27.1, calibrate 33.0, background 16.9, streaks 96.9, record 4.1, handoff 12.9 us
      slowest step: streaks
      predicted: 109.9 -> 90.0 us a frame, a gain of 18.1% (margin 10%)
      changes: joined capture to calibrate, streaks threads 1 -> 2
    ...
    recorded 120 frames and 24 meteors, checksum 5875525e7015ce1d

A reason also names what its prediction assumed, after the measured costs:

- `assumed: handoffs are free until measured`, in place of a handoff's cost.
- `assumed: separating capture doubles its cost`, if the change separates capture from calibration.

It exits with 2 for a bad command line, 3 if output was lost, 4 if the input was damaged, and 141 if
its reader went away.

## A real camera

    tmp/skywatch --input night.pgm --dark covered.pgm
    ffmpeg -v error -i night.mp4 -vf 'crop=trunc(iw/8)*8:trunc(ih/8)*8' \
      -pix_fmt gray -c:v pgm -f image2pipe - | tmp/skywatch --input -

`--input` takes binary PGM pictures (`P5`) of 8 or 16 bits, one after another, from a file or from
standard input for `-`. They all have the first one's size, whose sides are multiples of 8, up to
8,192. That's why the video is cropped. For a camera as it runs, give ffmpeg that instead, as in
`-f v4l2 -i /dev/video0`. Meteors are printed as the frames come, and any that are still under way
when the input ends.

A pixel's light is its sample × 4,096 ÷ (its picture's maximum + 1), rounded down. `--dark` takes one
picture of the same size, taken with the lens covered. Its light is subtracted from every frame's,
stopping at zero. No stars are removed.

- **A streak has to be 250 above its sky,** about 6% of full scale, and 20 pixels long in one frame.
  It may be up to 12 pixels wide, if it's three times as long as it's wide and has sky on both sides.
- **Any such streak counts,** even an aircraft's. A gap of more than two pixels along it cuts it.
- Stars and grain don't slow it below a camera's rate. See "Speed", and "Limits" for what does.

A picture is damaged if it's cut short, can't be read, has a bad header, has a sample above its
maximum, or has the wrong size. The night ends just before it, with its meteors and summary as usual.
Standard error then says why, as in `skywatch: frame 3 is cut short`, and the exit code is 4.

Capture remembers its place in the input, so a plan can only give it one thread. `SKY:FRAMES`,
`--seed`, `--width` and `--height` are refused with `--input`, and `--dark` is refused without it. So
is a file that can't be opened, or a dark file that isn't one good picture of the frames' size.

## Ignoring what stands still

    tmp/skywatch --input night.pgm --ignore-still

A lit mast, a wire or a time stamp is listed as a meteor in every frame. `--ignore-still` leaves
such things out, with an input or on a generated night. It ignores each bright pixel, which is one
that's at least 250 above its sky, if the same pixel was also bright in the frame just before. Frame 0
only shows what's there, so all of its bright pixels are ignored. Streaks are found among the rest.
Sky levels and star counts stay the same.

- **A meteor that's only in frame 0 is missed.**
- **A slow one may be missed.** Where it overlaps its own last streak, that part is left out, and what
  remains still has to be 20 pixels long.
- **A light that blinks, or hovers around 250, can still be listed,** each time that it becomes bright.
- A steady light that's up to two pixels wide hides no meteor, and isn't listed after one. A wider one
  cuts a streak that crosses it, and so does any that leaves a gap of more than two pixels along it.
  Each part then counts if it's 20 pixels long, so a meteor that crosses a star can be listed twice.

## Limits

Meteors that may be missed, or listed wrongly:

- **A streak that's wider than 12 pixels.** Up to about 14, it's listed. Beyond that it's taken for a
  cloud. So is a soft one that's both wide and faint, with a peak under about 400 above its sky.
- **One with no sky on one side.** That's one over three pixels wide that runs along the picture's
  edge, or that a wire or its own glow joins to that edge. A wide one that crosses the edge at under
  10° can lose the part that touches it, and its tip can be listed again.
- **Meteors with less than five pixels of sky between them,** or wider than three, can exchange paths.
  With a gap of two pixels or less, they can share light or be listed as one.
- A short streak that crosses a long one at 20° or less is usually lost.
- A meteor is listed once per frame if it jumps more than 35 pixels between streaks, as with a short
  shutter, or if a wake makes them overlap by more than that. A video that repeats each frame splits
  one too, and so does a curved path, as a fisheye lens draws.

Things that may be listed, though they aren't meteors:

- A large time stamp that ticks, even with `--ignore-still`.
- Large stars that touch in a row, or the narrow tip of a cloud with sharp edges.
- Grain of 10 samples (sigma) or more. From about 12 it's also slow, at 3 s for a frame of 1280x720.
  Pure static takes 0.35 s at 640x480 and 10 s at 2048x2048.

And in running it:

- Ctrl-C or SIGTERM loses the summary, and any meteor that's under way.
- What's added to a file after it's opened is left out. To follow one that's growing, pipe it in.
- Even mild grain nearly triples the memory.
- A plan that turns out slower is kept, as the next section explains.

## How it works

| Stage | Its job | Expensive under | Remembers |
|-|-|-|-|
| capture | Generates the frame, or reads it | | its place in an input |
| calibrate | Undoes the camera's flaws, then fits and removes each star. For an input, works out the light and subtracts the dark | stars | |
| background | Subtracts each tile's sky level, and estimates it again if it has changed or something covers it. With `--ignore-still`, leaves out what stands still | clouds | the levels, and for `--ignore-still` the last frame's bright pixels |
| streaks | Splits the bright pixels into clusters, and finds the lines in each | meteors | |
| record | Joins the streaks of successive frames into meteors | | the tracks |

A tile's sky is its median, unless something narrow covers it, such as a fireball (src/cover.stet).
A cluster that's one straight piece is judged as it stands, and any other is searched by votes
(src/streaks.stet). A streak then has to have the right shape (src/outline.stet), and sky on both
sides (src/flanks.stet). The streaks and tracks that fit each other best are joined first.

There are no queues to drain when the plan changes. src/schedule.stet knows how far each frame has
come, and a frame goes on from there on whichever thread now runs its next stage. src/planner.stet
proposes the quickest plan, and src/controller.stet decides whether it's worth a change.

An input's picture is read whole and checked before any stage begins on it (src/feed.stet). If it's
damaged or the input has ended, its thread hands the job back, and the night ends there. A thread also
hands it back if the plan moves it while it waits for the camera, so that the frames that have come
can finish. The next thread reads on from the same byte.

No handoff is measured while all five stages are joined, and the cost that joined them may have come
from a busy moment. So it's forgotten 4,096 frames after they were joined, rounded up to a whole
window. Handoffs then count as free, as at the start of the night, until 32 new ones have been
measured. Where handoffs really are too dear, the crew will separate and join again about every
4,096 frames.

Each change that joins all five stages starts the count again, even if they were apart too briefly
to measure a new cost. With a very short window, such as `--window 1`, that can keep one cost all
night.

Predictions are estimates. The time to fetch a frame from another core's cache counts toward the
stage that reads it, not the handoff, so separating cheap stages can gain less than predicted, or
even lose. A change that turns out slower isn't undone for that reason, since old timings can't tell
a worse plan from worse weather. For example, `--threads 2 dark:4000` can separate capture from
calibration and keep that plan, though it takes up to 50% longer than one thread. To hold a plan
instead, give it as `--plan`, with `--margin 100`. Without `--plan`, that holds one thread.

## Speed

On four cores with AVX-512, the 12,000 frames at 1280x720 of test/long-night.sh take 2.5 to 3 s and
14 MB. They take about 8 s on one thread, and 4.6 s with only AVX2.

A file of 1,000 8-bit pictures of that size takes about 0.5 s, and 1 s through a pipe. An input's whole
pool is set aside at the start, at about a byte a pixel for each frame, however short the night is.

On one thread, 100 pictures of 1920x1080 with 3,000 stars take 0.7 s, and 25 of 1280x720 with grain of
8 samples take 0.35 s.

- While capture and calibration are joined, they share one strip of 40 rows, which stays in the
  cache. A frame then only carries its calibrated picture, at a byte a pixel (src/tiles.stet). A plan
  that separates them triples the pool's memory.
- Stars are estimated sixteen at a time (src/estimate.stet). One is fitted in floating point only if
  error bounds can't show that its pixels would come out the same, which is about one in ten.
- The background settles eight tiles at a time, and passes on just the bright pixels.
- Streak finding counts its votes for sixteen directions at a time (src/votes.stet).

## What's proved

The proofs cover how frames move between threads, how plans are chosen, and parts of the image
processing. These are only tested:

- **That meteors are found.** Finding streaks and joining them into meteors aren't proved, and
  "Limits" lists some that are missed.
- **That the detections are identical under every arrangement.**
- **That the proved parts are connected properly,** so that each stage runs its own code on every
  frame, with the right seed, night, size and dark picture.

The rules below hold unless the program panics or hangs. `stet prove --list-claims` has their exact
words, and src/proofs has the longer arguments.

**No frame is lost or out of order.** A job is one thread's turn with one frame.
- Each frame goes on just where it stopped, with one thread at a time. The night isn't over until
  every frame has been through every stage, however the plan changes.
- A frame gets into a stage that remembers only once all earlier frames have left that stage. That
  includes capture, with an input.
- Each frame in flight has its own place in the pool, and its next job gets what its last one left there.
- No thread is left idle while a frame is ready for it, so some thread has a job until the night ends.
  A thread is signaled when another gives it a job, and all are at the end.
- A thread runs all of a job's stages and no others, and they only count as done when the job ends.
  That it runs each just once is only tested.
- A thread only gives up a job if its wait for the camera gave no picture. The night only ends early
  if that wait said that there are no more, and then just before that frame.
- A thread that's waiting for the camera is signaled if the plan moves it. Until then, no frame is
  ready for it.
- A thread keeps taking jobs until its wait for one tells it to stop.
- The waits themselves are only tested: that a signal ends them, and that they give the right answer.

**The plan changes just when that's predicted to pay.** Nothing proves that it really does pay.
- The options reach the crew and the controller unchanged, and no more threads start than the crew.
  Reading the words of a night or a plan is only tested.
- No plan, given or chosen, has two threads reading the input.
- Any other plan is accepted just if it fits the crew and has each stage once, in order, with one
  thread for a stage that remembers.
- The planner picks the plan that's predicted to be quickest among those, and breaks a tie by the
  fewest handoffs.
- A prediction is the shortest time per frame at which each step, and the machine, would keep up with
  the costs that were measured or assumed.
- At the end of each window, the plan changes if and only if some plan is predicted to gain more than
  the margin. The costs are worked out from the frames' timings, by the rules in NOTES.md.
- A handoff's old cost keeps all the stages joined for no more than 4,096 frames in a row, rounded up
  to a whole window. It's forgotten just then, and no earlier handoff counts toward the next cost.
- Each change is printed and then carried out, and the threads move to no other plan.
- A handoff is counted just when a frame of the pool moves to another thread, unless that thread
  gives the job up.
- Only a job's own stages are charged, and for no more time than its thread used. The rest of the
  timing is only tested: each stage's share, the time spent reading or waiting for an input, and that
  each frame's timings reach the controller.

**A real camera's pictures.**
- A picture is only captured if it's all there and has no sample above its maximum. Nothing is read
  once the end or any damage has been found.
- Samples are unpacked as the format says. Each pixel's light is exactly the formula's, less the dark
  picture's at the same place, stopping at zero, and no stars are counted.
- The rest is only tested: reading headers and the dark picture, holding each picture to the first
  one's size, reporting damage, and that each good picture reaches its own frame, with its own maximum.

**Bright pixels, and what stands still.**
- A tile's own level is the median of its 8x8 pixels, or its last sky if that's within 16 of the median.
- A pixel's sky is its tile's own level, unless the tile is covered, and then it's the level around the
  tile. Both are exactly as NOTES.md defines them, and the sky is never above the tile's own level.
  That this rule uncovers every fireball is only tested.
- Without `--ignore-still`, the background stage passes on just the bright pixels.
- With it, that stage passes on no pixel in frame 0, and after that just those that are bright and
  weren't in the frame before.
- It's only tested that "bright" starts at exactly 250 above the sky, that nothing is passed on from
  beyond the picture's right edge, and that streaks take their ends and light only from what's passed
  on. So is the list of ignored pixels, which streak finding gets too.

**The speed-ups, in parts.**
- A calibrated picture reads back exactly from its compact form, whatever the frame held before.
- A generated picture is begun from its own number, and its stars are counted from zero. Each band of
  rows is drawn the same whatever its buffer held. That the bands cover the picture is only tested.
- The generated camera's compact tables dim each pixel, and brighten it again, as the plain formulas
  do. That they keep the right dark levels is only tested.
- A generated star's light is added or taken away in whole numbers only where it's a set distance
  from a rounding tie. That floating point would then round the same way is only tested.

## What's checked as it runs

- Capture from an input, background estimation and recording each check that they've been given the next frame.
- A picture's strips are stored from the top down, and all before the background reads them.
- A thread only collects a job that it was called to, and only hands in the job and frame that it has.
- A new plan fits the crew, and has one reader. That's proved of the controller, and checked again by
  the dispatcher. A thread also checks that no other has the input before it reads.

## What's only tested

- Detections are identical under all 16 ways to join the stages, and while the plan keeps changing.
  On simulated threads, generated nights are compared with the plain versions in src/plain.tests and
  src/plain_streaks.tests, also with rubbish in every reused frame and buffer. On real threads, seven
  nights have the checksums that the plain versions give, and a long one keeps its own.
- An input's detections are the plain ones of its good pictures, however its bytes are split, delayed
  or damaged, while the plan keeps changing. On real threads, a file and a pipe agree under all 16 ways
  to join the stages.
- Both of those comparisons with the plain versions are also made with `--ignore-still`. On real
  threads, a mast and a treeline then change no detection, under all 16 ways to join the stages.
- Meteors are printed while the camera pauses, and waiting for it keeps no core busy.
- The threads follow the schedule and wake when they have work, however late they wake.
- Each stage is charged its own time, on frames of full, short and uneven strips.
- The wording of a change's reason, and that it names every cost that was measured or assumed. On
  generated nights, both predicted times are worked out again from just the costs that it names.
- Star estimates give the full fit's answer. The error bounds are checked on the tables, for every
  phase and rival (src/weights.tests, src/estimate.tests), and on generated patches. The step from
  the tables to every patch is an argument in those files' comments.
- Floating point rounds a star's light as whole numbers do. That's checked at both ends of every
  range of brightness, for every pixel of every phase, on the darkest and brightest skies
  (src/patches.tests).
- The search for streaks gives exactly what its plain version does. The two share the rules for a
  streak's shape and its sides.
- Drawn pictures are listed as they were drawn (src/detection.tests): thin lines, hard and soft streaks
  of every width and angle, meteors behind wires, and meteors side by side. Drawn clouds, moonlight,
  dawn and stars aren't listed.
- Skies full of stars or grain keep up with a camera, and list nothing (test/specks.sh).
- The image processing itself. A lone meteor is listed once, in test/lone-meteors.sh's 6,000 tries.
  In a shower, meteors overlap, and some are missed, split or merged: about 0.3% at the default size,
  1.6% at 256x192 and 2% at 128x128.
