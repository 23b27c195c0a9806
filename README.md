# skywatch

A night-sky frame pipeline whose threads follow the bottleneck. It generates frames and passes them
through five stages. A controller measures each stage, then joins or separates neighbors and moves
a fixed crew of threads between them, while frames are in flight.

    stet build -o tmp/skywatch
    tmp/skywatch                                  # a sample night
    tmp/skywatch stars:48 clouds:48 meteors:24 --width 256 --height 192 --window 8
    tmp/skywatch stars+meteors:100 --margin 100 --plan capture+calibrate:3,background+streaks+record

A night is a list of `SKY:FRAMES`, where a sky is `dark`, or any of `stars`, `clouds` and `meteors`
joined by `+`. In a plan, `+` joins stages into a step, `,` is a handoff and `:3` gives a step three
threads. `--margin 100` keeps the first plan all night. `--help` lists the other options.

Here is part of the second run. The rearrangements vary with the machine; the detections don't.

    frames 97-100: meteor from (20, 100) to (204, 95), light 422251
    ...
    frame 111: new plan capture+calibrate+background,streaks:2,record
      measured: capture 27.1, calibrate 33.0, background 16.9, streaks 96.9, record 4.1, handoff 12.9 us
      slowest step: streaks
      predicted: 109.9 -> 90.0 us a frame, a gain of 18.1% (margin 10%)
      changes: joined capture to calibrate, streaks threads 1 -> 2
    ...
    recorded 120 frames and 24 meteors, checksum 71464746d4dd3b0d

It exits with 2 for a bad command line, 3 if output was lost, and 141 if its reader went away.

## How it works

| Stage | Its job | Expensive under | Remembers |
|-|-|-|-|
| capture | Generates the frame | | |
| calibrate | Undoes the camera's flaws, then fits and removes each star | stars | |
| background | Subtracts each tile's sky level, and estimates it again if it has changed | clouds | the levels |
| streaks | Finds lines among the bright pixels | meteors | |
| record | Joins the streaks of successive frames into meteors | | the tracks |

There are no queues to drain when the plan changes. src/schedule.stet knows how far each frame has
come, and a frame goes on from there on whichever thread now runs its next stage. src/planner.stet
proposes the quickest plan, and src/controller.stet decides whether it's worth a change.

## Speed

On four cores with AVX-512, the 12,000 frames at 1280x720 of test/long-night.sh take 2.5 to 3 s and
14 MB. They take about 8 s on one thread, and 4.6 s with only AVX2.

- While capture and calibration are joined, they share one strip of 40 rows, which stays in the
  cache. A frame then only carries its calibrated picture, at a byte a pixel (src/tiles.stet). A plan
  that separates them triples the pool's memory.
- Stars are estimated sixteen at a time (src/estimate.stet). One is fitted in floating point only if
  error bounds can't show that its pixels would come out the same, which is about one in ten.
- The background settles eight tiles at a time, and passes on just the bright pixels.
- Streak finding counts its votes for sixteen directions at a time (src/votes.stet).

## What's proved

These hold for calls that return.
- The schedule resumes each frame just where it stopped, gives it to one thread at a time, and isn't
  over until every frame has been through every stage, however the plan changes.
- It lets a frame into a stage that remembers only once all earlier frames have left that stage.
- It never has more frames in flight than the pool holds, and never turns away a thread that could
  go on with the oldest frame.
- The controller changes the plan only if its costs predict a gain above the margin, and the threads
  move to no other plan. Taking the timings, adding them up and the prediction's formula are only
  tested.

## What's checked as it runs

- Every plan gives each stage a thread, gives just one to a stage that remembers, and fits the crew.
- Background estimation and recording each check that they've been given the next frame.

## What's only tested

- Detections are identical under all 16 ways to join the stages, and while the plan keeps changing.
- The threads follow the schedule and are woken when they have work, on real and simulated threads.
- The planner finds the quickest plan with the fewest handoffs, compared with trying every plan.
- Each change is printed with its reason.
- The fast image processing gives exactly what the plain versions in src/plain.tests,
  src/plain_streaks.tests and src/background.tests do. Its error bounds are argued in comments.
- The image processing itself. In a shower, about 1% of meteors overlap another and are split or merged.

Predictions are estimates. The time to fetch a frame from another core's cache counts toward the
stage that reads it, not the handoff, so separating cheap stages can gain less than predicted.
While capture and calibration are joined, their total is measured, and is split by timing one strip.
