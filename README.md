# skywatch

A night-sky frame pipeline whose threads follow the bottleneck. It generates frames and passes them
through five stages. A controller measures each stage, then joins or separates neighbors and moves
a fixed crew of threads between them, while frames are in flight.

    stet build -o tmp/skywatch
    tmp/skywatch                                  # a sample night
    tmp/skywatch stars:48 clouds:48 meteors:12 --window 8
    tmp/skywatch stars+meteors:100 --margin 100 --plan capture+calibrate:3,background+streaks+record

A night is a list of `SKY:FRAMES`, where a sky is `dark`, or any of `stars`, `clouds` and `meteors`
joined by `+`. In a plan, `+` joins stages into a step, `,` is a handoff and `:3` gives a step three
threads. `--margin 100` keeps the first plan all night. `--help` lists the other options.

Here is part of the second run. The rearrangements vary with the machine; the detections don't.

    frames 97-100: meteor from (189, 247) to (372, 241), light 419964
    frame 103: new plan capture+calibrate+background,streaks:2,record
      measured: capture 63.9, calibrate 53.0, background 91.9, streaks 348.4, record 2.3, handoff 24.9 us
      slowest step: streaks+record
      predicted: 375.6 -> 233.8 us a frame, a gain of 37.8% (margin 10%)
      changes: joined calibrate to background, separated streaks from record, capture threads 2 -> 1, calibrate threads 2 -> 1, streaks threads 1 -> 2
    ...
    recorded 108 frames and 13 meteors, checksum 16152d2ee7160811

It exits with 2 for a bad command line, 3 if output was lost, and 141 if its reader went away.

## How it works

| Stage | Its job | Expensive under | Remembers |
|-|-|-|-|
| capture | Generates the frame | | |
| calibrate | Undoes the camera's flaws, then fits and removes each star | stars | |
| background | Subtracts each tile's sky level, and estimates it again if it has changed | clouds | the levels |
| streaks | Finds lines among the bright pixels | meteors | |
| record | Joins the streaks of successive frames into meteors | | the tracks |

There are no queues to drain when the plan changes. src/schedule.stet knows how far each frame has
come, and a frame goes on from there on whichever thread now runs its next stage. src/planner.stet
proposes the quickest plan, and src/controller.stet decides whether it's worth a change.

On four cores, `stars:2000 clouds:2000 meteors:2000 dark:2000` took 1.6 s and 13 MB. It took 3.1 s
on one thread, and 2.2 to 2.5 s when held to the plan for stars, for clouds or for meteors.

## What's proved

These hold for calls that return.
- The schedule resumes each frame just where it stopped, gives it to one thread at a time, and isn't
  over until every frame has been through every stage, however the plan changes.
- It lets a frame into a stage that remembers only once all earlier frames have left that stage.
- It never has more frames in flight than the pool holds, and never turns away a thread that could
  go on with the oldest frame.
- The controller changes the plan only if its costs predict a gain above the margin, and the threads
  move to no other plan. Taking the timings, adding them up and the prediction's formula are only
  tested.

## What's checked as it runs

- Every plan gives each stage a thread, gives just one to a stage that remembers, and fits the crew.
- Background estimation and recording each check that they've been given the next frame.

## What's only tested

- Detections are identical under all 16 ways to join the stages, and while the plan keeps changing.
- The threads follow the schedule and are woken when they have work, on real and simulated threads.
- The planner finds the quickest plan with the fewest handoffs, compared with trying every plan.
- Each change is printed with its reason.
- The image processing. In a shower, about 1% of meteors overlap another and are split or merged.

Predictions are estimates. The time to fetch a frame from another core's cache counts toward the
stage that reads it, not the handoff, so separating cheap stages can gain less than predicted.
