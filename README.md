# skywatch

skywatch finds meteors in the pictures from a night-sky camera. It's for rangers who run such a camera
on a small computer, and it lists when each meteor was seen, where it went and how bright it was. It
can also generate a night of its own, so you can try it without a camera.

Each picture, or frame, passes through five stages. Stars, clouds and meteors each make a different
stage slow, so skywatch measures the stages as it runs, and moves its fixed crew of threads to where
they're needed. That changes its speed, but never what it finds.

## Finding meteors

Build it, and have it search four generated frames of a meteor shower among stars:

```sh
stet build -o tmp/skywatch
tmp/skywatch stars+meteors:4
```

It prints exactly this:

```
frames 2-3: meteor from (299, 465) to (363, 328), light 324429
frames 2-3: meteor from (148, 4) to (73, 118), light 314227
frames 3-3: meteor from (292, 214) to (334, 163), light 141611
recorded 4 frames and 3 meteors, checksum e44825c35e66b851
```

Each meteor is listed once it has ended, or when the night does. Its line gives its first and last
frames, which are numbered from 0, and the two ends of its path, as (x, y) from the top left corner.
Its light is the sum of what its pixels had above the sky, where a white pixel is about 4,096. The
checksum in the last line lets you see whether two runs found the same things.

A generated night is a list of `SKY:FRAMES`, such as `stars:300 clouds+meteors:50`. A sky is `dark`, or
any of `stars`, `clouds` and `meteors` joined by `+`. If you give none, it runs a sample night. `--help`
lists the options.

A meteor is made of streaks, one in each frame. A pixel is bright if it's at least 250 above its sky,
which is about 6% of white. A streak is a straight line of bright pixels that's at least 20 long. It may
be up to 12 wide, if it's three times as long as it's wide and has sky on both sides.

## Searching a recording

This makes a recording of three frames, in which a meteor crosses from left to right, and searches it:

```sh
python3 -c "
import sys
for frame in range(3):
    pixels = [200 if y == 8 and x // 30 == frame else 20 for y in range(16) for x in range(96)]
    sys.stdout.buffer.write(b'P5 96 16 255\n' + bytes(pixels))
" > tmp/night.pgm
tmp/skywatch --input tmp/night.pgm
```

It prints exactly this:

```
frames 0-2: meteor from (0, 8) to (89, 8), light 259200
recorded 3 frames and 1 meteor, checksum 4c7ec7a5e8589851
```

`--input` takes binary PGM pictures (`P5`) of 8 or 16 bits, one after another, from a file or from
standard input for `-`. They all have to be the size of the first. Meteors are printed as the frames
come. If you have a video and ffmpeg, this converts the video and crops it to a size that's allowed:

```sh
ffmpeg -v error -i night.mp4 -vf 'crop=trunc(iw/8)*8:trunc(ih/8)*8' \
  -pix_fmt gray -c:v pgm -f image2pipe - | tmp/skywatch --input -
```

To watch a camera as it runs, give ffmpeg `-f v4l2 -i /dev/video0` in place of `-i night.mp4`.

A pixel's light is its sample × 4,096 ÷ (its picture's maximum + 1), rounded down. No stars are removed
from a recording, but two options leave out other things:

- `--dark FILE` takes one picture of the same size, taken with the lens covered. Its light is subtracted
  from every frame's, stopping at zero.
- `--ignore-still` leaves out what stands still. Without it, a lit mast, a wire or a time stamp is
  listed as a meteor in every frame. It ignores each bright pixel that was also bright in the frame just
  before, and every bright pixel of frame 0. A steady light that's up to two pixels wide then hides no
  meteor, and isn't listed after one. Sky levels and star counts stay the same. It works on a generated
  night too.

A picture is damaged if it's cut short, can't be read, has a bad header, has a sample above its maximum,
or has the wrong size. The night ends just before it, with its meteors and summary as usual. Standard
error then says why, as in `skywatch: frame 3 is cut short`.

`SKY:FRAMES`, `--seed`, `--width` and `--height` are refused with `--input`, and `--dark` is refused
without it. So is a file that can't be opened, or a dark file that isn't one good picture of the frames'
size.

The exit code is 2 if the command line is refused, and 4 if the input is damaged. It's 3 if output was
lost, or 141 if its reader went away, even if the input is damaged too.

## Reading a rearrangement

Every 16 frames, or as often as `--window` says, skywatch considers a new plan for its threads. Stars
make calibration slow, so this night soon gets one:

```sh
tmp/skywatch stars:20
```

The times, and so the plan, depend on your machine. On four cores, it printed this:

```
frame 15: new plan capture+calibrate:3,background+streaks+record
  measured: capture 153.4, calibrate 333.8, background 22.9, streaks 0.9, record 1.0 us
  assumed: handoffs are free until measured
  slowest step: capture+calibrate+background+streaks+record
  predicted: 512.0 -> 162.4 us a frame, a gain of 68.3% (margin 10%)
  changes: separated calibrate from background, capture threads 1 -> 3, calibrate threads 1 -> 3
recorded 20 frames and 0 meteors, checksum b16e9f1746861981
```

- The first line gives the new plan. A `+` joins stages into a step, which one thread runs without a
  break. A `,` is a handoff, where the frame passes to another thread, and `:3` gives a step three
  threads. So three threads now capture and calibrate, and a fourth does the rest.
- `measured` gives the microseconds that a frame took in each stage, and in a handoff once that's known.
- `assumed` names each cost that wasn't measured. The other one that you may see is `separating capture
  doubles its cost`, if the change separates capture from calibration.
- `slowest step` names the step that held up the old plan. Here that was the only step, since a night
  starts with every stage joined on one thread.
- `predicted` gives the time per frame under the old plan and the new one. The plan only changes if the
  gain is more than `--margin`.
- `changes` lists what's different.

To start with another plan, give it as `--plan`, written in the same way. It has to fit the crew, name
each stage once and in order, and give just one thread to a stage that remembers earlier frames.
`--margin 100` keeps the first plan all night.

## Limits

**Some meteors are missed, or listed wrongly.**

- A streak that's wider than about 14 pixels is taken for a cloud, and one over 12 may be. So is a soft
  one that's both wide and faint, with a peak under about 400 above its sky.
- A streak that's over three pixels wide is missed if it runs along the picture's edge, or if a wire or
  its own glow joins it to that edge. A wide one that crosses the edge at under 10° can lose the part
  that touches it, and its tip can be listed again.
- A gap of more than two pixels cuts a streak, and each part counts only if it's 20 pixels long.
- Meteors can exchange paths if they have less than five pixels of sky between them, or are wider than
  three. With a gap of two pixels or less, they can share light or be listed as one.
- A short streak that crosses a long one at 20° or less is usually lost.
- In a generated shower, meteors overlap, and some are missed, split or merged. That's about 0.3% at the
  default size, 1.6% at 256x192 and 2% at 128x128.
- A meteor is listed once per frame if it jumps more than 35 pixels between streaks, as with a short
  shutter, or if a wake makes them overlap by more than that. A video that repeats each frame splits one
  too, and so does a curved path, as a fisheye lens draws.
- Among stars, a meteor's ends may be a few pixels off, and its light includes the stars it touched.
- With `--ignore-still`, a meteor that's only in frame 0 is missed. A slow one may be too, since the
  part that overlaps its last streak is left out, and what remains still has to be 20 pixels long.
- With `--ignore-still`, a steady light cuts a streak that crosses it if it's over two pixels wide, or
  leaves a gap of more than two pixels along the streak. So a meteor that crosses a star can be listed
  twice.

**Some things are listed that aren't meteors.**

- Anything that draws a streak counts, even an aircraft.
- Large stars that touch in a row can be listed, and so can the narrow tip of a cloud with sharp edges.
- Small stars can line up too. At 1920x1080, 10,000 stars of 3x3 pixels gave two false meteors a frame.
- Grain of 10 samples (sigma) or more can be listed.
- Even with `--ignore-still`, a large time stamp that ticks can be listed. So can a light that blinks,
  or hovers around 250, each time that it becomes bright.

**Running it has limits too.**

- A frame's sides have to be multiples of 8, up to 8,192. The crew and the pool of frames are each at
  most 256.
- Ctrl-C or SIGTERM loses the summary, and any meteor that's under way.
- What's added to a file after it's opened is left out. To follow one that's growing, pipe it in.
- Grain is slow from about 12 samples, at 3 s for a frame of 1280x720. A frame of pure static takes
  0.35 s at 640x480, and 10 s at 2048x2048.
- With `--input`, the whole pool is set aside at the start, at about a byte a pixel for each frame,
  however short the night is. Even mild grain nearly triples the memory, and a plan that separates
  capture from calibration triples the pool's.
- A new plan can gain less than was predicted, or even lose, since the time to fetch a frame from
  another core counts toward the stage that reads it, and not the handoff. A plan that turns out slower
  is kept, since old timings can't tell a worse plan from worse weather. For example, `--threads 2
  dark:4000` can take up to 50% longer than one thread.
- The crew never tries a handoff just to measure it, so while all five stages are joined, it forgets the
  old cost after about 4,096 frames. Where handoffs really are too dear, it separates and joins again
  that often. Each joining starts the count again, so with a very short window, such as `--window 1`,
  one cost can last all night.

## How it works

| Stage | Its job | What makes it slow | What it remembers |
|-|-|-|-|
| capture | It generates the frame, or reads it. | | its place in an input |
| calibrate | It undoes a generated camera's flaws and removes the stars. For an input, it works out the light and subtracts the dark picture. | stars | |
| background | It finds the sky in each tile of 8x8 pixels, and passes on the bright pixels. | clouds | the skies, and for `--ignore-still` the last frame's bright pixels |
| streaks | It splits the bright pixels into clusters, and finds the streaks in each. | meteors | |
| record | It joins the streaks of successive frames into meteors. | | the meteors that are under way |

To read the code, start with src/pipeline.stet, which puts the stages together. src/planner.stet
proposes the quickest plan, and src/controller.stet decides whether it's worth a change. There are no
queues to drain when the plan changes, because src/schedule.stet knows how far each frame has come, and
the frame goes on from there on whichever thread now runs its next stage. NOTES.md has the finer rules.

On four cores with AVX-512, the 12,000 frames at 1280x720 of test/long-night.sh take 2.5 to 3 s and
14 MB. They take about 8 s on one thread, and 4.6 s with only AVX2. A file of 1,000 8-bit pictures of
that size takes about 0.5 s, or 1 s through a pipe. On one thread, 100 pictures of 1920x1080 with 3,000
stars take 0.7 s, and 25 of 1280x720 with grain of 8 samples take 0.35 s.

## What's proved

These hold unless the program panics or hangs. `stet prove --list-claims` gives their exact words, and
the smaller claims too.

- The schedule loses no frame, however the plan changes. It gives each frame to one thread at a time,
  from just where the frame stopped, and the night isn't over until every frame has been through every
  stage.
- It lets a frame into a stage that remembers only once all earlier frames have left that stage.
- No more threads start than the crew, no more frames are in flight than the pool, and no plan has two
  threads reading the input.
- At the end of each window, the controller changes the plan if and only if some plan is predicted to
  gain more than the margin, given the timings that it was handed. It picks the one that's predicted to
  be quickest, and the change is printed before it's carried out.
- A handoff's old cost keeps all the stages joined for at most 4,096 frames, rounded up to a whole
  window.
- A picture is only captured if it's all there and has no sample above its maximum. Given a sample
  and its maximum, calibration works out just the light that's described above.
- The background stage gives each tile the sky that NOTES.md defines. With `--ignore-still`, it passes
  on no pixel in frame 0, and none that was bright in the frame before.

## What's only tested

`stet test --thorough --scripts` runs the tests. Take anything else on this page as tested at most.
These are the main things that are tested and not proved.

- Finding streaks and joining them into meteors are tested on drawn pictures, and on thousands of
  generated meteors. So is leaving out clouds, moonlight, dawn and stars, and that a bright pixel starts
  at exactly 250.
- The detections are compared under all 16 ways to join the stages, while the plan keeps changing, and
  from files and pipes.
- Whole nights are compared with slow, plain versions of the image processing, which tests the speed-ups
  and that the proved parts are connected properly. The plain versions share the rules for a streak's
  shape and sides, and the recording stage, with the real code.
- Tests check that threads wake when they have work, that each stage is charged its own time, and that a
  rearrangement names every cost behind it.
- Tests check the reading of options, headers and the dark picture, and the reports of damage. They also
  check that each good picture reaches its own frame, with its own maximum.
- Tests check that skies full of stars or mild grain are searched faster than a camera takes them.
