# Reviews

Bugs 1 to 5 below have since been fixed. README.md gives the other points that remain, as limits.

## 2027-01-08, at c6e2116

Three bugs, all with `--input`. None is in the threads, the planner or `--ignore-still`.

The inputs below are 8-bit pictures with a sky of 20 and lit pixels of 200, which is 2,880 above the
sky. This runs one, given its size and which pixels are lit:

    try() { python3 -c "import sys; sys.stdout.buffer.write(b'P5 $1 $2 255\n' +
      bytes(200 if $3 else 20 for y in range($2) for x in range($1)))" | tmp/main --input -; }

### Bugs, worst first

**1. A meteor that's four or more pixels wide is often missed, or listed several times.**

    try 256 64 '24 <= x < 224 and 16 <= y < 20'    # 4 wide: 0 meteors
    try 256 64 '24 <= x < 224 and 16 <= y < 19'    # 3 wide: 1 meteor
    try 256 64 '24 <= x < 224 and 22 <= y < 34'    # 12 wide: 2 meteors, one along each edge

- Right answer: one meteor each time. README.md says that any streak counts if it's 250 above its sky
  and 20 pixels long, and gives no greatest width. The widest meteors are the fireballs.
- What it did: the first has exit code 0, no warning, and the checksum of a frame with no streak.
- Of 300 lone streaks, 100 long at random angles, this many were missed or listed more than once:

  | Width | 2 | 3 | 4 | 5 | 8 | 16 |
  |-|-|-|-|-|-|-|
  | Missed | 0 | 0 | 98 | 206 | 160 | 207 |
  | Listed more than once | 0 | 1 | 50 | 32 | 71 | 65 |

- Soft edges don't cure it. With a Gaussian profile (sigma 1.5) that peaks 230 samples above the sky,
  all 100 tries were listed once. With a peak of 1,000, clipped to white, 17 were missed and 63 were
  listed up to six times. Nor does movement: of 100 meteors 6 wide that crossed five frames, 59 were missed.

**2. A thin streak of 20 to 35 pixels can be missed, depending on its angle and place.**

    try 192 192 '75 <= x <= 109 and y == int(77.5 + (x - 75) * 13 / 34)'    # 0 meteors

- Right answer: one meteor from (75, 77) to (109, 90), by the same rule. It's an unbroken straight line
  of 35 pixels, alone on a flat sky.
- What it did: listed nothing, with exit code 0. Of 1,000 random lines one pixel wide, it missed 421
  with 20 pixels, 110 with 22, 28 with 26, 8 with 30, 2 with 35 and none with 40.

**3. An ordinary starry sky takes minutes, unless `--ignore-still` is given.**

    python3 -c "
    import random, sys
    random.seed(1); b = bytearray([20]) * (1920 * 1080)
    for _ in range(3000):
        at = random.randrange(1917) + 1920 * random.randrange(1077)
        for row in range(at, at + 3 * 1920, 1920): b[row:row + 3] = [200] * 3
    for _ in range(1500): sys.stdout.buffer.write(b'P5 1920 1080 255\n' + b)" | tmp/main --input -

- Right answer: no meteors, in seconds. That's one minute of video with 3,000 stars of 3x3 pixels, so
  1.3% of each frame is bright. README.md only warns of frames that are full of bright noise.
- What it did: found no meteors in 253 s, on four cores. It took 7 s without the stars, and 5 s with
  them and `--ignore-still`. On one thread, a frame takes 0.04 s with 1,000 stars, 0.3 s with 3,000
  and 3 s with 10,000. That last is README.md's time for pure static, and it also lists false meteors.

### For the owner to decide

- **Ctrl-C or SIGTERM loses the summary, and any meteor that's under way.** That's how a live camera's
  night would usually end. Earlier meteors have been printed.
- **A meteor is listed once per frame if it jumps more than 35 pixels between streaks,** as with a short
  shutter. Five streaks of 25 pixels, one every 70, gave five meteors. A video that repeats each frame
  also splits one: into six, or five with `--ignore-still`. README.md names neither.
- **With `--ignore-still`, a meteor that crosses a star or a mast can be listed twice.** README.md says
  that it's cut, but not that both parts count. Among 300 stars of 3x3 at 640x480, 300 meteors gave 317.
  Without the switch they gave 300.
- **Close streaks can share light.** `try 256 64 '10 <= x < 110 and y in (20, 21, 24, 25)'` lists two
  equal streaks with 576,000 and 864,000, and begins the second on the first.
- **A slower plan is kept,** as README.md says, but it lost more here than its "up to 30%". Over 15 runs,
  `dark:4000` took a median of 0.76 s with `--threads 2`, and 0.52 s with `--threads 1`.
- **What's added to a file after it's opened is left out,** with exit code 0 and no warning. Only
  NOTES.md says so.

### Tried, with nothing wrong

- 150 nights through pipes, non-blocking pipes and sockets, split, delayed and cut at random, with crews
  of 2 to 64, pools of 1 to 256 and `--margin 0`. Each matched one thread's output and exit code.
- 300 nights of noise and lines, from 8x64 to 8192x8, with maximums from 1 to 65,535. There was no panic,
  and two arrangements agreed.
- `--ignore-still` on 200 nights with pixels on either side of 250. Each matched a run without it, on
  pictures from which a separate script had erased the ignored pixels.
- Files that were cut, replaced or reached through a link, odd file names, `/dev/stdin`, a closed input,
  a full disk while the camera pauses, and the program piped into itself.
- The extremes of the size, seed, window, crew and pool.

### What's called proved

In a scratch copy, `stet prove` still passed with all four of these slips. README.md now says that
those parts are only tested.

- The pipeline skips the background stage's code for one frame.
- A pixel has to be 300 above its sky, and not 250.
- A picture of another size is accepted, and its size replaces the first one's.
- A frame isn't given its picture's maximum.

## 2027-01-08, second review, at 7a6dade

The code hasn't changed, so the three bugs above are still open. This review looked at things that
meet in one picture, at real cameras' quirks, and at long runs. It found two more bugs, both with
`--input`.

The pictures are like those above, at 256x64. This runs a night, given its number of frames, which
pixels are lit in frame `f`, and any switch:

    film() { python3 -c "import sys
    for f in range($1): sys.stdout.buffer.write(b'P5 256 64 255\n' +
      bytes(200 if $2 else 20 for y in range(64) for x in range(256)))" | tmp/main --input - $3; }

### Bugs, worst first

**4. A thin wire or mast can hide a meteor, and is then listed in its place, even with `--ignore-still`.**

    film 4 'y in (16, 17) or f == 1 and 24 <= x < 224 and y in (21, 22)' --ignore-still
    film 3 'x in (123, 124) or f == 1 and 104 <= x < 144 and 18 <= y < 21' --ignore-still

- Right answer: one meteor in frame 1, each time. The first runs from (24, 21) to (223, 22), and
  doesn't touch the wire. The second is 40 long, and crosses a mast two pixels wide at a right angle.
  README.md says that any such streak counts, and only warns that a light cuts one if it's more than
  two wide. Neither light blinks or hovers, so the switch should leave it out.
- What it did: the first gave `frames 2-2: meteor from (24, 16) to (223, 17)`, which is the wire, one
  frame late, and nothing for the meteor. The second gave no meteor, and misses it without the switch
  too. Both had exit code 0.
- A meteor 3 wide crossed a mast 2 wide at random places, 50 times for each column:

  | Angle to the mast | 10° | 20° | 45° | 90° |
  |-|-|-|-|-|
  | 36 long: missed | 24 | 15 | 7 | 31 |
  | 100 long: listed twice | 35 | 49 | 11 | 31 |
  | 100 long: the mast is listed afterward | 30 | 0 | 0 | 0 |

- README.md does say, under "What's proved", that anything filling half of a tile counts as sky. So
  try these along with bug 1, though nothing here is more than three pixels wide.

**5. Two meteors that fly side by side exchange their paths.**

    film 4 'y == 20 and 0 <= x - 50 * f < 50 or y == 28 and f > 0 and 0 <= x - 55 * f < 55'

- Right answer: frames 0-3 from (0, 20) to (199, 20) with light 576,000, and frames 1-3 from (55, 28)
  to (219, 28) with 475,200. Each goes straight on from the pixel where it stopped, and they never
  touch, as when a meteor breaks in two. With `y == 30`, both are listed rightly.
- What it did: listed frames 0-3 from (0, 20) to (219, 28) with 619,200, a path that nothing took, and
  frames 1-3 from (50, 20) to (199, 20) with 432,000. README.md only warns of meteors that overlap.
- Of 100 pairs, 2 wide, that crossed five frames at random angles, 70 had a wrong count, frames or path
  at 8 pixels apart, 75 at 9, 31 at 10 and none at 12.

### For the owner to decide

- **A time stamp that ticks can still be listed with `--ignore-still`.** An hour of a clock with digits
  28 pixels tall gave 427 to 1,507 meteors, depending on its place. At 21 tall it gave up to 121, and
  at 14 none. That follows the ticket's rule, but README.md names a time stamp as a thing that's left out.
- **A meteor with a wake is listed once per frame** if its streaks overlap by more than 35 pixels.
  `film 5 'y in (20, 21) and 0 <= x - 40 * f < 80'` gives five, or one with `--ignore-still`.
- **A dark thing that moves, such as a bird at dusk, is listed as a meteor,** with or without the switch:
  `film 5 'not (16 <= y < 22 and 0 <= x - 40 * f < 40)'`.
- **A short streak that crosses a long one at 20° or less is usually lost,** if they're 2 wide. With
  lengths of 50 and 200 at 20°, 84 of 100 tries listed just one.
- **A curved path is split,** as a fisheye lens would draw it. A meteor that went 600 pixels in 20
  frames, on a radius of 500, was listed two or three times in all 20 tries.
- **Grain is slow well before it's static, and `--ignore-still` doesn't help.** One second of video at
  1280x720 took 0.15 s with noise of 6 samples (sigma), 5 s with 7, and 30 s with 8, which also gave 271
  false meteors. Under 3% of those pixels are bright. Try this along with bug 3.
- **Mild grain nearly triples the memory.** At 3840x2160 with `--margin 100`, noise of 4 samples took
  207 MB, and a smooth sky 77 MB. README.md only gives "about a byte a pixel".

### Tried, with nothing wrong

- Lone streaks 2 or 3 wide and 20 to 60 long: all 4,800 were listed once, with exactly their light.
  Streaks 1 to 3 wide and 300 to 3,800 long were each listed once.
- Streaks among up to 3,000 hot pixels, or 1,000 small stars. Of 3,000, one was missed and two were split.
- A camera that paused for 400 s, a reader that did, and stopping and resuming the program as it read.
- A closed pipe and a full disk while the camera waits, under all 16 ways to join the stages.
- Memory over 1.2 million frames, and the number of threads. A crew of 256 on one core.
- Generated nights at six sizes, from 136x88 to 3840x2160 and 8192x64. Stars, clouds and
  `--ignore-still` didn't change the number of meteors. A run under valgrind had the same checksum.
- Odd and repeated options, spells of no frames, devices and pipes as `--input` or `--dark`, standard
  input that was partly read, and output appended to the input file.
