# Notes

## Rules that must always hold
1. The same pictures give the same detections however the threads are arranged, and however often that
   changes. That holds for a file and for a pipe, however the bytes are split or delayed.
2. Every frame goes through every stage exactly once. None is lost or left waiting by a change.
3. A stage that remembers earlier frames gets them in order, on one thread. Only a rearrangement can
   pass it to another thread, between two frames. With `--input`, capture is such a stage, so no plan,
   given or chosen, has two threads reading the input.
4. The plan changes only for a predicted gain above the margin, and the reason names every cost that
   was measured or assumed for that prediction.
5. It never uses more threads than the crew, or more frames than the pool.
6. A handoff's old cost keeps all the stages joined for no more than 4,096 frames in a row, rounded up
   to a whole window. They're counted from the latest change that joined all five. The cost is forgotten
   at the end of that window, before its decision, and at no other time.
7. Every good picture before the input's end or its first damage is recorded exactly once, in order,
   and none after it. A damaged night's detections are just those of an input that ended there.
8. With `--ignore-still`, a pixel that's bright in two frames in a row is never part of a streak in
   the second.
9. Except as README.md's "Limits" says, a lone straight streak with sky on both sides is listed exactly
   once, if it's an unbroken line of 20 or more pixels, or is 2 to 12 wide, at least 20 long and three
   times as long as it's wide.
10. Except as README.md's "Limits" says, clouds, moonlight, dawn and lone stars aren't meteors.

## Other rules

### Plans and costs
- Costs are processor time, averaged over `--window` frames.
- Handoffs are averaged over as many windows as it takes to have 32 of them. They count as free until
  then, both at the start of the night and after their cost is forgotten. Those that are saved up are
  dropped when all five stages are joined.
- A handoff is counted whenever a frame of the pool moves to another thread, unless that thread gives
  the job up while it waits for the camera.
- Reading a picture counts toward capture's cost, unless the thread was asleep for most of that time.
  The first picture is read before anything is measured.
- Ignoring pixels counts toward background estimation's cost.
- The margin is a percentage of the time per frame that's predicted for the current plan.
- A prediction assumes that no more frames are worked on at once than there are cores or pool frames.
- Among equally quick plans, the one with the fewest handoffs wins.
- Background estimation stays on the first thread all night. Recording is on the first or the second.
- Threads with no step sleep. The runtime keeps one idle thread of its own, besides the crew.
- A rearrangement is labeled with the last frame that was measured, even if that ends the night. Jobs
  under way finish as they were. A thread that's waiting for the camera goes to its new post at once,
  so no frame that has come waits for the next one.

### The sky
- A tile's own level is the median of its 8x8 pixels, or its last sky if that's within 16 of the median.
  Its sky is its own level, unless it's covered, and then it's the level around it.
- A tile stands out if its own level is 80 above those two tiles away on both sides, across or down, or
  250 above any of them. The nearest tile stands in for one beyond the picture. At the picture's edge, a
  tile also stands out if it has a pixel 168 below its level.
- The level around a tile is the highest that some block of 5x5 tiles that has it reaches all through.
  A block may go one tile beyond the picture. The level there is the nearest tile's, or the eighth
  darkest pixel of its outer half if that's 168 lower.
- A tile that stands out is covered if it's 80 above the level around it, has a pixel 250 above that, and
  is in no block of 3x3 that's all over halfway up to it. Nor may it be in such a block of 8x3 or 3x8,
  which may go two tiles beyond the picture. Any block is cut down to fit a small picture.

### Streaks and meteors
- A streak that's one pixel thick needs 20 pixels, even on a slant.
- The edge of a cloud, a treeline or a dark moving thing isn't listed, since it lacks sky on one side.
- A streak's ends are its furthest pixels along it. Of several, the first end is the first row by row,
  and the other is the last. So the ends of a meteor that's in just one frame don't show its direction.
- A meteor that begins just where another ended in the frame before, up to 9 pixels aside, continues it.
  The streaks and meteors that fit each other best are joined first.
- With `--ignore-still`, a pixel counts as bright in the frame before even if it was ignored there.
  Each frame is judged against its own sky.
- An ignored pixel adds no light to a streak that carries on across it, as across any short gap. But it
  counts toward that streak's 20 pixels, and doesn't split a wide one along its length.
- A generated sky has a stray meteor about every 150 frames. A shower starts one in every frame.
- The checksum covers each frame's number, star count, sky level and streaks, in order. A frame's
  streaks go longest first.

### Pictures
- A frame only begins once its whole picture has come.
- In a picture, whitespace is a space, tab, line feed, vertical tab, form feed or carriage return. A
  comment runs to the next line feed or carriage return. It can't come before `P5`, or after the
  maximum. Comments and numbers may be any length.
- Anything but whitespace after a picture begins another, so it's damage unless it's a good one.
- A folder can be opened but not read, so as `--input` it's damage at frame 0.
- If the first frame is damaged or missing, the dark picture's size isn't compared with anything.
- `--dark` can't be `-`. Its maximum may differ from the frames', and theirs from each other's.
