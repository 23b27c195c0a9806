# Notes

## Open questions
- Is it all right that the edge of a cloud, a treeline or a dark moving thing is no longer listed? The
  owner left the dark moving thing as it was, but a streak now needs sky on both sides, which keeps
  clouds out of the list.

## Rules that must always hold
1. I get the same detections however the threads are arranged, and however often that changes.
2. Every frame goes through every stage exactly once. None is lost or left waiting by a change.
3. A stage that remembers earlier frames gets them in order, on one thread.
4. The plan changes only for a predicted gain above my margin, and the reason names every cost that
   was measured or assumed for that prediction.
5. It never uses more threads than my crew, or more frames than my pool.
6. A handoff's old cost keeps all the stages joined for no more than 4,096 frames in a row, rounded
   up to a whole window. Each change that joins all five starts them again.
7. Every good picture before the input's end or its first damage is recorded exactly once, in order,
   and none after it. A damaged night's detections are just those of an input that ended there.
8. The same pictures give the same detections under every arrangement, from a file or a pipe, however
   the bytes are split or delayed.
9. No plan, given or chosen, has two threads reading the input.
10. With `--ignore-still`, a pixel that's bright in two frames in a row is never part of a streak in
    the second.
11. A lone straight streak with sky on both sides is listed exactly once, if it's an unbroken line of 20
    or more pixels, or is 2 to 12 wide, at least 20 long and three times as long as it's wide.
12. Clouds, moonlight, dawn and lone stars aren't meteors.

## Other rules
- Without `--plan`, the night starts with every stage joined on one thread.
- Costs are processor time, averaged over `--window` frames. Handoffs are averaged over as many
  windows as it takes to have 32 of them. They count as free until the first 32. Those that are
  saved up are dropped when all five stages are joined.
- A handoff's cost is forgotten at the end of a window, before its decision, if all five stages are
  joined and at least 4,096 frames have been measured since the latest change that joined them.
  Handoffs then count as free until 32 new ones have been measured. Nothing is forgotten under a plan
  of two or more steps.
- The crew never tries a handoff just to measure it, and a change isn't undone for turning out slower.
- The margin is a percentage of the time per frame that's predicted for the current plan. A gain that
  only equals it changes nothing.
- While capture and calibration are joined, separating them is predicted to double capture's cost.
- A prediction assumes that no more frames are worked on at once than there are cores or pool frames.
- Among equally quick plans, the one with the fewest handoffs wins. Threads with no step sleep.
- "On one thread" means that a plan gives a stage that remembers exactly one thread. Only a
  rearrangement can pass it to another, between two frames. With `--input`, capture is such a stage,
  and a frame only begins once its whole picture has come.
- Background estimation stays on the first thread all night. Recording is on the first or the second.
- The runtime keeps one idle thread of its own, besides the crew.
- A rearrangement is labeled with the last frame that was measured, even if that ends the night. Jobs
  under way finish as they were. A thread that's waiting for the camera goes to its new post at once,
  so no frame that has come waits for the next one.
- A meteor is listed once it has ended, or when the night does. Frames are numbered from 0.
- A streak has to be at least 20 pixels long in its frame. One that's a pixel thick needs 20 pixels,
  even on a slant. A frame's streaks go longest first.
- A tile stands out if its own level is 80 above those two tiles away on both sides, across or down, or
  250 above any of them. The nearest tile stands in for one beyond the picture. At the picture's edge, a
  tile also stands out if it has a pixel 168 below its level.
- The level around a tile is the highest that some block of 5x5 tiles that has it reaches all through.
  A block may go one tile beyond the picture. The level there is the nearest tile's, or the eighth
  darkest pixel of its outer half if that's 168 lower.
- A tile that stands out is covered if it's 80 above the level around it, has a pixel 250 above that, and
  is in no block of 3x3 that's all over halfway up to it. Nor may it be in such a block of 8x3 or 3x8,
  which may go two tiles beyond the picture. Any block is cut down to fit a small picture.
- A streak's ends are its furthest pixels along it. Of several, the first end is the first row by row,
  and the other is the last.
- A meteor that begins just where another ended in the frame before, up to 9 pixels aside, continues it.
- With `--ignore-still`, a pixel counts as bright in the frame before even if it was ignored there.
  Each frame is judged against its own sky.
- An ignored pixel adds no light to a streak that carries on across it, as across any short gap. But it
  counts toward that streak's 20 pixels, and doesn't split a wide one along its length.
- Ignoring pixels counts toward background estimation's cost.
- Among stars, a meteor's ends may be a few pixels off, and its light includes the stars it touched.
- The ends of a meteor that's seen in just one frame are in no special order.
- Any sky has a stray meteor about every 150 frames. A shower starts one in every frame.
- The checksum covers each frame's number, star count, sky level and streaks, in order.
- A frame's sides are multiples of 8, up to 8,192. The crew and the pool are each at most 256.
- In a picture, whitespace is a space, tab, line feed, vertical tab, form feed or carriage return. A
  comment runs to the next line feed or carriage return. It can't come before `P5`, or after the
  maximum. Comments and numbers may be any length.
- Anything but whitespace after a picture begins another, so it's damage unless it's a good one.
- A folder can be opened but not read, so as `--input` it's damage at frame 0.
- If the first frame is damaged or missing, the dark picture's size isn't compared with anything.
- `--dark` can't be `-`. Its maximum may differ from the frames', and theirs from each other's.
- Reading a picture counts toward capture's cost, unless the thread was asleep for most of that time.
  The first picture is read before anything is measured.
- Lost output still exits with 3 or 141, even if the input is damaged too.
