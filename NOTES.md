# Notes

## Open questions
- **Should the 4,096 frames start again if no new cost was measured?** Today every change that joins
  all five stages starts them again, as asked, so rule 6 is read as frames in a row. With a short
  window, one dear frame can separate the stages too briefly to measure 32 handoffs, and the same old
  cost then joins them again. With `--threads 2 --window 1 --width 64 --height 48 dark:60000`, one
  cost keeps them joined for about 59,000 frames in all. Starting again only when a new cost is
  measured would end that.

## Rules that must always hold
1. I get the same detections however the threads are arranged, and however often that changes.
2. Every frame goes through every stage exactly once. None is lost or left waiting by a change.
3. A stage that remembers earlier frames gets them in order, on one thread.
4. The plan changes only for a predicted gain above my margin, and the reason names every cost that
   was measured or assumed for that prediction.
5. It never uses more threads than my crew, or more frames than my pool.
6. A handoff's old cost keeps all the stages joined for no more than 4,096 frames, rounded up to a
   whole window.

## Other rules
- Without `--plan`, the night starts with every stage joined on one thread.
- Costs are processor time, averaged over `--window` frames. Handoffs are averaged over as many
  windows as it takes to have 32 of them. They count as free until the first 32. Those that are
  saved up are dropped when all five stages are joined.
- A handoff's cost is forgotten at the end of a window, before its decision, if all five stages are
  joined and at least 4,096 frames have been measured since the latest change that joined them.
  Handoffs then count as free until 32 new ones have been measured. Nothing is forgotten under a plan
  of two or more steps.
- The crew never tries a handoff just to measure it, and a change isn't undone for turning out slower.
- The margin is a percentage of the time per frame that's predicted for the current plan. A gain that
  only equals it changes nothing.
- While capture and calibration are joined, separating them is predicted to double capture's cost.
- A prediction assumes that no more frames are worked on at once than there are cores or pool frames.
- Among equally quick plans, the one with the fewest handoffs wins. Threads with no step sleep.
- "On one thread" means that a plan gives a stage that remembers exactly one thread. Only a
  rearrangement can pass it to another, between two frames.
- Background estimation stays on the first thread all night. Recording is on the first or the second.
- The runtime keeps one idle thread of its own, besides the crew.
- A rearrangement is labeled with the last frame that was measured, even if that ends the night. Jobs
  under way finish as they were.
- A meteor is listed once it has ended, or at the last frame. Frames are numbered from 0.
- A streak has to be at least 20 pixels long in its frame.
- Among stars, a meteor's ends may be a few pixels off, and its light includes the stars it touched.
- The ends of a meteor that's seen in just one frame are in no special order.
- Any sky has a stray meteor about every 150 frames. A shower starts one in every frame.
- The checksum covers each frame's number, star count, sky level and streaks, in order.
- A frame's sides are multiples of 8, up to 8,192. The crew and the pool are each at most 256.
