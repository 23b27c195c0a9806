# Notes

## Open questions
- **Should a change be undone if it turns out slower?** Today it isn't. Separating capture from
  calibration makes both dearer, and joining them again is predicted from those dearer costs. With
  `--threads 2 dark:4000`, that plan is kept all night, and takes about 30% longer than one thread.
  The controller could remember what each plan really took, but would then be using old costs.
- **May the crew try a handoff just to measure it?** It's read as no, since the plan only changes for
  a predicted gain. So if handoffs are slow for a while and all stages get joined, that cost stands
  until frames are dear enough to outweigh it. It could instead be forgotten after some time.
- **Does "on one thread" mean the same thread all night?** It's read as: a plan gives such a stage
  exactly one thread, and only a rearrangement can pass it to another, between two frames. Otherwise
  background estimation and recording could never be joined or separated.
- **What is the margin a share of?** It's read as a percentage of the time per frame that's
  predicted for the current plan. A gain that only equals the margin changes nothing.

## Rules that must always hold
1. I get the same detections however the threads are arranged, and however often that changes.
2. Every frame goes through every stage exactly once. None is lost or left waiting by a change.
3. A stage that remembers earlier frames gets them in order, on one thread.
4. The plan changes only when the measured costs predict a gain above my margin, and I'm told why.
5. It never uses more threads than my crew, or more frames than my pool.

## Other rules
- Without `--plan`, the night starts with every stage joined on one thread.
- Costs are processor time, averaged over `--window` frames. Handoffs are averaged over as many
  windows as it takes to have 32 of them. One counts as free until then, and keeps its last cost
  while all stages are joined.
- While capture and calibration are joined, separating them is predicted to double capture's cost.
- A prediction assumes that no more frames are worked on at once than there are cores or pool frames.
- Among equally quick plans, the one with the fewest handoffs wins. Threads with no step sleep.
- Background estimation stays on the first thread all night. Recording is on the first or the second.
- The runtime keeps one idle thread of its own, besides the crew.
- A rearrangement is labeled with the last frame that was measured, even if that ends the night. Jobs
  under way finish as they were.
- A meteor is listed once it has ended, or at the last frame. Frames are numbered from 0.
- A streak has to be at least 20 pixels long in its frame.
- Among stars, a meteor's ends may be a few pixels off, and its light includes the stars it touched.
- The ends of a meteor that's seen in just one frame are in no special order.
- Any sky has a stray meteor about every 150 frames. A shower starts one in every frame.
- The checksum covers each frame's number, star count, sky level and streaks, in order.
- A frame's sides are multiples of 8, up to 8,192. The crew and the pool are each at most 256.
