# Notes

## Open questions
- **Does "on one thread" mean the same thread all night?** It's read as: a plan gives such a stage
  exactly one thread, and only a rearrangement can pass it to another, between two frames. Otherwise
  background estimation and recording could never be joined or separated.
- **What is the margin a share of?** It's read as a percentage of the time per frame that's
  predicted for the current plan. A gain that only equals the margin changes nothing.

## Rules that must always hold
1. I get the same detections however the threads are arranged, and however often that changes.
2. Every frame goes through every stage exactly once. None is lost or left waiting by a change.
3. A stage that remembers earlier frames gets them in order, on one thread.
4. The plan changes only when the measured costs predict a gain above my margin, and I'm told why.
5. It never uses more threads than my crew, or more frames than my pool.
