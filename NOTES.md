# Notes

## Open questions
- **Is a meal that's under way at a cue "the next meal"?** Here it isn't. A delay runs to the first bout that starts at or after the cue, so a mouse that was already eating doesn't pull the average toward zero.
- **Does a meal start when the footage comes back?** Here it does, and at frame 0 too, though the mouse may already have been eating. So one unscored frame in a meal makes two bouts, which shifts the hundredth, and a cue on the next frame puts a delay of 0 in the average. The alternative is to call that delay unknown, or to join bouts across short gaps.
- **Where does a scoring sheet's recording end?** Here at its last row, since a builder isn't told the video's length. If the caller doesn't add the rest as unscored, a cue after the last meal has no next bout, where it should be unknown. The average is the same. The alternative is for `finish` to take the length.
- **What if no meal follows a cue?** The delay is unknown if any later footage is unscored, since a meal may be in it. Otherwise it's marked as having no next bout. Both are left out of averages, and counted apart.
- **May a window reach past the recording?** Here it's refused, and not cut short or padded with unscored frames, since such a window usually comes from a wrong frame rate or offset.
- **What does "cross-check" compare?** Here it's two labelings of the same video, such as a person's and a classifier's, frame by frame. Behaviors are matched by name.
- **Should a cross-check refuse labelings that list different behaviors?** Here it doesn't, since a classifier may know fewer than a person. So "Eating" and "eating" disagree, with no warning.

## Rules that must always hold
1. Every frame keeps the label that I gave it, and a bout is a whole unbroken stretch, however I fed it in.
2. The frames for all labels in a window, including unscored ones, add up to its length.
3. A bout that crosses a window's edge contributes only the part inside.
4. The hundredth grooming bout has exactly 99 grooming bouts before it, and the same goes for frames.
5. A delay that passes through unscored footage is marked unknown, and never enters an average.
6. A cross-check counts each frame once, and unscored footage is neither agreement nor disagreement.
7. Space and time depend on the number of bouts, and no call expands them into frames. Each label may add a fixed cost, but a pair of labels may not.

## Other rules
- A cue on a bout's first frame has a known delay of 0, even if the frame before it is unscored, since the delay covers no unscored footage.
- Unscored footage ends a bout, so grooming on both sides of a gap is two bouts.
- A frame has one label, so a scoring sheet's rows may not overlap. Even a row of no frames can't be inside an earlier one.
- Names are compared exactly, including their case. A behavior can't be named "unscored", or listed twice.
- A stretch of no frames adds no bout, and doesn't split one. A window may be empty.
- A cross-check's window must be inside both recordings. A behavior that only one of them lists counts as a disagreement.
- Agreement and kappa are of the frames that both labelings scored, and are none if there aren't any. Kappa is also none if both gave all those frames the same label.
