# Notes

## Rules that must always hold
1. Every frame keeps the label that I gave it, and a bout is a whole unbroken stretch, however I fed it in. Cleaning makes a new index, and leaves the original as it was.
2. The frames for all labels in a window, including unscored ones, add up to its length.
3. A bout that crosses a window's edge contributes only the part inside.
4. The hundredth grooming bout has exactly 99 grooming bouts before it, and the same goes for frames.
5. A delay that passes through unscored footage is marked unknown, and never enters an average. So a trial with unscored footage in it is never a miss.
6. A cross-check counts each frame once, and unscored footage is neither agreement nor disagreement.
7. Space and time depend on the number of bouts, and no call expands them into frames. Each label may add a fixed cost, but a pair of labels may not. That goes for cleaning too, however long the limits are and however many behaviors have criteria.
8. Cleaning never gives a behavior to an unscored frame, and a scored frame becomes unscored only in a series of short bouts with a behavior on neither side.
9. A cleaned index has no short bout and no pause that could be bridged. An index that has neither is left just as it is, so cleaning again by the same criteria changes nothing.
10. Cleaning changes a frame's label only if it was in a short bout or a bridged pause.
11. Nothing after a trial's last frame changes its answer, not even unscored footage or the recording's end. That goes for strict trials too.
12. A known delay in a trial is less than the trial's length, and is the same as the delay without one.
13. A summary counts each delay once.
14. A strict trial enters the mean with misses exactly when all of it was recorded and scored, and no bout of that behavior was under way at its cue. Its answer is then the ordinary trial's.
15. No index has a behavior named "unscored", however it's capitalized.
16. For a hundred or more indexes of a megabyte or more each, a program's peak memory is within 15% of what they report. Finishing one may briefly need more room. README.md gives the two known exceptions.

## Other rules
- A meal that's under way at a cue isn't the next meal. A delay runs to the first bout that starts at or after the cue.
- A bout starts at frame 0, and when the footage comes back, though the mouse may already have been doing it.
- If no bout follows a cue that has no trial, the delay is unknown if any later footage is unscored, and otherwise has no next bout. Both are left out of averages, and counted apart.
- A cue on a bout's first frame has a known delay of 0, even if the frame before it is unscored, since the delay covers no unscored footage.
- A trial is a length in frames, and the cue's is the first. Trials may overlap, and may reach past the recording's end.
- An ordinary trial is a miss, which carries its length, if all of it was recorded and scored and no bout starts in it. A delay without a trial is never a miss.
- An ordinary trial is unknown if it has an unscored frame before any bout starts, even if it also reaches past the recording's end. Otherwise, if the recording ends before the trial does and before a bout starts, there's no next bout.
- A strict trial is unknown if any of its frames is unscored or past the recording's end, even if a bout starts first. Otherwise it's under way if its cue is in a bout of that behavior that started before the cue, even if another starts in the trial. Otherwise it's what the ordinary trial gives.
- Only a strict trial is ever under way. A summary counts those apart, and leaves them out of both means.
- A cue at frame 0, or on the first frame after unscored footage, is never under way, since a bout starts there.
- A trial's length is refused if it's below 1, even with no cues, and has no upper limit. If a cue is at fault too, the refusal names the length. Strict trials are refused in the same way.
- A summary's mean is of the known delays. Its mean with misses also has each miss, at its own trial's length, and is none if there are neither.
- Unscored footage ends a bout, so grooming on both sides of a gap is two bouts.
- A frame has one label, so a scoring sheet's rows may not overlap. Even a row of no frames can't be inside an earlier one.
- A scoring sheet's recording ends at its last row. If the video goes on, the caller adds the rest as unscored.
- A list of behaviors is refused if it has a name twice, or "unscored" in any mix of ASCII capitals and small letters. The refusal gives the name as it was written. "unscored" itself is a `duplicate_label`, since every index has it, and its other spellings are a `reserved_label`.
- Otherwise names are compared exactly, including their case. So a stretch labeled "Unscored" is refused as an unknown label.
- A stretch of no frames adds no bout, and doesn't split one.
- A window may be empty. One that reaches past the recording is refused, and not cut short or padded.
- A cross-check compares two labelings of the same video, frame by frame, and matches their behaviors by name.
- A cross-check's window must be inside both recordings.
- Two labelings may list different behaviors. One that only one of them lists counts as a disagreement, so "Eating" and "eating" disagree, with no warning.
- Agreement and kappa are of the frames that both labelings scored, and are none if there aren't any. Kappa is also none if both gave all those frames the same label.
- Cleaning first removes short bouts. A bout of the original is short if it has fewer frames than its behavior's shortest bout, even at the recording's edge or beside unscored footage. A whole series of adjacent short bouts takes the behavior just before it, or else the one just after it, or else becomes unscored.
- Cleaning then bridges pauses, in what that left. Everything between a bout and the next of its behavior takes that behavior, if it has no more frames than the behavior's longest pause and none is unscored. The earlier of two overlapping pauses wins, and a bout that was swallowed bridges nothing.
- A behavior that the criteria don't name has 0 for both numbers. Their order doesn't matter, and they have no upper limit.
- Criteria are refused for a name that isn't listed, "unscored", a name given twice or a negative number, even if the recording has no frames. The refusal names the first that's at fault.
- A cleaning's report has a row for every listed behavior, in the index's order, with how many of its bouts were short and how many of its pauses were bridged.
