# Notes

## Rules that must always hold
1. Every frame keeps the label that I gave it, and a bout is a whole unbroken stretch, however I fed it in. Cleaning makes a new index, and leaves the original as it was.
2. No index has a behavior named "unscored", however it's capitalized.
3. The frames for all labels in a window, including unscored ones, add up to its length. A bout that crosses its edge contributes only the part inside.
4. The hundredth grooming bout has exactly 99 grooming bouts before it, and the same goes for frames.
5. A delay that passes through unscored footage is marked unknown, and never enters an average. So a trial with unscored footage in it is never a miss.
6. Nothing after the last frame of a trial of either kind changes its answer, not even unscored footage or the recording's end.
7. A known delay in a trial is less than the trial's length, and is the same as the delay without one.
8. A strict trial enters the mean with misses exactly when all of it was recorded and scored, and no bout of that behavior was under way at its cue. Its answer is then the ordinary trial's.
9. A summary counts each delay once.
10. A cross-check counts each frame once, and unscored footage is neither agreement nor disagreement.
11. Cleaning changes a frame's label only if it was in a short bout or a bridged pause. It never gives a behavior to an unscored frame, and a scored frame becomes unscored only in a series of short bouts with a behavior on neither side.
12. A cleaned index has no short bout and no pause that could be bridged. An index that has neither is left just as it is, so cleaning again by the same criteria changes nothing.
13. Space and time depend on the number of bouts, and no call expands them into frames. Each label may add a fixed cost, but a pair of labels may not. That goes for cleaning too, however long the limits are and however many behaviors have criteria.
14. For a hundred or more indexes of a megabyte or more each, a program's peak memory is within 15% of what they report. Finishing one may briefly need more room. README.md gives the two known exceptions.

## Other rules
- A stretch or a row of no frames adds no bout of its label, and doesn't split one.
- A scoring sheet's row is out of order if it starts before the recording's end so far, even if it has no frames. So rows may not overlap.
- As a behavior, "unscored" itself is refused as a `duplicate_label`, since every index has it, and its other spellings as a `reserved_label`. Everywhere else a name's case matters, so a stretch labeled "Unscored" is an unknown label.
- A refusal names the first fault in a list of behaviors, codes, cues or criteria, as it was written.
- A trial's length is checked before its cues, and even if there are none. Criteria are checked even if the recording has no frames.
- A window may be empty, and a cross-check's must be inside both recordings.
- Two labelings may list different behaviors, in any order. One that only one of them lists counts as a disagreement.
- Kappa, like agreement, is of the frames that both labelings scored, and both are none if there aren't any. Kappa is also none if both gave all those frames the same label.
