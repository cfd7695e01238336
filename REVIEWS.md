# Reviews

## 2027-01-07, at 9a37741
**No bug found.** There was no wrong answer, panic or slow call.

### What I tried
All of it was from a program that added the package with `stet add`.
- **Known answers.** I built 120,000 recordings, with 74 million bouts, from plain lists of bouts, and compared the queries, trials, cleanings and kappas with my own model, in optimized builds with and without AVX-512. They had 0 to 700 behaviors, odd names, all three ways of adding frames, and lengths at the edges of a block and of 2^16, 2^32 and 2^63. Each was cleaned twice, and the cleaned index was queried and cross-checked too.
- **Trials' edges.** Trials ended just before, on and just after a bout's start and the recording's end, and had lengths from 1 to 2^63 - 1. Five million of the longest misses average correctly.
- **Time.** I used 10 million bouts and 3 to 1,000 behaviors, with ties, a rare behavior and a gap of 2^60 frames. A million trials took 0.04 to 0.4 s, the same for the shortest length as for the longest. The slowest cleaning took 5.5 s.
- **The rest.** I tried refusals with extreme numbers, 16 tasks cleaning one index, README's examples, the demo, slow/importer.sh, and `stet prove deps` in the importer.

### For the owner to decide
Each of these follows the rules as they're written, but could mislead a researcher. All delays are to eating.
1. **Unscored frames pull the mean with misses down.** Take ten trials of 60 frames. In five, a meal starts after 10 frames, and the others have none. The mean with misses is 35. Leave frame 30 of every trial unscored, and it's 10, since the five responses still count and the five misses become unknown. Only the summary's `unknown` shows it. A trial that the recording's end cuts off can't be a miss either. Should a caller be able to leave out every trial that wasn't all scored?
2. **After cleaning, later footage can change a trial.** Take resting 100, eating 2, resting 100, cleaned with a shortest bout of 10 for eating. Cue 41, with a length of 60, is a miss. Make that meal 20 frames, and it's a known 59, though the two videos are the same through the trial's last frame. The ticket's case 7 implies this, but its "nothing after a trial's last frame changes its answer" holds only for an index as it stands.
3. **Cleaning can move a meal's start to before the cue.** Take resting 100, unscored 1, grooming 5, eating 50. Cue 103, with a length of 20, is a known 3. With a shortest bout of 10 for grooming, the meal starts at 101, and the trial is a miss, though the mouse began to eat in it.

You've already settled these, or README warns of them. They still behave as described.
- One unscored frame in a meal makes two meals, and a cue on the frame after it has a known delay of 0. So does a cue at frame 0, if the recording opens in a meal.
- A scoring sheet ends at its last row. With one row, resting 100, cue 80 with a length of 60 has no next bout. Once the sheet is padded to the video's length, it's unknown.
- "Eating" and "eating" disagree in a cross-check, with no warning.
- Bridged pauses count in a behavior's totals. An hour of flicker between eating and grooming, after 50 frames of resting, is cleaned to an hour of resting.
