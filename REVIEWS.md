# Reviews

## 2027-01-07, at 9a37741
**No bug found.** There was no wrong answer, panic or slow call.

### What I tried
All of it was from a program that added the package with `stet add`.
- **Known answers.** I built 120,000 recordings, with 74 million bouts, from plain lists of bouts, and compared the queries, trials, cleanings and kappas with my own model, in optimized builds with and without AVX-512. They had 0 to 700 behaviors, odd names, all three ways of adding frames, and lengths at the edges of a block and of 2^16, 2^32 and 2^63. Each was cleaned twice, and the cleaned index was queried and cross-checked too.
- **Trials' edges.** Trials ended just before, on and just after a bout's start and the recording's end, and had lengths from 1 to 2^63 - 1. Five million of the longest misses average correctly.
- **Time.** I used 10 million bouts and 3 to 1,000 behaviors, with ties, a rare behavior and a gap of 2^60 frames. A million trials took 0.04 to 0.4 s, the same for the shortest length as for the longest. The slowest cleaning took 5.5 s.
- **The rest.** I tried refusals with extreme numbers, 16 tasks cleaning one index, README's examples, the demo, slow/importer.sh, and `stet prove deps` in the importer.

### For the owner to decide
Each of these follows the rules as they're written, but could mislead a researcher. All delays are to eating.
1. **Unscored frames pull the mean with misses down.** Take ten trials of 60 frames. In five, a meal starts after 10 frames, and the others have none. The mean with misses is 35. Leave frame 30 of every trial unscored, and it's 10, since the five responses still count and the five misses become unknown. Only the summary's `unknown` shows it. A trial that the recording's end cuts off can't be a miss either. Should a caller be able to leave out every trial that wasn't all scored?
2. **After cleaning, later footage can change a trial.** Take resting 100, eating 2, resting 100, cleaned with a shortest bout of 10 for eating. Cue 41, with a length of 60, is a miss. Make that meal 20 frames, and it's a known 59, though the two videos are the same through the trial's last frame. The ticket's case 7 implies this, but its "nothing after a trial's last frame changes its answer" holds only for an index as it stands.
3. **Cleaning can move a meal's start to before the cue.** Take resting 100, unscored 1, grooming 5, eating 50. Cue 103, with a length of 20, is a known 3. With a shortest bout of 10 for grooming, the meal starts at 101, and the trial is a miss, though the mouse began to eat in it.

You've already settled these, or README warns of them. They still behave as described.
- One unscored frame in a meal makes two meals, and a cue on the frame after it has a known delay of 0. So does a cue at frame 0, if the recording opens in a meal.
- A scoring sheet ends at its last row. With one row, resting 100, cue 80 with a length of 60 has no next bout. Once the sheet is padded to the video's length, it's unknown.
- "Eating" and "eating" disagree in a cross-check, with no warning.
- Bridged pauses count in a behavior's totals. An hour of flicker between eating and grooming, after 50 frames of resting, is cleaned to an hour of resting.

## 2027-01-07, a second review, at 860988c
**No bug found.** This one looked where the review above didn't.

### What I tried
All of it was from programs that added the package with `stet add`.
- **The same video, told differently.** For 145,000 recordings, I shuffled the behaviors, padded their list to 14, 15, 16, 31 or 256, multiplied the frame rate by up to 2^32, and moved the video to cross frame 2^32 or end at 2^63 - 1. Queries, trials, cleanings and cross-checks changed only as they should. Cross-checks also held when swapped or split in two.
- **Values used twice.** I finished copies of a builder while it went on, mixed refused chunks among good rows, copied iterators half-way, and asked them for more after their end.
- **Other builds.** Development, `--min`, release, Wasm and JavaScript builds gave the same answers as a plain one, on 200 to 40,000 of those recordings each. From eight Python threads with 128 KB stacks, 12,000 kappas of unlike lists of behaviors matched exact fractions.
- **Releases.** The package's own passes. So does an importer's that says `must only panic explicitly` and has a claim of its own about trials.
- **Many small calls,** on 12 million bouts and 8 to 300 behaviors. Adding 36 million frames one at a time took under 0.5 s. A kappa for each minute of six months took 0.2 to 4 s in all, and 260,000 searches for the next disagreement or bout took under 0.2 s.
- **Real memory.** One large index takes what `size_in_bytes()` says, to within 3%, and cleaning peaks at three times that, as README says. Many smaller ones can take more (3, below).

### For the owner to decide
None of these breaks a written rule. All delays are to eating.
1. **README's own criteria can turn a meal into grooming.** Take resting 100, then 10,800 times eating 9 and grooming 1, then resting 100. That's an hour's meal with every tenth frame mislabeled. Clean it with a shortest bout of 10 and a longest pause of 60 for eating. Eating goes from 97,200 frames to 0, and grooming from 10,800 to 107,991. Cue 50, with a length of 60, goes from a known 50 to a miss. README warns that flicker goes to whatever came before it, but here it goes to the mislabeled frames, since grooming has no shortest bout. Cleaning first with only a longest pause of 1 for eating keeps the meal. Should README advise that, or should a caller be able to bridge first?
2. **A mouse that eats all through a trial gets a miss.** Take resting 100, eating 500. Cue 110, with a length of 60, is a miss of 60, just as if the mouse had ignored it. The ticket's case 2 asks for this, but unlike unscored trials, these aren't counted apart in a summary. So a mouse that eats more can look slower to respond. A caller can find such cues with `bout_at`.
3. **Many indexes can take 1.6 times the memory that they report.** I kept 200 indexes, each of 600,000 stretches of about 40 frames, with eight behaviors. Their `size_in_bytes()` added up to 384 MB, and the program's peak was 628 MB. With 1,150,000 stretches each, both were 736 MB, but with 1,200,000 they were 769 MB and 1,125 MB. README's table of sizes, and its test, go by the reported figure.
4. **"Unscored", with a capital, is accepted as a behavior.** If a caller lists it, as one who takes the names from a scoring sheet might, that footage counts as scored. With resting 10, Unscored 100, eating 5, cue 0 has a known delay of 110. NOTES.md says that case matters, and only "unscored" is refused.
