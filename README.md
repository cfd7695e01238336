# bouts
An index of what a mouse was doing in each frame of a long video. It totals, locates, cross-checks and [cleans](#cleaning-by-bout-criteria) behavior without expanding it into frames. Each unbroken stretch, or *bout*, takes [a few bytes](#how-much-space-it-takes). With eight behaviors and bouts of a second or two that's 3.6, so six months at 30 frames a second fit in 43 MB.

Add it with `stet add PATH/TO/THIS/FOLDER lab/bouts`, and then:

```stet
import lab/bouts

fn main() {
  var builder = bouts.Builder(["resting", "grooming", "eating"])
  builder.add("resting", 900)
  builder.add("grooming", 150)
  builder.add("eating", 300)
  builder.add(bouts.unscored, 60)
  builder.add("eating", 90)
  index = builder.finish()

  // Only the part of a bout that's inside a window counts.
  grooming = index.track("grooming")
  Console.print("{grooming.frames_in(1000, 1200)}")  // 50
  if grooming.bout(0) is some(first) { Console.print("{first.start}") }  // 900

  delays = index.track("eating").delays_from([1000, 1100])
  Console.print("{delays}")  // [known(50), unknown]
  if bouts.summarize(delays).mean() is some(mean) { Console.print("{mean}") }  // 50
}
```

demo/main.stet is a longer example. Build and run it with `stet build demo/main.stet -o tmp/demo && tmp/demo`.

## Calls
Frames and bouts are numbered from 0, and a window `start, end` leaves out its end. A call fails with a `Problem` if it's given an unknown label, a window or cue outside the recording, or a trial's length below 1. `?` marks an optional result.

| Call | What it does |
|-|-|
| `Builder(behaviors)` | Starts a recording. Its labels are those behaviors and `unscored`. A behavior can't have that name, however it's capitalized, so if your sheet says "Unscored", add those rows as `unscored`. |
| `builder.add(label, frames)` | Adds a stretch. Neighbors with the same label become one bout. |
| `builder.add_at(label, start, frames)` | Adds a row of a scoring sheet. Rows go in order, and skipped frames are unscored. The recording ends with the last row, so if the video goes on, end with `add_at(unscored, video_frames, 0)`. |
| `builder.add_frames(codes)` | Adds a chunk of a classifier's output: for each frame, a position in `behaviors`, or -1 for unscored. |
| `builder.finish()` | Returns the `Index`, which has `labels`, `frames`, `bout_count()` and `size_in_bytes()`. |
| `index.totals(start, end)` | The frames of each label in a window. |
| `index.bout_at(frame)?` | The whole bout that a frame is in. |
| `index.bouts_in(start, end)` | An iterator of a window's bouts, cut to its edges. |
| `index.track(label)` | One label's `Track`, which has `frames()`, `bout_count()` and its own `bouts_in`. |
| `track.frames_in(start, end)` | The time spent in a window. |
| `track.frames_before(end)`, `track.bouts_before(end)` | Rank: how many of its frames come before a frame, or how many of its bouts start before it. |
| `track.frame(number)?`, `track.bout(number)?` | Select: the hundredth bout is `bout(99)`. |
| `track.delay_from(cue)`, `track.delays_from(cues)` | The frames until its next bout starts: `:known(frames)`, `:unknown` if unscored footage comes first, or `:no_next_bout`. A bout that's under way doesn't count. |
| `track.delay_in_trial(cue, length)`, `track.delays_in_trials(cues, length)` | The same within a [trial](#trials) of that many frames, or `:miss(length)` if it was all scored and no bout starts in it. |
| `track.delay_in_strict_trial(cue, length)`, `track.delays_in_strict_trials(cues, length)` | The same for a [strict trial](#strict-trials), which is `:unknown` unless all of it was recorded and scored, and then `:under_way` if the cue is in a bout that started earlier. |
| `summarize(delays)` | Counts each kind of delay. Its `mean()?` is of the known ones, and its `mean_with_misses()?` is of those and the misses. |
| `cross_check(first, second, start, end)` | Compares two labelings of a video. It has the `agreed`, `disagreed` and `unscored` frames, a confusion matrix as `frames(label, label)`, `agreement()?` and Cohen's `kappa()?`. |
| `disagreements(first, second, start, end)` | An iterator of the stretches that the two gave different behaviors. |
| `index.clean(criteria)` | A new `index` without short bouts or brief pauses, and a `report` of how many there were. |

## Cleaning by bout criteria
Classifiers flicker, and mice pause in their meals, so one meal can look like dozens. Before you count, give any behavior a shortest bout and a longest pause, in frames. Each is 0 if you leave it out. The result is an ordinary index with the same labels and length, and the original is unchanged.

```stet
import lab/bouts

fn main() {
  var builder = bouts.Builder(["resting", "grooming", "eating"])
  builder.add("resting", 900)
  builder.add("eating", 2)
  builder.add("resting", 300)
  builder.add("eating", 200)
  builder.add("grooming", 40)
  builder.add("eating", 100)
  original = builder.finish()

  meals = bouts.Criterion { behavior: "eating", shortest_bout: 10, longest_pause: 60 }
  cleaned = original.clean([meals])
  Console.print("{original.track("eating").bout_count()}")  // 3
  Console.print("{cleaned.index.track("eating").bout_count()}")  // 1

  // The report has a row for each behavior, in the order that they were listed.
  row = cleaned.report[2]
  Console.print("{row.behavior}: {row.short_bouts}, {row.bridged_pauses}")  // eating: 1, 1

  // A cross-check with the original tells how many frames changed, and from what to what.
  changes = bouts.cross_check(original, cleaned.index, 0, original.frames)
  Console.print("{changes.disagreed}")  // 42
  Console.print("{changes.frames("eating", "resting")}")  // 2
  Console.print("{changes.frames("grooming", "eating")}")  // 40

  // Frames that became unscored aren't in `disagreed`, so ask for them too.
  Console.print("{changes.frames("eating", bouts.unscored)}")  // 0
}
```

1. **Short bouts go.** A bout is short if it has fewer frames than its behavior's shortest bout, even at the recording's edge or beside unscored footage. Each whole series of adjacent short bouts takes the behavior just before it. If it starts the recording or follows unscored footage, it takes the one just after it. With a behavior on neither side, it becomes unscored.
2. **Then pauses are bridged.** A pause is everything between a bout and the next of the same behavior. It all takes that behavior, if it has no more frames than the longest pause and none is unscored. Where pauses overlap, the earlier one that can be bridged wins, and a bout that it swallows bridges nothing.

These can mislead you:
- **Bridged pauses count in a behavior's totals.** Above, eating goes from 302 frames to 340, and the grooming is gone. For the time that was labeled eating, ask the original.
- **A long spell of flicker all goes to one neighbor.** An hour of nothing but short bouts becomes an hour of whatever came before it, even if none of them had that behavior.
- **A flickering meal can go to the flicker.** If every tenth frame of a meal is mislabeled as grooming, the criteria above find only short bouts of eating, and the meal becomes grooming. [Bridge first](#keeping-a-meal-that-flickers) to keep it.
- **Cleaning can move a meal's start to before its cue.** Take resting 100, unscored 1, grooming 5, eating 50. Cue 103, in a trial of 20 frames, is a known 3. With a shortest bout of 10 for grooming, the meal starts at 101, so the ordinary trial is a miss, and the strict one is under way.

Criteria are refused, with the name at fault, for a name that isn't listed, `unscored`, a name given twice or a negative number. Their order doesn't matter, and they have no upper limit.

### Keeping a meal that flickers
Short bouts go before pauses are bridged, and the labels alone can't say whether the short bouts or the frames between them are the mistake. If you know that your classifier drops out of a meal for a frame or so, clean first with only a longest pause, and then by your criteria.

```stet
import lab/bouts

fn main() {
  // An hour's meal, in which every tenth frame was mislabeled.
  var builder = bouts.Builder(["resting", "grooming", "eating"])
  builder.add("resting", 100)
  for _ in 0..10_800 {
    builder.add("eating", 9)
    builder.add("grooming", 1)
  }

  builder.add("resting", 100)
  original = builder.finish()
  Console.print("{original.track("eating").frames()}")  // 97200

  // Bridging the flicker first keeps the meal.
  flicker = bouts.Criterion { behavior: "eating", longest_pause: 1 }
  meals = bouts.Criterion { behavior: "eating", shortest_bout: 10, longest_pause: 60 }
  kept = original.clean([flicker]).index.clean([meals]).index
  Console.print("{kept.track("eating").frames()}")  // 107999
  Console.print("{kept.track("grooming").frames()}")  // 1

  // Without that step, it's lost.
  lost = original.clean([meals]).index
  Console.print("{lost.track("eating").frames()}")  // 0
  Console.print("{lost.track("grooming").frames()}")  // 107991
}
```

Keep that first pause as short as the flicker, since it also joins stray frames of eating into what can pass for a meal.

## Trials
A meal two hours after a tone isn't a response to it. To give the mouse a fixed time after each cue, ask with a trial's length in frames. The cue's frame is the trial's first. Trials may overlap, and their length has no upper limit.

```stet
import lab/bouts

fn main() {
  var builder = bouts.Builder(["resting", "eating"])
  builder.add("resting", 100)
  builder.add("eating", 20)
  builder.add("resting", 380)
  index = builder.finish()

  delays = index.track("eating").delays_in_trials([50, 100, 0, 110, 441], 60)
  Console.print("{delays}")  // [known(50), known(0), miss(60), miss(60), no_next_bout]

  summary = bouts.summarize(delays)
  Console.print("{summary.known} known, {summary.misses} misses")  // 2 known, 2 misses
  if summary.mean() is some(mean) { Console.print("{mean}") }  // 25
  if summary.mean_with_misses() is some(mean) { Console.print("{mean}") }  // 42.5
}
```

**`mean()` is how long the mouse took when it responded.** **`mean_with_misses()` also scores each miss as its trial's full length.** Each is none if it has nothing to average. A summary can pool delays from several recordings, and each miss keeps its own trial's length.

| What comes first, from the cue on | Delay | In `mean` | In `mean_with_misses` |
|-|-|-|-|
| A bout starts. One that's under way at the cue doesn't count | `:known(frames)` | yes | yes |
| The trial ends, even if the recording ends with it | `:miss(length)` | no | yes |
| A frame is unscored, so the mouse may have responded unseen | `:unknown` | no | no |
| The recording ends | `:no_next_bout` | no | no |

### Strict trials
Those ordinary trials can mislead you in two ways:
- **Dropped frames make a mouse look quicker.** A response that comes before an unscored frame still counts, but a trial with no response becomes unknown, and is left out. That pulls `mean_with_misses` down. The recording's end has the same effect.
- **A mouse that eats all through a trial gets a miss,** as if it had ignored the food.

A strict trial is kept or left out whether or not the mouse responded.

| The first of these that applies | Delay | In the means |
|-|-|-|
| Any of its frames is unscored or past the recording's end, even if a bout starts first | `:unknown` | neither |
| The cue is in a bout of that behavior that started before it, even if another starts in the trial | `:under_way` | neither |
| Otherwise | The ordinary trial's `:known` or `:miss` | as above |

```stet
import lab/bouts

fn main() {
  var builder = bouts.Builder(["resting", "eating"])
  builder.add("resting", 100)
  builder.add("eating", 100)
  builder.add("resting", 100)
  builder.add("eating", 20)
  builder.add(bouts.unscored, 1)
  builder.add("resting", 79)
  index = builder.finish()

  eating = index.track("eating")
  cues = [0, 80, 110, 290]
  ordinary = eating.delays_in_trials(cues, 60)
  Console.print("{ordinary}")  // [miss(60), known(20), miss(60), known(10)]
  strict = eating.delays_in_strict_trials(cues, 60)
  Console.print("{strict}")  // [miss(60), known(20), under_way, unknown]

  summary = bouts.summarize(strict)
  Console.print("{summary.under_way + summary.unknown} left out")  // 2 left out
  if summary.mean_with_misses() is some(mean) { Console.print("{mean}") }  // 40
}
```

**Use strict trials to average delays or compare mice.** Use ordinary ones to find every response that was seen, even if frames were dropped after it.

**Frequent gaps leave few strict trials to average.** If 0.07% of frames are dropped at random, about 96% of trials of 60 frames have none, but only 28% of trials of 1,800. With a gap in every trial, there's neither mean. So report the summary's `unknown` and `under_way` beside a mean, and make trials no longer than you need.

## How it's stored
A sparse bit vector marks where bouts start. It holds them in blocks of 64, as 16-bit offsets from the block's start, with four bits of each bout's label beside them. Each label has its running length and its running count of bouts at the start of every block. So a rank or a select finds one block, and works through it with a few vector instructions. An index doesn't change once it's built.

Two kinds of recording take slower paths:
- **Long bouts.** A block that spans over 65,535 frames takes another byte a bout for each 256 times more. A lookup there, or past frame 2^32, takes several times as long.
- **More than 14 behaviors.** Each label then has two Elias-Fano sparse bit vectors, for its bouts' starts and their running lengths. Short ones share an allocation, so such an index can't be a `const`.

A cross-check takes time and memory for each bout in its window, and for each label. If the window has few bouts for so many labels, its confusion matrix keeps only the pairs that occur.

Cleaning takes time and memory for each bout and each label, however long the limits are. Each of its two steps builds an index, and the first is dropped when the call returns, so until then it needs room for two besides the original, and briefly for nearly three as it finishes the second. It finds each pause by one `delay_from`, so the slower paths slow it too.

## How much space it takes
These are the bytes for each bout, in a recording of 100,000 stretches whose labels and lengths are drawn evenly. Each label also has a fixed cost, so a short recording with many labels takes more for each bout.

| Behaviors | Bouts of about 40 frames | Bouts of about 3,000 frames |
|-:|-:|-:|
| 3 | 3.1 | 4.1 |
| 8 | 3.6 | 4.7 |
| 14 | 4.2 | 5.3 |
| 15 | 5.1 | 7.7 |
| 300 | 6.3 | 9.0 |

**To size a machine, add up your indexes' `size_in_bytes()`, and allow 15% more.** For a hundred or more indexes of a megabyte or more each, a program's peak memory is typically about 5% over that sum. Allow for these too:
- **Finishing briefly needs more room, and a little more time.** `finish()` copies the bouts into lists of just the right size, so for a moment that one index can take nearly twice its size. The copy adds about a nanosecond a bout.
- **Each label takes about 300 bytes that aren't reported,** and more if its name is long. With over 200 behaviors for each megabyte of an index, that can take the peak past 15%, so add it.
- **Builders that are all open at once** have some spare room until they're finished. The worst that we measured was 16% over.

## How fast it is
study/main.stet simulates four mice for 90 days, and indexes each twice. That's 233 million frames and 5.8 million bouts in an index, and 167 MB for all eight. On one core of a shared Xeon server with AVX-512, its calls take 1.4 s in all:

| Work | Time |
|-|-|
| Building an index | 50 ms from a code for each frame, or 40 ms from rows |
| `bout`, `frame` or `bout_at`, at random | 30 to 45 ns |
| `frames_in`, for a random window of any length | 65 ns |
| `totals` | 90 ns for each minute in order, or 300 ns at random |
| `delays_from` | 35 ns a cue |
| `cross_check` or `disagreements`, of a day | 0.2 ms |

Trials and cleaning aren't in the study. An ordinary trial of any length takes about as long as a delay without one. A strict one takes two or three times that, and no more if it's long. With criteria for all eight behaviors, cleaning takes about 60 ns a bout, or 0.7 s for 180 days.

Random lookups mostly wait for memory, so they can take twice as long on a busy machine. bench/main.stet times 180 days, and bench/unusual.stet times tiny recordings, long bouts and many labels.

## What's proved
The answers below are proved to match what you'd get by going through the video frame by frame, for any number of behaviors and any length of bout or recording. terms.stet has the exact definitions.

- **Building.** Each frame gets the label that you gave it, or `unscored` if `add_at` skipped it, and still has it in the finished index. A call is refused exactly when it has an unknown label or code, a row out of order or a negative length, or would take the recording past 2^63 - 1 frames. It then changes nothing. A list of behaviors is refused exactly when it has a name twice, or "unscored" in any mix of ASCII capitals and small letters, and no index has a behavior with such a name.
- **Totals.** `totals` and `frames_in` count exactly the window's frames that have each label, so a bout across an edge gives only the part inside. A window's totals add up to its length.
- **Rank and select.** `frames_before`, `bouts_before`, a track's `frames` and both `bout_count`s are exact counts. `bout(99)` is the whole bout of its label that has exactly 99 before it, or none if the label has fewer than 100 bouts. The same goes for `frame`. `bout_at` gives the whole bout that a frame is in.
- **Listing.** An index's or a track's `bouts_in` gives its bouts in order, cut to the window, and skips none.
- **Delays.** A delay is what a viewer would find, who watched from the cue until a bout started or a frame was unscored. So a known one never covers unscored footage, and one is unknown only if such footage comes first. Without a trial, it's never a miss, and without a strict one, it's never under way.
- **Trials.** In a trial, that viewer also stops after its last frame. So it's a miss, of its own length, exactly when all of it was recorded and scored and no bout starts in it. Two indexes with the same labels on every frame up to its end give the same answer. Its delay is known exactly when the delay without a trial is known and less than its length, and then the two are equal.
- **Strict trials.** Each gets the answer in the table above. So it's known or a miss, and enters `mean_with_misses`, exactly when all of it was recorded and scored and no bout of that behavior was under way at its cue. It then equals the ordinary trial. Two indexes with the same labels on every frame up to its end give the same answer.
- **Summaries.** A summary counts each delay once. Its `mean` is the known delays' total over their number, and its `mean_with_misses` is the same for the known delays and the misses together.
- **Cross-checks.** Each cell counts exactly the frames that got its two labels. `agreed`, `disagreed` and `unscored` count each frame once, and a frame that either labeling left unscored is only in `unscored`. `agreement` is the agreed frames over those that both scored. `disagreements` lists all the disagreed frames in order, and starts a new stretch wherever either labeling changes.
- **Cleaning.** The result has the same labels and length, each frame gets the label that the two steps give it, and the report's counts are exact. An unscored frame never gets a behavior, and a scored one becomes unscored exactly when it's in a series of short bouts with a behavior on neither side. A frame changes only if it was in a short bout or a bridged pause. The result has no short bout and no pause that could be bridged, and an index that has neither keeps every frame's label, so cleaning again changes nothing.
- **Refusals.** A window or a cue is refused exactly when it isn't inside the recording or runs backward, and a track or a cross-check's cell exactly when a label isn't listed. A trial of either kind is refused exactly when its cue is, or its length is below 1, and such a length is refused even with no cues. Criteria are refused for exactly the four reasons above.

An answer that's proved can still mislead you about the mouse:
- **A bout "starts" at frame 0, and when the footage comes back,** even if the mouse was already doing it. So one unscored frame splits a meal in two, and a cue on the next frame has a known delay of 0.
- **Dropped frames and bouts that are under way skew ordinary trials' means.** [Strict trials](#strict-trials) leave those trials out, but their means can still be skewed if frames are dropped more often during some behavior.
- **Cleaning looks past a trial's end,** to see whether a bout is short or a pause can be bridged. So if you clean first, later footage can change a trial's answer.

A program that imports the package proves many of these claims again in its first release, which takes about half a minute on four cores. After you change a proof, run slow/importer.sh, which checks that such programs can still be released.

## What's only tested
- **That a call returns.** The proofs say nothing about one that panics or never ends. List positions and sums that aren't proved to be in range are checked at run time, and so is the copy of a bit vector into a shared allocation. The tests try long gaps, 50,000 labels, and recordings of no frames and of 2^63 - 1.
- **Space and time,** including that no call expands bouts into frames. tests/space.tests checks the table of sizes above, and that memory grows no faster than the labels and bouts. On Linux, test/memory.sh checks that programs which keep 100 or 200 indexes peak within 15% of what those report. The longest recordings in the tests couldn't be answered frame by frame. No test checks the table of times, or that a long trial is as quick as a short one, though bench/main.stet times both.
- **Cohen's kappa,** which is compared with the textbook's formula, with few behaviors and with many.
- **A bout's own `frames()`,** which is its end less its start.
- **Which `Problem` a refused call fails with,** and its message.

The tests also compare the proved answers with a plain list of frames, for every window of small generated videos, and with a plain list of bouts for videos of thousands of bouts. Cleaning is compared with a plain version that follows its rules on a list of bouts. test/readme.sh runs every example on this page. Two scripts check optimized builds at full size: test/six_months.sh checks rank, select, a delay and both kinds of trial at every bout of the 180 days, and that cleaning them leaves nothing to clean, and test/study.sh checks all of the study's answers against a checksum from an earlier design.
