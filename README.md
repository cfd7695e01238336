# bouts
This Stet package is for researchers who label every frame of a long video with what a mouse is doing. It tells you the time spent on a behavior in any window, where the hundredth grooming bout is, how soon a meal follows each cue, and where two scorers disagree. It stores each unbroken stretch, or *bout*, in a few bytes, and never expands bouts into frames. With eight behaviors and bouts of a second or two, six months at 30 frames a second fit in 43 MB.

Read [What can mislead you](#what-can-mislead-you) before you report a result.

## Getting started
Make a program, and add this package to it:

```sh
stet new mice tool empty
cd mice
stet add PATH/TO/THIS/FOLDER lab/bouts
```

Put this in src/main.stet, and run it with `stet run`. In every example, the comment after a `print` is what it prints.

```stet
import lab/bouts

fn main() {
  var builder = bouts.Builder(["resting", "grooming", "eating"])
  builder.add("resting", 900)
  builder.add("grooming", 150)
  builder.add("eating", 300)
  builder.add(bouts.unscored, 60)
  builder.add("eating", 90)
  index = builder.finish()

  // Only the part of a bout that's inside a window counts.
  grooming = index.track("grooming")
  Console.print("{grooming.frames_in(1000, 1200)}")  // 50
  if grooming.bout(0) is some(first) { Console.print("{first.start}") }  // 900

  delays = index.track("eating").delays_from([1000, 1100])
  Console.print("{delays}")  // [known(50), unknown]
  if bouts.summarize(delays).mean() is some(mean) { Console.print("{mean}") }  // 50
}
```

## Calls
Frames and bouts are numbered from 0, and a window `start, end` leaves out its end. Footage that nobody scored has the label `unscored`. A call fails with a `Problem` if it's given an unknown label, a window that runs backward, a window or cue outside the recording, or a trial's length below 1. A `?` marks a result that may be none.

| Call | What it does |
|-|-|
| `Builder(behaviors)` | Starts a recording. No behavior can be named "unscored", however it's capitalized, so if your sheet says "Unscored", add those rows as `unscored`. |
| `builder.add(label, frames)` | Adds a stretch. Neighbors with the same label become one bout. |
| `builder.add_at(label, start, frames)` | Adds a row of a scoring sheet. Rows go in order, and skipped frames are unscored. |
| `builder.add_frames(codes)` | Adds a chunk of a classifier's output. Each frame's code is a position in `behaviors`, or -1 for unscored. |
| `builder.finish()` | Returns the `Index`, which never changes. It has `labels`, `frames`, `bout_count()` and `size_in_bytes()`. |
| `index.totals(start, end)` | Counts the frames of each label in a window. |
| `index.bout_at(frame)?` | Finds the whole bout that a frame is in. |
| `index.bouts_in(start, end)` | Iterates over a window's bouts, cut to its edges. |
| `index.track(label)` | Returns one label's `Track`, which has `frames()`, `bout_count()` and its own `bouts_in`. |
| `track.frames_in(start, end)` | Counts its frames in a window. |
| `track.frames_before(end)`, `track.bouts_before(end)` | Counts its frames, or its bouts' starts, before a frame. This is called *rank*. |
| `track.frame(number)?`, `track.bout(number)?` | Finds one by its number, so the hundredth bout is `bout(99)`. This is called *select*. |
| `track.delay_from(cue)`, `track.delays_from(cues)` | Gives the [delay](#delays-and-trials) until its next bout starts. |
| `track.delay_in_trial(cue, length)`, `track.delays_in_trials(cues, length)` | Gives the delay in an ordinary trial. |
| `track.delay_in_strict_trial(cue, length)`, `track.delays_in_strict_trials(cues, length)` | Gives the delay in a strict trial. |
| `summarize(delays)` | Counts each kind of delay, and has `mean()?` and `mean_with_misses()?`. |
| `cross_check(first, second, start, end)` | Compares two *labelings*, or indexes of the same video. It has the `agreed`, `disagreed` and `unscored` frames, a confusion matrix as `frames(label, label)`, `agreement()?` and Cohen's `kappa()?`. |
| `disagreements(first, second, start, end)` | Iterates over the stretches that the two gave different behaviors. |
| `index.clean(criteria)` | Returns a new, [cleaned](#cleaning) `index`, and a `report` of the short bouts and bridged pauses. |

## Delays and trials
A delay runs from a cue to the first bout that starts at or after it, so one that's already under way doesn't count. A meal two hours after a tone isn't a response to it, so a *trial* gives the mouse a fixed number of frames, of which the cue's is the first. Trials may overlap, and their length has no upper limit. An *ordinary* trial, or a cue without a trial, is answered like this:

| What comes first, from the cue on | Delay | In `mean` | In `mean_with_misses` |
|-|-|-|-|
| A bout starts. | `:known(frames)` | yes | yes |
| The trial ends, even if the recording ends with it. | `:miss(length)` | no | yes |
| A frame is unscored, so the mouse may have responded unseen. | `:unknown` | no | no |
| The recording ends. | `:no_next_bout` | no | no |

So `mean()` is how long the mouse took when it responded, and `mean_with_misses()` also scores each miss as its own trial's full length. A summary can pool delays from several recordings.

A *strict* trial is kept or left out whether or not the mouse responded. It's `:unknown` if any of its frames is unscored or past the recording's end, even if a bout starts first. Otherwise it's `:under_way` if the cue is in a bout of that behavior that started earlier, even if another starts in the trial. Neither of those enters a mean. Any other strict trial gets the ordinary answer.

**Use strict trials to average delays or compare mice.** Use ordinary ones to find every response that was seen.

```stet
import lab/bouts

fn main() {
  var builder = bouts.Builder(["resting", "eating"])
  builder.add("resting", 100)
  builder.add("eating", 100)
  builder.add("resting", 100)
  builder.add("eating", 20)
  builder.add(bouts.unscored, 1)
  builder.add("resting", 79)
  index = builder.finish()

  eating = index.track("eating")
  cues = [0, 80, 110, 290]
  ordinary = eating.delays_in_trials(cues, 60)
  Console.print("{ordinary}")  // [miss(60), known(20), miss(60), known(10)]
  strict = eating.delays_in_strict_trials(cues, 60)
  Console.print("{strict}")  // [miss(60), known(20), under_way, unknown]

  summary = bouts.summarize(strict)
  Console.print("{summary.under_way + summary.unknown} left out")  // 2 left out
  if summary.mean() is some(mean) { Console.print("{mean}") }  // 20
  if summary.mean_with_misses() is some(mean) { Console.print("{mean}") }  // 40
}
```

## Cleaning
Classifiers flicker, and mice pause in their meals, so one meal can look like dozens. Before you count, you can give any behavior a shortest bout and a longest pause, in frames. Each is 0 if you leave it out, and has no upper limit. The criteria can be in any order. They're refused for a name that isn't listed, `unscored`, a name given twice or a negative number.

1. **Short bouts go.** A bout is short if it has fewer frames than its behavior's shortest bout, even at the recording's edge or beside unscored footage. Each whole series of adjacent short bouts takes the behavior just before it. If it starts the recording or follows unscored footage, it takes the one just after it. With a behavior on neither side, it becomes unscored.
2. **Then pauses are bridged.** A pause is everything between a bout and the next of the same behavior. It all takes that behavior, if it has no more frames than the longest pause and none is unscored. Where pauses overlap, the earlier one that can be bridged wins, and a bout that it swallows bridges nothing.

```stet
import lab/bouts

fn main() {
  var builder = bouts.Builder(["resting", "grooming", "eating"])
  builder.add("resting", 900)
  builder.add("eating", 2)
  builder.add("resting", 300)
  builder.add("eating", 200)
  builder.add("grooming", 40)
  builder.add("eating", 100)
  original = builder.finish()

  meals = bouts.Criterion { behavior: "eating", shortest_bout: 10, longest_pause: 60 }
  cleaned = original.clean([meals])
  Console.print("{original.track("eating").bout_count()}")  // 3
  Console.print("{cleaned.index.track("eating").bout_count()}")  // 1

  // The report has a row for each behavior, in the order that they were listed.
  row = cleaned.report[2]
  Console.print("{row.behavior}: {row.short_bouts}, {row.bridged_pauses}")  // eating: 1, 1

  // A cross-check with the original tells how many frames changed, and from what to what.
  changes = bouts.cross_check(original, cleaned.index, 0, original.frames)
  Console.print("{changes.disagreed}")  // 42
  Console.print("{changes.frames("eating", "resting")}")  // 2
  Console.print("{changes.frames("grooming", "eating")}")  // 40

  // Frames that became unscored aren't in `disagreed`, so ask for them too.
  Console.print("{changes.frames("eating", bouts.unscored)}")  // 0
}
```

## What can mislead you
An answer can follow every rule and still mislead you about the mouse.

### In a recording
- **A bout "starts" at frame 0, and when the footage comes back,** even if the mouse was already doing it. So one unscored frame splits a meal in two, and a cue on the next frame has a known delay of 0.
- **A scoring sheet's recording ends with its last row.** If the video goes on, end with `add_at(unscored, video_frames, 0)`.
- **A cross-check matches names exactly,** so "Eating" and "eating" disagree, with no warning.

### In trials
- **Dropped frames make a mouse look quicker in ordinary trials.** A response before an unscored frame still counts, but a trial with no response becomes unknown, which pulls `mean_with_misses` down. The recording's end has the same effect.
- **A mouse that eats all through an ordinary trial gets a miss,** as if it had ignored the food.
- **Frequent gaps leave few strict trials to average.** If 0.07% of frames are dropped at random, about 96% of trials of 60 frames have none, but only 28% of trials of 1,800. With a gap in every trial, there's neither mean. So report the summary's `unknown` and `under_way` beside a mean, and make trials no longer than you need.
- **Strict trials' means can still be skewed** if frames are dropped more often during some behavior.

### After cleaning
- **Bridged pauses count in a behavior's totals.** Above, eating goes from 302 frames to 340, and the grooming is gone. For the time that was labeled eating, ask the original.
- **A meal's start can move to before its cue.** Take resting 100, unscored 1, grooming 5, eating 50. Cue 103, in a trial of 20 frames, is a known 3. With a shortest bout of 10 for grooming, the meal starts at 101, so the ordinary trial is a miss, and the strict one is under way.
- **Later footage can change a trial's answer,** since cleaning looks past the trial's end to see whether a bout is short or a pause can be bridged.
- **A long spell of flicker all goes to one neighbor.** An hour of nothing but short bouts becomes an hour of whatever came before it, even if none of them had that behavior.
- **A flickering meal can go to the flicker,** since short bouts go before pauses are bridged. If you know that your classifier drops out of a meal for a frame or so, clean first with only a longest pause, as below. Keep that pause as short as the flicker, since it also joins stray frames of eating into what can pass for a meal.

```stet
import lab/bouts

fn main() {
  // An hour's meal, in which every tenth frame was mislabeled.
  var builder = bouts.Builder(["resting", "grooming", "eating"])
  builder.add("resting", 100)
  for _ in 0..10_800 {
    builder.add("eating", 9)
    builder.add("grooming", 1)
  }

  builder.add("resting", 100)
  original = builder.finish()
  Console.print("{original.track("eating").frames()}")  // 97200

  // Bridging the flicker first keeps the meal.
  flicker = bouts.Criterion { behavior: "eating", longest_pause: 1 }
  meals = bouts.Criterion { behavior: "eating", shortest_bout: 10, longest_pause: 60 }
  kept = original.clean([flicker]).index.clean([meals]).index
  Console.print("{kept.track("eating").frames()}")  // 107999
  Console.print("{kept.track("grooming").frames()}")  // 1

  // Without that step, it's lost.
  lost = original.clean([meals]).index
  Console.print("{lost.track("eating").frames()}")  // 0
  Console.print("{lost.track("grooming").frames()}")  // 107991
}
```

## Memory, speed and limits
A sparse bit vector marks where bouts start, in blocks of 64, and each label keeps its running length. These are the bytes for each bout, in a recording of 100,000 stretches whose labels and lengths are drawn evenly. A short recording with many labels takes more for each.

| Behaviors | Bouts of about 40 frames | Bouts of about 3,000 frames |
|-:|-:|-:|
| 3 | 3.1 | 4.1 |
| 8 | 3.6 | 4.7 |
| 14 | 4.2 | 5.3 |
| 15 | 5.1 | 7.7 |
| 300 | 6.3 | 9.0 |

**To size a machine, add up your indexes' `size_in_bytes()`, and allow 15% more.** For a hundred or more indexes of a megabyte or more each, a program's peak is typically about 5% over that sum. Two things can take it past 15%:
- **Each label takes about 300 bytes that aren't reported,** and more if its name is long. Add those if you have over 200 behaviors for each megabyte of an index.
- **Builders that are all open at once have spare room** until they're finished. The worst that we measured was 16% over.

Some calls briefly need more. `finish()` copies the bouts, at about a nanosecond each, so that one index can take nearly twice its size. Cleaning needs room for two indexes besides the original, and for nearly three as it finishes. It takes time and memory for each bout and each label, however large the criteria are, and so does a cross-check of a window.

The study simulates four mice for 90 days, and indexes each twice. Each index has 233 million frames and 5.8 million bouts, and all eight take 167 MB. On one core of a shared Xeon server with AVX-512, its calls take 1.4 s in all:

| Work | Time |
|-|-|
| Building an index | 50 ms from a code for each frame, or 40 ms from rows |
| `bout`, `frame` or `bout_at`, at random | 30 to 45 ns |
| `frames_in`, for a random window of any length | 65 ns |
| `totals` | 90 ns for each minute in order, or 300 ns at random |
| `delays_from` | 35 ns a cue |
| `cross_check` or `disagreements`, of a day | 0.2 ms |

An ordinary trial takes about as long as a delay without one, and a strict one two or three times that, however long they are. With criteria for eight behaviors, cleaning takes about 60 ns a bout. Random lookups mostly wait for memory, so they can take twice as long on a busy machine. Two kinds of recording have slower lookups, and slower cleaning:
- **Long bouts take wider blocks.** A block that spans over 65,535 frames takes another byte a bout for each 256 times more. A lookup there, or past frame 2^32, takes several times as long.
- **With more than 14 behaviors, each label has its own bit vectors.** Short ones share an allocation, so such an index can't be a `const`.

A program that imports the package proves many of its claims again in its first release, which takes about half a minute on four cores.

## What's proved
The answers below are proved to match what you'd get by going through the video frame by frame, for any number of behaviors and any length of bout or recording. The exact definitions are in terms.stet.

- **Building.** Each frame of an index has the label that you gave it, or `unscored` if `add_at` skipped it. A call is refused exactly when it has an unknown label or code, a row out of order or a negative length, or would take the recording past 2^63 - 1 frames. It then changes nothing. A list of behaviors is refused exactly when it has a name twice, or "unscored" in any mix of ASCII capitals and small letters, and no index has such a behavior.
- **Totals, rank, select and lists.** Every count of frames or bouts is exact, and a window's totals add up to its length. `bout`, `frame` and `bout_at` find the right one whenever there is one. `bouts_in` gives the bouts in order, cut to the window, and skips none.
- **Delays and trials.** Each gets the answer that's [described above](#delays-and-trials), so neither a known delay nor a miss ever covers unscored footage. A known delay in a trial is less than its length, and equals the delay without one. Two indexes with the same labels up to a trial's end give the same answer.
- **Summaries.** A summary counts each delay once, and each mean is the total of its delays over their number.
- **Cross-checks.** Each cell counts exactly the frames that got its two labels. `agreed`, `disagreed` and `unscored` count each frame once, and a frame that either labeling left unscored is only in `unscored`. `agreement` is the agreed frames over those that both scored. `disagreements` lists all the disagreed frames in order, and starts a new stretch wherever either labeling changes.
- **Cleaning.** The result has the same labels and length, each frame gets the label that the two steps give it, and the report's counts are exact. An unscored frame never gets a behavior. The result has no short bout and no pause that could be bridged, and cleaning it again changes nothing.
- **Refusals.** A window, a cue, a label, a trial's length or a list of criteria is refused for exactly the reasons on this page.

## What's only tested
- **That a call returns is only tested.** The proofs say nothing about one that panics or never ends. List positions and sums that aren't proved to be in range are checked at run time, and so is the copy of a bit vector into a shared allocation. The tests try long gaps, 50,000 labels, and recordings of no frames and of 2^63 - 1.
- **So are space and time.** The tests check the table of sizes, that memory grows no faster than the labels and bouts, and, on Linux, the 15% bound. Their longest recordings couldn't be answered frame by frame. No test checks the times above, or that a long trial is as quick as a short one.
- **So are Cohen's kappa, a bout's own `frames()`, and which `Problem` and message a refusal gives.** Kappa is compared with the textbook's formula.

The tests also compare the proved answers with plain versions that work on lists of frames and of bouts. Scripts check optimized builds on months of video, and run every Stet example on this page.

## What's in each folder
| Folder | What it's for |
|-|-|
| The top | It has the package's calls. Start reading at bouts.stet. |
| bits/ | It has the blocks and bit vectors that store an index. |
| proofs/ | It has lemmas that the claims need, and the proofs that Stet saved. |
| tests/ | It has the tests that `stet test` runs. Their plain versions and generators are in tests/helpers/. |
| test/ | It has the shell scripts that `stet test --scripts` also runs. |
| slow/ | Its script checks that programs which import the package can be released. Run `sh slow/importer.sh` after you change a proof. |
| demo/ | It has a longer example, which `stet run demo/main.stet` runs, and a script that writes this page's examples to files. |
| bench/ | Its programs time each call by itself, on 180 days and on unusual recordings, and measure peak memory. |
| study/ | It's one whole simulated study, which gives the table of times. |
