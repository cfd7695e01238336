# bouts
An index of what a mouse was doing in each frame of a long video. It totals, locates and cross-checks behavior without expanding it into frames. Each unbroken stretch, or *bout*, takes [a few bytes](#how-much-space-it-takes). With eight behaviors and bouts of a second or two that's 3.6, so six months at 30 frames a second fit in 43 MB.

Add it with `stet add PATH/TO/THIS/FOLDER lab/bouts`, and then:

```stet
import lab/bouts

fn main() {
  var builder = bouts.Builder(["resting", "grooming", "eating"])
  builder.add("resting", 900)
  builder.add("grooming", 150)
  builder.add("eating", 300)
  builder.add(bouts.unscored, 60)
  builder.add("eating", 90)
  index = builder.finish()

  grooming = index.track("grooming")
  Console.print("{grooming.frames_in(1000, 1200)}")  // 50, the part that's inside the window
  if grooming.bout(0) is some(first) { Console.print("{first.start}") }  // 900

  delays = index.track("eating").delays_from([1000, 1100])
  Console.print("{delays}")  // [known(50), unknown]
  if bouts.summarize(delays).mean() is some(mean) { Console.print("{mean}") }  // 50
}
```

demo/main.stet is a longer example. Build and run it with `stet build demo/main.stet -o tmp/demo && tmp/demo`.

## Calls
Frames and bouts are numbered from 0, and a window `start, end` leaves out its end. A call fails with a `Problem` if it's given an unknown label, or a window or cue outside the recording. `?` marks an optional result.

| Call | What it does |
|-|-|
| `Builder(behaviors)` | Starts a recording. Its labels are those behaviors and `unscored`. |
| `builder.add(label, frames)` | Adds a stretch. Neighbors with the same label become one bout. |
| `builder.add_at(label, start, frames)` | Adds a row of a scoring sheet. Rows go in order, and skipped frames are unscored. |
| `builder.add_frames(codes)` | Adds a chunk of a classifier's output: for each frame, a position in `behaviors`, or -1 for unscored. |
| `builder.finish()` | Returns the `Index`, which has `labels`, `frames`, `bout_count()` and `size_in_bytes()`. |
| `index.totals(start, end)` | The frames of each label in a window. |
| `index.bout_at(frame)?` | The whole bout that a frame is in. |
| `index.bouts_in(start, end)` | An iterator of a window's bouts, cut to its edges. |
| `index.track(label)` | One label's `Track`, which has `frames()`, `bout_count()` and its own `bouts_in`. |
| `track.frames_in(start, end)` | The time spent in a window. |
| `track.frames_before(end)`, `track.bouts_before(end)` | Rank: how many of its frames come before a frame, or how many of its bouts start before it. |
| `track.frame(number)?`, `track.bout(number)?` | Select: the hundredth bout is `bout(99)`. |
| `track.delay_from(cue)`, `track.delays_from(cues)` | The frames until its next bout starts: `:known(frames)`, `:unknown` if unscored footage comes first, or `:no_next_bout`. A bout that's under way doesn't count. |
| `summarize(delays)` | Counts each kind of delay. Its `mean()?` is of the known ones. |
| `cross_check(first, second, start, end)` | Compares two labelings of a video. It has the `agreed`, `disagreed` and `unscored` frames, a confusion matrix as `frames(label, label)`, `agreement()?` and Cohen's `kappa()?`. |
| `disagreements(first, second, start, end)` | An iterator of the stretches that the two gave different behaviors. |

## How it's stored
A sparse bit vector marks where bouts start. It holds them in blocks of 64, as 16-bit offsets from the block's start, with four bits of each bout's label beside them. Each label has its running length and its running count of bouts at the start of every block. So a rank or a select finds one block, and works through it with a few vector instructions. An index doesn't change once it's built.

Two kinds of recording take slower paths:
- **Long bouts.** A block that spans over 65,535 frames takes another byte a bout for each 256 times more. A lookup there, or past frame 2^32, takes several times as long.
- **More than 14 behaviors.** Each label then has two Elias-Fano sparse bit vectors, for its bouts' starts and their running lengths.

## How much space it takes
These are the bytes for each bout, in a recording of 100,000 stretches whose labels and lengths are drawn evenly. Each label also has a fixed cost, so a short recording with many labels takes more for each bout.

| Behaviors | Bouts of about 40 frames | Bouts of about 3,000 frames |
|-:|-:|-:|
| 3 | 3.1 | 4.1 |
| 8 | 3.6 | 4.7 |
| 14 | 4.2 | 5.3 |
| 15 | 5.1 | 7.7 |
| 300 | 6.3 | 9.0 |

## How fast it is
study/main.stet simulates four mice for 90 days, and indexes each twice. That's 233 million frames and 5.8 million bouts in an index, and 167 MB for all eight. On one core of a shared Xeon server with AVX-512, its calls take 1.4 s in all:

| Work | Time |
|-|-|
| Building an index | 50 ms from a code for each frame, or 40 ms from rows |
| `bout`, `frame` or `bout_at`, at random | 30 to 45 ns |
| `frames_in`, for a random window of any length | 65 ns |
| `totals` | 90 ns for each minute in order, or 300 ns at random |
| `delays_from` | 35 ns a cue |
| `cross_check` or `disagreements`, of a day | 0.2 ms |

Random lookups mostly wait for memory, so they can take twice as long on a busy machine. bench/main.stet times 180 days, and bench/unusual.stet times tiny recordings, long bouts and many labels.

## What's proved
- Given where the next bout and the next unscored frame are, a delay is known exactly when the bout comes no later, and then it ends at that bout. Finding those two frames is only tested, and so is leaving out the later one, which the search usually does.
- A summary counts each delay once, and its mean is the known delays' total over their number.
- A builder's call that's refused changes nothing. One that's accepted makes the recording longer by just the frames that it was given, and any that `add_at` skipped.
- When a track's `bouts_in` cuts a bout to a window, it keeps exactly the frames that are in both. Finding the bouts is only tested.
- Adding up the lengths of a block's bouts never overflows the 16 bits that it's done in.

## What's only tested
The bit vectors and every answer that's read from them are tested, and not proved. That includes that totals add up to the window's length, and the cross-checks. The tests compare them with a plain list of frames, for every window of small generated videos, and with a plain list of bouts for videos of thousands of bouts. They try long gaps, hundreds of labels and recordings of 2^63 - 1 frames. test/six_months.sh checks rank, select and a delay at every bout of the 180 days, and test/study.sh checks all of the study's answers against a checksum from an earlier design. Indexes and sums that aren't proved to be in range are checked at run time.
