// Times the index on a simulated video at 30 frames a second, and checks its answers against a
// plain list of bouts. The argument is the number of days, which is 180 if it's left out.

import bouts { Builder, Index, unscored }
import random

const frames_per_day = 30 * 60 * 60 * 24
const query_count = 1_000_000
const trial_length = 150

const behaviors: List<Str> = [
  "resting", "grooming", "eating", "drinking", "walking", "rearing", "digging", "climbing",
]

// A code is a position in `behaviors`, or -1 for unscored.
data Stretch { code: Int, start: Int, end: Int }

data WrongAnswer { question: Text }

fn label_of(code: Int) -> Str {
  if code == -1 { unscored } else { behaviors[code] }
}

// Most bouts last a second or two. Now and then the mouse sleeps or is out of sight, and a third of
// the way through, the camera is off for a twentieth of the study.
fn simulate_video(frames: Int, seed: Int) -> List<Stretch> {
  var rng = random.new(seed), video = List<Stretch>(), start = 0, code = 0, has_had_outage = false
  while start < frames {
    code = (max(code, 0) + 1 + rng.below(behaviors.size - 1)) % behaviors.size
    var length = 1 + rng.below(if code == 0 and rng.chance(0.002) { 60_000 } else { 60 })
    if video.last()?.code != -1 {
      if start > frames / 3 and not has_had_outage {
        (code, length, has_had_outage) = (-1, frames / 20, true)
      } else if rng.chance(0.005) {
        code = -1
      }
    }

    end = min(start + length, frames)
    video.push(Stretch { code, start, end })
    start = end
  }

  video
}

fn index_of(video: [Stretch]) -> Index {
  var builder = Builder(behaviors)
  for stretch in video {
    builder.add(label_of(stretch.code), stretch.end - stretch.start)
  }

  builder.finish()
}

// Only the builder's time counts, and not the time that it takes to make the codes.
fn time_frame_codes(video: [Stretch]) {
  var builder = Builder(behaviors), codes = List<Int>(), spent = 0s
  for chunk in video.chunks(1000) {
    codes.clear()
    for stretch in chunk { codes.grow_by(stretch.end - stretch.start, stretch.code) }
    started = Clock.monotonic()
    builder.add_frames(codes)
    spent += Clock.monotonic() - started
  }

  started = Clock.monotonic()
  index = builder.finish()
  report("build from frames", spent + (Clock.monotonic() - started), index.frames, "frame")
  confirm("bouts from frames", index.bout_count() == video.size)
}

fn report(name: Str, spent: Duration, count: Int, unit: Str) {
  nanoseconds = (F64(spent.micros()) * 1000.0 / F64(count)).to_fixed(1)
  Console.print("{name.pad_end(20)}{nanoseconds.pad_start(8)} ns a {unit.pad_end(6)} {spent}")
}

// Asks a question about random numbers below a limit. The answers are added up and printed, so that
// the compiler can't drop the work.
fn time_queries<E>(name: Str, limit: Int, ask: fn(Int) -> Int fails E) -> Int fails E {
  var rng = random.new(7), checksum = 0
  inputs = List.filled_by(query_count, _ => rng.below(limit))
  started = Clock.monotonic()
  for input in inputs { checksum = checksum +% ask(input) }
  report(name, Clock.monotonic() - started, query_count, "call")
  checksum
}

fn confirm(question: Str, is_right: Bool) {
  if not is_right { fail WrongAnswer { question } }
}

// Replays the video with a running count for each label, and asks about the middle of every bout.
fn check_answers(index: Index, video: [Stretch]) {
  tracks = index.labels.map(label => index.track(label))
  var frames_seen = List.filled(tracks.size, 0), bouts_seen = List.filled(tracks.size, 0)
  for number, stretch in video {
    code = stretch.code.floor_mod(tracks.size)
    other = number % tracks.size
    bout = bouts.Bout { label: label_of(stretch.code), start: stretch.start, end: stretch.end }
    half = (stretch.end - stretch.start) / 2
    frame = stretch.start + half
    confirm("bout_at", index.bout_at(frame) == bout)
    confirm("bout", tracks[code].bout(bouts_seen[code]) == bout)
    frames_seen[code] += half
    confirm("frame", tracks[code].frame(frames_seen[code]) == frame)
    confirm("frames_before", tracks[other].frames_before(frame) == frames_seen[other])
    frames_seen[code] += stretch.end - frame
    bouts_seen[code] += 1
  }

  // Going backward, the next meal or gap is the last one that was passed.
  eating = index.track("eating")
  var ahead: Stretch? = none, scored_until = index.frames
  for stretch in reverse video {
    if label_of(stretch.code) == "eating" or stretch.code == -1 { ahead = stretch }
    expected: bouts.Delay = match ahead {
      none => :no_next_bout
      some(next) => if next.code == -1 { :unknown } else { :known(next.start - stretch.start) }
    }

    confirm("delay_from", eating.delay_from(stretch.start) == expected)
    is_miss = (ahead?.start else index.frames) >= stretch.start + trial_length
    in_trial = eating.delay_in_trial(stretch.start, trial_length)
    confirm("delay_in_trial", in_trial == if is_miss { :miss(trial_length) } else { expected })

    if stretch.code == -1 { scored_until = stretch.start }
    is_scored = scored_until >= stretch.start + trial_length
    strict = eating.delay_in_strict_trial(stretch.start, trial_length)
    confirm("delay_in_strict_trial", strict == if is_scored { in_trial } else { :unknown })
    is_under_way = label_of(stretch.code) == "eating" and stretch.end - stretch.start > 1
    at_last_frame = eating.delay_in_strict_trial(stretch.end - 1, 1)
    confirm("under way", (at_last_frame is :under_way) == is_under_way)
  }
}

fn time_all_queries(index: Index) -> Int {
  grooming = index.track("grooming")
  hour = frames_per_day / 24
  checksums = [
    time_queries("bout_at", index.frames, frame => index.bout_at(frame)?.end else 0),
    time_queries("frames_before", index.frames, frame => grooming.frames_before(frame)),
    time_queries("frames_in", index.frames - hour, at => grooming.frames_in(at, at + hour)),
    time_queries("totals", index.frames - hour, at => index.totals(at, at + hour)[0].frames),
    time_queries("frame", grooming.frames(), number => grooming.frame(number) else 0),
    time_queries("bout", grooming.bout_count(), number => grooming.bout(number)?.end else 0),
    time_queries("delay_from", index.frames, cue => Int(grooming.delay_from(cue) is :unknown)),
    time_queries("shortest trial", index.frames, cue => {
      Int(grooming.delay_in_trial(cue, 1) is :unknown)
    }),
    time_queries("longest trial", index.frames, cue => {
      Int(grooming.delay_in_trial(cue, Int.max_value()) is :unknown)
    }),
    time_queries("shortest strict", index.frames, cue => {
      Int(grooming.delay_in_strict_trial(cue, 1) is :unknown)
    }),
    time_queries("minute's strict", index.frames, cue => {
      Int(grooming.delay_in_strict_trial(cue, hour / 60) is :unknown)
    }),
    time_queries("longest strict", index.frames, cue => {
      Int(grooming.delay_in_strict_trial(cue, Int.max_value()) is :unknown)
    }),
  ]

  checksums.sum(checksum => checksum & 0xffff)
}

// Cleans with criteria for every behavior, and checks that no bout or pause that's left breaks
// them.
fn time_cleaning(index: Index) {
  (shortest_bout, longest_pause) = (5, 30)
  criteria = behaviors.map(behavior => bouts.Criterion { behavior, shortest_bout, longest_pause })
  started = Clock.monotonic()
  cleaned = index.clean(criteria).index
  report("clean", Clock.monotonic() - started, index.bout_count(), "bout")

  // Where each behavior last ended, if no footage has been unscored since.
  var ends = Map<Text, Int>()
  for bout in cleaned.bouts_in(0, index.frames) {
    if bout.label == unscored {
      ends.clear()
    } else {
      confirm("short bout", bout.frames() >= shortest_bout)
      if ends.get(bout.label) is some(end) { confirm("pause", bout.start - end > longest_pause) }
      ends[bout.label] = bout.end
    }
  }

  check = bouts.cross_check(index, cleaned, 0, index.frames)
  confirm("still unscored", check.frames(unscored, unscored) == index.track(unscored).frames())
}

fn main() -> u8 {
  args = Env.args()
  asked: Int? = if args is [arg] { arg.to_int() } else if args.is_empty() { 180 } else { none }
  if asked is some(days) and 1 <= days <= Int.max_value() / frames_per_day {
    run(days * frames_per_day)
    return 0
  }

  Log.line("the argument is a number of days")
  2
}

fn run(frames: Int) {
  video = simulate_video(frames, 1)
  Console.print("{frames.with_commas()} frames in {video.size.with_commas()} bouts")

  var started = Clock.monotonic()
  index = index_of(video)
  report("build from bouts", Clock.monotonic() - started, video.size, "bout")
  time_frame_codes(video)
  checksum = time_all_queries(index)

  started = Clock.monotonic()
  var listed = 0
  for bout in index.bouts_in(0, frames) { listed += bout.frames() }
  report("bouts_in", Clock.monotonic() - started, video.size, "bout")
  confirm("bouts_in", listed == frames)

  other = index_of(simulate_video(frames, 2))
  started = Clock.monotonic()
  check = bouts.cross_check(index, other, 0, frames)
  report("cross_check", Clock.monotonic() - started, video.size + other.bout_count(), "bout")
  confirm("cross_check", check.agreed + check.disagreed + check.unscored == frames)

  time_cleaning(index)

  bytes = index.size_in_bytes()
  Console.print("{bytes.with_commas()} bytes, {(F64(bytes) / F64(video.size)).to_fixed(2)} a bout")
  check_answers(index, video)
  Console.print("all answers were right (checksum {checksum})")
}
