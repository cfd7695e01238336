// Builds an Index from labels that arrive in the order of the video.

part of bouts

// A sparse bit vector has to know its size before it's filled, so bouts wait in `log` until then,
// as a code and a length each, in two or three bytes. The latest bout stays open, so it can grow.
pub type Builder {
  labels: List<Text>,
  codes: Map<Text, Int>,
  shortcuts: Shortcuts,
  pub readonly frames: Int = 0,
  log: List<u8> = [],
  tallies: List<Tally>,
  open_code: Int = 0,
  open_frames: Int = 0,
}

// How much of one label is in the log.
data Tally { bouts: Size = 0, frames: Int = 0 }

// Starts an empty recording. The behaviors must have different names, and none may be `unscored`.
pub fn Builder.new(behaviors: [Str]) -> Builder fails Problem {
  var labels = List<Text>(), codes = Map<Text, Int>()
  for code, label in behaviors + [unscored] {
    if codes.has(label) { fail :duplicate_label(label) }
    codes[label] = code
    labels.push(label)
  }

  Builder {
    tallies: List.filled(labels.size, Tally {}),
    shortcuts: Shortcuts(labels),
    labels,
    codes,
  }
}

// Adds frames to the end of the recording. If they have the last bout's label, they join it.
pub fn Builder.add(edit self, label: Str, frames: Int) fails Problem {
  claim if succeeds { @frames == old @frames + frames } else { identical(self, old self) }

  code = @code_of(label)
  check_length(@frames, frames)
  @append(code, frames)
}

// Adds a stretch that starts at a given frame, as a person's scoring sheet lists them. It can't
// start before the recording's end, and the frames that it skips are unscored.
pub fn Builder.add_at(edit self, label: Str, start: Int, frames: Int) fails Problem {
  claim if succeeds { @frames == start + frames } else { identical(self, old self) }

  code = @code_of(label)
  if start < @frames { fail :out_of_order(start) }
  check_length(start, frames)
  @append(unscored_code(@labels), start - @frames)
  @append(code, frames)
}

// Adds a frame for each code, as a classifier gives them. A code is a position in the list of
// behaviors, or -1 for unscored. A bout can carry on from one call to the next.
pub fn Builder.add_frames(edit self, codes: [Int]) fails Problem {
  tested claim if succeeds {
    @frames == old @frames + codes.size
  } else {
    identical(self, old self)
  }

  check_length(@frames, codes.size)
  gap_code = unscored_code(@labels)

  // The rest of a run has the same code as its first frame, so only that one needs checking.
  starts = changes.run_starts(codes)
  for start in starts {
    if not -1 <= codes[start] < gap_code { fail :unknown_code(codes[start]) }
  }

  for run, start in starts {
    code = codes[start]
    @append(if code == -1 { gap_code } else { code }, (starts.get(run + 1) else codes.size) - start)
  }
}

pub fn Builder.finish(take self) -> Index {
  @close_bout()
  bout_count = @tallies.sum(tally => tally.bouts)
  var boundaries = sparse.Writer(bout_count + 1, @frames)
  var bout_codes = Packed(bout_count, @labels.size - 1)
  var writers = @tallies.map(tally => runs.Writer(tally.bouts, tally.frames, @frames))
  var at = 0, start = 0
  for bout in 0..bout_count {
    code = read_logged(@log, edit at)
    frames = read_logged(@log, edit at)
    boundaries.push(start)
    bout_codes.initialize(bout, code)
    writers[code].push(start, frames)
    start += frames
  }

  boundaries.push(@frames)
  var finished = List<Runs>()
  for writer in take writers { finished.push(writer.finish()) }
  Index {
    labels: @labels,
    frames: @frames,
    codes: @codes,
    boundaries: boundaries.finish(),
    bout_codes,
    runs: finished,
  }
}

inline fn Builder.code_of(self, label: Str) -> Int fails Problem {
  @shortcuts.get(label) else code_of(@codes, label)
}

fn code_of(codes: Map<Text, Int>, label: Str) -> Int fails Problem {
  codes.get(label) else fail :unknown_label(label)
}

fn check_length(start: Int, frames: Int) fails Problem {
  if frames < 0 { fail :negative_length(frames) }
  if start.checked_add(frames) is none { fail :too_many_frames }
}

fn Builder.append(edit self, code: Int, frames: Int) {
  // No frames have no label, so they mustn't split the open bout.
  if frames == 0 { return }
  if code != @open_code { @close_bout() }
  @open_code = code
  @open_frames += frames
  @frames += frames
}

fn Builder.close_bout(edit self) {
  if @open_frames == 0 { return }
  leb128.put(edit @log, u64(@open_code))
  leb128.put(edit @log, u64(@open_frames))
  edit tally = @tallies[@open_code]
  tally.bouts += 1
  tally.frames += @open_frames
  @open_frames = 0
}

inline fn read_logged(log: [u8], edit at: Int) -> Int {
  Int(leb128.read(log, edit at) else panic("the log has two numbers for each bout"))
}
