// Builds an Index from labels that arrive in the order of the video.

part of bouts

pub type Builder {
  labels: List<Text>,
  codes: Map<Text, Int>,
  shortcuts: Shortcuts,
  pub readonly frames: Int = 0,
  draft: Draft,
}
  claim are_labels(@labels, @codes) and @shortcuts.names == @labels
  claim @draft.is_valid() and @frames == @draft.video.size and @draft.label_count == @labels.size
  claim every code in @draft.video { 0 <= code < @labels.size }

// The label that a frame was given.
spec fn Builder.label_at(self, frame: Int) -> Text {
  require 0 <= frame < @frames

  @labels[@draft.video[frame]]
}

// The recording has got longer, and every frame that it had keeps its label.
spec fn Builder.extends(self, earlier: Builder) -> Bool {
  @labels == earlier.labels and earlier.draft.video.is_prefix_of(@draft.video)
}

// Starts an empty recording. The behaviors must have different names, and none may be `unscored`,
// however it's capitalized.
pub fn Builder.new(behaviors: [Str]) -> Builder fails Problem {
  claim succeeds == every code, name in behaviors {
    not spells_unscored(name) and not behaviors[..code].has(name)
  }

  claim if succeeds {
    result.frames == 0 and result.labels == behaviors + [unscored]
  }

  var labels = List<Text>(), codes = Map<Text, Int>()
  for code, label in behaviors + [unscored] {
    invariant labels == (behaviors + [unscored])[..code] and are_codes(codes, labels)

    if codes.has(label) { fail :duplicate_label(label) }
    if label != unscored and label.equals_no_case_ascii(unscored) { fail :reserved_label(label) }
    codes[label] = code
    labels.push(label)
  }

  labels.shrink_to_fit()
  codes.shrink_to_fit()
  Builder.with_labels(labels, codes)
}

// Starts an empty recording with labels that have already been checked, such as an index's.
inline fn Builder.with_labels(take labels: List<Text>, take codes: Map<Text, Int>) -> Builder {
  proved require are_labels(labels, codes)
  claim result.labels == labels and result.frames == 0

  Builder { draft: Draft(labels.size), shortcuts: Shortcuts(labels), labels, codes }
}

// Adds frames to the end of the recording. If they have the last bout's label, they join it.
pub fn Builder.add(edit self, label: Str, frames: Int) fails Problem {
  claim succeeds == (@labels.has(label) and 0 <= frames <= Int.max_value() - old @frames)
  claim if succeeds { @frames == old @frames + frames } else { identical(self, old self) }
  claim @extends(old self) and every frame in old @frames..@frames { @label_at(frame) == label }

  code = @code_of(label)
  check_length(@frames, frames)
  @append(code, frames)
}

// Adds a stretch that starts at a given frame, as a person's scoring sheet lists them. It can't
// start before the recording's end, and the frames that it skips are unscored.
pub fn Builder.add_at(edit self, label: Str, start: Int, frames: Int) fails Problem {
  claim succeeds
    == (@labels.has(label) and start >= old @frames and 0 <= frames <= Int.max_value() - start)
  claim if succeeds { @frames == start + frames } else { identical(self, old self) }
  claim @extends(old self)
  claim every frame in old @frames..@frames {
    @label_at(frame) == if frame < start { unscored } else { label }
  }

  code = @code_of(label)
  if start < @frames { fail :out_of_order(start) }
  check_length(start, frames)
  @append(unscored_code(@labels), start - @frames)
  @append(code, frames)
}

// Adds a frame for each code, as a classifier gives them. A code is a position in the list of
// behaviors, or -1 for unscored. A bout can carry on from one call to the next.
pub fn Builder.add_frames(edit self, codes: [Int]) fails Problem {
  spec are_known = every code in codes { -1 <= code < old @labels.size - 1 }

  claim succeeds == (are_known and codes.size <= Int.max_value() - old @frames)
  claim if succeeds { @frames == old @frames + codes.size } else { identical(self, old self) }
  claim @extends(old self)
  claim if succeeds {
    every at, code in codes {
      @label_at(old @frames + at) == if code == -1 { unscored } else { @labels[code] }
    }
  }

  check_length(@frames, codes.size)
  gap_code = unscored_code(@labels)

  // The rest of a run has the same code as its first frame, so only that one needs checking.
  starts = changes.run_starts(codes)
  for run, start in starts {
    invariant every at in 0..(starts.get(run) else codes.size) { -1 <= codes[at] < gap_code }

    if not -1 <= codes[start] < gap_code { fail :unknown_code(codes[start]) }
  }

  for run, start in starts {
    spec done = starts.get(run) else codes.size

    invariant @draft.is_valid() and @draft.video.size == @frames + done
    invariant (old @draft.video).is_prefix_of(@draft.video)
    invariant every frame in @frames..@draft.video.size {
      @draft.video[frame]
        == if codes[frame - @frames] == -1 { gap_code } else { codes[frame - @frames] }
    }

    code = codes[start]
    spec end = starts.get(run + 1) else codes.size
    @draft.add(if code == -1 { gap_code } else { code }, @frames + start, proof_only(end - start))
  }

  @frames += codes.size
}

pub simd fn Builder.finish(take self) -> Index {
  claim result.labels == @labels and result.frames == @frames
  claim every frame in 0..@frames { result.label_at(frame) == @label_at(frame) }

  (bouts, shown) = (@draft.bout_count(), @draft.video)
  (blocks, many) = (take @draft).finish(@frames)
  lengths: RunningLengths = match take many {
    some(labels) => :many(labels)
    none => :few(running.for_labels(blocks, @labels.size, shown))
  }

  Index { labels: @labels, frames: @frames, codes: @codes, bouts, blocks, lengths, video: shown }
}

inline fn Builder.code_of(self, label: Str) -> Int fails Problem {
  claim succeeds == @labels.has(label)
  claim if succeeds { 0 <= result < @labels.size and @labels[result] == label }

  @shortcuts.get(label) else code_of(@codes, label)
}

fn code_of(codes: Map<Text, Int>, label: Str) -> Int fails Problem {
  codes.get(label) else fail :unknown_label(label)
}

fn check_length(start: Int, frames: Int) fails Problem {
  if frames < 0 { fail :negative_length(frames) }
  if start.checked_add(frames) is none { fail :too_many_frames }
}

inline fn Builder.append(edit self, code: Int, frames: Int) {
  proved require 0 <= code < @labels.size and frames >= 0
  claim @draft.video == old @draft.video + repeated(code, frames)

  // No frames have no label, so they mustn't split the latest bout.
  if frames == 0 { return }
  @draft.add(code, @frames, proof_only(frames))
  @frames += frames
}
