// Builds an Index from labels that arrive in the order of the video.

part of bouts

// Bouts wait in an open block, until it's full and another starts. The latest bout has no end yet,
// so it can grow.
pub type Builder {
  labels: List<Text>,
  codes: Map<Text, Int>,
  shortcuts: Shortcuts,
  pub readonly frames: Int = 0,
  blocks: Blocks = Blocks(),
  many: ManyLabels?,
  last_code: Int = -1,
  open_bouts: Int where 0 <= it <= block_size = 0,
  open_edges: Edges = [0; block_size + 1],
  open_codes: [Int; block_size + 1] = [0; block_size + 1],
}

// Starts an empty recording. The behaviors must have different names, and none may be `unscored`.
pub fn Builder.new(behaviors: [Str]) -> Builder fails Problem {
  var labels = List<Text>(), codes = Map<Text, Int>()
  for code, label in behaviors + [unscored] {
    if codes.has(label) { fail :duplicate_label(label) }
    codes[label] = code
    labels.push(label)
  }

  many = if labels.size > running.most_labels { ManyLabels(labels.size) } else { none }
  Builder { many, shortcuts: Shortcuts(labels), labels, codes }
}

// Adds frames to the end of the recording. If they have the last bout's label, they join it.
pub fn Builder.add(edit self, label: Str, frames: Int) fails Problem {
  claim if succeeds { @frames == old @frames + frames } else { identical(self, old self) }

  code = @code_of(label)
  check_length(@frames, frames)
  @append(code, frames)
}

// Adds a stretch that starts at a given frame, as a person's scoring sheet lists them. It can't
// start before the recording's end, and the frames that it skips are unscored.
pub fn Builder.add_at(edit self, label: Str, start: Int, frames: Int) fails Problem {
  claim if succeeds { @frames == start + frames } else { identical(self, old self) }

  code = @code_of(label)
  if start < @frames { fail :out_of_order(start) }
  check_length(start, frames)
  @append(unscored_code(@labels), start - @frames)
  @append(code, frames)
}

// Adds a frame for each code, as a classifier gives them. A code is a position in the list of
// behaviors, or -1 for unscored. A bout can carry on from one call to the next.
pub fn Builder.add_frames(edit self, codes: [Int]) fails Problem {
  claim if succeeds { @frames == old @frames + codes.size } else { identical(self, old self) }

  check_length(@frames, codes.size)
  gap_code = unscored_code(@labels)

  // The rest of a run has the same code as its first frame, so only that one needs checking.
  starts = changes.run_starts(codes)
  for start in starts {
    if not -1 <= codes[start] < gap_code { fail :unknown_code(codes[start]) }
  }

  for start in starts {
    code = codes[start]
    @begin(if code == -1 { gap_code } else { code }, @frames + start)
  }

  @frames += codes.size
}

pub simd fn Builder.finish(take self) -> Index {
  bout_count = @blocks.bodies.size * block_size + @open_bouts
  @open_edges[@open_bouts..].fill(@frames)
  @open_codes[@open_bouts..].fill(running.no_bout)
  if @open_bouts > 0 { @close_block() }
  @blocks.finish()
  if edit @many is some(many) { many.finish(@blocks, @frames) }
  labeling: Labeling = match take @many {
    some(many) => :many(many)
    none => :few(running.for_labels(@blocks, @labels.size))
  }

  Index {
    labels: @labels,
    frames: @frames,
    codes: @codes,
    bouts: bout_count,
    blocks: @blocks,
    labeling,
  }
}

inline fn Builder.code_of(self, label: Str) -> Int fails Problem {
  @shortcuts.get(label) else code_of(@codes, label)
}

fn code_of(codes: Map<Text, Int>, label: Str) -> Int fails Problem {
  codes.get(label) else fail :unknown_label(label)
}

fn check_length(start: Int, frames: Int) fails Problem {
  if frames < 0 { fail :negative_length(frames) }
  if start.checked_add(frames) is none { fail :too_many_frames }
}

inline fn Builder.append(edit self, code: Int, frames: Int) {
  // No frames have no label, so they mustn't split the latest bout.
  if frames == 0 { return }
  @begin(code, @frames)
  @frames += frames
}

// Starts a bout, unless the latest one has the same code. That's hard to predict, so it's written
// down either way, and only counted if it's new.
inline fn Builder.begin(edit self, code: Int, start: Int) {
  @open_edges[@open_bouts] = start
  @open_codes[@open_bouts] = code
  bouts = @open_bouts + Int(code != @last_code)
  @last_code = code
  if bouts <= block_size { @open_bouts = bouts } else { @start_block() }
}

// Closes a full block, and moves the bout that follows it to the start of the next.
simd fn Builder.start_block(edit self) {
  @close_block()
  (@open_edges[0], @open_codes[0]) = (@open_edges[block_size], @open_codes[block_size])
  @open_bouts = 1
}

inline fn Builder.close_block(edit self) {
  @blocks.push(@open_edges, @open_codes[..block_size])
  if edit @many is some(many) { many.push(@open_codes[..@open_bouts]) }
}
