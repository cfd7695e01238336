// An index of what an animal was doing in each frame of a long video, stored as one entry for each
// unbroken stretch, or bout.
//
// Frames, and bouts, are numbered from 0. A window or a bout includes its start and not its end.

pub module

part building, tracks, delays, trials, summaries, cross_checks, disagreements, overlay, cleaning
part terms, theorems, proofs/bouts, proofs/cross_checks

import masks
import ./bits/blocks { Blocks, Codes, Edges }
import ./bits/bodies { block_size }
import ./bits/changes
import ./bits/many_labels { ManyLabels }
import ./bits/nibbles { nibble_bits, nibble_count }
import ./bits/pairing { Shift }
import ./bits/pieces { Matching, Pieces, is_piece, most_pieces }
import ./bits/running { Running }
import ./bits/runs { Run, Runs }
import ./bits/video { bouts_before, frames_before, is_bout, repeated }
import ./bits/words { bit_at }
import ./cleaning_rules as rules
import ./confusion { Confusion, frames_with }
import ./draft { Draft }
import ./shortcuts { Shortcuts }

// The label of footage that nobody has scored. Every index has it, after its behaviors.
pub const unscored: Str = "unscored"

pub data Bout { label: Str, start: Int, end: Int }

pub fn Bout.frames(self) -> Int { @end - @start }

// A call that fails with one of these has changed nothing.
pub type Problem =
  | duplicate_label(Text)
  | unknown_label(Text)
  | unknown_code(Int)
  | negative_length(Int)
  | out_of_order(Int)
  | too_many_frames
  | bad_window(BadWindow)
  | cue_outside_recording(Int)
  | not_a_behavior(Text)
  | duplicate_criterion(Text)
  | negative_criterion(Text)
  | trial_too_short(Int)
  | reserved_label(Text)

// A window that runs backward, or isn't inside a recording of this many frames.
pub data BadWindow { start: Int, end: Int, frames: Int }

pub Problem is Shown {
  fn text(self) -> Text {
    match self {
      :duplicate_label(label) => "there's already a label named \"{label}\""
      :unknown_label(label) => "there's no label named \"{label}\""
      :unknown_code(code) => "{code} is neither a behavior's position nor -1, for unscored"
      :negative_length(frames) => "a stretch can't last {frames} frames"
      :out_of_order(start) => "the stretch at frame {start} starts before the recording's end"
      :too_many_frames => "the recording has more frames than an Int can count"
      :bad_window(bad) => "{bad.start}..{bad.end} isn't a window of the frames 0..{bad.frames}"
      :cue_outside_recording(cue) => "the cue at frame {cue} is outside the recording"
      :not_a_behavior(label) => "\"{label}\" isn't a behavior, so it can't have criteria"
      :duplicate_criterion(label) => "the criteria name \"{label}\" twice"
      :negative_criterion(label) => "the criteria give \"{label}\" a negative number of frames"
      :trial_too_short(length) => "a trial can't last {length} frames, since the cue's is its first"
      :reserved_label(label) =>
        "\"{label}\" can't be a behavior, so label that footage \"unscored\""
    }
  }
}

// A finished recording, which a Builder makes. A label's code is its position in `labels`.
pub type Index {
  pub readonly labels: List<Text>,
  pub readonly frames: Int,
  codes: Map<Text, Int>,
  bouts: Size,
  blocks: Blocks,
  lengths: RunningLengths,
  // The code of each frame.
  video: ProofOnly<List<Int>>,
}
  claim are_labels(@labels, @codes) and every code in @video { 0 <= code < @labels.size }
  claim @frames == @video.size and @blocks.shows_all(@video)
  claim @bouts == video.all_bouts_before(@video, @frames)
  claim match @lengths {
    :few(labels) => labels.size == @labels.size and running.are_for(labels, @blocks, @video)
    :many(labels) => {
      labels.label_count == @labels.size
        and labels.matches(@blocks, @video)
        and labels.are_runs_of(@video)
    }
  }

// The running lengths of each label. Labels are few if each one's code fits in a block.
type RunningLengths = few(List<Running>) | many(ManyLabels)

pub fn Index.bout_count(self) -> Int {
  claim result == @count_all_bouts(@frames) by { all_bouts_are_changes(self, @frames) }

  @bouts
}

// Returns the whole bout that a frame is in, or none if the frame is outside the recording.
pub simd fn Index.bout_at(self, frame: Int) -> Bout? {
  claim (result is not none) == (0 <= frame < @frames)
  claim if result is some(bout) { @is_whole(bout) and bout.start <= frame < bout.end }

  if not 0 <= frame < @frames { return none }
  block = @blocks.block_at(frame)
  place = @blocks.place_at(block, frame)
  var code: Int = @blocks.bodies[block].code(place.slot)
  if @lengths is :many(labels) { code |= labels.high_part(block, place.slot) }
  proof has_code(self, block, place.slot)
  Bout { label: @labels[code], start: place.start, end: place.end }
}

// Returns the bouts of every label in a window, in order, cut down to the part that's inside it.
pub fn Index.bouts_in(self, start: Int, end: Int) -> Bouts fails Problem {
  claim succeeds == @has_window(start, end)
  claim if succeeds {
    identical(result.index, self) and result.at == start and result.end == end
  }

  check_window(start, end, @frames)
  Bouts { index: self, at: start, end }
}

// The frames `at..end` are still to come.
pub type Bouts { index: read Index, at: Int, end: Int, reader: Reader = Reader {} }
  claim @index.has_window(@at, @end) and @reader.is_for(@index)
  claim @at == @end
    or @reader.slot == block_size
    or @reader.block >= 0 and @reader.edges[@reader.slot] == @at

pub Bouts is Iterator {
  fn next(edit self) -> Bout? {
    claim identical(@index, old @index) and @end == old @end
    claim (result is none) == (old @at == @end)
    claim match result {
      some(bout) =>
        bout.start == old @at and bout.end == @at and @index.is_part(bout, old @at, @end)
      none => @at == @end
    }

    if @at == @end { return none }
    if @reader.slot == block_size { @reader.seek(@index, @at) }
    spec (from, to) = (@reader.edges[@reader.slot], @reader.edges[@reader.slot + 1])
    (start, code) = (@at, @reader.codes[@reader.slot])
    @reader.slot += 1
    @at = min(@reader.edges[@reader.slot], @end)
    bout = Bout { label: @index.labels[code], start, end: @at }
    proof cuts_bout(@index, from, to, bout, start, @end)
    bout
  }
}

// One block's bouts in full, and a place among them. It starts out past the end of no block.
type Reader {
  block: Int = -1,
  slot: Int where 0 <= it <= block_size = block_size,
  edges: Edges = [0; block_size + 1],
  codes: Codes = [0; block_size],
}

spec fn Reader.is_for(self, index: Index) -> Bool {
  if @block == -1 { return @edges[0] == @edges[block_size] }
  0 <= @block < index.blocks.bodies.size
    and @edges == index.blocks.edges[@block]
    and every slot in 0..block_size {
      if @edges[slot] < index.frames {
        is_bout(index.video, @edges[slot], @edges[slot + 1])
          and @codes[slot] == index.video[@edges[slot]]
      }
    }
}

// Moves to the bout that a frame is in.
simd fn Reader.seek(edit self, index: Index, frame: Int) {
  proved require @is_for(index) and 0 <= frame < index.frames
  claim @is_for(index) and @block >= 0
  claim @slot < block_size and @edges[@slot] <= frame < @edges[@slot + 1]

  if not @edges[0] <= frame < @edges[block_size] {
    is_next = @block >= 0 and frame == @edges[block_size]
    @block = if is_next { @block + 1 } else { index.blocks.block_at(frame) }
    index.blocks.read_edges(@block, edit @edges)
    index.blocks.bodies[@block].read_codes(edit @codes)
    if index.lengths is :many(labels) { labels.add_high_bits(@block, edit @codes) }
    prove every slot in 0..block_size {
      if @edges[slot] < index.frames {
        is_bout(index.video, @edges[slot], @edges[slot + 1])
          and @codes[slot] == index.video[@edges[slot]]
      }
    } by {
      has_code(index, @block, slot)
    }

    prove @edges[0] <= frame < @edges[block_size]
  }

  passed = masks.bitmask_x64(k => @edges[k + 1] <= frame)
  proof words.counts_leading(passed)
  @slot = passed.count_ones()
}

// Returns the code and the end of the bout that starts at a frame.
inline fn Reader.bout_from(edit self, index: Index, start: Int) -> (Int, Int) {
  proved require @is_for(index) and 0 <= start < index.frames and rules.is_edge(index.video, start)
  claim @is_for(index) and is_bout(index.video, start, result.1) and result.0 == index.video[start]
  claim rules.is_edge(index.video, result.1)

  @seek(index, start)
  (@codes[@slot], @edges[@slot + 1])
}

// Returns about how much memory the bouts take. It leaves out the labels' names, and a fixed cost
// of about 300 bytes for each label.
pub fn Index.size_in_bytes(self) -> Int {
  @blocks.size_in_bytes() + match @lengths {
    :few(labels) => labels.sum(label => label.size_in_bytes())
    :many(labels) => labels.size_in_bytes()
  }
}

// The names are all different, and the map has the position of each. The last is `unscored`, and no
// behavior has that name, however it's capitalized.
spec fn are_labels(labels: [Text], codes: Map<Text, Int>) -> Bool {
  labels.size > 0
    and labels[labels.size - 1] == unscored
    and are_codes(codes, labels)
    and every code in 0..labels.size - 1 { not spells_unscored(labels[code]) }
}

spec fn are_codes(codes: Map<Text, Int>, labels: [Text]) -> Bool {
  (every code, label in labels { codes.get(label) == code })
    and every label, code in codes { 0 <= code < labels.size and labels[code] == label }
}

fn unscored_code(labels: [Text]) -> Int { labels.size - 1 }

// A window isn't cut to fit, because its totals would then not add up to its length.
fn check_window(start: Int, end: Int, frames: Int) fails Problem {
  claim succeeds == (0 <= start and start <= end and end <= frames)

  if not 0 <= start <= end <= frames { fail :bad_window(BadWindow { start, end, frames }) }
}
