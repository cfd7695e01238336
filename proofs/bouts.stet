// Lemmas that turn facts about codes into the terms of the package's claims.

part of bouts

// No two codes have the same label.
proof fn labels_are_codes(index: Index, code: Int) {
  require 0 <= code < index.labels.size
  claim every frame in 0..index.frames {
    index.has_label(frame, index.labels[code]) == (index.video[frame] == code)
  }
}

proof fn frames_are_ranks(index: Index, code: Int, start: Int, end: Int) {
  require 0 <= code < index.labels.size, index.has_window(start, end)
  claim index.count_frames(index.labels[code], start, end)
    == frames_before(index.video, code, end) - frames_before(index.video, code, start)

  if start < end { frames_are_ranks(index, code, start, end - 1) }
}

proof fn bouts_are_ranks(index: Index, code: Int, end: Int) {
  require 0 <= code < index.labels.size, index.has_window(0, end)
  claim index.count_bouts(index.labels[code], end) == bouts_before(index.video, code, end)

  if end > 0 { bouts_are_ranks(index, code, end - 1) }
}

proof fn all_bouts_are_changes(index: Index, end: Int) {
  require index.has_window(0, end)
  claim index.count_all_bouts(end) == video.all_bouts_before(index.video, end)

  if end > 0 { all_bouts_are_changes(index, end - 1) }
}

// Cutting a whole bout to a window leaves the part of it that's inside.
proof fn cuts_bout(index: Index, from: Int, to: Int, bout: Bout, start: Int, end: Int) {
  require is_bout(index.video, from, to), bout.label == index.label_at(from)
  require bout.start == max(from, start), bout.end == min(to, end), bout.start < bout.end
  claim index.is_part(bout, start, end)
}

// The frames before `end` that have any of the first `count` codes.
spec fn frames_of_codes(shown: [Int], count: Int, end: Int) -> Int {
  if count <= 0 {
    0
  } else {
    frames_of_codes(shown, count - 1, end) + frames_before(shown, count - 1, end)
  }
}

proof fn adds_a_frame(shown: [Int], count: Int, frame: Int) {
  require 0 <= frame < shown.size, count >= 0
  claim frames_of_codes(shown, count, frame + 1)
    == frames_of_codes(shown, count, frame) + Int(0 <= shown[frame] < count)

  if count > 0 { adds_a_frame(shown, count - 1, frame) }
}

// Each frame is counted under one code.
proof fn codes_cover(index: Index, start: Int, end: Int) {
  require index.has_window(start, end)

  spec count = index.labels.size
  claim frames_of_codes(index.video, count, end) - frames_of_codes(index.video, count, start)
    == end - start

  if start < end {
    codes_cover(index, start, end - 1)
    adds_a_frame(index.video, count, end - 1)
  }
}

// Each total is of the code that's its position.
spec fn are_totals(totals: [Total], shown: [Int], start: Int, end: Int) -> Bool {
  every code, total in totals {
    total.frames == frames_before(shown, code, end) - frames_before(shown, code, start)
  }
}

proof fn totals_add_up(totals: [Total], shown: [Int], start: Int, end: Int) {
  require are_totals(totals, shown, start, end)
  claim totals.sum(total => total.frames)
    == frames_of_codes(shown, totals.size, end) - frames_of_codes(shown, totals.size, start)

  if totals.size > 0 { totals_add_up(totals[..totals.size - 1], shown, start, end) }
}

// A slot that starts inside the recording has a whole bout, and the index has its code.
proof fn has_code(index: Index, block: Int, slot: Int) {
  require 0 <= block < index.blocks.bodies.size, 0 <= slot < block_size

  spec (edges, nibble) = (index.blocks.edges[block], index.blocks.bodies[block].nibble(slot))

  require edges[slot] < index.frames

  claim is_bout(index.video, edges[slot], edges[slot + 1])
  claim index.video[edges[slot]] == match index.lengths {
    :few(_) => nibble
    :many(labels) => nibble | (labels.high_bits_of(block * block_size + slot) << nibble_bits)
  }

  prove index.blocks.shows(block, index.video)
  if index.lengths is :many(labels) {
    many_labels.has_code(labels, index.blocks, index.video, block, slot)
  }
}

// A viewer sees nothing until the frame at which a race ends.
proof fn race_is_watched(index: Index, code: Int, cue: Int, onset: Int?, gap: Int?) {
  require 0 <= code < index.labels.size, 0 <= cue < index.frames
  require video.is_race(index.video, (code, index.labels.size - 1), cue, onset, gap)

  spec (label, first) = (index.labels[code], min(onset else index.frames, gap else index.frames))
  claim index.is_quiet(label, cue, first)
  claim index.starts_bout(first, label) == (onset == first)
  claim if gap is some(frame) { index.has_label(frame, unscored) }
  claim if onset is some(frame) { frame < index.frames }

  video.level_means_none(index.video, code, cue, first)
  video.level_means_none(index.video, index.labels.size - 1, cue, first)
}

// Only one delay fits what a viewer sees up to a trial's end.
proof fn trial_has_one_delay(first: Index, second: Index, label: [u8], cue: Int, length: Int) {
  require first.is_same_before(second, cue + length)

  claim every delay: Delay {
    every other: Delay {
      if first.is_trial_delay(label, cue, length, delay)
          and second.is_trial_delay(label, cue, length, other) {
        delay == other
      }
    }
  }

  prove every frame in -1..cue + length {
    first.has_label(frame, label) == second.has_label(frame, label)
      and first.has_label(frame, unscored) == second.has_label(frame, unscored)
  }
}

// Where the last bout of a code before `end` starts, or 0 if there's none.
spec fn last_start(shown: [Int], code: Int, end: Int) -> Int {
  claim 0 <= result <= max(end, 0) and not video.is_under_way(shown, code, result)
  claim bouts_before(shown, code, result) == max(bouts_before(shown, code, end) - 1, 0)

  if end <= 0 { return 0 }
  if video.starts_bout(shown, code, end - 1) { end - 1 } else { last_start(shown, code, end - 1) }
}

// The first of a batch is the next bout after `passed`, and the rest follow it.
proof fn takes_first(shown: [Int], code: Int, passed: Int, edges: [Int], chosen: u64) {
  spec (number, slot) = (bouts_before(shown, code, passed), chosen.trailing_zeros())
  spec rest = masks.clear_first_set_bit(chosen)

  require 0 <= passed <= shown.size, not video.is_under_way(shown, code, passed)
  require chosen != 0, video.are_bouts_from(shown, code, number, edges, chosen)

  claim video.is_nth_bout(shown, code, number, edges[slot], edges[slot + 1])
  claim passed <= edges[slot] and every frame in passed..edges[slot] { shown[frame] != code }
  claim bouts_before(shown, code, edges[slot + 1]) == number + 1
  claim not video.is_under_way(shown, code, edges[slot + 1])
  claim rest.count_ones() == chosen.count_ones() - 1
  claim video.are_bouts_from(shown, code, number + 1, edges, rest)

  (start, end) = (edges[slot], edges[slot + 1])
  words.counts_none(chosen, 0, slot)
  words.counts_from(rest, chosen, slot + 1)
  if start < passed { video.ranks_rise(shown, code, start + 1, passed) }
  video.no_bouts(shown, code, passed, start)
  video.ranks_in_bout(shown, code, start, end, end)
}

// The bouts from `number` on are at every other edge before `filled`.
spec fn are_spaced(
  shown: [Int],
  code: Int,
  number: Int,
  edges: Edges,
  chosen: u64,
  filled: Int,
) -> Bool {
  0 <= filled <= block_size and every slot in 0..block_size {
    has_bit(chosen, slot) == (slot < filled and slot % 2 == 0)
      and if has_bit(chosen, slot) {
        video.is_nth_bout(shown, code, number + slot / 2, edges[slot], edges[slot + 1])
      }
  }
}

proof fn spaces_one_more(
  shown: [Int],
  code: Int,
  number: Int,
  earlier: Edges,
  edges: Edges,
  chosen: u64,
  slot: Int,
) {
  require are_spaced(shown, code, number, earlier, chosen, slot), slot % 2 == 0, slot < block_size
  require every k in 0..slot { edges[k] == earlier[k] }
  require video.is_nth_bout(shown, code, number + slot / 2, edges[slot], edges[slot + 1])

  claim are_spaced(shown, code, number, edges, chosen | (u64(1) <<% slot), slot + 2)

  // The new bit leaves the others as they were.
  set_bit_if(chosen, slot, true)
}

proof fn spaced_are_in_order(
  shown: [Int],
  code: Int,
  number: Int,
  edges: Edges,
  chosen: u64,
  filled: Int,
) {
  require are_spaced(shown, code, number, edges, chosen, filled)
  claim video.are_bouts_from(shown, code, number, edges, chosen)
}

// From the end of a bout, a viewer who sees no other start sees none of its frames.
proof fn quiet_is_pause(index: Index, start: Int, end: Int) {
  require video.changes_at(index.video, start), index.has_window(start, end)

  spec (code, gap_code) = (index.video[start - 1], index.labels.size - 1)
  claim if index.is_quiet(index.labels[code], start, end) {
    every frame in start..end {
      index.video[frame] != code and index.video[frame] != gap_code
    }
  }

  if start < end { quiet_is_pause(index, start, end - 1) }
}

// The delay from the end of a bout to the next of its behavior is known if their pause is scored.
proof fn delay_is_pause(index: Index, longest: [Int], start: Int, delay: Delay) {
  require index.has_limits(longest), video.changes_at(index.video, start)

  spec code = index.video[start - 1]

  require index.is_delay(index.labels[code], start, delay)

  claim if delay is :known(frames) and frames <= longest[code] {
    rules.can_bridge(index.video, longest, start, start + frames)
  }

  claim every end: Int {
    if rules.can_bridge(index.video, longest, start, end) {
      delay is :known(frames) and frames <= longest[code]
    }
  }

  if delay is :known(frames) { quiet_is_pause(index, start, start + frames) }
}

proof fn changes_few_frames(index: Index, cleaned: Index, shortest: [Int], longest: [Int]) {
  spec smoothed = rules.smoothed(index.video, shortest)

  require index.has_limits(shortest), index.has_limits(longest)
  require cleaned.labels == index.labels, cleaned.video == rules.bridged(smoothed, longest)

  claim every frame in 0..index.frames {
    cleaned.has_label(frame, unscored)
      == (index.has_label(frame, unscored) or rules.is_stranded(index.video, shortest, frame))
  } by {
    rules.smooths_frame(index.video, shortest, frame)
    rules.bridges_frame(smoothed, longest, frame)
  }

  claim every frame in 0..index.frames {
    cleaned.has_label(frame, index.label_at(frame))
      or rules.is_in_short_bout(index.video, shortest, frame)
      or rules.is_bridged(smoothed, longest, frame)
  }
}
