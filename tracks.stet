// Questions about one label: how much of it there is, and where.

part of bouts

// One label of an index. Its name is looked up once, and the calls below then take about the same
// time however long the recording is. They're inline, so that a caller's loop doesn't copy a track.
pub type Track {
  index: read Index,
  pub readonly label: Str,
  code: Int,
  lengths: TrackLengths,
  frame_total: Int,
  bout_total: Int,
}
  claim 0 <= @code < @index.labels.size and @label == @index.labels[@code]
  claim @frame_total == frames_before(@index.video, @code, @index.frames)
  claim @bout_total == bouts_before(@index.video, @code, @index.frames)
  claim match @lengths {
    :few(own) => own.follows(@index.blocks) and own.code == @code and own.video == @index.video
    :many(runs) => runs.code == @code and runs.video == @index.video
  }

// One label's part of an index's RunningLengths.
type TrackLengths = few(read Running) | many(read Runs)

// Returns the track of a behavior or of `unscored`. A misspelled name fails, where an empty track
// would pass for a mouse that never did it.
pub fn Index.track(self, label: Str) -> Track fails Problem {
  from self
  claim succeeds == @labels.has(label)
  claim if succeeds { identical(result.index, self) and result.label == label }

  @track_of(code_of(@codes, label))
}

inline fn Index.track_of(self, code: Int) -> Track {
  proved require 0 <= code < @labels.size
  claim identical(result.index, self) and result.label == @labels[code]

  lengths: TrackLengths = match @lengths {
    :few(labels) => :few(labels[code])
    :many(labels) => :many(labels.runs[code])
  }

  proof if lengths is :few(own) { running.counts_are_ranks(own, @blocks) }
  (frame_total, bout_total) = match lengths {
    :few(own) => (own.frame_count(), own.bout_count())
    :many(runs) => (runs.ones, runs.count())
  }

  Track { index: self, label: @labels[code], code, lengths, frame_total, bout_total }
}

pub data Total { label: Str, frames: Int }

// Returns the frames that each label has in a window, in the order of `labels`. They add up to the
// window's length.
pub simd fn Index.totals(self, start: Int, end: Int) -> List<Total> fails Problem {
  claim succeeds == @has_window(start, end)
  claim if succeeds {
    result.size == @labels.size and every code, total in result {
      total.label == @labels[code] and total.frames == @count_frames(total.label, start, end)
    }
  }

  claim if succeeds { result.sum(total => total.frames) == end - start }

  check_window(start, end, @frames)
  var totals = @labels.map(label => Total { label, frames: 0 })
  if start == end { return totals }
  match @lengths {
    :few(labels) => {
      frames = running.totals(labels, @blocks, start, end)
      for code, edit total in totals { total.frames = frames[code] }
    }
    :many(labels) => {
      for code, runs in labels.runs { totals[code].frames = runs.rank(end) - runs.rank(start) }
    }
  }

  proof totals_add_up(totals, @video, start, end)
  proof codes_cover(self, start, end)
  prove every code, total in totals {
    total.frames == @count_frames(@labels[code], start, end)
  } by {
    frames_are_ranks(self, code, start, end)
  }

  totals
}

// Returns the frames that have this label in the whole recording.
pub fn Track.frames(self) -> Int {
  claim result == @index.count_frames(@label, 0, @index.frames)

  @frame_total
}

pub fn Track.bout_count(self) -> Int {
  claim result == @index.count_bouts(@label, @index.frames) by {
    bouts_are_ranks(@index, @code, @index.frames)
  }

  @bout_total
}

// Returns the frames that have this label in a window.
pub inline fn Track.frames_in(self, start: Int, end: Int) -> Int fails Problem {
  claim succeeds == @index.has_window(start, end)
  claim if succeeds { result == @index.count_frames(@label, start, end) }

  check_window(start, end, @index.frames)
  proof frames_are_ranks(@index, @code, start, end)
  if start == end { return 0 }
  match @lengths {
    :few(own) => own.frames_in(@index.blocks, start, end)
    :many(runs) => runs.rank(end) - runs.rank(start)
  }
}

// Rank, for frames: returns how many have this label in the window `0..end`.
pub inline fn Track.frames_before(self, end: Int) -> Int fails Problem {
  claim succeeds == @index.has_window(0, end)
  claim if succeeds { result == @index.count_frames(@label, 0, end) }

  check_window(0, end, @index.frames)
  proof frames_are_ranks(@index, @code, 0, end)
  match @lengths {
    :few(own) => own.frames_before(@index.blocks, end)
    :many(runs) => runs.rank(end)
  }
}

// Select, for frames: returns the one of this label that has `number` others before it.
pub inline fn Track.frame(self, number: Int) -> Int? {
  claim (result is not none) == (0 <= number < @frames())
  claim if result is some(frame) {
    @index.has_label(frame, @label) and @index.count_frames(@label, 0, frame) == number
  }

  if not 0 <= number < @frame_total { return none }
  frame = match @lengths {
    :few(own) => own.frame(@index.blocks, number)
    :many(runs) => runs.select(number)
  }

  proof frames_are_ranks(@index, @code, 0, frame)
  frame
}

// Rank, for bouts: returns how many of this label start in the window `0..end`.
pub inline fn Track.bouts_before(self, end: Int) -> Int fails Problem {
  claim succeeds == @index.has_window(0, end)
  claim if succeeds { result == @index.count_bouts(@label, end) }

  check_window(0, end, @index.frames)
  proof bouts_are_ranks(@index, @code, end)
  match @lengths {
    :few(own) => own.bouts_before(@index.blocks, end)
    :many(runs) => runs.started_before(end)
  }
}

// Select, for bouts: returns the one of this label that has `number` others before it. So the
// hundredth is `bout(99)`.
pub inline fn Track.bout(self, number: Int) -> Bout? {
  claim (result is not none) == (0 <= number < @bout_count())
  claim if result is some(bout) {
    bout.label == @label
      and @index.is_whole(bout)
      and @index.count_bouts(@label, bout.start) == number
  }

  if not 0 <= number < @bout_total { return none }
  bout = match @lengths {
    :few(own) => {
      place = own.bout(@index.blocks, number)
      Bout { label: @label, start: place.start, end: place.end }
    }
    :many(runs) => {
      run = try runs.get(number)
      Bout { label: @label, start: run.start, end: run.end }
    }
  }

  proof bouts_are_ranks(@index, @code, bout.start)
  proof cuts_bout(@index, bout.start, bout.end, bout, 0, @index.frames)
  bout
}

// Returns this label's bouts in a window, in order, cut down to the part that's inside it.
pub fn Track.bouts_in(self, start: Int, end: Int) -> TrackBouts fails Problem {
  claim succeeds == @index.has_window(start, end)
  claim if succeeds {
    identical(result.track, self)
      and result.start == start
      and result.at() == start
      and result.end == end
  }

  check_window(start, end, @index.frames)
  proof bouts_are_ranks(@index, @code, start)

  // The last bout that starts before the window may reach into it.
  TrackBouts {
    track: self,
    start,
    end,
    unread: max(@bouts_before(start) - 1, 0),
    passed: proof_only(last_start(@index.video, @code, start)),
  }
}

// It reads a batch of bouts at a time, and `unread` is the number of the first one after those.
pub type TrackBouts {
  track: Track,
  start: Int,
  end: Int,
  unread: Int,
  edges: Edges = [0; block_size + 1],
  // A bit for each of the edges that starts a bout which is still to come.
  chosen: u64 = 0,
  // A frame between the bouts that have been dealt with and the rest.
  passed: ProofOnly<Int>,
}
  claim @track.index.has_window(@start, @end) and 0 <= @passed <= @track.index.frames
  claim not video.is_under_way(@track.index.video, @track.code, @passed)
  claim bouts_before(@track.index.video, @track.code, @passed) == @unread - @chosen.count_ones()
  claim video.are_bouts_from(
    @track.index.video,
    @track.code,
    @unread - @chosen.count_ones(),
    @edges,
    @chosen,
  )

// The frames from here to the window's end are still to come.
spec fn TrackBouts.at(self) -> Int { min(max(@passed, @start), @end) }

pub TrackBouts is Iterator {
  fn next(edit self) -> Bout? {
    claim identical(@track, old @track) and @start == old @start and @end == old @end
    claim if result is some(bout) {
      bout.label == @track.label
        and @track.index.is_part(bout, @start, @end)
        and (old self).at() <= bout.start
        and bout.end == @at()
    }

    claim @at() >= (old self).at()

    // None of the label's frames is skipped.
    claim @track.index.lacks(@track.label, (old self).at(), result?.start else @end)

    spec (shown, code) = (@track.index.video, @track.code)
    proof labels_are_codes(@track.index, code)
    loop {
      invariant @at() >= (old self).at()
      invariant every frame in (old self).at()..@at() { shown[frame] != code }

      if @chosen == 0 {
        proof if @unread == @track.bout_total { video.no_bouts(shown, code, @passed, shown.size) }
        if @unread == @track.bout_total { return none }
        @read_batch()
      }

      slot = @chosen.trailing_zeros()
      run = Run { start: @edges[slot], end: @edges[slot + 1] }
      proof takes_first(shown, code, @passed, @edges, @chosen)
      if run.start >= @end { return none }
      @chosen = masks.clear_first_set_bit(@chosen)
      @passed = proof_only(run.end)
      if part_inside(run, @start, @end) is some(inside) {
        bout = Bout { label: @track.label, start: inside.start, end: inside.end }
        proof cuts_bout(@track.index, run.start, run.end, bout, @start, @end)
        return bout
      }
    }
  }
}

simd fn TrackBouts.read_batch(edit self) {
  proved require @chosen == 0

  blocks = @track.index.blocks
  match @track.lengths {
    :few(own) => {
      (block, chosen) = own.bouts_from(blocks, @unread)
      blocks.read_edges(block, edit @edges)
      @chosen = chosen
    }
    :many(runs) => {
      var walk = runs.walk_from(@unread)
      spec var filled = 0
      for slot in 0..block_size by 2 {
        invariant filled == slot
          and identical(walk.runs, runs)
          and walk.number() == @unread + slot / 2
        invariant are_spaced(runs.video, runs.code, @unread, @edges, @chosen, filled)

        run = walk.next() else break
        spec earlier = @edges
        (@edges[slot], @edges[slot + 1]) = (run.start, run.end)
        proof spaces_one_more(runs.video, runs.code, @unread, earlier, @edges, @chosen, slot)
        @chosen |= u64(1) << slot
        spec filled = slot + 2
        if run.end >= @end { break }
      }

      proof spaced_are_in_order(runs.video, runs.code, @unread, @edges, @chosen, filled)
    }
  }

  @unread += @chosen.count_ones()
}

fn part_inside(run: Run, start: Int, end: Int) -> Run? {
  claim every frame: Int {
    (result is some(kept) and kept.start <= frame < kept.end)
      == (run.start <= frame < run.end and start <= frame < end)
  }

  claim if result is some(kept) { kept.start < kept.end }

  inside = Run { start: max(run.start, start), end: min(run.end, end) }
  if inside.start < inside.end { inside } else { none }
}
