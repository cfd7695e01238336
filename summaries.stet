// Counts and averages delays.

part of bouts

// How many delays there were of each kind, and the total lengths of the known ones and the misses.
pub data DelaySummary {
  known: Int,
  unknown: Int,
  no_next_bout: Int,
  misses: Int = 0,
  under_way: Int = 0,
  known_frames: i128,
  miss_frames: i128 = 0,
}

// Sums up delays, which can come from several recordings, and from trials of different lengths.
pub fn summarize(delays: [Delay]) -> DelaySummary {
  claim result.known == delays.count(delay => delay is :known(_))
  claim result.unknown == delays.count(delay => delay is :unknown)
  claim result.no_next_bout == delays.count(delay => delay is :no_next_bout)
  claim result.misses == delays.count(delay => delay is :miss(_))
  claim result.under_way == delays.count(delay => delay is :under_way)
  claim result.known_frames == delays.sum(delay => if delay is :known(frames) { frames } else { 0 })
  claim result.miss_frames == delays.sum(delay => if delay is :miss(frames) { frames } else { 0 })
  claim result.known + result.unknown + result.no_next_bout + result.misses + result.under_way
    == delays.size

  var known = 0, unknown = 0, no_next_bout = 0, misses = 0, under_way = 0
  var known_frames = i128(0), miss_frames = i128(0)
  for delay in delays {
    match delay {
      :known(frames) => {
        known += 1
        known_frames += frames
      }
      :unknown => unknown += 1
      :no_next_bout => no_next_bout += 1
      :miss(frames) => {
        misses += 1
        miss_frames += frames
      }
      :under_way => under_way += 1
    }
  }

  DelaySummary { known, unknown, no_next_bout, misses, under_way, known_frames, miss_frames }
}

// Returns the mean of the known delays, in frames, or none if there weren't any.
pub fn DelaySummary.mean(self) -> F64? {
  claim (result is none) == (@known == 0)
  claim if result is some(mean) { identical(mean, F64(@known_frames) / F64(@known)) }

  if @known == 0 { none } else { F64(@known_frames) / F64(@known) }
}

// Returns the mean of the known delays and the misses together, with each miss at its own trial's
// length, or none if there were neither.
pub fn DelaySummary.mean_with_misses(self) -> F64? {
  claim (result is none) == (@known + @misses == 0)
  claim if result is some(mean) {
    identical(mean, F64(@known_frames + @miss_frames) / F64(@known + @misses))
  }

  count = @known + @misses
  if count == 0 { none } else { F64(@known_frames + @miss_frames) / F64(count) }
}
