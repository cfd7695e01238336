// The plain version that cleaning is tested against. It follows the rules word for word, on a list
// of bouts, and shares no code with the package.

import ../../bouts { Bout, Criterion, Index, ReportRow, unscored }

fn criterion_for(criteria: [Criterion], label: Str) -> Criterion {
  criteria.first_where(it => it.behavior == label) else Criterion { behavior: label }
}

fn is_short(bout: Bout, criteria: [Criterion]) -> Bool {
  bout.end - bout.start < criterion_for(criteria, bout.label).shortest_bout
}

// Neighbors with one label are one bout.
fn joined(video: [Bout]) -> List<Bout> {
  var whole = List<Bout>()
  for bout in video {
    if whole.last()?.label != bout.label { whole.push(bout) }
    whole[whole.size - 1].end = bout.end
  }

  whole
}

fn without_short_bouts(video: [Bout], criteria: [Criterion]) -> List<Bout> {
  var relabeled = copy video
  for at, bout in video {
    if not is_short(bout, criteria) { continue }
    before = video[..at].last_where(it => not is_short(it, criteria))?.label else unscored
    after = video[at..].first_where(it => not is_short(it, criteria))?.label else unscored
    relabeled[at].label = if before != unscored { before } else { after }
  }

  joined(relabeled)
}

// It also returns the behavior of each pause that it bridged.
fn with_pauses_bridged(video: [Bout], criteria: [Criterion]) -> (List<Bout>, List<Str>) {
  var bouts = copy video, bridged = List<Str>(), at = 0
  while at < bouts.size {
    if far_side_of_bridge(bouts, at, criteria) is some(next) {
      bridged.push(bouts[at].label)
      bouts[at].end = bouts[next].end
      bouts.remove_range(at + 1, next + 1)
    } else {
      at += 1
    }
  }

  (bouts, bridged)
}

// The next bout of the same behavior, if the pause before it can be bridged.
fn far_side_of_bridge(video: [Bout], at: Int, criteria: [Criterion]) -> Int? {
  label = video[at].label
  if label == unscored { return none }
  next = at + 1 + try video[at + 1..].find_where(it => it.label == label)
  pause = video[at + 1..next]
  is_brief = pause.sum(it => it.end - it.start) <= criterion_for(criteria, label).longest_pause
  if is_brief and pause.all(it => it.label != unscored) { next } else { none }
}

// Cleans an index both ways, and compares them. Cleaning the result again must change nothing.
pub fn expect_same_cleaning(index: Index, criteria: [Criterion]) {
  video = index.bouts_in(0, index.frames).list()
  (expected, bridged) = with_pauses_bridged(without_short_bouts(video, criteria), criteria)
  report = index.labels.filter(label => label != unscored).map(behavior => ReportRow {
    behavior,
    short_bouts: video.count(bout => bout.label == behavior and is_short(bout, criteria)),
    bridged_pauses: bridged.count(label => label == behavior),
  })

  cleaned = index.clean(criteria)
  expect cleaned.index.labels == index.labels and cleaned.index.frames == index.frames
  expect cleaned.index.bouts_in(0, index.frames).list() == expected
  expect cleaned.report == report

  again = cleaned.index.clean(criteria.reversed())
  expect again.index.bouts_in(0, index.frames).list() == expected
  expect again.report.all(row => row.short_bouts == 0 and row.bridged_pauses == 0)
}
