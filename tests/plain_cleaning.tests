// The plain version that cleaning is tested against. It follows the rules word for word, on a list
// of bouts, and shares no code with the package.

import ../bouts { Bout, Criterion, Index, ReportRow, unscored }

fn criterion_for(criteria: [Criterion], label: Str) -> Criterion {
  criteria.first_where(it => it.behavior == label) else Criterion { behavior: label }
}

fn is_short(bout: Bout, criteria: [Criterion]) -> Bool {
  bout.end - bout.start < criterion_for(criteria, bout.label).shortest_bout
}

// Neighbors with one label are one bout.
fn joined(video: [Bout]) -> List<Bout> {
  var whole = List<Bout>()
  for bout in video {
    if whole.last()?.label != bout.label { whole.push(bout) }
    whole[whole.size - 1].end = bout.end
  }

  whole
}

fn without_short_bouts(video: [Bout], criteria: [Criterion]) -> List<Bout> {
  var relabeled = copy video
  for at, bout in video {
    if not is_short(bout, criteria) { continue }
    before = video[..at].last_where(it => not is_short(it, criteria))?.label else unscored
    after = video[at..].first_where(it => not is_short(it, criteria))?.label else unscored
    relabeled[at].label = if before != unscored { before } else { after }
  }

  joined(relabeled)
}

// Cleans an index both ways, compares them, and returns the package's result.
pub fn expect_same_cleaning(index: Index, criteria: [Criterion]) -> Index {
  video = index.bouts_in(0, index.frames).list()
  expected = without_short_bouts(video, criteria)
  report = index.labels.filter(label => label != unscored).map(behavior => ReportRow {
    behavior,
    short_bouts: video.count(bout => bout.label == behavior and is_short(bout, criteria)),
  })

  cleaned = index.clean(criteria)
  expect cleaned.index.labels == index.labels and cleaned.index.frames == index.frames
  expect cleaned.index.bouts_in(0, index.frames).list() == expected
  expect cleaned.report == report
  cleaned.index
}
