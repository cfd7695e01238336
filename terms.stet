// The terms in which the package's calls make their claims. Each looks at a recording frame by
// frame, as a viewer would. None is ever built or run.

part of bouts

// The name is "unscored", in any mix of ASCII capitals and small letters.
pub spec fn spells_unscored(name: [u8]) -> Bool {
  opaque

  name.size == 8 and every at in 0..8 { name[at] == "unscored"[at] or name[at] == "UNSCORED"[at] }
}

// The label that a frame was given.
pub spec fn Index.label_at(self, frame: Int) -> Text {
  require 0 <= frame < @frames

  @labels[@video[frame]]
}

pub spec fn Index.has_label(self, frame: Int, label: [u8]) -> Bool {
  0 <= frame < @frames and @label_at(frame) == label
}

pub spec fn Index.has_window(self, start: Int, end: Int) -> Bool { 0 <= start <= end <= @frames }

// How many of a window's frames have a label.
pub spec fn Index.count_frames(self, label: [u8], start: Int, end: Int) -> Int {
  range_list(start, end).count(frame => @has_label(frame, label))
}

pub spec fn Index.starts_bout(self, frame: Int, label: [u8]) -> Bool {
  @has_label(frame, label) and not @has_label(frame - 1, label)
}

// How many bouts of a label start before a frame.
pub spec fn Index.count_bouts(self, label: [u8], end: Int) -> Int {
  range_list(0, end).count(frame => @starts_bout(frame, label))
}

// How many bouts of any label start before a frame.
pub spec fn Index.count_all_bouts(self, end: Int) -> Int {
  range_list(0, end).count(frame => 0 <= frame < @frames and @starts_bout(frame, @label_at(frame)))
}

// This is all of a bout that's inside a window, and nothing else.
pub spec fn Index.is_part(self, bout: Bout, start: Int, end: Int) -> Bool {
  start <= bout.start < bout.end <= end
    and (every frame in bout.start..bout.end { @has_label(frame, bout.label) })
    and (bout.start == start or not @has_label(bout.start - 1, bout.label))
    and (bout.end == end or not @has_label(bout.end, bout.label))
}

pub spec fn Index.is_whole(self, bout: Bout) -> Bool { @is_part(bout, 0, @frames) }

// All of a window was scored, and no bout of this label starts in it.
pub spec fn Index.is_quiet(self, label: [u8], start: Int, end: Int) -> Bool {
  @has_window(start, end) and every frame in start..end {
    not @has_label(frame, unscored) and not @starts_bout(frame, label)
  }
}

// This is what a viewer finds, who watches from a cue until a bout starts or a frame is unscored.
pub spec fn Index.is_delay(self, label: [u8], cue: Int, delay: Delay) -> Bool {
  match delay {
    :known(frames) => @is_quiet(label, cue, cue + frames) and @starts_bout(cue + frames, label)
    :unknown => any gap in cue..@frames {
      @is_quiet(label, cue, gap) and @has_label(gap, unscored) and not @starts_bout(gap, label)
    }
    :no_next_bout => @is_quiet(label, cue, @frames)
    :miss(_) | :under_way => false
  }
}

// This is what that viewer finds, who also stops after `length` frames.
pub spec fn Index.is_trial_delay(self, label: [u8], cue: Int, length: Int, delay: Delay) -> Bool {
  match delay {
    :known(frames) => frames < length and @is_delay(label, cue, delay)
    :unknown => any gap in cue..cue + length {
      @is_quiet(label, cue, gap) and @has_label(gap, unscored) and not @starts_bout(gap, label)
    }
    :no_next_bout => @frames < cue + length and @is_quiet(label, cue, @frames)
    :miss(frames) => frames == length and @is_quiet(label, cue, cue + length)
    :under_way => false
  }
}

// All of a window was recorded and scored.
pub spec fn Index.is_scored(self, start: Int, end: Int) -> Bool {
  @has_window(start, end) and @lacks(unscored, start, end)
}

// The frame is in a bout of this label that started before it.
pub spec fn Index.is_under_way(self, frame: Int, label: [u8]) -> Bool {
  @has_label(frame, label) and @has_label(frame - 1, label)
}

pub spec fn Index.is_strict_delay(self, label: [u8], cue: Int, length: Int, delay: Delay) -> Bool {
  if not @is_scored(cue, cue + length) { return delay is :unknown }
  if @is_under_way(cue, label) { return delay is :under_way }
  @is_trial_delay(label, cue, length, delay)
}

// The two recordings are the same before a frame. From there on, either may differ or have ended.
pub spec fn Index.is_same_before(self, other: Index, end: Int) -> Bool {
  min(@frames, end) == min(other.frames, end)
    and every frame in 0..min(@frames, end) { other.has_label(frame, @label_at(frame)) }
}

// None of a window's frames has this label.
pub spec fn Index.lacks(self, label: [u8], start: Int, end: Int) -> Bool {
  every frame in start..end { not @has_label(frame, label) }
}

// How many of a window's frames got label `a` from one labeling, and `b` from the other.
spec fn count_labeled(first: Index, second: Index, a: [u8], b: [u8], start: Int, end: Int) -> Int {
  range_list(start, end).count(frame => first.has_label(frame, a) and second.has_label(frame, b))
}

spec fn verdict_of(a: [u8], b: [u8]) -> Verdict {
  if a == unscored or b == unscored { :unscored } else if a == b { :agreed } else { :disagreed }
}

spec fn has_verdict(first: Index, second: Index, frame: Int, verdict: Verdict) -> Bool {
  0 <= frame < min(first.frames, second.frames)
    and verdict_of(first.label_at(frame), second.label_at(frame)) == verdict
}

spec fn count_verdict(first: Index, second: Index, verdict: Verdict, start: Int, end: Int) -> Int {
  range_list(start, end).count(frame => has_verdict(first, second, frame, verdict))
}

spec fn never_disagree(first: Index, second: Index, start: Int, end: Int) -> Bool {
  every frame in start..end { not has_verdict(first, second, frame, :disagreed) }
}

// These frames all got two different behaviors, and the next didn't get both, or ends the window.
spec fn is_disagreement(first: Index, second: Index, found: Disagreement, end: Int) -> Bool {
  found.start < found.end <= end
    and verdict_of(found.first, found.second) == :disagreed
    and (every frame in found.start..found.end {
      first.has_label(frame, found.first) and second.has_label(frame, found.second)
    })
    and (found.end == end
      or not first.has_label(found.end, found.first)
      or not second.has_label(found.end, found.second))
}

// Each criterion names a different one of the behaviors, and has no negative number.
pub spec fn Index.accepts(self, criteria: [Criterion]) -> Bool {
  every at, it in criteria {
    @labels.has(it.behavior)
      and it.behavior != unscored
      and it.shortest_bout >= 0
      and it.longest_pause >= 0
      and every earlier in 0..at { criteria[earlier].behavior != it.behavior }
  }
}

// A label's shortest bout and longest pause, by the first `count` criteria.
spec fn limits_of(label: [u8], criteria: [Criterion], count: Int) -> (Int, Int) {
  if not 0 < count <= criteria.size { return (0, 0) }
  last = criteria[count - 1]
  if last.behavior == label { return (last.shortest_bout, last.longest_pause) }
  limits_of(label, criteria, count - 1)
}

spec fn shortest_bouts(labels: [Text], criteria: [Criterion]) -> [Int] {
  labels.map(label => limits_of(label, criteria, criteria.size).0)
}

spec fn longest_pauses(labels: [Text], criteria: [Criterion]) -> [Int] {
  labels.map(label => limits_of(label, criteria, criteria.size).1)
}

// The code of each frame once the short bouts have gone, and before any pause is bridged.
spec fn Index.smoothed(self, criteria: [Criterion]) -> [Int] {
  rules.smoothed(@video, shortest_bouts(@labels, criteria))
}

// The other index has the same labels, and each frame has the one that the rules give it.
pub spec fn Index.cleans_to(self, criteria: [Criterion], other: Index) -> Bool {
  other.labels == @labels
    and other.frames == @frames
    and other.video == rules.bridged(@smoothed(criteria), longest_pauses(@labels, criteria))
}

pub spec fn Index.is_report(self, criteria: [Criterion], report: [ReportRow]) -> Bool {
  (shortest, longest) = (shortest_bouts(@labels, criteria), longest_pauses(@labels, criteria))
  report.size == @labels.size - 1 and every code, row in report {
    row.behavior == @labels[code]
      and row.short_bouts == rules.count_short(@video, shortest, code, @frames)
      and row.bridged_pauses == rules.count_bridged(@smoothed(criteria), longest, code, @frames)
  }
}

// It has no short bout, and no pause that could be bridged.
pub spec fn Index.is_clean(self, criteria: [Criterion]) -> Bool {
  rules.has_no_short_bout(@video, shortest_bouts(@labels, criteria))
    and rules.has_nothing_to_bridge(@video, longest_pauses(@labels, criteria))
}

pub spec fn Index.is_in_short_bout(self, criteria: [Criterion], frame: Int) -> Bool {
  rules.is_in_short_bout(@video, shortest_bouts(@labels, criteria), frame)
}

// The frame is in a series of short bouts that has a behavior on neither side.
pub spec fn Index.is_stranded(self, criteria: [Criterion], frame: Int) -> Bool {
  rules.is_stranded(@video, shortest_bouts(@labels, criteria), frame)
}

pub spec fn Index.is_in_bridged_pause(self, criteria: [Criterion], frame: Int) -> Bool {
  rules.is_bridged(@smoothed(criteria), longest_pauses(@labels, criteria), frame)
}
