// Makes videos that are too long to expand into frames, as lists of bouts.

import random
import ../../bouts { Bout, Builder, Index, unscored }

const texts: List<Text> = List.filled_by(40, code => "b".repeat(code % 20) + "{code}")

// Returns behaviors whose names have many lengths, since a builder looks up short ones its own way.
pub fn varied_names(count: Size) -> List<Str> { texts[..count].map(text => text[..]) }

// A run of stretches that are each up to 2^scale frames, and have some of the labels.
pub data Phase { stretches: u8, scale: Int, labels: u8 } where 0 <= scale <= 48
pub type Phases = List<Phase> where it.size <= 6

// Thousands of short bouts, with sleeps, an outage, and a while in which most labels are missing.
pub fn busy_phases(scale: Int, outage_scale: Int) -> List<Phase> {
  busy = List.filled(4, Phase { stretches: 255, scale, labels: 200 })
  sleeps = Phase { stretches: 5, scale: 16, labels: 200 }
  outage = Phase { stretches: 2, scale: outage_scale, labels: 0 }
  busy + [sleeps] + List.filled(12, Phase { stretches: 255, scale, labels: 0 }) + [outage] + busy
}

pub fn random_video(names: [Str], phases: [Phase], seed: Int) -> List<Bout> {
  var rng = random.new(seed), video = List<Bout>(), start = 0
  for phase in phases {
    for _ in 0..phase.stretches {
      label = names.get(rng.below(Int(phase.labels) + 2) % (names.size + 1) - 1) else unscored
      end = start + 1 + rng.below(1 << phase.scale)
      if video.last()?.label != label { video.push(Bout { label, start, end }) }
      video[video.size - 1].end = end
      start = end
    }
  }

  video
}

pub fn index_of_bouts(names: [Str], video: [Bout]) -> Index {
  var builder = Builder(names)
  for bout in video { builder.add(bout.label, bout.frames()) }
  builder.finish()
}

// Half of a window's edges are at the edges of bouts.
pub fn any_edge(edit rng: random.Rng, video: [Bout]) -> Int {
  bout = rng.choice(video) else return 0
  [bout.start, bout.end, bout.end - 1, bout.start + rng.below(bout.frames())][rng.below(4)]
}
