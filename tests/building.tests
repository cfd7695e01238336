import ../bouts { Bout, Builder, unscored }
import ./helpers/plain_frames { Stretch }
import ./helpers/recordings { behaviors, drawn, written }

type Way = by_length | by_start | by_codes

test "a video gives the same bouts however it's fed in" (steps: List<(Stretch, Way)>) {
  var builder = Builder(behaviors), start = 0
  for (stretch, way) in steps {
    match way {
      :by_length => builder.add(stretch.label.name, stretch.frames)
      :by_start => builder.add_at(stretch.label.name, start, stretch.frames)
      :by_codes => builder.add_frames(List.filled(stretch.frames, code_of(stretch.label)))
    }

    start += stretch.frames
  }

  video = plain_frames.expand(steps.map(step => step.0))
  index = builder.finish()
  expect index.bouts_in(0, index.frames).list() == plain_frames.bouts_in(video, 0, video.size)
}

fn code_of(label: plain_frames.Label) -> Int {
  if label == :unscored { -1 } else { Int(label) }
}

test "codes give the same bouts in chunks of any size" (stretches: List<Stretch>, size: u8) {
  video = plain_frames.expand(stretches.flat_map(stretch => List.filled(1 + size % 20, stretch)))
  var builder = Builder(behaviors)
  for chunk in video.map(code_of).chunks(Int(size) + 1) { builder.add_frames(chunk) }
  index = builder.finish()
  expect index.bouts_in(0, index.frames).list() == plain_frames.bouts_in(video, 0, video.size)
}

test "the frames that a scoring sheet skips are unscored" {
  var builder = Builder(behaviors)
  builder.add_at("grooming", 2, 2)
  builder.add_at("grooming", 4, 1)
  builder.add_at("grooming", 6, 1)
  builder.add_at(unscored, 9, 0)
  (index, expected) = (builder.finish(), drawn("..ggg.g.."))
  expect index.bouts_in(0, index.frames).list() == expected.bouts_in(0, 9).list()
}

test "a row of no frames has to be in order, and doesn't split a bout" {
  var builder = Builder(behaviors)
  builder.add("resting", 10)
  expect builder.add_at("eating", 5, 0) fails :out_of_order(5)
  builder.add_at("eating", 10, 0)
  builder.add("resting", 5)
  builder.add_at("eating", 20, 0)
  expect written(builder.finish()) == "resting 15, unscored 5"
}

test "a stretch that's refused changes nothing" {
  var builder = Builder(["eating"])
  builder.add("eating", 2)
  expect builder.add("eatng", 1) fails :unknown_label("eatng")
  expect builder.add(unscored, -1) fails :negative_length(-1)
  expect builder.add(unscored, Int.max_value() - 1) fails :too_many_frames
  builder.add("eating", 1)
  index = builder.finish()
  expect index.bouts_in(0, index.frames).list() == [Bout { label: "eating", start: 0, end: 3 }]
}

test "a bad row or a chunk with a bad code changes nothing" {
  var builder = Builder(behaviors)
  builder.add("resting", 3)
  expect builder.add_at("eating", 2, 5) fails :out_of_order(2)
  expect builder.add_at("eatng", 9, 5) fails :unknown_label("eatng")
  expect builder.add_at("eating", 9, -1) fails :negative_length(-1)
  expect builder.add_at("eating", Int.max_value(), 1) fails :too_many_frames
  expect builder.add_frames([0, 1, 3]) fails :unknown_code(3)
  expect builder.add_frames([2, -2]) fails :unknown_code(-2)
  index = builder.finish()
  expect index.frames == 3 and index.bout_count() == 1
}

// A chunk is read 64 frames at a time, and then what's left over one by one.
test "a bad code is refused wherever it is in a chunk" {
  (bad, bout_frames) = (each(3, -2, 256, Int.min_value(), Int.max_value()), each(1, 7, 1000))
  var builder = Builder(behaviors)
  builder.add("resting", 3)
  for at in 0..200 {
    var codes = List.filled_by(200, frame => frame / bout_frames % 4 - 1)
    codes[at] = bad
    expect builder.add_frames(codes) fails :unknown_code(bad)
  }

  expect builder.add_frames(List.filled(5000, 1) + [bad, 4]) fails :unknown_code(bad)
  index = builder.finish()
  expect index.frames == 3 and index.bout_count() == 1
}

test "a full recording takes no more codes" {
  var builder = Builder(behaviors)
  builder.add("resting", Int.max_value() - 1)
  expect builder.add_frames([0, 0]) fails :too_many_frames
  expect builder.add_frames([0]) succeeds
}

test "a name can't be used twice" {
  expect Builder(["eating", "eating"]) fails :duplicate_label("eating")
  expect Builder(["eating", unscored]) fails :duplicate_label("unscored")
}

test "a behavior can't be named unscored, however it's capitalized" {
  name = each("Unscored", "UNSCORED", "unScored")
  expect Builder(["resting", "eating", name]) fails :reserved_label(name)
}

test "a list of behaviors is refused for its first fault" {
  expect Builder(["eating", "eating", "Unscored"]) fails :duplicate_label("eating")
  expect Builder(["Unscored", "eating", "eating"]) fails :reserved_label("Unscored")
}

test "other names are compared exactly" {
  var builder = Builder(["eating", "Eating", "unscored_2"])
  expect builder.add("Unscored", 1) fails :unknown_label("Unscored")
  expect builder.add_at("Unscored", 0, 1) fails :unknown_label("Unscored")
  expect builder.finish().labels == ["eating", "Eating", "unscored_2", "unscored"]
}
