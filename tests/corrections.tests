import stories { Arrival, Correction, CorrectionRefusal, Options, StoryId, Stream }

const start = Moment.epoch()

fn hear(edit stream: Stream, text: Str, after: Duration = 0s) -> Arrival {
  stream.add(start + after, text.words().map(word => Text(word)))
}

fn stream_of(texts: [Str], options: Options = Options {}) -> Stream {
  var stream = Stream.new(options)
  for text in texts { _ = hear(edit stream, text) }
  stream
}

test "a merge unites stories that share nothing, and the larger keeps its identifier" {
  (a, b) = each((StoryId(0), StoryId(1)), (StoryId(1), StoryId(0)))
  var stream = stream_of(["quake coast", "budget vote", "budget vote"])
  expect stream.merge(a, b) == Correction { story: 1, items: [], merged: [0], retired: [] }
  expect stream.members(0) == [0, 1, 2] and stream.live_stories() == [1]
  expect hear(edit stream, "quake coast").story == 1
}

test "a merge can draw in a third story" {
  // The third is at 0.35 to each of the others, and at 0.5 to their sum.
  var stream = stream_of(["a b", "c d", "a c x y"], Options { join_similarity: 0.4 })
  expect stream.live_stories() == [0, 1, 2]
  expect stream.merge(1, 0) == Correction { story: 0, items: [], merged: [1, 2], retired: [] }
}

test "a merge follows earlier merges, and needs two live stories" {
  var stream = stream_of(["a", "b", "c", "d"])
  _ = stream.merge(0, 1)
  expect stream.merge(1, 0) fails :same_story
  expect stream.merge(1, 2).story == 0

  _ = hear(edit stream, "a", 1h)
  expect stream.advance(start + 48h) == [3]
  expect stream.merge(3, 4) fails :not_found
  expect stream.merge(0, 3) fails :retired
  expect stream.merge(3, 3) fails :retired
}

expect "{CorrectionRefusal.retired}" == "a story has retired"
