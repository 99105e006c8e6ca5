// What the tests in this folder share. The plain version in model.tests uses none of it.
import stories { Arrival, Options, StoryId, Stream }

pub const start = Moment.epoch()
pub const status_terms: List<Text> = ["issued", "lifted", "resolved"]

// Adds an item whose terms are these words, and which is dated this long after `start`.
pub fn hear(edit stream: Stream, text: Str, after: Duration = 0s) -> Arrival {
  stream.add(start + after, text.words().map(word => Text(word)))
}

// A stream that has had each of these items at `start`.
pub fn stream_of(texts: [Str], options: Options = Options {}) -> Stream {
  var stream = Stream.new(options)
  for text in texts { _ = hear(edit stream, text) }
  stream
}

// A story's vocabulary, to nine places.
pub fn weights(stream: Stream, story: StoryId) -> List<(Text, F64)> {
  stream.vocabulary(story).map(entry => (entry.term, entry.weight.round_to(9)))
}
