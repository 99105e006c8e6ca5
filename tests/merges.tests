// Stories that converge as items arrive. corrections.tests has the merges that an editor causes.
import stories { Options, StoryId, Stream }
import ./helpers { hear, start, weights }

test "stories merge when they converge, and the larger survives" {
  // The last three items bring the stories' similarity to 0.26, 0.37 and 0.46.
  var stream = Stream.new()
  smoke = hear(edit stream, "smoke over harbor district")
  fire = hear(edit stream, "warehouse fire crews called")
  expect hear(edit stream, "warehouse fire crews harbor").merged.is_empty()
  expect hear(edit stream, "warehouse fire smoke harbor").merged.is_empty()
  expect hear(edit stream, "smoke harbor district warehouse fire").merged.is_empty()
  bridge = hear(edit stream, "warehouse fire smoke over harbor district")
  expect bridge.story == fire.story and bridge.merged == [smoke.story]
  expect stream.live_stories() == [fire.story] and stream.story_of(smoke.item) == fire.story

  // The old identifier works everywhere.
  expect stream.resolve(smoke.story) == fire.story and stream.is_live(smoke.story)
  expect stream.members(smoke.story) == [0, 1, 2, 3, 4, 5]
  expect weights(stream, smoke.story) == weights(stream, fire.story)

  again = hear(edit stream, "smoke over harbor district")
  expect again.verdict == :repeat and again.story == fire.story
  expect hear(edit stream, "smoke over district").nearest?.item == smoke.item
}

test "an identifier leads through a chain of merges, even to a retired story" {
  var stream = Stream.new(Options { join_similarity: 0.2, merge_similarity: 0.2, retire_after: 1h })
  first = hear(edit stream, "a b").story
  second = hear(edit stream, "c d").story
  expect hear(edit stream, "c d a").merged == [first]
  third = hear(edit stream, "x y").story
  for _ in 0..3 { _ = hear(edit stream, "x y") }
  for _ in 0..3 { _ = hear(edit stream, "x y c d") }
  expect stream.resolve(first) == third and stream.resolve(second) == third

  expect stream.advance(start + 1h) == [third]
  expect stream.resolve(first) == third and not stream.is_live(first)
}

test "one item can merge several stories" {
  var stream = Stream.new(Options { join_similarity: 0.2, merge_similarity: 0.2 })
  for text in ["a", "b", "c"] { _ = hear(edit stream, text) }
  bridge = hear(edit stream, "a b c")
  expect bridge.story == 0 and bridge.merged == [1, 2] and stream.live_stories() == [0]
}

test "a merge can bring in a story that shares nothing with the item" {
  // Each pair starts at 0.5. The late item lifts the first pair to 0.54, and their sum is then as
  // close to the third story.
  var stream = Stream.new(Options { half_life: 1h, join_similarity: 0.52, merge_similarity: 0.52 })
  for text in ["s u", "s v", "u v"] { _ = hear(edit stream, text, 3h) }
  expect hear(edit stream, "s", 0s).merged == [1, 2]
}

test "a short ticket merges the tickets that share its footer, closest first" {
  footer = List.filled_by(12, i => "f{i}")
  var stream = Stream.new()
  for n in 0..4000 {
    own = List.filled_by(if n < 2 { 60 } else { 12 }, i => "t{n}w{i}")
    expect stream.add(start + n * 5s, own + footer).verdict == :first_report
  }

  arrival = stream.add(start + 4000 * 5s, footer + ["help"])
  expect arrival.story == 2
  expect arrival.merged == List.filled_by(3997, n => StoryId(n + 3)) + [0, 1]
}

test "a story can absorb one that's millions of half-lives newer" {
  var stream = Stream.new(Options { half_life: 1ms, join_similarity: 0.15, merge_similarity: 0.15 })
  older = hear(edit stream, "a b").story
  for _ in 0..2 { _ = hear(edit stream, "a b") }
  newer = hear(edit stream, "c d", 1h).story
  _ = hear(edit stream, "c d", 0s)
  expect hear(edit stream, "a b c d", 0s).merged == [newer]
  expect weights(stream, older) == [("c", 0.707106781), ("d", 0.707106781), ("a", 0.0), ("b", 0.0)]
}
