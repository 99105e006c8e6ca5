// Stories that fall quiet.
import stories { Options, Stream }
import ./helpers { hear, start }

test "a story retires exactly when it has been quiet for long enough" {
  var stream = Stream.new(Options { retire_after: 2h })
  quake = hear(edit stream, "quake hits coast").story
  vote = hear(edit stream, "council passes budget").story
  _ = hear(edit stream, "quake hits coast", 1h)
  expect stream.advance(start + 2h - 1us).is_empty() and stream.live_stories() == [quake, vote]
  expect stream.advance(start + 2h) == [vote] and stream.live_stories() == [quake]
  expect not stream.is_live(vote) and stream.is_live(quake)
  expect hear(edit stream, "unrelated", 3h).retired == [quake]
}

test "a retired story keeps its members, and even a copy doesn't join it" {
  var stream = Stream.new(Options { retire_after: 2h })
  first = hear(edit stream, "quake hits coast")
  second = hear(edit stream, "quake hits coast", 2h)
  expect second.verdict == :first_report and second.nearest is none
  expect stream.members(first.story) == [first.item] and stream.story_of(first.item) == first.story
  expect stream.vocabulary(first.story).is_empty()

  // Nor does one whose timestamp is from when that story was live.
  third = hear(edit stream, "quake hits coast", 0s)
  expect third.verdict == :repeat and third.story == second.story
}

test "a late item keeps its story live from when it arrives" {
  var stream = Stream.new(Options { retire_after: 2h })
  _ = stream.advance(start + 10h)
  story = hear(edit stream, "quake hits coast", 1h).story
  expect stream.advance(start + 11h).is_empty()
  expect stream.advance(start + 12h) == [story]
}
