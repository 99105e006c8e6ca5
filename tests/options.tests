// The defaults, and the options that are refused.
import sim
import stories { Options, Period, Stream, Threshold }
import tasks
import ./helpers { hear, start, weights }

test "the defaults are those in the README" {
  expect Options {} == Options {
    join_similarity: 0.3,
    near_copy_similarity: 0.9,
    development_novelty: 0.25,
    merge_similarity: 0.4,
    half_life: 12h,
    forget_after: 72h,
    retire_after: 48h,
    max_leap: 720h,
    status_terms: [],
  }
}

test "by default, weights halve in 12h, terms last 72h, and a quiet story lasts 48h" {
  var stream = Stream.new()
  story = hear(edit stream, "a b c d").story
  _ = stream.advance(start + 12h)
  expect weights(stream, story) == [("a", 0.25), ("b", 0.25), ("c", 0.25), ("d", 0.25)]

  _ = hear(edit stream, "a b c", 36h)
  _ = stream.advance(start + 72h - 1us)
  expect stream.vocabulary(story).map(entry => entry.term) == ["a", "b", "c", "d"]
  _ = stream.advance(start + 72h)
  expect stream.vocabulary(story).map(entry => entry.term) == ["a", "b", "c"]

  expect stream.advance(start + 36h + 48h - 1us).is_empty()
  expect stream.advance(start + 36h + 48h) == [story]
}

test "a threshold is above 0 and at most 1, and a period is more than zero" {
  expect Threshold.of(0.0) is none and Threshold.of(1.000001) is none
  expect Threshold.of(0.0 / 0.0) is none
  expect Threshold.of(0.000001) is not none and Threshold.of(1.0) is not none
  expect Period.of(0s) is none and Period.of(1us) is not none
}

fn joining_at(join_similarity: Threshold) -> Options { Options { join_similarity } }

test "join_similarity can't be more than merge_similarity" {
  expect joining_at(0.4).merge_similarity == 0.4
  sim.allow_panics(1)
  expect tasks.isolated(() => joining_at(0.41)) fails tasks.StopReport { .. }
}
