// How a story's terms fade and are forgotten.
import stories { Options, Stream }
import ./helpers { hear, start, weights }

test "a term's weight halves in each half-life" {
  half_life = each(1us, 1h)
  var stream = Stream.new(Options { half_life })
  story = hear(edit stream, "a b c d").story
  _ = hear(edit stream, "c d e f", 2 * half_life)
  expect weights(stream, story)
    == [("c", 0.625), ("d", 0.625), ("e", 0.5), ("f", 0.5), ("a", 0.125), ("b", 0.125)]
}

test "terms of equal weight are listed in sorted order, whichever came first" {
  var stream = Stream.new()
  story = hear(edit stream, "m n y z").story
  _ = hear(edit stream, "m n a b")
  expect weights(stream, story)
    == [("m", 1.0), ("n", 1.0), ("a", 0.5), ("b", 0.5), ("y", 0.5), ("z", 0.5)]
}

test "a story that has moved on no longer draws items about its beginning" {
  half_life = each(1h, 1000h)
  var stream = Stream.new(Options { half_life })
  _ = hear(edit stream, "quake hits coast town")
  _ = hear(edit stream, "coast town rebuilding funds", 10h)
  expect (hear(edit stream, "quake hits", 10h).verdict == :first_report) == (half_life == 1h)
}

test "a term is new again once it's forgotten" {
  after = each(3h - 1us, 3h)
  var stream = Stream.new(Options { forget_after: 3h })
  story = hear(edit stream, "quake coast tsunami").story
  _ = hear(edit stream, "quake coast rescue", 2h)
  _ = hear(edit stream, "unrelated", after)
  expect stream.vocabulary(story).any(entry => entry.term == "tsunami") == (after < 3h)
  expect hear(edit stream, "quake tsunami", after).new_terms
    == if after < 3h { [] } else { ["tsunami"] }
}

test "a late item's terms start out faded, and the clock doesn't go back" {
  var stream = Stream.new(Options { half_life: 1h })
  story = hear(edit stream, "a b c d", 2h).story
  expect hear(edit stream, "c d e f", 1h).new_terms == ["e", "f"]
  expect stream.now() == start + 2h
  expect weights(stream, story)
    == [("c", 0.75), ("d", 0.75), ("a", 0.5), ("b", 0.5), ("e", 0.25), ("f", 0.25)]
}

test "weights stay right over thousands of half-lives" {
  var stream = Stream.new(Options { half_life: 1s, forget_after: 1s })
  story = hear(edit stream, "a b c first").story
  for n in 1..=3000 {
    expect hear(edit stream, "a b c t{n}", n * 1s).story == story
    weight = 1.0 - 0.5.powi(n + 1)
    expect stream.vocabulary(story)[0].weight.is_near(weight, 1e-12)
  }
}

test "the earliest and latest possible times are handled" {
  earliest = Moment.epoch() - Duration.from_seconds(Int.max_value())
  latest = Moment.epoch() + Duration.from_seconds(Int.max_value())
  var stream = Stream.new(Options { half_life: 1us, max_leap: none })
  first = stream.add(earliest, ["a", "b"])
  second = stream.add(latest, ["a", "b"])
  expect second.retired == [first.story]
  expect stream.add(earliest, ["a", "c"]).story == second.story
  expect stream.vocabulary(second.story).all(entry => entry.weight.is_finite())
}

test "a story that has long been quiet still lists its heaviest term first" {
  var stream = Stream.new(Options { half_life: 1m })
  story = hear(edit stream, "zebra zebra zebra escapes at").story
  _ = stream.advance(start + 18h)
  expect stream.vocabulary(story).map(entry => entry.term) == ["zebra", "at", "escapes"]
}

type Word = ant | bee | cat | dog | eel | fox
type QuietMinutes = Int where 0 <= it < 48 * 60

test "time alone never lifts a lighter term above a heavier one" (
  items: List<(Word, List<Word>)>,
  quiet: QuietMinutes,
) {
  half_life = each(1us, 1s, 1m, 12h)
  var stream = Stream.new(Options { half_life })
  for n, (first, rest) in items {
    at = start + (n % 3) * min(half_life, 1s)
    _ = stream.add(at, ([first] + rest).map(word => Text(word.name)))
  }

  before = copy stream
  _ = stream.advance(start + quiet * 1m)
  for story in stream.live_stories() {
    earlier = Map.of(before.vocabulary(story), entry => (entry.term, entry.weight))
    listed = stream.vocabulary(story).map(entry => earlier[entry.term])
    expect listed.size == earlier.size
    for n in 1..listed.size { expect listed[n - 1] > listed[n] * (1.0 - 1e-9) }
  }
}
