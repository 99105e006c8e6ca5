import sim
import tasks
import ./tests/helpers { hear, start, weights }

test "unrelated items begin their own stories" {
  var stream = Stream.new()
  quake = hear(edit stream, "quake hits coast")
  vote = hear(edit stream, "council passes budget")
  expect quake.verdict == :first_report and vote.verdict == :first_report
  expect stream.story_of(quake.item) == quake.story and stream.story_of(vote.item) == vote.story
  expect stream.members(quake.story) == [quake.item] and stream.members(vote.story) == [vote.item]
}

test "an item with no terms is refused" {
  var stream = Stream.new()
  expect hear(edit stream, "") fails :no_terms
  expect stream.item_count() == 0
}

test "identifiers that were never given out find nothing" {
  stream = Stream.new()
  expect stream.story_of(0) is none and stream.members(0).is_empty()
  expect stream.resolve(0) is none and not stream.is_live(0) and stream.vocabulary(0).is_empty()
}

test "a first report is all new" {
  var stream = Stream.new()
  first = hear(edit stream, "quake hits coast quake")
  expect first.new_terms == ["coast", "hits", "quake"] and first.novelty == 1.0
}

test "a similar item with enough new terms is a development" {
  var stream = Stream.new()
  first = hear(edit stream, "quake hits coast")
  second = hear(edit stream, "quake coast tsunami warning")
  expect second.verdict == :development and second.story == first.story
  expect second.new_terms == ["tsunami", "warning"] and second.novelty == 0.5
}

test "a rewording is a repeat, and still lists its new terms" {
  var stream = Stream.new()
  first = hear(edit stream, "strong quake hits north coast")
  second = hear(edit stream, "strong quake strikes north coast")
  expect second.verdict == :repeat and second.story == first.story
  expect second.new_terms == ["strikes"] and second.novelty == 0.2
}

test "an item that only combines what its story has said is a repeat" {
  var stream = Stream.new()
  _ = hear(edit stream, "quake hits coast")
  _ = hear(edit stream, "quake coast tsunami warning")
  summary = hear(edit stream, "tsunami hits coast")
  expect summary.verdict == :repeat and summary.new_terms.is_empty()
}

test "reaching a threshold exactly is enough" {
  var stream =
    Stream.new(Options { join_similarity: 0.5, merge_similarity: 0.5, development_novelty: 0.5 })
  _ = hear(edit stream, "a b c d")
  expect hear(edit stream, "a b x y").verdict == :development
}

test "development_novelty decides between a development and a repeat" {
  (development_novelty, text, verdict) = each(
    (0.2, "a b c d x", Verdict.development),
    (0.21, "a b c d x", Verdict.repeat),
    (0.6, "a b x y z", Verdict.development),
    (0.61, "a b x y z", Verdict.repeat),
  )

  var stream = Stream.new(Options { development_novelty })
  _ = hear(edit stream, "a b c d e")
  expect hear(edit stream, text).verdict == verdict
}

test "the defaults are those in the README" {
  expect Options {} == Options {
    join_similarity: 0.3,
    near_copy_similarity: 0.9,
    development_novelty: 0.25,
    merge_similarity: 0.4,
    half_life: 12h,
    forget_after: 72h,
    retire_after: 48h,
    max_leap: 720h,
    status_terms: [],
  }
}

test "a threshold is above 0 and at most 1, and a period is more than zero" {
  expect Threshold.of(0.0) is none and Threshold.of(1.000001) is none
  expect Threshold.of(0.0 / 0.0) is none
  expect Threshold.of(0.000001) is not none and Threshold.of(1.0) is not none
  expect Period.of(0s) is none and Period.of(1us) is not none
}

fn joining_at(join_similarity: Threshold) -> Options { Options { join_similarity } }

test "join_similarity can't be more than merge_similarity" {
  expect joining_at(0.4).merge_similarity == 0.4
  sim.allow_panics(1)
  expect tasks.isolated(() => joining_at(0.41)) fails tasks.StopReport { .. }
}

test "by default, weights halve in 12h, terms last 72h, and a quiet story lasts 48h" {
  var stream = Stream.new()
  story = hear(edit stream, "a b c d").story
  _ = stream.advance(start + 12h)
  expect weights(stream, story) == [("a", 0.25), ("b", 0.25), ("c", 0.25), ("d", 0.25)]

  _ = hear(edit stream, "a b c", 36h)
  _ = stream.advance(start + 72h - 1us)
  expect stream.vocabulary(story).map(entry => entry.term) == ["a", "b", "c", "d"]
  _ = stream.advance(start + 72h)
  expect stream.vocabulary(story).map(entry => entry.term) == ["a", "b", "c"]

  expect stream.advance(start + 36h + 48h - 1us).is_empty()
  expect stream.advance(start + 36h + 48h) == [story]
}

test "an item that's as close to two stories joins the older" {
  var stream = Stream.new()
  older = hear(edit stream, "x y")
  _ = hear(edit stream, "a b")
  expect hear(edit stream, "a x").story == older.story
}

test "terms that many stories have don't tie items together" {
  var stream = Stream.new()
  for n in 0..20 {
    _ = hear(edit stream, "the of a{n} b{n} c{n} d{n} e{n} f{n} g{n}")
  }

  _ = hear(edit stream, "the of quake coast")
  expect hear(edit stream, "the of budget vote").verdict == :first_report
}

test "but a footer that's left in can fold unrelated tickets into one story" {
  (footer, story_count) = each(("a b c d e f g h i j k l", 1), ("", 20))
  var stream = Stream.new()
  for n in 0..20 {
    own = List.filled_by(if n % 2 == 0 { 30 } else { 5 }, i => "t{n}w{i}")
    _ = hear(edit stream, "{own.join(" ")} {footer}")
  }

  expect stream.live_stories().size == story_count
}

test "a subject that has split into many stories can still gather items" {
  var stream = Stream.new()
  for n in 0..100 {
    _ = hear(
      edit stream,
      "login fails after update a{n} b{n} c{n} d{n} e{n} f{n} g{n} h{n} i{n} j{n}",
    )
  }

  expect stream.live_stories().size == 100
  first = hear(edit stream, "login fails after update today")
  expect hear(edit stream, "login fails after update again").story == first.story
}

test "a term's weight halves in each half-life" {
  half_life = each(1us, 1h)
  var stream = Stream.new(Options { half_life })
  story = hear(edit stream, "a b c d").story
  _ = hear(edit stream, "c d e f", 2 * half_life)
  expect weights(stream, story)
    == [("c", 0.625), ("d", 0.625), ("e", 0.5), ("f", 0.5), ("a", 0.125), ("b", 0.125)]
}

test "terms of equal weight are listed in sorted order, whichever came first" {
  var stream = Stream.new()
  story = hear(edit stream, "m n y z").story
  _ = hear(edit stream, "m n a b")
  expect weights(stream, story)
    == [("m", 1.0), ("n", 1.0), ("a", 0.5), ("b", 0.5), ("y", 0.5), ("z", 0.5)]
}

test "a story that has moved on no longer draws items about its beginning" {
  half_life = each(1h, 1000h)
  var stream = Stream.new(Options { half_life })
  _ = hear(edit stream, "quake hits coast town")
  _ = hear(edit stream, "coast town rebuilding funds", 10h)
  expect (hear(edit stream, "quake hits", 10h).verdict == :first_report) == (half_life == 1h)
}

test "a term is new again once it's forgotten" {
  after = each(3h - 1us, 3h)
  var stream = Stream.new(Options { forget_after: 3h })
  story = hear(edit stream, "quake coast tsunami").story
  _ = hear(edit stream, "quake coast rescue", 2h)
  _ = hear(edit stream, "unrelated", after)
  expect stream.vocabulary(story).any(entry => entry.term == "tsunami") == (after < 3h)
  expect hear(edit stream, "quake tsunami", after).new_terms
    == if after < 3h { [] } else { ["tsunami"] }
}

test "a late item's terms start out faded, and the clock doesn't go back" {
  var stream = Stream.new(Options { half_life: 1h })
  story = hear(edit stream, "a b c d", 2h).story
  expect hear(edit stream, "c d e f", 1h).new_terms == ["e", "f"]
  expect stream.now() == start + 2h
  expect weights(stream, story)
    == [("c", 0.75), ("d", 0.75), ("a", 0.5), ("b", 0.5), ("e", 0.25), ("f", 0.25)]
}

test "weights stay right over thousands of half-lives" {
  var stream = Stream.new(Options { half_life: 1s, forget_after: 1s })
  story = hear(edit stream, "a b c first").story
  for n in 1..=3000 {
    expect hear(edit stream, "a b c t{n}", n * 1s).story == story
    weight = 1.0 - 0.5.powi(n + 1)
    expect stream.vocabulary(story)[0].weight.is_near(weight, 1e-12)
  }
}

test "a story retires exactly when it has been quiet for long enough" {
  var stream = Stream.new(Options { retire_after: 2h })
  quake = hear(edit stream, "quake hits coast").story
  vote = hear(edit stream, "council passes budget").story
  _ = hear(edit stream, "quake hits coast", 1h)
  expect stream.advance(start + 2h - 1us).is_empty() and stream.live_stories() == [quake, vote]
  expect stream.advance(start + 2h) == [vote] and stream.live_stories() == [quake]
  expect not stream.is_live(vote) and stream.is_live(quake)
  expect hear(edit stream, "unrelated", 3h).retired == [quake]
}

test "a retired story keeps its members, and even a copy doesn't join it" {
  var stream = Stream.new(Options { retire_after: 2h })
  first = hear(edit stream, "quake hits coast")
  second = hear(edit stream, "quake hits coast", 2h)
  expect second.verdict == :first_report and second.nearest is none
  expect stream.members(first.story) == [first.item] and stream.story_of(first.item) == first.story
  expect stream.vocabulary(first.story).is_empty()

  // Nor does one whose timestamp is from when that story was live.
  third = hear(edit stream, "quake hits coast", 0s)
  expect third.verdict == :repeat and third.story == second.story
}

test "a late item keeps its story live from when it arrives" {
  var stream = Stream.new(Options { retire_after: 2h })
  _ = stream.advance(start + 10h)
  story = hear(edit stream, "quake hits coast", 1h).story
  expect stream.advance(start + 11h).is_empty()
  expect stream.advance(start + 12h) == [story]
}

test "the earliest and latest possible times are handled" {
  earliest = Moment.epoch() - Duration.from_seconds(Int.max_value())
  latest = Moment.epoch() + Duration.from_seconds(Int.max_value())
  var stream = Stream.new(Options { half_life: 1us, max_leap: none })
  first = stream.add(earliest, ["a", "b"])
  second = stream.add(latest, ["a", "b"])
  expect second.retired == [first.story]
  expect stream.add(earliest, ["a", "c"]).story == second.story
  expect stream.vocabulary(second.story).all(entry => entry.weight.is_finite())
}

expect "{Refusal.no_terms}" == "the item has no terms"

test "a story that has long been quiet still lists its heaviest term first" {
  var stream = Stream.new(Options { half_life: 1m })
  story = hear(edit stream, "zebra zebra zebra escapes at").story
  _ = stream.advance(start + 18h)
  expect stream.vocabulary(story).map(entry => entry.term) == ["zebra", "at", "escapes"]
}

type Word = ant | bee | cat | dog | eel | fox
type QuietMinutes = Int where 0 <= it < 48 * 60

test "time alone never lifts a lighter term above a heavier one" (
  items: List<(Word, List<Word>)>,
  quiet: QuietMinutes,
) {
  half_life = each(1us, 1s, 1m, 12h)
  var stream = Stream.new(Options { half_life })
  for n, (first, rest) in items {
    at = start + (n % 3) * min(half_life, 1s)
    _ = stream.add(at, ([first] + rest).map(word => Text(word.name)))
  }

  before = copy stream
  _ = stream.advance(start + quiet * 1m)
  for story in stream.live_stories() {
    earlier = Map.of(before.vocabulary(story), entry => (entry.term, entry.weight))
    listed = stream.vocabulary(story).map(entry => earlier[entry.term])
    expect listed.size == earlier.size
    for n in 1..listed.size { expect listed[n - 1] > listed[n] * (1.0 - 1e-9) }
  }
}
