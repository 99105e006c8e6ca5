// Which story an item joins, and its verdict. Each other subject has a file in tests/.
import ./tests/helpers { hear }

test "unrelated items begin their own stories" {
  var stream = Stream.new()
  quake = hear(edit stream, "quake hits coast")
  vote = hear(edit stream, "council passes budget")
  expect quake.verdict == :first_report and vote.verdict == :first_report
  expect stream.story_of(quake.item) == quake.story and stream.story_of(vote.item) == vote.story
  expect stream.members(quake.story) == [quake.item] and stream.members(vote.story) == [vote.item]
}

test "a first report is all new" {
  var stream = Stream.new()
  first = hear(edit stream, "quake hits coast quake")
  expect first.new_terms == ["coast", "hits", "quake"] and first.novelty == 1.0
}

test "a similar item with enough new terms is a development" {
  var stream = Stream.new()
  first = hear(edit stream, "quake hits coast")
  second = hear(edit stream, "quake coast tsunami warning")
  expect second.verdict == :development and second.story == first.story
  expect second.new_terms == ["tsunami", "warning"] and second.novelty == 0.5
}

test "a rewording is a repeat, and still lists its new terms" {
  var stream = Stream.new()
  first = hear(edit stream, "strong quake hits north coast")
  second = hear(edit stream, "strong quake strikes north coast")
  expect second.verdict == :repeat and second.story == first.story
  expect second.new_terms == ["strikes"] and second.novelty == 0.2
}

test "an item that only combines what its story has said is a repeat" {
  var stream = Stream.new()
  _ = hear(edit stream, "quake hits coast")
  _ = hear(edit stream, "quake coast tsunami warning")
  summary = hear(edit stream, "tsunami hits coast")
  expect summary.verdict == :repeat and summary.new_terms.is_empty()
}

test "reaching a threshold exactly is enough" {
  var stream =
    Stream.new(Options { join_similarity: 0.5, merge_similarity: 0.5, development_novelty: 0.5 })
  _ = hear(edit stream, "a b c d")
  expect hear(edit stream, "a b x y").verdict == :development
}

test "development_novelty decides between a development and a repeat" {
  (development_novelty, text, verdict) = each(
    (0.2, "a b c d x", Verdict.development),
    (0.21, "a b c d x", Verdict.repeat),
    (0.6, "a b x y z", Verdict.development),
    (0.61, "a b x y z", Verdict.repeat),
  )

  var stream = Stream.new(Options { development_novelty })
  _ = hear(edit stream, "a b c d e")
  expect hear(edit stream, text).verdict == verdict
}

test "an item that's as close to two stories joins the older" {
  var stream = Stream.new()
  older = hear(edit stream, "x y")
  _ = hear(edit stream, "a b")
  expect hear(edit stream, "a x").story == older.story
}

test "terms that many stories have don't tie items together" {
  var stream = Stream.new()
  for n in 0..20 {
    _ = hear(edit stream, "the of a{n} b{n} c{n} d{n} e{n} f{n} g{n}")
  }

  _ = hear(edit stream, "the of quake coast")
  expect hear(edit stream, "the of budget vote").verdict == :first_report
}

test "a footer that's left in can fold unrelated tickets into one story" {
  (footer, story_count) = each(("a b c d e f g h i j k l", 1), ("", 20))
  var stream = Stream.new()
  for n in 0..20 {
    own = List.filled_by(if n % 2 == 0 { 30 } else { 5 }, i => "t{n}w{i}")
    _ = hear(edit stream, "{own.join(" ")} {footer}")
  }

  expect stream.live_stories().size == story_count
}

test "a subject that has split into many stories can still gather items" {
  var stream = Stream.new()
  for n in 0..100 {
    _ = hear(
      edit stream,
      "login fails after update a{n} b{n} c{n} d{n} e{n} f{n} g{n} h{n} i{n} j{n}",
    )
  }

  expect stream.live_stories().size == 100
  first = hear(edit stream, "login fails after update today")
  expect hear(edit stream, "login fails after update again").story == first.story
}

test "an item with no terms is refused" {
  var stream = Stream.new()
  expect hear(edit stream, "") fails :no_terms
  expect stream.item_count() == 0
}

expect "{Refusal.no_terms}" == "the item has no terms"

test "identifiers that were never given out find nothing" {
  stream = Stream.new()
  expect stream.story_of(0) is none and stream.members(0).is_empty()
  expect stream.resolve(0) is none and not stream.is_live(0) and stream.vocabulary(0).is_empty()
}
