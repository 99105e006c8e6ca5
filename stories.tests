fn Stream.hear(edit self, text: Str) -> Arrival { @add(text.words().map(word => Text(word))) }

test "unrelated items begin their own stories" {
  var stream = Stream.new()
  quake = stream.hear("quake hits coast")
  vote = stream.hear("council passes budget")
  expect quake.verdict == :first_report and vote.verdict == :first_report
  expect stream.story_of(quake.item) == quake.story and stream.story_of(vote.item) == vote.story
  expect stream.members(quake.story) == [quake.item] and stream.members(vote.story) == [vote.item]
}

test "a copy is a repeat, whatever the order of its terms" {
  var stream = Stream.new()
  first = stream.hear("quake hits coast quake")
  again = stream.hear("coast quake quake hits")
  expect again.verdict == :repeat and again.story == first.story
  expect stream.members(first.story) == [first.item, again.item]
}

test "an item with no terms is refused" {
  var stream = Stream.new()
  expect stream.hear("") fails :no_terms
  expect stream.item_count() == 0
}

test "identifiers that were never given out find nothing" {
  stream = Stream.new()
  expect stream.story_of(0) is none and stream.members(0).is_empty()
}

test "a first report is all new" {
  var stream = Stream.new()
  first = stream.hear("quake hits coast quake")
  expect first.new_terms == ["coast", "hits", "quake"] and first.novelty == 1.0
}

test "a similar item with enough new terms is a development" {
  var stream = Stream.new()
  first = stream.hear("quake hits coast")
  second = stream.hear("quake coast tsunami warning")
  expect second.verdict == :development and second.story == first.story
  expect second.new_terms == ["tsunami", "warning"] and second.novelty == 0.5
}

test "a rewording is a repeat, and still lists its new terms" {
  var stream = Stream.new()
  first = stream.hear("strong quake hits north coast")
  second = stream.hear("strong quake strikes north coast")
  expect second.verdict == :repeat and second.story == first.story
  expect second.new_terms == ["strikes"] and second.novelty == 0.2
}

test "an item that only combines what its story has said is a repeat" {
  var stream = Stream.new()
  _ = stream.hear("quake hits coast")
  _ = stream.hear("quake coast tsunami warning")
  summary = stream.hear("tsunami hits coast")
  expect summary.verdict == :repeat and summary.new_terms.is_empty()
}

test "reaching a threshold exactly is enough" {
  var stream = Stream.new(Options { join_similarity: 0.5, development_novelty: 0.5 })
  _ = stream.hear("a b c d")
  expect stream.hear("a b x y").verdict == :development
}

test "an item that's as close to two stories joins the older" {
  var stream = Stream.new()
  older = stream.hear("x y")
  _ = stream.hear("a b")
  expect stream.hear("a x").story == older.story
}

test "terms that many stories have don't tie items together" {
  var stream = Stream.new()
  for n in 0..20 { _ = stream.hear("the of a{n} b{n} c{n} d{n} e{n} f{n} g{n}") }
  _ = stream.hear("the of quake")
  expect stream.hear("the of budget").verdict == :first_report
}
