fn Stream.hear(edit self, text: Str) -> Arrival { @add(text.words().map(word => Text(word))) }

test "unrelated items begin their own stories" {
  var stream = Stream.new()
  quake = stream.hear("quake hits coast")
  vote = stream.hear("council passes budget")
  expect quake.verdict == :first_report and vote.verdict == :first_report
  expect stream.story_of(quake.item) == quake.story and stream.story_of(vote.item) == vote.story
  expect stream.members(quake.story) == [quake.item] and stream.members(vote.story) == [vote.item]
}

test "a copy is a repeat, whatever the order of its terms" {
  var stream = Stream.new()
  first = stream.hear("quake hits coast quake")
  again = stream.hear("coast quake quake hits")
  expect again.verdict == :repeat and again.story == first.story
  expect stream.members(first.story) == [first.item, again.item]
}

test "an item with no terms is refused" {
  var stream = Stream.new()
  expect stream.hear("") fails :no_terms
  expect stream.item_count() == 0
}

test "identifiers that were never given out find nothing" {
  stream = Stream.new()
  expect stream.story_of(0) is none and stream.members(0).is_empty()
}
