test "a removed story leaves no terms behind, and its slot is used again" {
  var index = Vocabularies.new(1h, 1h)
  for n in 0..100 {
    vector = index.weigh(Bag { terms: ["shared", "term{n}"] })
    index.learn(StoryId(n), ItemId(n), vector, Moment.epoch())
    if n > 0 { index.remove(StoryId(n - 1)) }
  }

  expect index.profiles.size == 2 and index.mentions.keys().sorted() == ["shared", "term99"]
  expect index.mentions["shared"].size == 1
}

test "two stories that are exactly as similar as the threshold reach it" {
  // Their cosine is shared / size, which floats often miss by a last digit.
  size = each(2, 5, 10, 20)
  shared = each(1..size)
  var index = Vocabularies.new(1h, 1h)
  for n in 0..2 {
    terms = List.filled_by(size, i => if i < shared { "shared{i}" } else { "own{n}_{i}" })
    index.learn(StoryId(n), ItemId(n), index.weigh(Bag { terms: terms.sorted() }), Moment.epoch())
  }

  threshold = F64(shared) / F64(size)
  expect index.closest_among(Set.of([StoryId(1)]), 0, threshold) == 1
  expect index.closest_among(Set.of([StoryId(1)]), 0, threshold + 1e-9) is none
}

test "weights don't overflow when a story is merged into older and older ones" {
  // No two origins in a row are max_doublings apart, but the first and last are far more.
  gap = 150s
  var index = Vocabularies.new(1s, 1h)
  vector = index.weigh(Bag { terms: ["quake"] })
  for n in 0..10 {
    index.learn(StoryId(n), ItemId(n), vector, Moment.epoch() + n * gap)
  }

  for n in reverse 0..9 { index.merge(StoryId(n + 1), StoryId(n)) }

  expect index.neighbors(vector).map(neighbor => neighbor.similarity) == [1.0]
  expect index.terms(0, Moment.epoch() + 9 * gap) == [WeightedTerm { term: "quake", weight: 1.0 }]
}
