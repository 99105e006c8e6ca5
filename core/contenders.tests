import ./ledger { Bag, ItemId }
import ./vocabularies { Vocabularies }

test "two stories that are exactly as similar as the threshold reach it" {
  // Their cosine is shared / size, which floats often miss by a last digit.
  size = each(2, 5, 10, 20)
  shared = each(1..size)
  var index = Vocabularies.new(1h, 1h)
  for n in 0..2 {
    terms = List.filled_by(size, i => if i < shared { "shared{i}" } else { "own{n}_{i}" })
    index.learn_original(
      StoryId(n),
      ItemId(n),
      index.weigh(Bag { terms: terms.sorted() }),
      Moment.epoch(),
    )
  }

  threshold = F64(shared) / F64(size)
  var contenders = Contenders.new()
  contenders.add(0, [1], index.similarities(0, [1]))
  expect contenders.closest_pair(threshold, (_, _) => true)?.contender == 1
  expect contenders.closest_pair(threshold + 1e-9, (_, _) => true) is none
}

test "the closest is the oldest that ties once rounded, of those that may merge" {
  var contenders = Contenders.new()
  for (story, similarity) in [(4, 0.5000000001), (1, 0.4), (2, 0.4999999999), (3, 0.9)] {
    contenders.add(0, [StoryId(story)], [similarity])
  }

  expect contenders.closest_pair(0.3, (_, other) => other != 3)
    == Pair { story: 0, contender: 2, similarity: 0.5 }
}

// With a half-life of 1s, the longer gap moves the survivor's origin.
test "similarities stay equal to those that are worked out afresh, through many merges" {
  gap = each(0s, 1s, -1s, 150s, -150s)
  var index = Vocabularies.new(1s, 1h), contenders = Contenders.new()
  for n in 0..12 {
    vector = index.weigh(Bag { terms: ["a{n}", "b{n % 3}", "c{n / 4}"] })
    index.learn_original(StoryId(n), ItemId(n), vector, Moment.epoch() + n * gap)
  }

  for n in 1..12 {
    contenders.add(0, [StoryId(n)], index.similarities(0, [StoryId(n)]))
  }

  for n in 1..12 {
    neighbors = index.neighbors(index.vector_of(StoryId(n)))
    contenders.merge(StoryId(n), 0, neighbors, index.merge(StoryId(n), 0))
    for other, similarity in contenders.similarities[0] {
      expect (similarity - index.similarities(0, [other])[0]).abs() < 1e-14
    }
  }
}
