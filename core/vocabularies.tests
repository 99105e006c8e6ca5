fn Vocabularies.similarity(edit self, a: StoryId, b: StoryId) -> F64 { @similarities(a, [b])[0] }

test "a removed story leaves no terms behind, and its slot is used again" {
  var index = Vocabularies.new(1h, 1h)
  for n in 0..100 {
    vector = index.weigh(Bag { terms: ["shared", "term{n}"] })
    index.learn_original(StoryId(n), ItemId(n), vector, Moment.epoch())
    if n > 0 { index.remove(StoryId(n - 1)) }
  }

  expect index.profiles.size == 2 and index.mentions.keys().sorted() == ["shared", "term99"]
  expect index.mentions["shared"].size == 1
}

test "weights don't overflow when a story is merged into older and older ones" {
  // No two origins in a row are max_doublings apart, but the first and last are far more.
  gap = 150s
  var index = Vocabularies.new(1s, 1h)
  vector = index.weigh(Bag { terms: ["quake"] })
  for n in 0..10 {
    index.learn_original(StoryId(n), ItemId(n), vector, Moment.epoch() + n * gap)
  }

  for n in reverse 0..9 { _ = index.merge(StoryId(n + 1), StoryId(n)) }

  expect index.neighbors(vector).map(neighbor => neighbor.similarity) == [1.0]
  expect index.terms(0, Moment.epoch() + 9 * gap) == [WeightedTerm { term: "quake", weight: 1.0 }]
}

type Word = ant | bee | cat | dog
type Story = Int where 0 <= it < 4

// With a half-life of 1m, the longer gaps move a story's origin, and the shorter ones still count.
table Gap | length: Duration {
  zero    | 0s
  short   | 1m
  late    | -2m
  long    | 199m
}

type Step =
  | learn(Story, Gap, Word, List<Word>)
  | merge(Story, Story)
  | remove(Story)
  | transfer(Story, Story)

test "a product that's kept stays equal to one that's worked out afresh" (steps: List<Step>) {
  var index = Vocabularies.new(1m, 1h), at = Moment.epoch()
  for n, step in steps {
    live = index.stories().map(story => Int(story))
    match step {
      :learn(story, gap, first, rest) => {
        at += gap.length
        terms = ([first] + rest).map(word => Text(word.name)).sorted()
        index.learn_original(StoryId(story), ItemId(n), index.weigh(Bag { terms }), at)
      }
      :merge(a, b) => if a != b and live.has(a) and live.has(b) {
        _ = index.merge(StoryId(a), StoryId(b))
      }
      :remove(story) => if live.has(story) { index.remove(StoryId(story)) }
      :transfer(a, b) => if a != b and live.has(a) {
        even_items = List.filled_by(steps.size, i => ItemId(2 * i))
        index.transfer(Set.of(even_items), StoryId(a), StoryId(b))
      }
    }

    for a in index.stories() {
      for b in index.stories().filter(other => other != a) {
        var fresh = Vocabularies { ..index, overlaps: Overlaps.new() }
        expect (index.similarity(a, b) - fresh.similarity(a, b)).abs() < 2e-9
      }
    }
  }
}

test "a story doesn't keep more products than it has terms" {
  var index = Vocabularies.new(1h, 1h)
  for n in 0..20 {
    vector = index.weigh(Bag { terms: ["own{n}", "shared", "too"] })
    index.learn_original(StoryId(n), ItemId(n), vector, Moment.epoch())
    for other in 0..n { _ = index.similarity(StoryId(other), StoryId(n)) }
  }

  expect index.slots.all((_, slot) => index.overlaps.partner_count(slot) == 3)
}

test "a pass gives the similarities that lookups do, and only keeps large stories' products" {
  var index = Vocabularies.new(1h, 1h)
  for n in 0..10 {
    terms = List.filled_by(if n < 5 { 200 } else { 20 }, i => "w{i * (n + 1)}")
    vector = index.weigh(Bag { terms: terms.sorted() })
    index.learn_original(StoryId(n), ItemId(n), vector, Moment.epoch() + n * 1h)
  }

  others = index.stories()[1..]
  var fresh = copy index
  for n, similarity in index.similarities(0, others) {
    expect (similarity - fresh.similarity(0, others[n])).abs() < 1e-14
  }

  expect index.overlaps.partner_count(0) == 4 and fresh.overlaps.partner_count(0) == 9
}

test "a story that only rounding keeps from being drawn closer is still a candidate for a merge" {
  neighbors = [(0, 0.6), (1, 0.3), (2, 0.299999999), (3, 0.2999999)].map(((story, similarity)) => {
    Neighbor { story: StoryId(story), similarity, item_bound: 1.0 }
  })

  expect drawn_closer(neighbors, 0, 0.5) == [1, 2]
}

fn even(terms: [Text]) -> Vector {
  terms.map(term => WeightedTerm { term, weight: 1.0 / F64(terms.size).sqrt() })
}

test "an item that leaves takes all of its weight, though it dwarfed the rest" {
  later = Moment.epoch() + each(60s, 150s, 5000s)
  var index = Vocabularies.new(1s, 24h)
  index.learn_original(0, ItemId(0), even(["a", "b", "c", "d"]), Moment.epoch())
  index.learn_original(0, ItemId(1), even(["c", "d", "e", "f"]), later)
  index.transfer(Set.of([ItemId(1)]), 0, 1)
  expect index.terms(0, Moment.epoch()) == even(["a", "b", "c", "d"])
  expect index.terms(1, later) == even(["c", "d", "e", "f"])
  expect index.similarity(0, 1) == 0.5 and index.mentions["e"].size == 1
}

test "copies go with their original, with their own weights and timestamps" {
  start = Moment.epoch()
  var index = Vocabularies.new(1h, 1h)
  index.learn_original(0, ItemId(0), even(["z"]), start)
  index.learn_original(0, ItemId(1), [WeightedTerm { term: "a", weight: 1.0 }], start)
  index.learn_copy(0, 1, [WeightedTerm { term: "a", weight: 0.5 }], start + 2h)
  index.learn_copy(0, 1, [WeightedTerm { term: "a", weight: 0.25 }], start + 1h)
  for n in 0..3 {
    index.transfer(Set.of([ItemId(1)]), StoryId(n), StoryId(n + 1))
    expect index.terms(StoryId(n + 1), start + 2h) == [WeightedTerm { term: "a", weight: 0.875 }]
  }

  index.remove(3)
  expect index.copies.is_empty() and index.mentions.keys() == ["z"]
}
