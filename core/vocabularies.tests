test "a removed story leaves no terms behind, and its slot is used again" {
  var index = Vocabularies.new(1h, 1h)
  for n in 0..100 {
    vector = index.weigh(Bag { terms: ["shared", "term{n}"] })
    index.learn(StoryId(n), ItemId(n), vector, Moment.epoch())
    if n > 0 { index.remove(StoryId(n - 1)) }
  }

  expect index.profiles.size == 2 and index.mentions.keys().sorted() == ["shared", "term99"]
  expect index.mentions["shared"].size == 1
}
