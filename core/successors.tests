test "identifiers lead to the survivor, whichever family is larger" {
  var successors = Successors.new()
  successors.merge(0, 1)
  successors.merge(2, 1)
  successors.merge(1, 3)
  successors.merge(5, 4)
  expect List.filled_by(7, n => successors.resolve(StoryId(n))) == [3, 3, 3, 3, 4, 4, 6]
}

test "a long chain of merges never renames its first identifier" {
  var successors = Successors.new()
  successors.merge(0, 1)
  family = successors.family_of[0]
  for n in 1..100 {
    successors.merge(StoryId(n), StoryId(n + 1))
    expect successors.family_of[0] == family and successors.resolve(0) == StoryId(n + 1)
  }
}
