fn Separations.listing(self) -> List<List<StoryId>> {
  List.filled_by(4, n => @others(StoryId(n)).sorted())
}

test "a story that gets items takes on the other's separations, but doesn't pass back its own" {
  var separations = Separations.new()
  separations.divide(0, 1)
  separations.divide(2, 3)
  separations.divide(1, 2)
  expect separations.listing() == [[1, 2], [0, 2], [0, 1, 3], [2]]
}

test "a survivor is kept apart from all that either story was, except itself" {
  var separations = Separations.new()
  separations.divide(0, 1)
  separations.divide(2, 3)
  separations.merge(1, 2)
  expect separations.listing() == [[2], [], [0, 3], [2]]
  separations.merge(0, 2)
  expect separations.listing() == [[], [], [3], [2]]
}

test "removed stories leave nothing behind" {
  var separations = Separations.new()
  for n in 1..4 { separations.divide(0, StoryId(n)) }
  for n in 0..4 { separations.remove(StoryId(n)) }
  expect separations.apart.is_empty()
}
