fn notice_of(item: ItemId, hour: Int, term: Str) -> Notice {
  Notice { item, at: Moment.epoch() + hour * 1h, status: [term] }
}

// Story 0 is "lifted" since hour 2, and story 1 is "resolved" since hour 1.
fn two_stories() -> Statuses {
  var statuses = Statuses.new()
  expect statuses.admit(0, notice_of(0, 0, "issued"))
  expect statuses.admit(0, notice_of(1, 2, "lifted"))
  expect statuses.admit(1, notice_of(2, 1, "resolved"))
  statuses
}

test "another status is a change, unless it's dated earlier" {
  hour = each(1, 2, 3)
  var statuses = two_stories()
  is_change = statuses.admit(0, notice_of(3, hour, "issued"))
  expect is_change == (hour >= 2)
  expect statuses.current(0) == [if is_change { "issued" } else { "lifted" }]
}

test "a merge keeps the later status, whichever story survives" {
  (absorbed, survivor) = each((StoryId(0), StoryId(1)), (StoryId(1), StoryId(0)))
  var statuses = two_stories()
  statuses.merge(absorbed, survivor)
  expect statuses.current(survivor) == ["lifted"] and statuses.current(absorbed).is_empty()
}

test "a story that loses its latest notice goes back to the one before" {
  var statuses = two_stories()
  statuses.transfer(Set.of([ItemId(1)]), 0, 1)
  expect statuses.current(0) == ["issued"] and statuses.current(1) == ["lifted"]
}

test "nothing is kept for a removed story, or for an item with no status" {
  var statuses = two_stories()
  expect not statuses.admit(2, Notice { item: 3, at: Moment.epoch(), status: [] })
  for n in 0..2 { statuses.remove(StoryId(n)) }
  expect statuses.notices.is_empty()
}
