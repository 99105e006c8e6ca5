test "the bags of retired stories don't pile up" {
  var ledger = Ledger.new(10s)
  for n in 0..1000 {
    _ = ledger.advance(Moment.epoch() + n * 1s)
    _ = ledger.admit(Bag { terms: ["term{n}"] }, none)
    expect ledger.originals.size <= 20
  }
}

test "a sweep visits every bag, so it waits until about half of them can go" {
  var ledger = Ledger.new(100s), sweeps = 0
  for n in 0..1000 {
    before = ledger.originals.size
    _ = ledger.advance(Moment.epoch() + n * 1s)
    sweeps += Int(ledger.originals.size < before)
    _ = ledger.admit(Bag { terms: ["term{n}"] }, none)
  }

  expect sweeps == 9
}

// One story, whose items arrived a second apart.
fn one_story(terms: [Text]) -> Ledger {
  var ledger = Ledger.new(10s)
  for n, term in terms {
    _ = ledger.advance(Moment.epoch() + n * 1s)
    _ = ledger.admit(Bag { terms: [term] }, if n == 0 { none } else { StoryId(0) })
  }

  ledger
}

test "an item is taken with its original and its copies, and later copies follow them" {
  var ledger = one_story(["a", "b", "a", "c", "a"])
  taken = ledger.with_copies(0, [2, 2])
  expect taken.keys() == [0, 2, 4]
  expect ledger.transfer(taken, 0, none) == 1
  expect ledger.members(0) == [1, 3] and ledger.resolve(0) == 0
  expect ledger.admit(Bag { terms: ["a"] }, StoryId(0)) == 1
}

test "a transfer retires whichever story has no recent item, and the other by its own latest" {
  (taken, quiet, other) =
    each((ItemId(0), StoryId(1), StoryId(0)), (ItemId(1), StoryId(0), StoryId(1)))
  var ledger = one_story(["a", "b"])
  _ = ledger.advance(Moment.epoch() + 10s)
  _ = ledger.transfer(Set.of([taken]), 0, none)
  expect ledger.phase(quiet) == :retired and ledger.phase(other) == :live
  expect ledger.find_original(Bag { terms: ["a"] }) is none and ledger.unswept == 1
  expect ledger.advance(Moment.epoch() + 11s) == [other]
}
