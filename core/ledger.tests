test "the bags of retired stories don't pile up" {
  var ledger = Ledger.new(10s)
  for n in 0..1000 {
    _ = ledger.advance(Moment.epoch() + n * 1s)
    _ = ledger.admit(Bag { terms: ["term{n}"] }, none)
    expect ledger.originals.size <= 20
  }
}

test "a sweep visits every bag, so it waits until about half of them can go" {
  var ledger = Ledger.new(100s), sweeps = 0
  for n in 0..1000 {
    before = ledger.originals.size
    _ = ledger.advance(Moment.epoch() + n * 1s)
    sweeps += Int(ledger.originals.size < before)
    _ = ledger.admit(Bag { terms: ["term{n}"] }, none)
  }

  expect sweeps == 9
}
