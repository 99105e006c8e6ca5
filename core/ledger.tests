test "the bags of retired stories don't pile up" {
  var ledger = Ledger.new(10s)
  for n in 0..1000 {
    _ = ledger.advance(Moment.epoch() + n * 1s)
    _ = ledger.admit(Bag { terms: ["term{n}"] }, none)
    expect ledger.originals.size <= 20
  }
}
