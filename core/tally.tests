type Key = Int where 0 <= it < 8
type Amount = Int where 0 <= it <= 4

test "a tally agrees with a list, however many additions it was told to expect" (
  additions: List<(Key, Amount)>,
) {
  var tally = Tally.new(1000, each(0.0, 1000.0)), sums = [0.0; 8]
  for (key, amount) in additions {
    tally.add(key, F64(amount))
    sums[key] += F64(amount)
    expect List.filled_by(8, n => tally.get(n)) == sums and tally.max() == sums.max()
    for bound in [0.0, 3.0] {
      expect tally.keys_above(bound).sorted()
        == List.filled_by(8, n => n).filter(n => sums[n] > bound)
    }
  }
}
