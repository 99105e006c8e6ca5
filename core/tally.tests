type Key = Int where 0 <= it < 8
type Amount = Int where 0 <= it <= 4

test "a tally agrees with a list, before and after it becomes one" (
  additions: List<(Key, Amount)>,
) {
  // It becomes a list at the first key, at the third, or never.
  key_count = each(8, 2 * map_cost, 8 * map_cost)
  var tally = Tally.new(key_count), sums = [0.0; 8]
  for (key, amount) in additions {
    tally.add(key, F64(amount))
    sums[key] += F64(amount)
    expect List.filled_by(8, n => tally.get(n)) == sums and tally.max() == sums.max()
    for bound in [0.0, 3.0] {
      expect tally.keys_above(bound).sorted()
        == List.filled_by(8, n => n).filter(n => sums[n] > bound)
    }
  }
}
