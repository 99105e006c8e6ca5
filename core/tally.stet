// Adds up amounts by key, in time that depends on how many are added and not on how many keys there
// are. The sums are in a list if there will be enough additions to pay for it, and else in a map.

// Finding a key in a map takes about as long as clearing and scanning this many places in a list.
const map_cost = 32.0

// The keys are from 0 to `key_count - 1`.
pub type Tally { pub readonly key_count: Size, few: Map<Size, F64> = Map(), all: List<F64> = [] }
  claim @all.is_empty() or (@all.size == @key_count and @few.is_empty())
  claim every key, _ in @few { key < @key_count }

// `addition_count` is about how many calls of `add` there will be, and only affects speed.
pub fn Tally.new(key_count: Size, addition_count: F64) -> Tally {
  claim result.key_count == key_count and every key: Size { result.get(key) == 0.0 }

  if addition_count < F64(key_count) / map_cost { return Tally { key_count } }
  Tally { key_count, all: List.filled(key_count, 0.0) }
}

pub fn Tally.get(self, key: Size) -> F64 { @all.get(key) else @few.get(key) else 0.0 }

pub inline fn Tally.add(edit self, key: Size, amount: F64) {
  proved require key < @key_count
  claim every other: Size {
    identical(
      @get(other),
      if other == key { (old self).get(key) + amount } else { (old self).get(other) },
    )
  }

  if key < @all.size { @all[key] += amount } else { @few.get_or_insert(key, 0.0) += amount }
}

// Returns the greatest sum, or 0 if none is greater.
pub fn Tally.max(self) -> F64 { max(@all.max() else @few.values().max() else 0.0, 0.0) }

// Returns the keys whose sums are more than a bound, in no particular order.
pub fn Tally.keys_above(self, bound: F64) -> List<Size> {
  proved require bound >= 0.0
  claim every key in result { key < @key_count }
  claim every key: Size { result.has(key) == (@get(key) > bound) }

  if @all.is_empty() { return @few.keys().filter(key => @few[key] > bound) }

  // Searching for each in turn is about twice as fast as a `for` that tests and pushes.
  var keys = List<Size>(), from = 0
  while @all[from..].find_where(sum => sum > bound) is some(gap) {
    invariant every key: Size { keys.has(key) == (key < from and @get(key) > bound) }
    decreases @all.size - from

    keys.push(from + gap)
    from += gap + 1
  }

  keys
}
