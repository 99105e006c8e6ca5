// Adds up amounts by key, in time that depends on how many are added and not on how many keys there
// are. The sums start in a map, and move to a list once enough keys have one to pay for it.

// Finding a key in a map takes about as long as clearing and scanning this many places in a list.
const map_cost = 64

// The keys are from 0 to `key_count - 1`.
pub type Tally { pub readonly key_count: Size, few: Map<Size, F64> = Map(), all: List<F64> = [] }
  claim @all.is_empty() or (@all.size == @key_count and @few.is_empty())
  claim every key, _ in @few { key < @key_count }

pub fn Tally.new(key_count: Size) -> Tally {
  claim result.key_count == key_count and every key: Size { result.get(key) == 0.0 }

  Tally { key_count }
}

pub fn Tally.get(self, key: Size) -> F64 { @all.get(key) else @few.get(key) else 0.0 }

pub inline fn Tally.add(edit self, key: Size, amount: F64) {
  proved require key < @key_count
  claim every other: Size {
    identical(
      @get(other),
      if other == key { (old self).get(key) + amount } else { (old self).get(other) },
    )
  }

  if key < @all.size { @all[key] += amount } else { @add_to_few(key, amount) }
}

fn Tally.add_to_few(edit self, key: Size, amount: F64) {
  proved require key < @key_count, @all.is_empty()

  @few.get_or_insert(key, 0.0) += amount
  if @few.size <= @key_count / map_cost { return }

  var all = List.filled(@key_count, 0.0)
  for each_key, sum in @few {
    invariant every other, moved in all {
      identical(moved, if _rest.has(other) { 0.0 } else { @few.get(other) else 0.0 })
    }

    all[each_key] = sum
  }

  @all = all
  @few.clear()
}

// Returns the greatest sum, or 0 if none is greater.
pub fn Tally.max(self) -> F64 { max(@all.max() else @few.values().max() else 0.0, 0.0) }

// Returns the keys whose sums are more than a bound, in no particular order.
pub fn Tally.keys_above(self, bound: F64) -> List<Size> {
  proved require bound >= 0.0
  claim every key in result { key < @key_count }
  claim every key: Size { result.has(key) == (@get(key) > bound) }

  var keys = List<Size>()
  for key, sum in @few {
    if sum > bound { keys.push(key) }
  }

  for key, sum in @all {
    if sum > bound { keys.push(key) }
  }

  keys
}
