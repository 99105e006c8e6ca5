// Keeps the dot products of some pairs of stories up to date as their weights change, so that
// comparing two large stories doesn't mean going through their terms again.

// A story's place in the index of vocabularies, which another story may take once it's gone.
pub type Slot = Size

// A pair's product is held in two parts, one in each story's row, so that a story that gains weight
// only has to change its own row.
pub type Overlaps { rows: Map<Slot, Map<Slot, F64>> = Map() }
  claim every slot, row in @rows {
    every partner, _ in row {
      partner != slot and @rows.get(partner) is some(theirs) and theirs.has(slot)
    }
  }

pub fn Overlaps.new() -> Overlaps { Overlaps {} }

// Returns the product of two stories, if it's being kept.
pub fn Overlaps.get(self, a: Slot, b: Slot) -> F64? {
  part = try (try @rows.get(a)).get(b)
  part + @rows[b][a]
}

// The number of stories whose product with this one is being kept.
pub fn Overlaps.partner_count(self, slot: Slot) -> Size { @rows.get(slot)?.size else 0 }

// Starts to keep the product of two stories.
pub fn Overlaps.keep(edit self, a: Slot, b: Slot, product: F64) {
  proved require a != b

  @rows.get_or_insert(a, Map())[b] = product
  @rows.get_or_insert(b, Map())[a] = 0.0
}

// Records that a story's weight for a term has grown. `weight_in` gives another story's weight for
// that term.
pub fn Overlaps.add(edit self, slot: Slot, growth: F64, weight_in: pure fn(Slot) -> F64) {
  edit row = @rows.get(slot) else return
  for partner, edit part in row { part += growth * weight_in(partner) }
}

// Records that all of a story's weights have been multiplied by `factor`.
pub fn Overlaps.scale(edit self, slot: Slot, factor: F64) {
  for partner in @rows.get(slot)?.keys() else [] {
    @rows[slot][partner] *= factor
    @rows[partner][slot] *= factor
  }
}

// Forgets all of a story's products.
pub fn Overlaps.remove(edit self, slot: Slot) {
  claim every other: Slot { @get(slot, other) is none and @get(other, slot) is none }

  row = @rows.swap_remove(slot) else return
  for partner, _ in row {
    invariant every key: Slot { @rows.has(key) == (key != slot and (old @rows).has(key)) }
    invariant every key, theirs in @rows {
      every other: Slot {
        theirs.has(other) == ((old @rows)[key].has(other) and (other != slot or _rest.has(key)))
      }
    }

    @rows[partner].swap_remove(slot)
  }
}
