// Compares an item or a story with the live stories.

part of vocabularies

// More than all the error that `rounded` can put into a comparison.
const rounding_margin = 1e-8

// Looking up a story's weight for a term takes about as long as visiting this many in a row.
const lookup_cost = 16.0

// A story that shares a term with an item. Its figures aren't rounded.
pub data Neighbor {
  story: StoryId,
  // The cosine of the item's weights and the story's.
  similarity: F64,
  // None of the story's items is more similar to the item than this.
  item_bound: F64,
}

// Rounds a share to nine places, so that the order of a sum doesn't decide a tie or a threshold.
pub fn rounded(share: F64) -> F64 { share.round_to(9) }

// Returns the stories that share a term with the item, in no particular order.
pub fn Vocabularies.neighbors(self, vector: Vector) -> List<Neighbor> {
  claim every neighbor in result { @has(neighbor.story) }

  mention_count = vector.sum(entry => F64(@mentions.get(entry.term)?.size else 0))
  var products = Tally.new(@profiles.size, mention_count)
  var bounds = Tally.new(@profiles.size, mention_count)
  for entry in vector {
    holders = @mentions.get(entry.term) else continue
    for slot, mention in holders {
      invariant every other: Slot { bounds.get(other) == 0.0 or @is_taken(other) }

      products.add(slot, entry.weight * mention.weight)
      bounds.add(slot, entry.weight * mention.peak)
    }
  }

  var neighbors = List<Neighbor>()
  for slot in bounds.keys_above(0.0) {
    profile = @profiles[slot]
    similarity = products.get(slot) / profile.squared_length.sqrt()
    neighbors.push(Neighbor { story: profile.story, similarity, item_bound: bounds.get(slot) })
  }

  neighbors
}

// Returns the most similar story that reaches the threshold. A tie goes to the older one.
pub fn closest(neighbors: [Neighbor], threshold: F64) -> Neighbor? {
  claim if result is some(neighbor) { neighbors.any(each => each.story == neighbor.story) }

  // Only the few that could round to the threshold are worth rounding.
  best = try neighbors
    .filter(neighbor => neighbor.similarity >= threshold - rounding_margin)
    .min_by(neighbor => (-rounded(neighbor.similarity), neighbor.story))
  if rounded(best.similarity) >= threshold { best } else { none }
}

// Returns a story's whole vocabulary, as if it were an item.
pub fn Vocabularies.vector_of(self, story: StoryId) -> Vector {
  proved require @has(story)

  slot = @slots[story]
  profile = @profiles[slot]
  length = profile.squared_length.sqrt()
  profile.terms.map(term => WeightedTerm { term, weight: @mentions[term][slot].weight / length })
}

// Returns the other stories whose similarity to this one may reach the threshold.
pub fn Vocabularies.close_to(self, story: StoryId, threshold: F64) -> List<StoryId> {
  proved require @has(story)

  @neighbors(@vector_of(story))
    .filter(
      neighbor => neighbor.story != story and neighbor.similarity >= threshold - rounding_margin
    )
    .map(neighbor => neighbor.story)
}

// Given the neighbors of a vector x that's added to a story S, returns the other stories whose
// similarity to S could thereby rise to the threshold m from below it.
//
// For such a story T, adding x raises S·T/|T| by |x| cos(x, T), and raises |S| by at least
// |x| cos(x, S). So their cosine can only reach m if cos(x, T) > m cos(x, S).
pub fn drawn_closer(neighbors: [Neighbor], story: StoryId, threshold: F64) -> List<StoryId> {
  claim every other in result {
    other != story and neighbors.any(neighbor => neighbor.story == other)
  }

  own = neighbors.first_where(neighbor => neighbor.story == story)?.similarity else 0.0
  least = threshold * own - rounding_margin
  neighbors.filter_map(neighbor => {
    if neighbor.story != story and neighbor.similarity >= least { neighbor.story } else { none }
  })
}

// Returns the cosine of a story's weights with each of the others', before it's rounded.
pub fn Vocabularies.similarities(edit self, story: StoryId, others: [StoryId]) -> List<F64> {
  proved require @has(story), every other in others { other != story and @has(other) }
  claim result.size == others.size

  own = @slots[story]
  slots = others.map(other => @slots[other])
  lookups = slots.sum(slot => if @overlaps.get(own, slot) is none {
    F64(@fewer_terms(own, slot))
  } else {
    0.0
  })

  all = @all_products(own, lookups)

  // Keeping a product with each of a crowd would slow a story's items by more than the pass takes.
  // So after a pass, a product is only kept if both stories are large for the size of the crowd.
  least_terms = if all is none { 0.0 } else { lookup_cost * F64(slots.size) }
  slots.map(slot => {
    lengths = (@profiles[own].squared_length * @profiles[slot].squared_length).sqrt()
    if @overlaps.get(own, slot) is some(kept) { return kept / lengths }
    product = all?.get(slot) else @product(own, slot)

    // Each kept product costs memory, and time whenever either story gains a term. So no story gets
    // more partners than it has terms, and one that has many only takes on large ones.
    size = @fewer_terms(own, slot)
    if F64(size) > least_terms
        and size > max(@overlaps.partner_count(own), @overlaps.partner_count(slot)) {
      @overlaps.keep(own, slot, product)
    }

    product / lengths
  })
}

// The number of terms in the smaller of two stories.
fn Vocabularies.fewer_terms(self, a: Slot, b: Slot) -> Size {
  proved require @is_taken(a), @is_taken(b)

  min(@profiles[a].terms.size, @profiles[b].terms.size)
}

// Returns the product of two stories' weights, by looking up each term of the smaller.
fn Vocabularies.product(self, a: Slot, b: Slot) -> F64 {
  proved require @is_taken(a), @is_taken(b)

  (small, large) = if @profiles[a].terms.size > @profiles[b].terms.size { (b, a) } else { (a, b) }
  var product = 0.0
  for term in @profiles[small].terms {
    holders = @mentions[term]
    if holders.get(large) is some(mention) { product += mention.weight * holders[small].weight }
  }

  product
}

// Returns a story's product with every story, by slot, from one pass over the holders of its terms.
// Returns none if that would take longer than this many lookups.
fn Vocabularies.all_products(self, slot: Slot, lookups: F64) -> Tally? {
  proved require @is_taken(slot)

  // Each term is looked up twice.
  terms = @profiles[slot].terms
  spare = lookups - 2.0 * F64(terms.size)
  if spare <= 0.0 { return none }
  mention_count = terms.sum(term => F64(@mentions[term].size))
  if mention_count > spare * lookup_cost { return none }

  var products = Tally.new(@profiles.size, mention_count)
  for term in terms {
    holders = @mentions[term]
    weight = holders[slot].weight
    for other, mention in holders { products.add(other, weight * mention.weight) }
  }

  products
}
