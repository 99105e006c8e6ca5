// Compares an item or a story with the live stories.

part of vocabularies

// More than all the error that `rounded` can put into a comparison.
const rounding_margin = 1e-8

// Looking up a story's weight for a term takes about as long as visiting this many in a row.
const lookup_cost = 16.0

// A story that shares a term with an item. Its figures aren't rounded.
pub data Neighbor {
  story: StoryId,
  // The cosine of the item's weights and the story's.
  similarity: F64,
  // None of the story's items is more similar to the item than this.
  item_bound: F64,
}

// Rounds a share to nine places, so that the order of a sum doesn't decide a tie or a threshold.
pub fn rounded(share: F64) -> F64 { share.round_to(9) }

// Returns the stories that share a term with the item, in no particular order.
pub fn Vocabularies.neighbors(self, vector: Vector) -> List<Neighbor> {
  claim every neighbor in result { @has(neighbor.story) }

  mention_count = vector.sum(entry => F64(@mentions.get(entry.term)?.size else 0))
  var products = Tally.new(@profiles.size, mention_count)
  var bounds = Tally.new(@profiles.size, mention_count)
  for entry in vector {
    holders = @mentions.get(entry.term) else continue
    for slot, mention in holders {
      invariant every other: Slot { bounds.get(other) == 0.0 or @is_taken(other) }

      products.add(slot, entry.weight * mention.weight)
      bounds.add(slot, entry.weight * mention.peak)
    }
  }

  var neighbors = List<Neighbor>()
  for slot in bounds.keys_above(0.0) {
    profile = @profiles[slot]
    similarity = products.get(slot) / profile.squared_length.sqrt()
    neighbors.push(Neighbor { story: profile.story, similarity, item_bound: bounds.get(slot) })
  }

  neighbors
}

// Returns the most similar story that reaches the threshold. A tie goes to the older one.
pub fn closest(neighbors: [Neighbor], threshold: F64) -> Neighbor? {
  claim if result is some(neighbor) { neighbors.any(each => each.story == neighbor.story) }

  // Only the few that could round to the threshold are worth rounding.
  best = try neighbors
    .filter(neighbor => neighbor.similarity >= threshold - rounding_margin)
    .min_by(neighbor => (-rounded(neighbor.similarity), neighbor.story))
  if rounded(best.similarity) >= threshold { best } else { none }
}

// Returns a story's whole vocabulary, as if it were an item.
pub fn Vocabularies.vector_of(self, story: StoryId) -> Vector {
  proved require @has(story)

  slot = @slots[story]
  profile = @profiles[slot]
  length = profile.squared_length.sqrt()
  profile.terms.map(term => WeightedTerm { term, weight: @mentions[term][slot].weight / length })
}

// Returns the other stories whose similarity to this one may reach the threshold.
pub fn Vocabularies.close_to(self, story: StoryId, threshold: F64) -> List<StoryId> {
  proved require @has(story)

  @neighbors(@vector_of(story))
    .filter(
      neighbor => neighbor.story != story and neighbor.similarity >= threshold - rounding_margin
    )
    .map(neighbor => neighbor.story)
}

// Given the neighbors of a vector x that's added to a story S, returns the other stories whose
// similarity to S could thereby rise to the threshold m from below it.
//
// For such a story T, adding x raises S·T/|T| by |x| cos(x, T), and raises |S| by at least
// |x| cos(x, S). So their cosine can only reach m if cos(x, T) > m cos(x, S).
pub fn drawn_closer(neighbors: [Neighbor], story: StoryId, threshold: F64) -> List<StoryId> {
  claim every other in result {
    other != story and neighbors.any(neighbor => neighbor.story == other)
  }

  own = neighbors.first_where(neighbor => neighbor.story == story)?.similarity else 0.0
  least = threshold * own - rounding_margin
  neighbors.filter_map(neighbor => {
    if neighbor.story != story and neighbor.similarity >= least { neighbor.story } else { none }
  })
}

// Returns the cosine of a story's weights with each of the others', before it's rounded.
pub fn Vocabularies.similarities(edit self, story: StoryId, others: [StoryId]) -> List<F64> {
  proved require @has(story), every other in others { other != story and @has(other) }
  claim result.size == others.size

  own = @slots[story]
  slots = others.map(other => @slots[other])
  pass = @pass_if_quicker(own, slots)
  slots.map(slot => {
    product = @overlaps.get(own, slot) else { @fresh_product(own, slot, pass) }
    product / (@profiles[own].squared_length * @profiles[slot].squared_length).sqrt()
  })
}

// Works out a product that isn't being kept, and keeps it from now on if that's worth it.
fn Vocabularies.fresh_product(edit self, own: Slot, other: Slot, pass: Pass?) -> F64 {
  proved require own != other, @is_taken(own), @is_taken(other)

  product = pass?.products.get(other) else @product_by_lookups(own, other)
  if @is_worth_keeping(own, other, pass) { @overlaps.keep(own, other, product) }
  product
}

fn Vocabularies.is_worth_keeping(self, a: Slot, b: Slot, pass: Pass?) -> Bool {
  proved require @is_taken(a), @is_taken(b)

  // Keeping a product with each of a crowd would slow a story's items by more than the pass takes.
  // So after a pass, a product is only kept if both stories are large for the size of the crowd.
  size = @fewer_terms(a, b)
  if pass is some(made) and F64(size) <= lookup_cost * F64(made.crowd_size) { return false }

  // Each kept product costs memory, and time whenever either story gains a term. So no story gets
  // more partners than it has terms, and one that has many only takes on large ones.
  size > max(@overlaps.partner_count(a), @overlaps.partner_count(b))
}

// Returns the product of two stories' weights, by looking up each term of the smaller.
fn Vocabularies.product_by_lookups(self, a: Slot, b: Slot) -> F64 {
  proved require @is_taken(a), @is_taken(b)

  (small, large) = if @profiles[a].terms.size > @profiles[b].terms.size { (b, a) } else { (a, b) }
  var product = 0.0
  for term in @profiles[small].terms {
    holders = @mentions[term]
    if holders.get(large) is some(mention) { product += mention.weight * holders[small].weight }
  }

  product
}

// A story's product with every story, by slot, from one pass over the holders of its terms. The
// crowd is the stories that it's being compared with.
type Pass { products: Tally, crowd_size: Size }

// Returns none if lookups would be the quicker way to the products that aren't being kept.
fn Vocabularies.pass_if_quicker(self, own: Slot, crowd: [Slot]) -> Pass? {
  proved require @is_taken(own), every slot in crowd { @is_taken(slot) }

  lookups = crowd.sum(slot => if @overlaps.get(own, slot) is none {
    F64(@fewer_terms(own, slot))
  } else {
    0.0
  })

  // A pass looks up each term twice.
  terms = @profiles[own].terms
  spare = lookups - 2.0 * F64(terms.size)
  if spare <= 0.0 { return none }
  mention_count = terms.sum(term => F64(@mentions[term].size))
  if mention_count > spare * lookup_cost { return none }

  var products = Tally.new(@profiles.size, mention_count)
  for term in terms {
    holders = @mentions[term]
    weight = holders[own].weight
    for other, mention in holders { products.add(other, weight * mention.weight) }
  }

  Pass { products, crowd_size: crowd.size }
}

// The number of terms in the smaller of two stories.
fn Vocabularies.fewer_terms(self, a: Slot, b: Slot) -> Size {
  proved require @is_taken(a), @is_taken(b)

  min(@profiles[a].terms.size, @profiles[b].terms.size)
}
