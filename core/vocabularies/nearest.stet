// Finds the earlier item that's most similar to one that arrives.

part of vocabularies

pub data Resemblance {
  item: ItemId,
  // The cosine of the two items' weights, from 0 to 1.
  similarity: F64,
}

// An earlier item that a search found, and where it's kept. The position is in the story's
// `originals`, and only holds until the next merge.
pub data Match { resemblance: Resemblance, story: StoryId, position: Size }

// A term that an item shares with a story: its weight in the item, and its uses in the story.
type SharedTerm { weight: F64, uses: [Use] }

// Returns the item that's most similar to this one, among those that share a term with it. A tie
// goes to the earlier one.
pub fn Vocabularies.nearest_item(self, vector: Vector, neighbors: [Neighbor]) -> Match? {
  proved require every neighbor in neighbors { @has(neighbor.story) }
  claim if result is some(nearest) {
    @has(nearest.story) and @lists(nearest.story, nearest.resemblance.item)
  }

  // Searching the likeliest story first lets most of the others be skipped.
  likeliest = try neighbors.min_by(neighbor => (-neighbor.item_bound, neighbor.story))
  var best =
    @nearest_in(likeliest.story, @shared_terms([likeliest], vector)[@slots[likeliest.story]])
  rivals = neighbors.filter(neighbor => {
    neighbor.story != likeliest.story and @may_be_nearer(neighbor, best.resemblance)
  })

  if rivals.is_empty() { return best }
  shared = @shared_terms(rivals, vector)
  for rival in rivals {
    if not @may_be_nearer(rival, best.resemblance) { continue }
    found = @nearest_in(rival.story, shared[@slots[rival.story]])
    if is_nearer(found.resemblance, best.resemblance) { best = found }
  }

  best
}

// Whether a story might have an item that's nearer than this one. Thousands can tie, and then only
// one with an earlier item might.
fn Vocabularies.may_be_nearer(self, neighbor: Neighbor, best: Resemblance) -> Bool {
  proved require @has(neighbor.story)

  neighbor.item_bound >= best.similarity - rounding_margin
    and @profiles[@slots[neighbor.story]].earliest is some(item)
    and is_nearer(Resemblance { item, similarity: rounded(neighbor.item_bound) }, best)
}

// Returns the terms that an item shares with each of these stories, by slot. It goes through the
// item once for them all, since an item that's long can have a term from each of thousands.
fn Vocabularies.shared_terms(
  self,
  neighbors: [Neighbor],
  vector: Vector,
) -> Map<Slot, List<SharedTerm>> {
  proved require every neighbor in neighbors { @has(neighbor.story) }
  claim every neighbor in neighbors { result.has(@slots[neighbor.story]) }
  claim every slot, terms in result {
    every term in terms {
      slot < @profiles.size
        and every use in term.uses { use.position < @profiles[slot].originals.size }
    }
  }

  var shared = Map.of(neighbors, neighbor => (@slots[neighbor.story], List<SharedTerm>()))
  for entry in vector {
    holders = @mentions.get(entry.term) else continue
    if holders.size < shared.size {
      for slot, mention in holders {
        edit terms = shared.get(slot) else continue
        terms.push(SharedTerm { weight: entry.weight, uses: mention.uses })
      }
    } else {
      for slot, edit terms in shared {
        mention = holders.get(slot) else continue
        terms.push(SharedTerm { weight: entry.weight, uses: mention.uses })
      }
    }
  }

  shared
}

fn Vocabularies.nearest_in(self, story: StoryId, shared: [SharedTerm]) -> Match {
  proved require @has(story)
  proved require every term in shared {
    every use in term.uses { use.position < @originals(story).size }
  }

  claim result.story == story and @lists(story, result.resemblance.item)

  originals = @profiles[@slots[story]].originals
  var products = Tally.new(originals.size, shared.sum(term => F64(term.uses.size)))
  for term in shared {
    for use in term.uses { products.add(use.position, term.weight * use.weight) }
  }

  // Only the few that could round to the greatest are worth rounding.
  least = products.max() - rounding_margin
  var best: Match? = none
  for position in products.keys_above(if least > 0.0 { least } else { 0.0 }) {
    found = Resemblance {
      item: originals[position].item,
      similarity: rounded(products.get(position)),
    }

    if best is some(so_far) and not is_nearer(found, so_far.resemblance) { continue }
    best = Match { resemblance: found, story, position }
  }

  best else panic("a neighbor has an item that shares a term")
}

fn is_nearer(a: Resemblance, b: Resemblance) -> Bool {
  a.similarity > b.similarity or (a.similarity == b.similarity and a.item < b.item)
}
