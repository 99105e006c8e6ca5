// The vocabulary of every live story, indexed by term, so that a comparison only visits the stories
// that share a term with the item.

import ./ledger { Bag, StoryId }

// An item's distinct terms. The squares of their weights add up to 1.
pub type Vector = List<WeightedTerm>

pub data WeightedTerm { term: Text, weight: F64 }

// A story that shares a term with an item. The similarity is the cosine of their weights.
pub data Neighbor { story: StoryId, similarity: F64 }

// A story's position in `profiles`.
type Slot = Size

// What one story knows of one term.
type Mention { weight: F64 = 0.0 }

type Profile {
  story: StoryId,
  // The sum of the squares of its terms' weights.
  squared_length: F64 = 0.0,
}

pub type Vocabularies {
  mentions: Map<Text, Map<Slot, Mention>> = Map(),
  profiles: List<Profile> = [],
  slots: Map<StoryId, Slot> = Map(),
}

pub fn Vocabularies.new() -> Vocabularies { Vocabularies {} }

// Rounds a share to nine places, so that the order of a sum doesn't decide a tie or a threshold.
fn rounded(share: F64) -> F64 { share.round_to(9) }

// Weighs each term by how often the item has it, and by how few stories do.
pub fn Vocabularies.weigh(self, bag: Bag) -> Vector {
  story_count = F64(max(@slots.size, 1))
  var vector = Vector(), squared_length = 0.0
  for run in bag.chunks_by(term => term[..]) {
    // A term that no story has is as rare as one that a single story has. If it were rarer, an
    // item's new terms would push it away from the story that it develops.
    holder_count = F64(@mentions.get(run[0])?.size else 1)
    weight = (1.0 + F64(run.size).ln()) * (story_count / holder_count).log1p()
    vector.push(WeightedTerm { term: run[0], weight })
    squared_length += weight * weight
  }

  length = squared_length.sqrt()
  for edit entry in vector { entry.weight /= length }
  vector
}

// Returns the stories that share a term with the item, in no particular order.
pub fn Vocabularies.neighbors(self, vector: Vector) -> List<Neighbor> {
  var products = List.filled(@profiles.size, 0.0)
  for entry in vector {
    holders = @mentions.get(entry.term) else continue
    for slot, mention in holders { products[slot] += entry.weight * mention.weight }
  }

  var neighbors = List<Neighbor>()
  for slot, product in products {
    if product == 0.0 { continue }
    profile = @profiles[slot]
    similarity = rounded(product / profile.squared_length.sqrt())
    neighbors.push(Neighbor { story: profile.story, similarity })
  }

  neighbors
}

// Returns the most similar story that reaches the threshold. A tie goes to the older one.
pub fn closest(neighbors: [Neighbor], threshold: F64) -> Neighbor? {
  neighbors
    .filter(neighbor => neighbor.similarity >= threshold)
    .min_by(neighbor => (-neighbor.similarity, neighbor.story))
}

// What an item adds to a story: the terms that the story lacks, and their share of the item.
pub data Addition { new_terms: List<Text>, novelty: F64 }

pub fn Vocabularies.addition(self, story: StoryId, vector: Vector) -> Addition {
  slot = @slots[story]
  var new_terms = List<Text>(), novelty = 0.0
  for entry in vector {
    if @mention(entry.term, slot) is not none { continue }
    new_terms.push(entry.term)
    novelty += entry.weight * entry.weight
  }

  Addition { new_terms, novelty: rounded(novelty) }
}

// Adds an item's terms to a story's vocabulary, which is begun if the story has none.
pub fn Vocabularies.learn(edit self, story: StoryId, vector: Vector) {
  slot = @slots.get(story) else { @begin(story) }
  edit profile = @profiles[slot]
  for entry in vector {
    edit mention = @mentions.get_or_insert(entry.term, Map()).get_or_insert(slot, Mention {})
    profile.squared_length += entry.weight * (2.0 * mention.weight + entry.weight)
    mention.weight += entry.weight
  }
}

fn Vocabularies.begin(edit self, story: StoryId) -> Slot {
  slot = @profiles.size
  @profiles.push(Profile { story })
  @slots[story] = slot
  slot
}

fn Vocabularies.mention(self, term: Str, slot: Slot) -> read Mention? {
  (try @mentions.get(term)).get(slot)
}
