// The vocabulary of every live story, indexed by term, so that a comparison only visits the stories
// that share a term with the item.
//
// Fading scales all of a story's weights alike, which changes no cosine. So old weights are left
// alone, and a newer item is scaled up instead: it doubles for each half-life since the story's
// origin. The origin moves forward before that could overflow.

import ./ledger { Bag, StoryId }

// A weight that has doubled this often can still be squared, with hundreds of doublings to spare.
const max_doublings = 200.0

pub type Period = Duration where it > 0s

// An item's distinct terms. The squares of their weights add up to 1.
pub type Vector = List<WeightedTerm>

pub data WeightedTerm { term: Text, weight: F64 }

// A story that shares a term with an item. The similarity is the cosine of their weights.
pub data Neighbor { story: StoryId, similarity: F64 }

// A story's position in `profiles`.
type Slot = Size

// What one story knows of one term.
type Mention { weight: F64 = 0.0, latest: Moment }

type Profile {
  story: StoryId,
  terms: List<Text> = [],
  // The time at which its weights are as stored. One of its items has this timestamp, so however
  // far the others have faded, its length is at least 1.
  origin: Moment,
  // The sum of the squares of its terms' weights.
  squared_length: F64 = 0.0,
}

pub type Vocabularies {
  half_life: Period,
  forget_after: Period,
  mentions: Map<Text, Map<Slot, Mention>> = Map(),
  profiles: List<Profile> = [],
  slots: Map<StoryId, Slot> = Map(),
}

pub fn Vocabularies.new(half_life: Period, forget_after: Period) -> Vocabularies {
  Vocabularies { half_life, forget_after }
}

// Rounds a share to nine places, so that the order of a sum doesn't decide a tie or a threshold.
fn rounded(share: F64) -> F64 { share.round_to(9) }

// Weighs each term by how often the item has it, and by how few stories do.
pub fn Vocabularies.weigh(self, bag: Bag) -> Vector {
  story_count = F64(max(@slots.size, 1))
  var vector = Vector(), squared_length = 0.0
  for run in bag.chunks_by(term => term[..]) {
    // A term that no story has is as rare as one that a single story has. If it were rarer, an
    // item's new terms would push it away from the story that it develops.
    holder_count = F64(@mentions.get(run[0])?.size else 1)
    weight = (1.0 + F64(run.size).ln()) * (story_count / holder_count).log1p()
    vector.push(WeightedTerm { term: run[0], weight })
    squared_length += weight * weight
  }

  length = squared_length.sqrt()
  for edit entry in vector { entry.weight /= length }
  vector
}

// Returns the stories that share a term with the item, in no particular order.
pub fn Vocabularies.neighbors(self, vector: Vector) -> List<Neighbor> {
  var products = List.filled(@profiles.size, 0.0)
  for entry in vector {
    holders = @mentions.get(entry.term) else continue
    for slot, mention in holders { products[slot] += entry.weight * mention.weight }
  }

  var neighbors = List<Neighbor>()
  for slot, product in products {
    if product == 0.0 { continue }
    profile = @profiles[slot]
    similarity = rounded(product / profile.squared_length.sqrt())
    neighbors.push(Neighbor { story: profile.story, similarity })
  }

  neighbors
}

// Returns the most similar story that reaches the threshold. A tie goes to the older one.
pub fn closest(neighbors: [Neighbor], threshold: F64) -> Neighbor? {
  neighbors
    .filter(neighbor => neighbor.similarity >= threshold)
    .min_by(neighbor => (-neighbor.similarity, neighbor.story))
}

// What an item adds to a story: the terms that it lacks or has forgotten, and their share of the
// item.
pub data Addition { new_terms: List<Text>, novelty: F64 }

pub fn Vocabularies.addition(self, story: StoryId, vector: Vector, at: Moment) -> Addition {
  slot = @slots[story]
  var new_terms = List<Text>(), novelty = 0.0
  for entry in vector {
    if @mention(entry.term, slot) is some(mention) and @is_remembered(mention, at) { continue }
    new_terms.push(entry.term)
    novelty += entry.weight * entry.weight
  }

  Addition { new_terms, novelty: rounded(novelty) }
}

// Returns the terms that a story remembers, heaviest first, with their weights as they are now.
pub fn Vocabularies.terms(self, story: StoryId, now: Moment) -> List<WeightedTerm> {
  slot = @slots.get(story) else return []
  profile = @profiles[slot]
  scale = @doublings(now, profile.origin).exp2()
  var terms = List<WeightedTerm>()
  for term in profile.terms {
    mention = @mentions[term][slot]
    if not @is_remembered(mention, now) { continue }
    terms.push(WeightedTerm { term, weight: mention.weight * scale })
  }

  terms.sort_by(entry => (-entry.weight, entry.term[..]))
  terms
}

// Adds an item's terms to a story's vocabulary, which is begun if the story has none.
pub fn Vocabularies.learn(edit self, story: StoryId, vector: Vector, at: Moment) {
  slot = @slots.get(story) else { @begin(story, at) }
  if @doublings(@profiles[slot].origin, at) > max_doublings { @move_origin(slot, at) }
  scale = @doublings(@profiles[slot].origin, at).exp2()
  for entry in vector {
    @add_mention(slot, entry.term, Mention { weight: entry.weight * scale, latest: at })
  }
}

fn Vocabularies.begin(edit self, story: StoryId, at: Moment) -> Slot {
  slot = @profiles.size
  @profiles.push(Profile { story, origin: at })
  @slots[story] = slot
  slot
}

fn Vocabularies.add_mention(edit self, slot: Slot, term: Str, take added: Mention) {
  edit profile = @profiles[slot]
  edit holders = @mentions.get_or_insert(term, Map())
  if edit holders.get(slot) is some(mention) {
    profile.squared_length += added.weight * (2.0 * mention.weight + added.weight)
    mention.weight += added.weight
    mention.latest = max(mention.latest, added.latest)
  } else {
    profile.squared_length += added.weight * added.weight
    profile.terms.push(term)
    holders[slot] = added
  }
}

fn Vocabularies.move_origin(edit self, slot: Slot, origin: Moment) {
  scale = @doublings(origin, @profiles[slot].origin).exp2()
  edit profile = @profiles[slot]
  for term in profile.terms { @mentions[term][slot].weight *= scale }
  profile.squared_length *= scale * scale
  profile.origin = origin
}

// The number of half-lives from one time to another, which is negative if `end` comes first.
fn Vocabularies.doublings(self, start: Moment, end: Moment) -> F64 {
  F64((end - start).micros()) / F64(@half_life.micros())
}

fn Vocabularies.is_remembered(self, mention: Mention, at: Moment) -> Bool {
  at - mention.latest < @forget_after
}

fn Vocabularies.mention(self, term: Str, slot: Slot) -> read Mention? {
  (try @mentions.get(term)).get(slot)
}
