// Weighs an item's terms, and measures how much of that weight is new to a story.

part of vocabularies

// An item's distinct terms. The squares of their weights add up to 1.
pub type Vector = List<WeightedTerm>

pub data WeightedTerm { term: Text, weight: F64 }

// Weighs each term by how often the item has it, and by how few stories do.
pub fn Vocabularies.weigh(self, bag: Bag) -> Vector {
  claim every term: Text { terms_of(result).has(term) == bag.terms.has(term) }
  claim if bag.terms.is_sorted() { is_ascending(terms_of(result)) }

  var vector = Vector(), squared_length = 0.0
  runs = bag.terms.chunks_by(term => term.bytes)
  spec heads = run_heads(bag.terms)
  prove heads.size == runs.size
  for n, run in runs {
    invariant vector.size == n

    holder_count = @mentions.get(run[0])?.size else 0
    weight = (1.0 + F64(run.size).ln()) * rarity(holder_count, @slots.size)
    vector.push(WeightedTerm { term: run[0], weight })
    squared_length += weight * weight
  }

  length = squared_length.sqrt()
  for edit entry in vector { entry.weight /= length }

  prove terms_of(vector) == heads
  proof heads_are_the_terms(bag.terms)
  vector
}

// Falls from 1, for a term that a single story has, toward a half for one that they all have. It
// mustn't fall further: when one subject floods the feed and splits in two, its own terms look
// common, and discounting them in full would split it again and again.
fn rarity(holder_count: Size, story_count: Size) -> F64 {
  // A term that no story has is no rarer than that, or an item's new terms would push it away from
  // the story that it develops.
  if holder_count <= 1 { return 1.0 }
  1.0 - 0.5 * F64(holder_count).ln() / F64(story_count).log1p()
}

// What an item adds to a story: the terms that it lacks or has forgotten, and their share of the
// item.
pub data Addition { new_terms: List<Text>, novelty: F64 }

// For a near copy, `followed` is its nearest item's position in the story. None of that item's
// terms is new, even if the story has forgotten it.
pub fn Vocabularies.addition(
  self,
  story: StoryId,
  followed: Size?,
  vector: Vector,
  at: Moment,
) -> Addition {
  proved require @has(story)
  claim every term in result.new_terms { terms_of(vector).has(term) }
  claim if is_ascending(terms_of(vector)) { is_ascending(result.new_terms) }

  slot = @slots[story]
  var new_terms = List<Text>(), novelty = 0.0
  for entry in vector {
    if @mention(entry.term, slot) is some(mention) {
      if @is_remembered(mention, at) { continue }
      if followed is some(position) and mention.uses.any(use => use.position == position) {
        continue
      }
    }

    new_terms.push(entry.term)
    novelty += entry.weight * entry.weight
  }

  Addition { new_terms, novelty: rounded(novelty) }
}

fn Vocabularies.mention(self, term: Str, slot: Slot) -> read Mention? {
  (try @mentions.get(term)).get(slot)
}

pub spec fn terms_of(vector: [WeightedTerm]) -> [Text] { vector.map(entry => entry.term) }

// The first term of each run of equal ones.
spec fn run_heads(terms: [Text]) -> [Text] {
  terms.chunks_by(term => term.bytes).map(run => run[0])
}

// So a vector has each of its bag's terms, and has them once each and in order if the bag is
// sorted.
proof fn heads_are_the_terms(terms: [Text]) {
  decreases terms.size
  claim every term: Text { run_heads(terms).has(term) == terms.has(term) }
  claim every head in run_heads(terms) { terms.has(head) }
  claim if terms.is_sorted() { is_ascending(run_heads(terms)) }

  if terms.is_empty() { return }
  end = terms.chunks_by(term => term.bytes)[0].size
  heads_are_the_terms(terms[end..])
  prove run_heads(terms) == [terms[0]] + run_heads(terms[end..])
  prove every n in 0..end { terms[n] == terms[0] }
  prove end == terms.size or terms[end] != terms[0]
  prove if terms.is_sorted() {
    every term in terms[end..] { terms[0] < term }
  }
}
