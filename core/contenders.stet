// A story's contenders are the other stories that it might merge with. This keeps them, and how
// similar each is, for the stories that one call has changed.
//
// One call can set off thousands of merges. Each changes every similarity of its survivor, and
// they're brought up to date from the absorbed story's neighbors, without going through the
// contenders' terms again.

import ./ledger { StoryId }
import ./vocabularies { Neighbor, Shares, rounded }

// The similarities aren't rounded, since the errors would add up.
pub type Contenders { similarities: Map<StoryId, Map<StoryId, F64>> = Map() }

// A story, one of its contenders, and their rounded similarity.
pub data Pair { story: StoryId, contender: StoryId, similarity: F64 }

pub fn Contenders.new() -> Contenders { Contenders {} }

// Returns those of the others that may merge with a story, and aren't its contenders yet.
pub fn Contenders.missing(
  self,
  story: StoryId,
  others: [StoryId],
  may_merge: pure fn(StoryId, StoryId) -> Bool,
) -> List<StoryId> {
  claim every other in result { may_merge(story, other) }

  row = @similarities.get(story) else return others.filter(other => may_merge(story, other))
  others.filter(other => not row.has(other) and may_merge(story, other))
}

// Gives a story more contenders, and its similarity to each.
pub fn Contenders.add(edit self, story: StoryId, added: [StoryId], similarities: [F64]) {
  proved require similarities.size == added.size
  claim every other: StoryId {
    @covers(other) == (other == story or (old self).covers(other))
  }

  edit row = @similarities.get_or_insert(story, Map())
  for n, contender in added { row[contender] = similarities[n] }
}

// Records that a story has absorbed another, which had these neighbors. The absorbed story's own
// contenders are dropped.
pub fn Contenders.merge(
  edit self,
  absorbed: StoryId,
  survivor: StoryId,
  neighbors: [Neighbor],
  shares: Shares,
) {
  claim every story: StoryId {
    @covers(story) == (story != absorbed and (old self).covers(story))
  }

  @similarities.swap_remove(absorbed)
  edit row = @similarities.get(survivor) else return
  row.swap_remove(absorbed)
  for _, edit similarity in row { similarity *= shares.survivor }
  for neighbor in neighbors {
    if edit row.get(neighbor.story) is some(similarity) {
      similarity += shares.absorbed * neighbor.similarity
    }
  }
}

// Returns the most similar pair that may merge, if it reaches the threshold.
pub fn Contenders.closest_pair(
  self,
  threshold: F64,
  may_merge: pure fn(StoryId, StoryId) -> Bool,
) -> Pair? {
  claim if result is some(pair) {
    @covers(pair.story) and may_merge(pair.story, pair.contender)
  }

  var best: Pair? = none
  for story, row in @similarities {
    for contender, exact in row {
      pair = Pair { story, contender, similarity: rounded(exact) }
      is_best = if best is some(so_far) {
        pair.goes_before(so_far)
      } else {
        pair.similarity >= threshold
      }

      if is_best and may_merge(story, contender) { best = pair }
    }
  }

  best
}

// The more similar pair goes first. A tie goes to the pair with the oldest story, and then by the
// other.
fn Pair.goes_before(self, other: Pair) -> Bool {
  if @similarity != other.similarity { return @similarity > other.similarity }
  @oldest_first() < other.oldest_first()
}

fn Pair.oldest_first(self) -> (StoryId, StoryId) {
  (min(@story, @contender), max(@story, @contender))
}

// Whether a story's contenders are kept here.
pub spec fn Contenders.covers(self, story: StoryId) -> Bool { @similarities.has(story) }

// Whether no other story's are.
pub spec fn Contenders.covers_only(self, story: StoryId) -> Bool {
  every other: StoryId { other == story or not @covers(other) }
}
