// The stories that one story might merge with, and how similar each is to it.
//
// One call can set off thousands of merges. Each changes every similarity here, and they're brought
// up to date from the absorbed story's neighbors, without going through the contenders' terms
// again.

import ./ledger { StoryId }
import ./vocabularies { Neighbor, Shares, rounded }

// The similarities aren't rounded, since the errors would add up.
pub type Contenders { pub readonly story: StoryId, similarities: Map<StoryId, F64> = Map() }

pub data Contender { story: StoryId, similarity: F64 }

pub fn Contenders.new(story: StoryId) -> Contenders { Contenders { story } }

pub fn Contenders.has(self, other: StoryId) -> Bool { @similarities.has(other) }

pub fn Contenders.add(edit self, other: StoryId, similarity: F64) {
  @similarities[other] = similarity
}

// Records that the story has absorbed another, which had these neighbors.
pub fn Contenders.absorb(edit self, absorbed: StoryId, neighbors: [Neighbor], shares: Shares) {
  @similarities.swap_remove(absorbed)
  for _, edit similarity in @similarities { similarity *= shares.survivor }
  for neighbor in neighbors {
    if edit @similarities.get(neighbor.story) is some(similarity) {
      similarity += shares.absorbed * neighbor.similarity
    }
  }
}

// Returns the most similar one that's eligible and reaches the threshold, with its similarity
// rounded. A tie goes to the older one.
pub fn Contenders.closest(
  self,
  threshold: F64,
  is_eligible: pure fn(StoryId) -> Bool,
) -> Contender? {
  claim if result is some(best) { is_eligible(best.story) }

  var best: Contender? = none
  for story, exact in @similarities {
    similarity = rounded(exact)
    is_closer = if best is some(so_far) {
      similarity > so_far.similarity or (similarity == so_far.similarity and story < so_far.story)
    } else {
      similarity >= threshold
    }

    if is_closer and is_eligible(story) { best = Contender { story, similarity } }
  }

  best
}
