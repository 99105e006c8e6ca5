// The pairs of stories that are kept apart.

import ./ledger { StoryId }

pub type Separations { apart: Map<StoryId, Set<StoryId>> = Map() }
  // It's mutual, and no story is kept apart from itself.
  claim every story, others in @apart {
    every other in others {
      other != story and @apart.get(other) is some(theirs) and theirs.has(story)
    }
  }

pub fn Separations.new() -> Separations { Separations {} }

pub fn Separations.has(self, a: StoryId, b: StoryId) -> Bool {
  @apart.get(a) is some(others) and others.has(b)
}

// Returns the stories that this one is kept apart from, in no particular order.
pub fn Separations.others(self, story: StoryId) -> List<StoryId> {
  claim every other: StoryId { result.has(other) == @has(story, other) }

  @apart.get(story)?.keys() else []
}

// Keeps a story that gets items apart from the one that they left, and from all the others that
// that one is kept apart from.
pub fn Separations.divide(edit self, source: StoryId, target: StoryId) {
  proved require source != target

  @inherit(source, target)
  @add(source, target)
}

// Keeps the survivor of a merge apart from all the others that either story was.
pub fn Separations.merge(edit self, absorbed: StoryId, survivor: StoryId) {
  @inherit(absorbed, survivor)
  @remove(absorbed)
}

// Forgets each pair that a story is in.
pub fn Separations.remove(edit self, story: StoryId) {
  others = @apart.swap_remove(story) else return
  for other in others { @apart[other].swap_remove(story) }
}

fn Separations.inherit(edit self, story: StoryId, heir: StoryId) {
  for other in @others(story) {
    if other != heir { @add(heir, other) }
  }
}

fn Separations.add(edit self, a: StoryId, b: StoryId) {
  proved require a != b

  @apart.get_or_insert(a, Set()).add(b)
  @apart.get_or_insert(b, Set()).add(a)
}
