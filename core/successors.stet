// The story that each identifier leads to, after any number of merges.
//
// Identifiers that lead to the same story make a family, so there's no chain of merges to follow.
// A merge renames the smaller family, whichever story survives. An editor can split and merge the
// same items without end, so the story with fewer items may be the one with most identifiers.

import ./ledger { StoryId }

type Family { survivor: StoryId, stories: List<StoryId> }

// A story has no family until it's in a merge.
pub type Successors { families: List<Family> = [], family_of: Map<StoryId, Size> = Map() }
  claim every story, n in @family_of { n < @families.size and @families[n].stories.has(story) }
  claim every n, family in @families {
    every story in family.stories { @family_of.get(story) == n }
  }
  claim every n, family in @families {
    family.stories.is_empty() or @family_of.get(family.survivor) == n
  }

pub fn Successors.new() -> Successors {
  claim every story: StoryId { result.resolve(story) == story }

  Successors {}
}

// Returns the story that this one has been merged into, or else this one.
pub fn Successors.resolve(self, story: StoryId) -> StoryId {
  if @family_of.get(story) is some(n) { @families[n].survivor } else { story }
}

// Has all that led to one story lead to another.
pub fn Successors.merge(edit self, absorbed: StoryId, survivor: StoryId) {
  proved require absorbed != survivor
  proved require @resolve(absorbed) == absorbed, @resolve(survivor) == survivor
  claim every story: StoryId {
    @resolve(story)
      == if (old self).resolve(story) == absorbed { survivor } else { (old self).resolve(story) }
  }

  var small = @family(absorbed), large = @family(survivor)
  if @families[small].stories.size > @families[large].stories.size { swap(edit small, edit large) }
  moved = replace(edit @families[small].stories, [])
  spec before = @family_of
  for n, story in moved {
    invariant every other: StoryId {
      @family_of.get(other) == if moved[..n].has(other) { large } else { before.get(other) }
    }

    @family_of[story] = large
  }

  @families[large].stories.extend(moved)
  @families[large].survivor = survivor
}

// Returns a story's family, which is begun if it has none.
fn Successors.family(edit self, story: StoryId) -> Size {
  claim @family_of.get(story) == result
  claim every other: StoryId { @resolve(other) == (old self).resolve(other) }
  claim every other, n in old @family_of { @family_of.get(other) == n }

  if @family_of.get(story) is some(n) { return n }
  n = @families.size
  @families.push(Family { survivor: story, stories: [story] })
  @family_of[story] = n
  n
}
