// The pairs of stories that are kept apart.

import ./ledger { StoryId, is_distinct }

pub type Separations { apart: Map<StoryId, Set<StoryId>> = Map() }
  // It's mutual, and no story is kept apart from itself.
  claim every story, others in @apart {
    every other in others {
      other != story and @apart.get(other) is some(theirs) and theirs.has(story)
    }
  }

pub fn Separations.new() -> Separations {
  claim every a: StoryId, b: StoryId { not result.has(a, b) }

  Separations {}
}

pub fn Separations.has(self, a: StoryId, b: StoryId) -> Bool {
  @apart.get(a) is some(others) and others.has(b)
}

// Returns the stories that this one is kept apart from, in no particular order.
pub fn Separations.others(self, story: StoryId) -> List<StoryId> {
  claim every other: StoryId { result.has(other) == @has(story, other) }
  claim is_distinct(result)

  @apart.get(story)?.keys() else []
}

// Keeps a story that gets items apart from the one that they left, and from all the others that
// that one is kept apart from.
pub fn Separations.divide(edit self, source: StoryId, target: StoryId) {
  proved require source != target
  claim every a: StoryId, b: StoryId {
    @has(a, b)
      == ((old self).has(a, b)
        or (old self).passes_on(source, target, a, b)
        or is_pair(source, target, a, b))
  }

  @inherit(source, target)
  @add(source, target)
}

// Keeps the survivor of a merge apart from all the others that either story was.
pub fn Separations.merge(edit self, absorbed: StoryId, survivor: StoryId) {
  claim every a: StoryId, b: StoryId {
    @has(a, b)
      == (a != absorbed
        and b != absorbed
        and ((old self).has(a, b) or (old self).passes_on(absorbed, survivor, a, b)))
  }

  @inherit(absorbed, survivor)
  @remove(absorbed)
}

// Forgets each pair that a story is in.
pub fn Separations.remove(edit self, story: StoryId) {
  claim every a: StoryId, b: StoryId {
    @has(a, b) == ((old self).has(a, b) and a != story and b != story)
  }

  others = @apart.swap_remove(story) else return
  for other in others {
    invariant every key: StoryId { @apart.has(key) == (key != story and (old @apart).has(key)) }
    invariant every key, theirs in @apart {
      every b: StoryId {
        theirs.has(b) == ((old @apart)[key].has(b) and (b != story or _rest.has(key)))
      }
    }

    @apart[other].swap_remove(story)
  }
}

fn Separations.inherit(edit self, story: StoryId, heir: StoryId) {
  claim every a: StoryId, b: StoryId {
    @has(a, b) == ((old self).has(a, b) or (old self).passes_on(story, heir, a, b))
  }

  others = @others(story)
  for n, other in others {
    invariant every a: StoryId, b: StoryId {
      @has(a, b)
        == ((old self).has(a, b)
          or (a != b
            and ((a == heir and others[..n].has(b)) or (b == heir and others[..n].has(a)))))
    }

    if other != heir { @add(heir, other) }
  }
}

fn Separations.add(edit self, a: StoryId, b: StoryId) {
  proved require a != b
  claim every c: StoryId, d: StoryId { @has(c, d) == ((old self).has(c, d) or is_pair(a, b, c, d)) }

  @apart.get_or_insert(a, Set()).add(b)
  @apart.get_or_insert(b, Set()).add(a)
}

// Whether one of `a` and `b` is the heir, and the other is kept apart from `story`.
pub spec fn Separations.passes_on(
  self,
  story: StoryId,
  heir: StoryId,
  a: StoryId,
  b: StoryId,
) -> Bool {
  a != b and ((a == heir and @has(story, b)) or (b == heir and @has(story, a)))
}

pub spec fn is_pair(a: StoryId, b: StoryId, c: StoryId, d: StoryId) -> Bool {
  (a == c and b == d) or (a == d and b == c)
}

pub proof fn is_mutual(separations: Separations) {
  claim every a: StoryId, b: StoryId {
    if separations.has(a, b) { a != b and separations.has(b, a) }
  }
}
