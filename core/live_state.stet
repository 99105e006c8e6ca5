// All that's kept for a story only while it's live. Anything new of that kind goes here, and in the
// methods below, which keep the parts in step when stories merge, divide or retire.

import ./ledger { ItemId, Period, StoryId, is_distinct }
import ./separations { Separations, is_pair }
import ./statuses { Notice, Statuses }
import ./vocabularies { Shares, Vocabularies }

pub data LiveState { vocabularies: Vocabularies, separations: Separations, statuses: Statuses }

pub fn LiveState.new(half_life: Period, forget_after: Period) -> LiveState {
  LiveState {
    vocabularies: Vocabularies.new(half_life, forget_after),
    separations: Separations.new(),
    statuses: Statuses.new(),
  }
}

// Moves all that's kept for one story to another.
pub fn LiveState.merge(edit self, absorbed: StoryId, survivor: StoryId) -> Shares {
  proved require absorbed != survivor, @vocabularies.has(absorbed), @vocabularies.has(survivor)

  shares = @vocabularies.merge(absorbed, survivor)
  @separations.merge(absorbed, survivor)
  @statuses.merge(absorbed, survivor)
  shares
}

// Moves what's kept for these items to another story, and keeps the two stories apart.
pub fn LiveState.transfer(edit self, items: Set<ItemId>, source: StoryId, target: StoryId) {
  proved require source != target, @vocabularies.has(source)
  claim @has_transferred(old self, items, source, target)

  @vocabularies.transfer(items, source, target)
  @separations.divide(source, target)
  @statuses.transfer(items, source, target)
}

// Drops all that's kept for these stories.
pub fn LiveState.retire(edit self, stories: [StoryId]) {
  proved require is_distinct(stories), every story in stories { @vocabularies.has(story) }
  claim @has_dropped(old self, stories)

  for n, story in stories {
    invariant @has_dropped(old self, stories[..n])

    @vocabularies.remove(story)
    @separations.remove(story)
    @statuses.remove(story)
  }
}

// The claims above are written in these terms.

// Whether these items' weights and notices have gone to another story, which is now kept apart from
// their own, and all else is as it was `before`.
pub spec fn LiveState.has_transferred(
  self,
  before: LiveState,
  items: Set<ItemId>,
  source: StoryId,
  target: StoryId,
) -> Bool {
  (every story: StoryId {
    story == source or story == target or @vocabularies.has(story) == before.vocabularies.has(story)
  })
    and (every story: StoryId, item: ItemId {
      @vocabularies.lists(story, item)
        == ((story != source and before.vocabularies.lists(story, item))
          or (before.vocabularies.lists(source, item)
            and story == if items.has(item) { target } else { source }))
    })
    and (every a: StoryId, b: StoryId {
      @separations.has(a, b)
        == (before.separations.has(a, b)
          or before.separations.passes_on(source, target, a, b)
          or is_pair(source, target, a, b))
    })
    and every story: StoryId, notice: Notice {
      @statuses.has(story, notice)
        == ((story != source and before.statuses.has(story, notice))
          or (before.statuses.has(source, notice)
            and story == if items.has(notice.item) { target } else { source }))
    }
}

// Whether nothing is left of these stories, and the others are as they were `before`.
pub spec fn LiveState.has_dropped(self, before: LiveState, dropped: [StoryId]) -> Bool {
  (every story: StoryId {
    @vocabularies.has(story) == (before.vocabularies.has(story) and not dropped.has(story))
  })
    and (every story: StoryId {
      dropped.has(story) or @vocabularies.originals(story) == before.vocabularies.originals(story)
    })
    and (every a: StoryId, b: StoryId {
      @separations.has(a, b)
        == (before.separations.has(a, b) and not dropped.has(a) and not dropped.has(b))
    })
    and (every story: StoryId, notice: Notice {
      @statuses.has(story, notice)
        == (before.statuses.has(story, notice) and not dropped.has(story))
    })
    and every story: StoryId {
      dropped.has(story) or @statuses.current(story) == before.statuses.current(story)
    }
}
