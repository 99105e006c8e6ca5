// Lemmas for the claims of `Stream.add`. `advanced` is the ledger once the clock has moved,
// `admitted` once it has the item, and `after` once any merges have followed.

part of stories

// The item's story is live, the merged ones were, and nothing else changes phase. That gives the
// claims about which stories began, merged and retired.
proof fn arrival_changes_few_phases(
  advanced: Ledger,
  admitted: Ledger,
  after: Ledger,
  bag: Bag,
  joins: StoryId?,
  joined: StoryId,
  merged: [StoryId],
) {
  require admitted.has_admitted(advanced, bag, joins, joined)
  require after.has_merged(admitted, merged), after.keeps_together(admitted)
  require if joins is some(story) { advanced.phase(story) == :live }
  require merged.is_empty() or advanced.phase(joined) == :live
  claim after.keeps_together(advanced)
  claim after.phase(after.successor(joined)) == :live
  claim every story in merged { advanced.phase(story) == :live }
  claim every story: StoryId {
    after.phase(story)
      == if merged.has(story) {
        :merged
      } else if story == joined {
        :live
      } else {
        advanced.phase(story)
      }
  }
}

// An earlier item is in a live story now exactly if it was when the arriving one was compared with
// it. That gives the claims about copies and the nearest item.
proof fn items_stay_as_live(advanced: Ledger, after: Ledger) {
  require after.keeps_together(advanced)
  require every story: StoryId {
    (after.phase(story) == :retired) == (advanced.phase(story) == :retired)
  }

  claim every item: ItemId {
    if advanced.story_of(item) is some(was) {
      after.story_of(item) == after.successor(was)
        and (after.phase(after.successor(was)) == :live) == (advanced.phase(was) == :live)
    }
  }
}
