// Merges the stories that converge, whether an item or a correction drew them together.

part of stories

// Makes the merges that follow when a story gains weights that have these neighbors. Returns the
// stories that were merged into others.
fn Stream.converge_after_gain(edit self, story: StoryId, neighbors: [Neighbor]) -> List<StoryId> {
  claim @has_only_merged(old self, result)
  claim every other in result { @ledger.successor(other) == @ledger.successor(story) }

  var contenders = Contenders.new()
  @add_contenders(edit contenders, story, @drawn_to(story, neighbors))
  @converge(contenders)
}

// Makes the merges that follow when items go from one story to another, which may change either in
// any way. Returns the stories that were merged into others.
fn Stream.converge_after_transfer(edit self, source: StoryId, target: StoryId) -> List<StoryId> {
  claim @has_only_merged(old self, result)

  var contenders = Contenders.new()
  for story in [source, target] { @add_contenders(edit contenders, story, @close_to(story)) }
  @converge(contenders)
}

// Merges the stories that have converged, closest pair first, so that again no two that may merge
// reach `merge_similarity`. `contenders` has to include each pair that reaches it now.
//
// If several stories have changed, they have to be kept apart from each other. Then whatever one of
// them merges with is out of the others' reach, so their contenders stay right.
fn Stream.converge(edit self, take contenders: Contenders) -> List<StoryId> {
  claim @has_only_merged(old self, result)

  // If only one story has changed, every merge is with that story.
  claim every only: StoryId {
    if (old contenders).covers_only(only) {
      every story in result { @ledger.successor(story) == @ledger.successor(only) }
    }
  }

  var merged = List<StoryId>()
  loop {
    // Only stories that aren't kept apart are merged here.
    invariant @keeps_parted(old self)
    invariant @has_only_merged(old self, merged)
    invariant every only: StoryId, story: StoryId {
      if (old contenders).covers_only(only) and (merged.has(story) or contenders.covers(story)) {
        @ledger.successor(story) == @ledger.successor(only)
      }
    }

    decreases @live.vocabularies.story_count()

    closest = contenders.closest_pair(@options.merge_similarity, (a, b) => @may_merge(a, b))
    pair = closest else return merged
    Union { survivor, absorbed, neighbors, shares } = @unite(pair.story, pair.contender)
    merged.push(absorbed)

    // If the contender survives, its own contenders are found afresh. That's rare, since a story at
    // least doubles its items when it's absorbed.
    contenders.merge(absorbed, survivor, neighbors, shares)
    @add_contenders(edit contenders, survivor, @drawn_to(survivor, neighbors))
  }
}

// Returns the stories that may reach `merge_similarity` with one that has gained weights with these
// neighbors.
fn Stream.drawn_to(self, story: StoryId, neighbors: [Neighbor]) -> List<StoryId> {
  vocabularies.drawn_closer(neighbors, story, @options.merge_similarity)
}

// Returns the stories that may reach `merge_similarity` with one that may have changed in any way.
fn Stream.close_to(self, story: StoryId) -> List<StoryId> {
  if @ledger.phase(story) != :live { return [] }
  @live.vocabularies.close_to(story, @options.merge_similarity)
}

// Makes these a story's contenders, apart from those that it has or may not merge with.
fn Stream.add_contenders(
  edit self,
  edit contenders: Contenders,
  story: StoryId,
  others: [StoryId],
) {
  claim every other: StoryId {
    if contenders.covers(other) { other == story or (old contenders).covers(other) }
  }

  claim identical(self, Stream { ..old self, live: @live })
  claim identical(@live, LiveState { ..old @live, vocabularies: @live.vocabularies })
  claim @live.vocabularies.story_count() == (old @live.vocabularies).story_count()

  added = contenders.missing(story, others, (a, b) => @may_merge(a, b))
  if added.is_empty() { return }
  contenders.add(story, added, @live.vocabularies.similarities(story, added))
}

fn Stream.may_merge(self, a: StoryId, b: StoryId) -> Bool {
  a != b
    and @ledger.phase(a) == :live
    and @ledger.phase(b) == :live
    and not @live.separations.has(a, b)
}

// What came of a merge. The neighbors are those that the absorbed story had.
type Union { survivor: StoryId, absorbed: StoryId, neighbors: List<Neighbor>, shares: Shares }

// Merges two live stories.
fn Stream.unite(edit self, a: StoryId, b: StoryId) -> Union {
  proved require a != b, @ledger.phase(a) == :live, @ledger.phase(b) == :live
  claim (result.survivor == a and result.absorbed == b)
    or (result.survivor == b and result.absorbed == a)
  claim @now() == (old self).now() and @item_count() == (old self).item_count()
  claim @ledger.keeps_together((old self).ledger)
  claim @live.vocabularies.story_count() == (old self).live.vocabularies.story_count() - 1
  claim every story: StoryId {
    @ledger.phase(story)
      == if story == result.absorbed { :merged } else { (old self).ledger.phase(story) }
  }

  claim every story: StoryId {
    @ledger.successor(story)
      == if (old self).ledger.successor(story) == result.absorbed {
        result.survivor
      } else {
        (old self).ledger.successor(story)
      }
  }

  claim every x: ItemId, y: ItemId {
    if (old self).are_parted(x, y) and not (old self).straddle(x, y, a, b) { @are_parted(x, y) }
  }

  claim if (old self).may_merge(a, b) { @keeps_parted(old self) }

  (survivor, absorbed) = @larger_first(a, b)
  neighbors = @live.vocabularies.neighbors(@live.vocabularies.vector_of(absorbed))
  @ledger.merge(absorbed, survivor)
  shares = @live.merge(absorbed, survivor)

  // These lead to the claims on parted items.
  prove every item: ItemId {
    @ledger.story_of(item)
      == if (old self).ledger.story_of(item) == absorbed {
        survivor
      } else {
        (old self).ledger.story_of(item)
      }
  }

  prove every item: ItemId {
    (old self).holds(a, item) == ((old self).ledger.story_of(item) == a)
  }

  proof separations.is_mutual(old @live.separations)
  prove every one: StoryId {
    if (old @live.separations).has(absorbed, one) and one != survivor {
      @live.separations.has(survivor, one) and @live.separations.has(one, survivor)
    }
  }

  Union { survivor, absorbed, neighbors, shares }
}

// The story with more items survives a merge, or the older of two with as many. So an item only
// moves when its story at least doubles.
fn Stream.larger_first(self, a: StoryId, b: StoryId) -> (StoryId, StoryId) {
  claim result == (a, b) or result == (b, a)

  a_size = @ledger.members(a).size
  b_size = @ledger.members(b).size
  if a_size > b_size or (a_size == b_size and a < b) { (a, b) } else { (b, a) }
}

// Whether all that has happened since `before` is that these stories have been merged into others.
spec fn Stream.has_only_merged(self, before: Stream, merged: [StoryId]) -> Bool {
  @now() == before.now()
    and @item_count() == before.item_count()
    and @ledger.has_merged(before.ledger, merged)
    and @ledger.keeps_together(before.ledger)
    and (every story: StoryId {
      if before.is_live(story) { @is_live(story) }
    })
    and (not merged.is_empty() or identical(@live.statuses, before.live.statuses))
}
