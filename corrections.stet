// The corrections that an editor can make to the sorting.

part of stories

// What came of a correction.
pub data Correction {
  // The story that its items are in, after any merges that it caused.
  story: StoryId,
  // The items that it took, copies included, in the order that they arrived. `merge` takes none.
  items: List<ItemId>,
  // The stories that were merged into others, in the order that it happened.
  merged: List<StoryId>,
  // The stories that it left with no recent item.
  retired: List<StoryId>,
}

// Why a correction was refused. It's the first of these that applies.
pub table CorrectionRefusal | reason: Str {
  no_items                  | "no items are listed"
  not_found                 | "an item or a story doesn't exist"
  retired                   | "a story has retired"
  several_stories           | "the items are in several stories"
  same_story                | "the two stories are the same one"
  nothing_left              | "the split would leave nothing behind"
}

CorrectionRefusal is Shown {
  fn text(self) -> Text { @reason }
}

// Makes some items of one live story into a new story, which is kept apart from it. Their exact
// copies and originals go with them. Items may be listed in any order, or twice.
pub fn Stream.split(edit self, items: [ItemId]) -> Correction fails CorrectionRefusal {
  claim terminates
  claim never panics
  claim if (old self).split_refusal(items) is some(reason) { fails reason } else { succeeds }
  claim if fails { identical(self, old self) }
  claim if succeeds {
    @is_corrected(old self, result) and (old self).takes(items, result.items)
  }

  claim if succeeds {
    @keeps_items(old self, result.items) and @has_parted(old self, result.items)
  }

  // The items make a story with the next number, which may then merge.
  claim if succeeds { @resolve((old self).ledger.next_story()) == result.story }

  source = @source_of(items, [])
  taken = @ledger.with_copies(source, items)
  if @takes_all(taken, source) { fail :nothing_left }

  @transfer(taken, source, none)
}

// The same as a split, but puts the items in another live story. If that takes every item, it's
// just a merge of the two, and either may keep its identifier.
pub fn Stream.move(edit self, items: [ItemId], story: StoryId) -> Correction
    fails CorrectionRefusal {
  claim terminates
  claim never panics
  claim if (old self).move_refusal(items, story) is some(reason) { fails reason } else { succeeds }
  claim if fails { identical(self, old self) }
  claim if succeeds {
    @is_corrected(old self, result) and (old self).takes(items, result.items)
  }

  claim if succeeds {
    @keeps_items(old self, result.items) and @has_parted(old self, result.items)
  }

  claim if succeeds { @resolve(story) == result.story }

  // The only parted items that it reunites are one that it takes and one of the target's.
  claim if succeeds {
    every x: ItemId, y: ItemId {
      if (old self).are_parted(x, y) and not (old self).brings(result.items, story, x, y) {
        @are_parted(x, y)
      }
    }
  }

  source = @source_of(items, [story])
  target = @ledger.successor(story)
  if source == target { fail :same_story }

  taken = @ledger.with_copies(source, items)
  if @takes_all(taken, source) {
    prove every item: ItemId { taken.has(item) == @holds(source, item) }
    prove every item: ItemId { taken.has(item) == (@story_of(item) == source) }
    merge = @merge(source, target)
    prove every item in taken { @holds(source, item) }
    prove every item in taken { @story_of(item) == merge.story }
    Correction { ..merge, items: in_order(taken) }
  } else {
    @transfer(taken, source, target)
  }
}

// Unites two live stories, however unlike. The one with more items keeps its identifier, or the
// older if they have as many.
pub fn Stream.merge(edit self, a: StoryId, b: StoryId) -> Correction fails CorrectionRefusal {
  claim terminates
  claim never panics
  claim if (old self).merge_refusal(a, b) is some(reason) { fails reason } else { succeeds }
  claim if fails { identical(self, old self) }
  claim if succeeds { @is_corrected(old self, result) and result.items.is_empty() }
  claim if succeeds { @resolve(a) == result.story and @resolve(b) == result.story }

  // The only parted items that it reunites are one from each of the two stories.
  claim every x: ItemId, y: ItemId {
    if (old self).are_parted(x, y) and not (old self).straddle(x, y, a, b) { @are_parted(x, y) }
  }

  @check_live([a, b])
  first = @ledger.successor(a)
  second = @ledger.successor(b)
  if first == second { fail :same_story }

  Union { survivor, absorbed, neighbors, .. } = @unite(first, second)
  merged = [absorbed] + @converge_after_gain(survivor, neighbors)
  prove every story: StoryId {
    merged.has(story) == (story == absorbed or merged[1..].has(story))
  }

  prove @ledger.has_merged((old self).ledger, merged)
  prove @lists_merges(old self, merged)
  Correction { story: @ledger.successor(absorbed), items: [], merged, retired: [] }
}

// Returns the live stories that a story is kept apart from, lowest first. The stream never merges
// it with one of those.
pub fn Stream.kept_apart_from(self, story: StoryId) -> List<StoryId> {
  claim never panics
  claim every other in result {
    @resolve(other) == other and @is_live(other) and @is_live(story)
  }

  claim every other: StoryId {
    result.has(other)
      == (@resolve(story) is some(current) and @live.separations.has(other, current))
  }

  claim every n in 1..result.size { result[n - 1] < result[n] }

  @live.separations.others(@resolve(story) else return []).sorted()
}

// Returns the live story that has all of these items. Any other story that the correction names is
// checked with theirs, so that the first refusal that applies is the one given.
fn Stream.source_of(self, items: [ItemId], named: [StoryId]) -> StoryId fails CorrectionRefusal {
  claim if @listing_refusal(items, named) is some(reason) { fails reason } else { succeeds }
  claim if succeeds {
    not items.is_empty()
      and @ledger.phase(result) == :live
      and (every item in items { @story_of(item) == result })
      and every story in named { @is_live(story) }
  }

  if items.is_empty() { fail :no_items }
  homes = items.map(item => @story_of(item) else fail CorrectionRefusal.not_found)
  @check_live(homes + named)
  if homes.any(home => home != homes[0]) { fail :several_stories }
  homes[0]
}

fn Stream.check_live(self, stories: [StoryId]) fails CorrectionRefusal {
  if stories.any(story => @resolve(story) is none) { fail :not_found }
  if stories.any(story => not @is_live(story)) { fail :retired }
}

fn Stream.takes_all(self, taken: Set<ItemId>, source: StoryId) -> Bool {
  @ledger.members(source).all(item => taken.has(item))
}

// Moves some of a live story's items to another, or to a new one if that's none.
fn Stream.transfer(edit self, taken: Set<ItemId>, source: StoryId, chosen: StoryId?) -> Correction {
  proved require @ledger.phase(source) == :live, @ledger.can_part(taken, source)
  proved require if chosen is some(story) { story != source and @ledger.phase(story) == :live }
  claim @is_corrected(old self, result)
  claim every item: ItemId { result.items.has(item) == taken.has(item) }
  claim @keeps_items(old self, result.items) and @has_parted(old self, result.items)
  claim @resolve(chosen else (old self).ledger.next_story()) == result.story
  claim every x: ItemId, y: ItemId {
    if (old self).are_parted(x, y)
        and not (chosen is some(story) and (old self).brings(result.items, story, x, y)) {
      @are_parted(x, y)
    }
  }

  (target, retired) = @hand_over(taken, source, chosen)
  spec handed = self
  merged = @converge_after_transfer(source, target)

  // The merges retire nothing, and keep the taken items together.
  prove every story: StoryId { @is_live(story) == handed.is_live(story) }
  prove every item in taken { @story_of(item) == @ledger.successor(target) }
  prove @lists_merges(old self, merged)
  prove @lists_retirements(old self, retired)
  Correction { story: @ledger.successor(target), items: in_order(taken), merged, retired }
}

// Does all of a transfer but its merges. Returns the story that got the items, and any that
// retired.
fn Stream.hand_over(
  edit self,
  taken: Set<ItemId>,
  source: StoryId,
  chosen: StoryId?,
) -> (StoryId, List<StoryId>) {
  proved require @ledger.phase(source) == :live, @ledger.can_part(taken, source)
  proved require if chosen is some(story) { story != source and @ledger.phase(story) == :live }
  claim @now() == (old self).now() and @item_count() == (old self).item_count()
  claim result.0 == (chosen else (old self).ledger.next_story())
  claim every item: ItemId {
    @ledger.story_of(item)
      == if taken.has(item) { result.0 } else { (old self).ledger.story_of(item) }
  }

  claim every story: StoryId {
    @resolve(story) == if story == result.0 { story } else { (old self).resolve(story) }
  }

  claim @lists_retirements(old self, result.1)
  claim every x: ItemId, y: ItemId {
    if taken.has(x) and not taken.has(y) and (old self).ledger.story_of(y) == source {
      @are_parted(x, y)
    }
  }

  claim every x: ItemId, y: ItemId {
    if (old self).are_parted(x, y) and @ledger.story_of(x) != @ledger.story_of(y) {
      @are_parted(x, y)
    }
  }

  target = @ledger.transfer(taken, source, chosen)
  @live.transfer(taken, source, target)
  retired = [source, target].filter(story => @ledger.phase(story) == :retired)

  // Each lemma gives one of Stream's claims, or those above on parted items.
  spec handover = Handover {
    before: old self,
    taken,
    source,
    target,
    ledger: @ledger,
    divided: @live,
    retired,
  }

  proof both_stories_have_weights(handover)
  @live.retire(retired)
  proof weights_follow_items(handover, @live)
  proof notices_follow_items(handover, @live)
  proof parted_stories_stay_apart(handover, @live)
  (target, retired)
}

fn in_order(items: Set<ItemId>) -> List<ItemId> {
  claim every item: ItemId { result.has(item) == items.has(item) }
  claim every n in 1..result.size { result[n - 1] < result[n] }

  items.keys().sorted()
}

// The claims above are written in these terms.

// The first of the refusals that a split and a move share that applies, if any.
pub spec fn Stream.listing_refusal(self, items: [ItemId], named: [StoryId]) -> CorrectionRefusal? {
  if items.is_empty() {
    :no_items
  } else if (any item in items { @story_of(item) is none })
      or (any story in named { @resolve(story) is none }) {
    :not_found
  } else if (any item in items { @story_of(item) is some(story) and not @is_live(story) })
      or (any story in named { not @is_live(story) }) {
    :retired
  } else if any item in items { @story_of(item) != @story_of(items[0]) } {
    :several_stories
  } else {
    none
  }
}

pub spec fn Stream.split_refusal(self, items: [ItemId]) -> CorrectionRefusal? {
  if @listing_refusal(items, []) is some(reason) { return reason }
  leaves_one = any item: ItemId {
    @story_of(item) == @story_of(items[0]) and not @goes_with(item, items)
  }

  if leaves_one { none } else { :nothing_left }
}

pub spec fn Stream.move_refusal(self, items: [ItemId], story: StoryId) -> CorrectionRefusal? {
  if @listing_refusal(items, [story]) is some(reason) { return reason }
  if @holds(story, items[0]) { :same_story } else { none }
}

pub spec fn Stream.merge_refusal(self, a: StoryId, b: StoryId) -> CorrectionRefusal? {
  if @resolve(a) is none or @resolve(b) is none { return :not_found }
  if not @is_live(a) or not @is_live(b) { return :retired }
  if @resolve(a) == @resolve(b) { :same_story } else { none }
}

// Whether an item is in the same story as a listed one, and has exactly the same terms.
pub spec fn Stream.goes_with(self, item: ItemId, listed: [ItemId]) -> Bool {
  any other in listed { @ledger.are_copies(item, other) }
}

pub spec fn Stream.takes(self, listed: [ItemId], taken: [ItemId]) -> Bool {
  every item: ItemId { taken.has(item) == @goes_with(item, listed) }
}

// Whether one of two items is taken, and the other is in the story that it goes to.
pub spec fn Stream.brings(self, taken: [ItemId], story: StoryId, x: ItemId, y: ItemId) -> Bool {
  (taken.has(x) and @holds(story, y)) or (taken.has(y) and @holds(story, x))
}

// Whether each item that was taken is parted from each that it left behind.
pub spec fn Stream.has_parted(self, before: Stream, taken: [ItemId]) -> Bool {
  every x: ItemId, y: ItemId {
    if taken.has(x) and not taken.has(y) and before.story_of(x) == before.story_of(y) {
      @are_parted(x, y)
    }
  }
}

// Whether a correction tells the truth, and has left the clock and the number of items alone.
pub spec fn Stream.is_corrected(self, before: Stream, correction: Correction) -> Bool {
  @now() == before.now()
    and @item_count() == before.item_count()
    and (every item in correction.items { @story_of(item) == correction.story })
    and (every n in 1..correction.items.size { correction.items[n - 1] < correction.items[n] })
    and @lists_merges(before, correction.merged)
    and @lists_retirements(before, correction.retired)
}
