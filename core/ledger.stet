// The record of which items belong to which stories. It knows nothing of similarity: it's told what
// to do, and keeps the rules that have to hold whatever it's told.

import ./successors { Successors }

// Items are numbered from 0, in the order that they were accepted.
pub type ItemId = distinct Int where Int(it) >= 0

// Stories are numbered from 0, in the order that they began.
pub type StoryId = distinct Int where Int(it) >= 0

// An item's terms in sorted order, so that exact copies have equal bags.
pub data Bag { terms: List<Text> }

pub type Period = Duration where it > 0s

pub type Phase = live | merged | retired

// `arrived` is the clock's time when the item was accepted, which for a late item is after its own.
// `original` is the first item of its story that had the same bag, which may be itself.
type Item { story: StoryId, arrived: Moment, original: ItemId, bag: ProofOnly<Bag> }

type Story { phase: Phase, members: List<ItemId>, latest: ItemId }

pub type Ledger {
  pub readonly retire_after: Period,
  // The latest time that it has been given.
  pub readonly clock: Moment? = none,
  items: List<Item> = [],
  stories: List<Story> = [],
  successors: Successors = Successors.new(),
  // The items before this position arrived too long ago to keep a story live.
  first_recent: Size = 0,
  // The first item of a live story that had each bag. Those of retired stories are swept out in
  // batches, so an entry only counts if its story is live.
  originals: Map<Bag, ItemId> = Map(),
  // How many items have been in stories that retired since the last sweep.
  unswept: Size = 0,
}
  // Each item is a member of its own story, once, and of no other.
  claim every n, item in @items {
    Int(item.story) < @stories.size and @stories[Int(item.story)].members.has(ItemId(n))
  }
  claim every n, story in @stories {
    every member in story.members {
      Int(member) < @items.size and Int(@items[Int(member)].story) == n
    }
  }
  claim every story in @stories {
    every j in 0..story.members.size {
      every i in 0..j { story.members[i] != story.members[j] }
    }
  }
  // A story keeps its latest item until it's merged, and then has none.
  claim every n, story in @stories {
    Int(story.latest) < @items.size
      and if story.phase == :merged {
        story.members.is_empty()
      } else {
        Int(@items[Int(story.latest)].story) == n
      }
  }
  // A merged story's identifier leads to a story that isn't merged, and any other's to itself.
  claim every story: StoryId {
    if @phase(story) == :merged {
      @phase(@successors.resolve(story)) is some(phase) and phase != :merged
    } else {
      @successors.resolve(story) == story
    }
  }
  claim every n, item in @items {
    @stories.get(Int(item.story)) is some(story) and n <= Int(story.latest)
  }
  // A story is retired exactly when its latest item is no longer recent.
  claim every story in @stories {
    story.phase == :merged or (story.phase == :retired) == (Int(story.latest) < @first_recent)
  }
  claim @first_recent <= @items.size
  // The items that are waiting to be swept are in retired stories, so their count can't overflow.
  claim @stories.sum(story => story.members.size) == @items.size
  claim @unswept <= @stories.sum(story => retired_size(story))
  claim every n, item in @items {
    @clock is some(now)
      and item.arrived <= now
      and (n < @first_recent) == (now - item.arrived >= @retire_after)
  }
  claim every j in 0..@items.size {
    every i in 0..j { @items[i].arrived <= @items[j].arrived }
  }
  // Each item of a live story can be found by its bag, which leads to that story.
  claim every bag, original in @originals {
    Int(original) < @items.size and @items[Int(original)].bag == bag
  }
  claim every item in @items {
    if @stories.get(Int(item.story)) is some(story) and story.phase == :live {
      @originals.get(item.bag) == item.original
    }
  }
  // A copy is always in its original's story.
  claim every item in @items {
    @items.get(Int(item.original)) is some(first)
      and first.story == item.story
      and first.bag == item.bag
  }

pub fn Ledger.new(retire_after: Period) -> Ledger { Ledger { retire_after } }

pub fn Ledger.item_count(self) -> Size { @items.size }

pub fn Ledger.story_of(self, item: ItemId) -> StoryId? { @items.get(Int(item))?.story }

pub fn Ledger.phase(self, story: StoryId) -> Phase? { @stories.get(Int(story))?.phase }

// Returns the story that this one has been merged into, or else this one.
pub fn Ledger.successor(self, story: StoryId) -> StoryId { @successors.resolve(story) }

// The same, but none if there's no such story.
pub fn Ledger.resolve(self, story: StoryId) -> StoryId? {
  if Int(story) < @stories.size { @successor(story) } else { none }
}

// Returns a story's items, in no particular order. A merged story has none.
pub fn Ledger.members(self, story: StoryId) -> [ItemId] {
  if Int(story) < @stories.size { @stories[Int(story)].members } else { [] }
}

// Returns the first item of a live story that had exactly this bag.
pub fn Ledger.find_original(self, bag: Bag) -> ItemId? {
  claim every item in @items {
    if item.bag == bag and @phase(item.story) == :live {
      result is some(original) and @story_of(original) == item.story
    }
  }

  claim if result is some(original) {
    @items.get(Int(original)) is some(found) and found.bag == bag and @phase(found.story) == :live
  }

  item = try @originals.get(bag)
  if @phase(try @story_of(item)) == :live { item } else { none }
}

// Returns those of a live story's items that have exactly the same bag as one of these.
pub fn Ledger.with_copies(self, story: StoryId, listed: [ItemId]) -> Set<ItemId> {
  proved require @phase(story) == :live, every item in listed { @story_of(item) == story }
  proved require not listed.is_empty()
  claim every item: ItemId {
    result.has(item) == any other in listed { @are_copies(item, other) }
  }

  claim @has_whole_copies(result, story)

  originals = Set.of(listed.map(item => @items[Int(item)].original))
  Set.of(@members(story).filter(item => originals.has(@items[Int(item)].original)))
}

// Moves the clock forward to `time`, unless it's already later, and retires the stories that are
// then quiet. Returns them in the order that they fell quiet.
pub fn Ledger.advance(edit self, time: Moment) -> List<StoryId> {
  claim @keeps_together(old self) and identical(@items, old @items)
  claim @clock == max(old @clock else time, time)
  claim is_distinct(result)
  claim every story: StoryId {
    result.has(story) == ((old self).phase(story) == :live and @phase(story) == :retired)
  }

  now = max(@clock else time, time)
  @clock = now
  var retired = List<StoryId>()
  while @items.get(@first_recent) is some(item) and now - item.arrived >= @retire_after {
    edit story = @stories[Int(item.story)]
    if Int(story.latest) == @first_recent {
      story.phase = :retired
      @unswept += story.members.size
      retired.push(item.story)
    }

    @first_recent += 1
  }

  if @unswept > @originals.size / 2 { @sweep() }
  retired
}

fn Ledger.sweep(edit self) {
  @originals.retain((_, item) => @stories[Int(@items[Int(item)].story)].phase == :live)
  @unswept = 0
}

// Records the next item in the given story, or in a new one if that's none. A copy always goes
// where its original is. Returns the story that got the item.
pub fn Ledger.admit(edit self, bag: Bag, chosen: StoryId?) -> StoryId {
  proved require @clock is not none
  claim never panics
  proved require if chosen is some(story) { @phase(story) == :live }
  claim @has_admitted(old self, bag, chosen, result)

  arrived = @clock else panic("the clock is set before an item is admitted")
  item = ItemId(@items.size)
  original = @find_original(bag)
  existing = if original is some(first) { @story_of(first) } else { chosen }
  story = existing else StoryId(@stories.size)
  if existing is none {
    @stories.push(Story { phase: :live, members: [], latest: item })
  }

  if original is none { @originals[bag] = item }
  @stories[Int(story)].members.push(item)
  @stories[Int(story)].latest = item
  @items.push(Item { story, arrived, original: original else item, bag: proof_only(bag) })
  story
}

// Moves all of one live story's items to another.
pub fn Ledger.merge(edit self, absorbed: StoryId, survivor: StoryId) {
  proved require absorbed != survivor, @phase(absorbed) == :live, @phase(survivor) == :live
  claim @keeps_together(old self) and @clock == old @clock and @items.size == old @items.size
  claim @resolve(absorbed) == survivor and @phase(survivor) == :live
  claim every story: StoryId {
    @successor(story)
      == if (old self).successor(story) == absorbed {
        survivor
      } else {
        (old self).successor(story)
      }
  }

  claim every n, item in old @items {
    @items[n].story == if item.story == absorbed { survivor } else { item.story }
  }

  claim every story: StoryId {
    @phase(story) == if story == absorbed { :merged } else { (old self).phase(story) }
  }

  moved = replace(edit @stories[Int(absorbed)].members, [])
  @stories[Int(absorbed)].phase = :merged
  for item in moved { @items[Int(item)].story = survivor }
  latest = max(@stories[Int(absorbed)].latest, @stories[Int(survivor)].latest)
  @stories[Int(survivor)].members.extend(moved)
  @stories[Int(survivor)].latest = latest
  @successors.merge(absorbed, survivor)
}

// Moves some of a live story's items to another, or to a new one if that's none. Either story
// retires if it then has no recent item. Returns the story that got the items.
pub fn Ledger.transfer(
  edit self,
  taken: Set<ItemId>,
  source: StoryId,
  chosen: StoryId?,
) -> StoryId {
  proved require @phase(source) == :live, @can_part(taken, source)
  proved require if chosen is some(story) { story != source and @phase(story) == :live }
  claim @continues(old self) and @clock == old @clock and @items.size == old @items.size
  claim result == (chosen else (old self).next_story())
  claim @stories.size == max(old @stories.size, Int(result) + 1)
  claim every item: ItemId {
    @story_of(item) == if taken.has(item) { result } else { (old self).story_of(item) }
  }

  claim every story: StoryId { @successor(story) == (old self).successor(story) }
  claim every story: StoryId {
    if story == source or story == result {
      @phase(story) == :live or @phase(story) == :retired
    } else {
      @phase(story) == (old self).phase(story)
    }
  }

  moved = @members(source).filter(item => taken.has(item))
  kept = @members(source).filter(item => not taken.has(item))
  latest_moved = moved.max() else panic("a transfer takes an item")
  latest_kept = kept.max() else panic("a transfer leaves an item")
  target = chosen else StoryId(@stories.size)
  if chosen is none {
    @stories.push(Story { phase: :live, members: [], latest: latest_moved })
  }

  prove @stories[Int(source)].phase == :live and @stories[Int(target)].phase == :live
  prove every item: ItemId { moved.has(item) == taken.has(item) }
  prove every item: ItemId {
    kept.has(item) == ((old self).story_of(item) == source and not taken.has(item))
  }

  prove is_distinct(moved) and is_distinct(kept)
  prove moved.size + kept.size == (old self).members(source).size
  for at, item in moved {
    invariant @items.size == old @items.size
    invariant every n, was in old @items {
      identical(@items[n], Item {
        ..was,
        story: if moved[..at].has(ItemId(n)) { target } else { was.story },
      })
    }

    @items[Int(item)].story = target
  }

  spec stayed = kept
  @stories[Int(source)].members = kept
  @stories[Int(source)].latest = latest_kept
  @stories[Int(target)].members.extend(moved)
  @stories[Int(target)].latest = max(@stories[Int(target)].latest, latest_moved)

  prove @stories[Int(source)].phase == :live and @stories[Int(target)].phase == :live
  retiring = @stories[Int(source)].retire_if_quiet(@first_recent)
    + @stories[Int(target)].retire_if_quiet(@first_recent)
  prove @stories[Int(target)].phase
    == if Int(@stories[Int(target)].latest) < @first_recent { :retired } else { :live }
  prove @unswept + retiring <= @stories.sum(story => retired_size(story))
  prove @stories.sum(story => retired_size(story)) <= @stories.sum(story => story.members.size)
  prove @stories.sum(story => story.members.size) == @items.size

  // A sweep visits every story's bags, so that's left to the next `advance`.
  @unswept += retiring

  // Each item is still a member of its own story, once, and of no other.
  prove @stories[Int(source)].members == stayed
  prove @stories[Int(target)].members == (old self).members(target) + moved
  prove every n, story in old @stories {
    n == Int(source) or n == Int(target) or identical(@stories[n], story)
  }

  prove every n, was in old @items {
    @items[n].story == if taken.has(ItemId(n)) { target } else { was.story }
  }

  prove every n, item in @items {
    if item.story == source { stayed.has(ItemId(n)) }
  }

  prove every n, item in @items {
    if item.story == target { @stories[Int(target)].members.has(ItemId(n)) }
  }

  prove every n, item in @items {
    if item.story != target and item.story != source {
      Int(item.story) < old @stories.size and @stories[Int(item.story)].members.has(ItemId(n))
    }
  }

  prove every item in stayed { @items.get(Int(item))?.story == source }
  prove every item in (old self).members(target) + moved { @items.get(Int(item))?.story == target }
  prove every n, story in old @stories {
    n == Int(source) or every member in story.members {
      Int(member) < @items.size and Int(@items[Int(member)].story) == n
    }
  }

  prove is_distinct(@stories[Int(source)].members)
  prove every item in moved { not (old self).members(target).has(item) }
  prove is_distinct((old self).members(target) + moved)
  prove is_distinct(@stories[Int(target)].members)
  prove @stories[Int(source)].phase != :merged and @stories[Int(target)].phase != :merged
  prove every story in @stories {
    if story.phase == :merged { story.members.is_empty() }
  }

  target
}

// Returns the number of items that retire.
fn Story.retire_if_quiet(edit self, first_recent: Size) -> Size {
  if Int(@latest) >= first_recent { return 0 }
  @phase = :retired
  @members.size
}

// The claims here and in stories.stet are written in these terms.

// Whether this is a fair later state of `before`, whatever has happened in between.
pub spec fn Ledger.continues(self, before: Ledger) -> Bool {
  @retire_after == before.retire_after
    and @items.size >= before.items.size
    and @stories.size >= before.stories.size
    and (every story: StoryId {
      if before.resolve(story) is some(successor) { @resolve(story) == @resolve(successor) }
    })
    and (every n, item in before.items {
      @items[n].bag == item.bag
        and @items[n].arrived == item.arrived
        and @items[n].original == item.original
    })
    and every n, story in before.stories {
      if story.phase == :retired { identical(@stories[n], story) }
    }
}

// The same, and each item has only moved by its story's being merged.
pub spec fn Ledger.keeps_together(self, before: Ledger) -> Bool {
  @continues(before) and every n, item in before.items { @resolve(item.story) == @items[n].story }
}

// Whether all that has happened since `before` is that `admit` has put one item in `joined`.
pub spec fn Ledger.has_admitted(
  self,
  before: Ledger,
  bag: Bag,
  chosen: StoryId?,
  joined: StoryId,
) -> Bool {
  original = before.find_original(bag)
  @keeps_together(before)
    and @clock == before.clock
    and @items.size == before.items.size + 1
    and @phase(joined) == :live
    and @items.last() is some(added)
    and added.story == joined
    and added.bag == bag
    and added.original == (original else ItemId(before.items.size))
    and added.arrived == @clock
    and (if original is some(first) {
      before.story_of(first) == joined
    } else {
      joined == (chosen else before.next_story())
    })
    and @stories.size == max(before.stories.size, Int(joined) + 1)
    and (every n, item in before.items { @items[n].story == item.story })
    and every story: StoryId {
      if Int(story) < before.stories.size { @phase(story) == before.phase(story) }
    }
}

// Whether these are some of a story's items, but not all, and part no copy from its original.
pub spec fn Ledger.can_part(self, taken: Set<ItemId>, story: StoryId) -> Bool {
  @has_whole_copies(taken, story) and any item in @members(story) { not taken.has(item) }
}

pub spec fn Ledger.has_whole_copies(self, taken: Set<ItemId>, story: StoryId) -> Bool {
  (any item in @members(story) { taken.has(item) })
    and (every item in taken { @story_of(item) == story })
    and every n, item in @items { taken.has(ItemId(n)) == taken.has(item.original) }
}

// Whether two items are in the same story, and have exactly the same terms.
pub spec fn Ledger.are_copies(self, a: ItemId, b: ItemId) -> Bool {
  @items.get(Int(a)) is some(one)
    and @items.get(Int(b)) is some(other)
    and one.story == other.story
    and one.bag == other.bag
}

// The first item of an item's story that had the same terms, which may be the item itself.
pub spec fn Ledger.original_of(self, item: ItemId) -> ItemId? { @items.get(Int(item))?.original }

// Whether an item is an exact copy of another in its story.
pub spec fn Ledger.is_copy(self, item: ItemId) -> Bool {
  @original_of(item) is some(original) and original != item
}

// The number that the next story will have.
pub spec fn Ledger.next_story(self) -> StoryId { StoryId(@stories.size) }

// Whether these stories were live `before` and are now merged, and no other's phase has changed.
pub spec fn Ledger.has_merged(self, before: Ledger, merged: [StoryId]) -> Bool {
  is_distinct(merged)
    and (every story in merged { before.phase(story) == :live })
    and every story: StoryId {
      @phase(story) == if merged.has(story) { :merged } else { before.phase(story) }
    }
}

pub spec fn is_ascending(terms: [Text]) -> Bool {
  every j in 0..terms.size {
    every i in 0..j { terms[i] < terms[j] }
  }
}

pub spec fn is_distinct<T: Exact + Equal>(values: [T]) -> Bool {
  every j in 0..values.size {
    every i in 0..j { values[i] != values[j] }
  }
}

// Whether an item was accepted with exactly these terms, in any order.
pub spec fn Ledger.had_terms(self, item: ItemId, terms: [Text]) -> Bool {
  @items.get(Int(item)) is some(found) and found.bag.terms == terms.sorted()
}

// The clock's time when an item was accepted.
pub spec fn Ledger.arrival_time(self, item: ItemId) -> Moment? { @items.get(Int(item))?.arrived }

spec fn retired_size(story: Story) -> Int {
  if story.phase == :retired { story.members.size } else { 0 }
}
