// The corrections that an editor can make to the sorting.

part of stories

// What came of a correction.
pub data Correction {
  // The story that its items are in, after any merges that it caused.
  story: StoryId,
  // The items that it took, copies included, in the order that they arrived. `merge` takes none.
  items: List<ItemId>,
  // The stories that were merged into others, in the order that it happened.
  merged: List<StoryId>,
  // The stories that it left with no recent item.
  retired: List<StoryId>,
}

// Why a correction was refused. It's the first of these that applies.
pub table CorrectionRefusal | reason: Str {
  no_items                  | "no items are listed"
  not_found                 | "an item or a story doesn't exist"
  retired                   | "a story has retired"
  several_stories           | "the items are in several stories"
  same_story                | "the two stories are the same one"
  nothing_left              | "the split would leave nothing behind"
}

CorrectionRefusal is Shown {
  fn text(self) -> Text { @reason }
}

// Makes some items of one live story into a new story, which is kept apart from it. Their exact
// copies and originals go with them. Items may be listed in any order, or twice.
pub fn Stream.split(edit self, items: [ItemId]) -> Correction fails CorrectionRefusal {
  source = @source_of(items, [])
  taken = @ledger.with_copies(source, items)
  if @takes_all(taken, source) { fail :nothing_left }

  @transfer(taken, source, none)
}

// The same as a split, but puts the items in another live story. If that takes every item, it's
// just a merge of the two, and either may keep its identifier.
pub fn Stream.move(edit self, items: [ItemId], story: StoryId) -> Correction
    fails CorrectionRefusal {
  source = @source_of(items, [story])
  target = @ledger.successor(story)
  if source == target { fail :same_story }

  taken = @ledger.with_copies(source, items)
  if @takes_all(taken, source) {
    Correction { ..@merge(source, target), items: taken.keys().sorted() }
  } else {
    @transfer(taken, source, target)
  }
}

// Unites two live stories, however unlike. The one with more items keeps its identifier, or the
// older if they have as many.
pub fn Stream.merge(edit self, a: StoryId, b: StoryId) -> Correction fails CorrectionRefusal {
  @check_live([a, b])
  first = @ledger.successor(a)
  second = @ledger.successor(b)
  if first == second { fail :same_story }

  (absorbed, drawn) = @unite(first, second)
  merged = [absorbed] + @converge(drawn)
  Correction { story: @ledger.successor(absorbed), items: [], merged, retired: [] }
}

// Returns the live stories that a story is kept apart from, lowest first. The stream never merges
// it with one of those.
pub fn Stream.kept_apart_from(self, story: StoryId) -> List<StoryId> {
  @separations.others(@resolve(story) else return []).sorted()
}

// Returns the live story that has all of these items. Any other story that the correction names is
// checked with theirs, so that the first refusal that applies is the one given.
fn Stream.source_of(self, items: [ItemId], named: [StoryId]) -> StoryId fails CorrectionRefusal {
  if items.is_empty() { fail :no_items }
  homes = items.map(item => @story_of(item) else fail CorrectionRefusal.not_found)
  @check_live(homes + named)
  if homes.any(home => home != homes[0]) { fail :several_stories }
  homes[0]
}

fn Stream.check_live(self, stories: [StoryId]) fails CorrectionRefusal {
  if stories.any(story => @resolve(story) is none) { fail :not_found }
  if stories.any(story => not @is_live(story)) { fail :retired }
}

fn Stream.takes_all(self, taken: Set<ItemId>, source: StoryId) -> Bool {
  @ledger.members(source).all(item => taken.has(item))
}

// Moves some of a live story's items to another, or to a new one if that's none.
fn Stream.transfer(edit self, taken: Set<ItemId>, source: StoryId, chosen: StoryId?) -> Correction {
  target = @ledger.transfer(taken, source, chosen)
  @vocabularies.transfer(taken, source, target)
  @separations.divide(source, target)

  var retired = List<StoryId>(), suspects = List<Pair>()
  for story in [source, target] {
    if @ledger.status(story) == :retired {
      @vocabularies.remove(story)
      @separations.remove(story)
      retired.push(story)
    } else {
      for other in @vocabularies.close_to(story, @options.merge_similarity) {
        suspects.push((story, other))
      }
    }
  }

  merged = @converge(suspects)
  Correction { story: @ledger.successor(target), items: taken.keys().sorted(), merged, retired }
}
