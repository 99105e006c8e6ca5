// The corrections that an editor can make to the sorting.

part of stories

// What came of a correction.
pub data Correction {
  // The story that its items are in, after any merges that it caused.
  story: StoryId,
  // The items that it took, copies included, in the order that they arrived. `merge` takes none.
  items: List<ItemId>,
  // The stories that were merged into others, in the order that it happened.
  merged: List<StoryId>,
  // The stories that it left with no recent item.
  retired: List<StoryId>,
}

// Why a correction was refused. It's the first of these that applies.
pub table CorrectionRefusal | reason: Str {
  not_found                 | "an item or a story doesn't exist"
  retired                   | "a story has retired"
  same_story                | "the two stories are the same one"
}

CorrectionRefusal is Shown {
  fn text(self) -> Text { @reason }
}

// Unites two live stories, however unlike. The one with more items keeps its identifier, or the
// older if they have as many.
pub fn Stream.merge(edit self, a: StoryId, b: StoryId) -> Correction fails CorrectionRefusal {
  @check_live([a, b])
  first = @ledger.successor(a)
  second = @ledger.successor(b)
  if first == second { fail :same_story }

  (absorbed, drawn) = @unite(first, second)
  merged = [absorbed] + @converge(drawn)
  Correction { story: @ledger.successor(absorbed), items: [], merged, retired: [] }
}

fn Stream.check_live(self, stories: [StoryId]) fails CorrectionRefusal {
  if stories.any(story => @resolve(story) is none) { fail :not_found }
  if stories.any(story => not @is_live(story)) { fail :retired }
}
