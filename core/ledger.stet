// The record of which items belong to which stories. It knows nothing of similarity: it's told what
// to do, and keeps the rules that have to hold whatever it's told.

// Items are numbered from 0, in the order that they were accepted.
pub type ItemId = distinct Int where Int(it) >= 0

// Stories are numbered from 0, in the order that they began.
pub type StoryId = distinct Int where Int(it) >= 0

// An item's terms in sorted order, so that exact copies have equal bags.
pub type Bag = List<Text>

type Item { story: StoryId }

type Story { members: List<ItemId> }

pub type Ledger {
  items: List<Item> = [],
  stories: List<Story> = [],
  // The first item that had each bag.
  originals: Map<Bag, ItemId> = Map(),
}

pub fn Ledger.new() -> Ledger { Ledger {} }

pub fn Ledger.item_count(self) -> Size { @items.size }

pub fn Ledger.story_of(self, item: ItemId) -> StoryId? { @items.get(Int(item))?.story }

// Returns a story's items, in no particular order.
pub fn Ledger.members(self, story: StoryId) -> [ItemId] {
  if Int(story) < @stories.size { @stories[Int(story)].members } else { [] }
}

// Returns the first item that had exactly this bag.
pub fn Ledger.original_of(self, bag: Bag) -> ItemId? { try @originals.get(bag) }

// Records the next item in the given story, or in a new one if that's none. A copy always goes
// where its original is. Returns the story that got the item.
pub fn Ledger.admit(edit self, bag: Bag, chosen: StoryId?) -> StoryId {
  item = ItemId(@items.size)
  original = @original_of(bag)
  existing = if original is some(first) { @story_of(first) } else { chosen }
  story = existing else StoryId(@stories.size)
  if existing is none { @stories.push(Story { members: [] }) }
  if original is none { @originals[bag] = item }
  @stories[Int(story)].members.push(item)
  @items.push(Item { story })
  story
}
