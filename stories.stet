// Sorts arriving items into developing stories, and marks each as a first report, a new development
// or a repeat.

pub module

import ./core/ledger { Ledger }

// Items are numbered from 0, in the order that they were accepted, so `Int(item)` is an index into
// your own list of them.
pub type ItemId = ledger.ItemId

// Stories are numbered from 0, in the order that they began.
pub type StoryId = ledger.StoryId

pub type Verdict = first_report | repeat

// What the stream made of one item.
pub data Arrival { item: ItemId, story: StoryId, verdict: Verdict }

pub type Refusal = no_terms

Refusal is Shown {
  fn text(self) -> Text {
    match self {
      :no_terms => "the item has no terms"
    }
  }
}

pub type Stream { ledger: Ledger }

pub fn Stream.new() -> Stream { Stream { ledger: Ledger.new() } }

// Sorts one item into a story. Terms are compared exactly as they're spelled, and their order
// doesn't matter.
pub fn Stream.add(edit self, terms: [Text]) -> Arrival fails Refusal {
  if terms.is_empty() { fail :no_terms }

  bag = terms.sorted()
  item = ItemId(@ledger.item_count())
  verdict: Verdict = if @ledger.original_of(bag) is none { :first_report } else { :repeat }
  Arrival { item, story: @ledger.admit(bag, none), verdict }
}

// The number of items that have been accepted.
pub fn Stream.item_count(self) -> Size { @ledger.item_count() }

// Returns the story that an item is in now, or none if there's no such item.
pub fn Stream.story_of(self, item: ItemId) -> StoryId? { @ledger.story_of(item) }

// Returns a story's items, in the order that they arrived.
pub fn Stream.members(self, story: StoryId) -> List<ItemId> { @ledger.members(story).sorted() }
