// The status of each live story, which is that of its latest-dated item that has one.

import ./ledger { ItemId, StoryId }

// An item's timestamp, and its status terms in sorted order.
pub data Notice { item: ItemId, at: Moment, status: List<Text> }

// A story's latest notice is the last in its list. The others are kept, in no particular order, in
// case a correction takes that one away.
pub type Statuses { notices: Map<StoryId, List<Notice>> = Map() }

pub fn Statuses.new() -> Statuses { Statuses {} }

pub fn Statuses.current(self, story: StoryId) -> [Text] {
  if @latest(story) is some(notice) { notice.status } else { [] }
}

// Records an item that has just joined a story, and returns whether it changed the status.
pub fn Statuses.admit(edit self, story: StoryId, take notice: Notice, is_copy: Bool) -> Bool {
  if notice.status.is_empty() { return false }
  is_change = if @latest(story) is some(latest) {
    is_before(latest, notice) and latest.status != notice.status
  } else {
    true
  }

  // An exact copy is always a repeat, and a repeat never changes the status.
  if is_change and is_copy { return false }
  @add(story, notice)
  is_change
}

// Moves one story's notices to another, in time that depends on the absorbed one's size.
pub fn Statuses.merge(edit self, absorbed: StoryId, survivor: StoryId) {
  notices = @notices.swap_remove(absorbed) else return
  for notice in take notices { @add(survivor, notice) }
}

// Moves these items' notices to another story.
pub fn Statuses.transfer(edit self, items: Set<ItemId>, source: StoryId, target: StoryId) {
  notices = @notices.swap_remove(source) else return
  for notice in take notices {
    @add(if items.has(notice.item) { target } else { source }, notice)
  }
}

pub fn Statuses.remove(edit self, story: StoryId) { @notices.swap_remove(story) }

fn Statuses.add(edit self, story: StoryId, take notice: Notice) {
  edit notices = @notices.get_or_insert(story, [])
  is_late = notices.last() is some(latest) and is_before(notice, latest)
  notices.insert(notices.size - Int(is_late), notice)
}

fn Statuses.latest(self, story: StoryId) -> read Notice? { (try @notices.get(story)).last() }

// A tie in their timestamps is settled by the order that they arrived in.
fn is_before(a: Notice, b: Notice) -> Bool { a.at < b.at or (a.at == b.at and a.item < b.item) }
