// The status of each live story, which is that of its latest-dated item that has one.

import ./ledger { ItemId, StoryId }

// An item's timestamp, and its status terms in sorted order.
pub data Notice { item: ItemId, at: Moment, status: List<Text> }

// A story's latest notice is the last in its list. The others are kept, in no particular order, in
// case a correction takes that one away.
pub type Statuses { notices: Map<StoryId, List<Notice>> = Map() }
  claim every _, notices in @notices {
    every notice in notices {
      notices.last() is some(latest) and not is_before(latest, notice)
    }
  }

pub fn Statuses.new() -> Statuses {
  claim every story: StoryId, notice: Notice { not result.has(story, notice) }

  Statuses {}
}

pub fn Statuses.current(self, story: StoryId) -> [Text] {
  claim (result.is_empty() and every notice: Notice { not @has(story, notice) })
    or any latest: Notice {
      @has(story, latest) and result == latest.status and every notice: Notice {
        if @has(story, notice) { (notice.at, notice.item) <= (latest.at, latest.item) }
      }
    }

  if @latest(story) is some(notice) { notice.status } else { [] }
}

// Records an item that has just joined a story, and returns whether it changed the status.
pub fn Statuses.admit(edit self, story: StoryId, take notice: Notice) -> Bool {
  proved require every known: Notice {
    if @has(story, known) { known.item < notice.item }
  }

  spec counts = not (old notice).status.is_empty()
  claim result == (old self).would_change(story, old notice)
  claim result == (@current(story) != (old self).current(story))
  claim every other: StoryId, known: Notice {
    @has(other, known)
      == ((old self).has(other, known) or (counts and other == story and known == old notice))
  }

  if notice.status.is_empty() { return false }
  is_change = if @latest(story) is some(latest) {
    is_before(latest, notice) and latest.status != notice.status
  } else {
    true
  }

  @add(story, notice)
  is_change
}

// Moves one story's notices to another, in time that depends on the absorbed one's size.
pub fn Statuses.merge(edit self, absorbed: StoryId, survivor: StoryId) {
  proved require absorbed != survivor
  claim every story: StoryId, notice: Notice {
    @has(story, notice)
      == (story != absorbed
        and ((old self).has(story, notice)
          or (story == survivor and (old self).has(absorbed, notice))))
  }

  notices = @notices.swap_remove(absorbed) else return
  spec moved = notices
  for n, notice in take notices {
    invariant every story: StoryId, known: Notice {
      @has(story, known)
        == ((story != absorbed and (old self).has(story, known))
          or (story == survivor and moved[..n].has(known)))
    }

    @add(survivor, notice)
  }
}

// Moves these items' notices to another story.
pub fn Statuses.transfer(edit self, items: Set<ItemId>, source: StoryId, target: StoryId) {
  claim every story: StoryId, notice: Notice {
    @has(story, notice)
      == ((story != source and (old self).has(story, notice))
        or ((old self).has(source, notice)
          and story == if items.has(notice.item) { target } else { source }))
  }

  notices = @notices.swap_remove(source) else return
  spec moved = notices
  for n, notice in take notices {
    invariant every story: StoryId, known: Notice {
      @has(story, known)
        == ((story != source and (old self).has(story, known))
          or (moved[..n].has(known)
            and story == if items.has(known.item) { target } else { source }))
    }

    @add(if items.has(notice.item) { target } else { source }, notice)
  }
}

pub fn Statuses.remove(edit self, story: StoryId) {
  claim every other: StoryId, notice: Notice {
    @has(other, notice) == (other != story and (old self).has(other, notice))
  }

  claim every other: StoryId {
    other == story or @current(other) == (old self).current(other)
  }

  @notices.swap_remove(story)
}

fn Statuses.add(edit self, story: StoryId, take notice: Notice) {
  claim every other: StoryId, known: Notice {
    @has(other, known) == ((old self).has(other, known) or (other == story and known == old notice))
  }

  claim @current(story)
    == if (old self).latest(story) is some(latest) and is_before(old notice, latest) {
      latest.status
    } else {
      (old notice).status
    }

  edit notices = @notices.get_or_insert(story, [])
  is_late = notices.last() is some(latest) and is_before(notice, latest)
  notices.insert(notices.size - Int(is_late), notice)
}

fn Statuses.latest(self, story: StoryId) -> read Notice? { (try @notices.get(story)).last() }

// A tie in their timestamps is settled by the order that they arrived in.
fn is_before(a: Notice, b: Notice) -> Bool { a.at < b.at or (a.at == b.at and a.item < b.item) }

// The claims here and in stories.stet are written in these terms.

pub spec fn Statuses.has(self, story: StoryId, notice: Notice) -> Bool {
  @notices.get(story) is some(notices) and notices.has(notice)
}

// Whether a notice has a status other than the story's, and is no earlier than any of its notices.
pub spec fn Statuses.would_change(self, story: StoryId, notice: Notice) -> Bool {
  not notice.status.is_empty() and notice.status != @current(story) and every known: Notice {
    if @has(story, known) { known.at <= notice.at }
  }
}
