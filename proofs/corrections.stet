// Lemmas for the claims of `Stream.hand_over`. `live` is the live state when it returns.

part of stories

// A call of `hand_over`, once the items have moved and before the retired stories are dropped.
spec data Handover {
  before: Stream,
  taken: Set<ItemId>,
  source: StoryId,
  target: StoryId,
  ledger: Ledger,
  divided: LiveState,
  retired: [StoryId],
}

// What the call has done so far.
spec fn Handover.has_happened(self) -> Bool {
  was = @before.ledger
  @source != @target
    and was.phase(@source) == :live
    and (was.phase(@target) == :live or was.phase(@target) is none)
    and was.can_part(@taken, @source)
    and @ledger.continues(was)
    and @ledger.item_count() == was.item_count()
    and @divided.has_transferred(@before.live, @taken, @source, @target)
    and (every item: ItemId {
      @ledger.story_of(item) == if @taken.has(item) { @target } else { was.story_of(item) }
    })
    and every story: StoryId {
      if story == @source or story == @target {
        @ledger.phase(story) == if @retired.has(story) { :retired } else { :live }
      } else {
        @ledger.phase(story) == was.phase(story) and not @retired.has(story)
      }
    }
}

// `retire` requires a vocabulary of each story that it drops. Both have one, since each has an
// item, and an item's original goes where it does.
proof fn both_stories_have_weights(call: Handover) {
  require call.has_happened()
  claim call.divided.vocabularies.has(call.source) and call.divided.vocabularies.has(call.target)
  claim every item: ItemId {
    if call.before.story_of(item) == call.source {
      call.ledger.original_of(item) is some(original)
        and call.divided.vocabularies.lists(
          if call.taken.has(item) { call.target } else { call.source },
          original,
        )
    }
  }

  prove every item: ItemId {
    if call.before.ledger.story_of(item) == call.source {
      call.ledger.original_of(item) is some(original)
        and call.before.live.vocabularies.lists(call.source, original)
        and call.taken.has(original) == call.taken.has(item)
    }
  }
}

// For Stream's claims that exactly the live stories have vocabularies, and each has its own items.
proof fn weights_follow_items(call: Handover, live: LiveState) {
  require call.has_happened(), live.has_dropped(call.divided, call.retired)
  claim every story: StoryId {
    live.vocabularies.has(story) == (call.ledger.phase(story) == :live)
  }

  claim every story: StoryId {
    every original in live.vocabularies.originals(story) {
      call.ledger.story_of(original.item) == story
    }
  }

  claim every item: ItemId {
    if call.ledger.story_of(item) is some(story) and call.ledger.phase(story) == :live {
      call.ledger.original_of(item) is some(original) and live.vocabularies.lists(story, original)
    }
  }

  both_stories_have_weights(call)
  prove every story: StoryId, item: ItemId {
    live.vocabularies.lists(story, item)
      == (call.divided.vocabularies.lists(story, item) and not call.retired.has(story))
  }

  prove every story: StoryId, item: ItemId {
    if call.divided.vocabularies.lists(story, item) { call.ledger.story_of(item) == story }
  }

  prove every story: StoryId {
    every original in live.vocabularies.originals(story) {
      live.vocabularies.lists(story, original.item)
    }
  }

  prove every item: ItemId {
    if call.ledger.story_of(item) is some(story) and call.ledger.phase(story) == :live {
      call.ledger.original_of(item) is some(original)
        and call.divided.vocabularies.lists(story, original)
    }
  }
}

// For Stream's claim that a live story has the notices of exactly the items that it has now.
proof fn notices_follow_items(call: Handover, live: LiveState) {
  require call.has_happened(), live.has_dropped(call.divided, call.retired)
  claim every story: StoryId, notice: Notice {
    live.statuses.has(story, notice)
      == (call.before.notices.has(notice)
        and call.ledger.story_of(notice.item) == story
        and call.ledger.phase(story) == :live)
  }
}

// For the claims of `hand_over` on parted items, and Stream's that only live stories are kept
// apart.
proof fn parted_stories_stay_apart(call: Handover, live: LiveState) {
  require call.has_happened(), live.has_dropped(call.divided, call.retired)
  claim every a: StoryId, b: StoryId {
    if live.separations.has(a, b) {
      call.ledger.phase(a) == :live and call.ledger.phase(b) == :live
    }
  }

  claim every a: StoryId, b: StoryId {
    if call.divided.separations.has(a, b) {
      live.separations.has(a, b)
        or call.ledger.phase(a) == :retired
        or call.ledger.phase(b) == :retired
    }
  }

  claim call.divided.separations.has(call.target, call.source)
  claim every a: StoryId, b: StoryId {
    if call.before.live.separations.has(a, b) { call.divided.separations.has(a, b) }
  }

  claim every other: StoryId {
    if other != call.target
        and (call.before.live.separations.has(call.source, other)
          or call.before.live.separations.has(other, call.source)) {
      call.divided.separations.has(call.target, other)
        and call.divided.separations.has(other, call.target)
    }
  }

  separations.is_mutual(call.before.live.separations)
}
