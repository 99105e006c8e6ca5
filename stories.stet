// Sorts arriving items into developing stories, and marks each as a first report, a new development
// or a repeat.

pub module

must only panic explicitly

part arrivals, corrections, merges, proofs/arrivals, proofs/corrections

import ./core/contenders { Contenders }
import ./core/ledger { Bag, Ledger }
import ./core/live_state { LiveState }
import ./core/separations
import ./core/statuses { Notice }
import ./core/vocabularies { Addition, Neighbor, Shares, Vector, Vocabularies }

// Items are numbered from 0, in the order that they were accepted, so `Int(item)` is an index into
// your own list of them.
pub type ItemId = ledger.ItemId

// Stories are numbered from 0, in the order that they began.
pub type StoryId = ledger.StoryId

pub type Threshold = F64 where 0.0 < it <= 1.0

// A length of time that's more than zero.
pub type Period = ledger.Period

// A term and its weight.
pub type WeightedTerm = vocabularies.WeightedTerm

// An earlier item, and how similar it is.
pub type Resemblance = vocabularies.Resemblance

pub data Options {
  // The time that it takes an item's weight in its story's vocabulary to halve.
  half_life: Period = 12h,
  // A term is new to a story again when none of its items has had it for this long.
  forget_after: Period = 72h,
  // A story retires when nothing has arrived for it for this long.
  retire_after: Period = 48h,
  // An item that's no copy or near copy joins the most similar live story if their similarity is at
  // least this.
  join_similarity: Threshold = 0.3,
  // An item that's at least this similar to its nearest item is a near copy, and joins that item's
  // story, however similar the stories are. With none, only an exact copy follows its original.
  near_copy_similarity: Threshold? = 0.9,
  // An item that joins a story is a development if its novelty is at least this.
  development_novelty: Threshold = 0.25,
  // Two live stories merge as soon as their similarity is at least this, unless they're kept apart.
  merge_similarity: Threshold = 0.4,
  // An item that's dated more than this after the stream's clock is refused, so that one misdated
  // item can move the clock no further. The default is 30 days, and none is no limit. Set it well
  // below `retire_after`, or such an item can still retire every story. It doesn't apply until the
  // stream has a clock, so call `advance` with a time that you trust before the first item, and
  // again to cross a real gap.
  max_leap: Period? = 720h,
  // Terms that say how a story stands, such as "issued" and "lifted". An item that changes its
  // story's `status` is a development, however low its novelty. They may be in any order, or listed
  // twice.
  status_terms: List<Text> = [],
}
  // Otherwise a first report could be merged at once into the story that it was too far from.
  where join_similarity <= merge_similarity, "merge_similarity can't be less than join_similarity"

pub type Stream {
  options: Options,
  ledger: Ledger,
  live: LiveState,
  // Those of the options, so that an item's time doesn't depend on how many there are.
  status_terms: Set<Text>,
  // The notice of every item that has a status.
  notices: ProofOnly<List<Notice>> = proof_only([]),
}
  claim @ledger.retire_after == @options.retire_after
  // The stories that an item is compared with are exactly the live ones.
  claim every story: StoryId {
    @live.vocabularies.has(story) == (@ledger.phase(story) == :live)
  }
  claim every story: StoryId {
    every original in @live.vocabularies.originals(story) {
      @ledger.story_of(original.item) == story
    }
  }
  // Each item of a live story has its weights there, with those of its copies.
  claim every item: ItemId {
    if @ledger.story_of(item) is some(story) and @ledger.phase(story) == :live {
      @ledger.original_of(item) is some(original) and @live.vocabularies.lists(story, original)
    }
  }
  // Only live stories are kept apart.
  claim every a: StoryId, b: StoryId {
    if @live.separations.has(a, b) { @ledger.phase(a) == :live and @ledger.phase(b) == :live }
  }
  claim every term: Text { @status_terms.has(term) == @options.status_terms.has(term) }
  // No exact copy has a notice, so none gives a story its status or makes another item late.
  claim every notice in @notices { not @ledger.is_copy(notice.item) }
  // A live story has the notices of exactly the items that it has now, and any other has none.
  claim every notice in @notices { Int(notice.item) < @ledger.item_count() }
  claim every story: StoryId, notice: Notice {
    @live.statuses.has(story, notice)
      == (@notices.has(notice)
        and @ledger.story_of(notice.item) == story
        and @ledger.phase(story) == :live)
  }
  claim every method except [add, admit] { identical(@notices, (old self).notices) }
  // An identifier goes on leading where the story that it led to does.
  claim every method {
    every story: StoryId {
      if (old self).resolve(story) is some(successor) { @resolve(story) == @resolve(successor) }
    }
  }
  // It goes on leading to the items that it has led to, through any merges. A split or a move
  // claims that of the items that it doesn't take.
  claim every method except [split, move, transfer, hand_over] { @keeps_items(old self, []) }
  // Parted items stay so. An editor's move or merge claims that of all but those it puts together.
  claim every method except [move, merge, transfer, hand_over, unite] { @keeps_parted(old self) }
  // A retired story stays retired, under the same identifier and with the same items.
  claim every method {
    every story: StoryId {
      if (old self).resolve(story) is some(retired) and not (old self).is_live(story) {
        @resolve(story) == retired
          and not @is_live(story)
          and every item: ItemId { @holds(story, item) == (old self).holds(story, item) }
      }
    }
  }
  // The options, and an item's terms and arrival time, which the methods' claims rely on, never
  // change.
  claim every method { identical(@options, (old self).options) }
  claim every method { @ledger.continues((old self).ledger) }

pub fn Stream.new(options: Options = Options {}) -> Stream {
  claim identical(result.options, options) and result.item_count() == 0 and result.now() is none

  Stream {
    options,
    ledger: Ledger.new(options.retire_after),
    live: LiveState.new(options.half_life, options.forget_after),
    status_terms: Set.of(options.status_terms),
  }
}

// `add`'s limit of 30 days also covers a stream that's given no options.
pub proof fn new_stream_has_default_leap() {
  claim Stream.new().options.max_leap == (Options {}).max_leap
}

// Lets time pass without an item, and returns the stories that retire, in the order that they fell
// quiet. The stream's clock never goes back, so an earlier time does nothing.
pub fn Stream.advance(edit self, time: Moment) -> List<StoryId> {
  claim terminates
  claim never panics
  claim @now() == max((old self).now() else time, time) and @item_count() == (old self).item_count()
  claim @lists_retirements(old self, result)

  // Time alone merges nothing.
  claim every story: StoryId { @resolve(story) == (old self).resolve(story) }

  // Nor does a live story's status fade.
  claim every story: StoryId {
    if @ledger.phase(story) == :live { @status(story) == (old self).status(story) }
  }

  claim every story: StoryId, notice: Notice {
    if @ledger.phase(story) == :live {
      @live.statuses.would_change(story, notice) == (old @live.statuses).would_change(story, notice)
    }
  }

  retired = @ledger.advance(time)
  @live.retire(retired)
  retired
}

// The latest time that the stream has been given, if any.
pub fn Stream.now(self) -> Moment? { @ledger.clock }

// The number of items that have been accepted.
pub fn Stream.item_count(self) -> Size { @ledger.item_count() }

// Returns the story that an item is in now, or none if there's no such item.
pub fn Stream.story_of(self, item: ItemId) -> StoryId? {
  claim (result is not none) == (Int(item) < @item_count())
  claim if result is some(story) { @resolve(story) == story }

  @ledger.story_of(item)
}

// Returns the story that this one has been merged into, through any number of merges, or else this
// one. Returns none if there's no such story. The other methods follow merges in the same way.
pub fn Stream.resolve(self, story: StoryId) -> StoryId? { @ledger.resolve(story) }

// Returns false if the story has retired, or if there's no such story.
pub fn Stream.is_live(self, story: StoryId) -> Bool {
  // A story is live exactly while one of its items arrived less than `retire_after` ago.
  claim result == any item: ItemId {
    @holds(story, item)
      and @ledger.arrival_time(item) is some(arrived)
      and @now() is some(now)
      and now - arrived < @options.retire_after
  }

  @resolve(story) is some(current) and @ledger.phase(current) == :live
}

// Returns the live stories, oldest first.
pub fn Stream.live_stories(self) -> List<StoryId> {
  claim never panics
  claim every story: StoryId {
    result.has(story) == (@resolve(story) == story and @is_live(story))
  }

  claim every n in 1..result.size { result[n - 1] < result[n] }

  @live.vocabularies.stories()
}

// Returns a story's items, in the order that they arrived.
pub fn Stream.members(self, story: StoryId) -> List<ItemId> {
  claim never panics
  claim every item: ItemId { result.has(item) == @holds(story, item) }
  claim every n in 1..result.size { result[n - 1] < result[n] }

  @ledger.members(@resolve(story) else return []).sorted()
}

// Returns the terms that a live story remembers, heaviest first, with their faded weights.
pub fn Stream.vocabulary(self, story: StoryId) -> List<WeightedTerm> {
  claim never panics

  @live.vocabularies.terms(@resolve(story) else return [], @now() else return [])
}

// Returns the status terms of a live story's latest-dated item that has any, in sorted order. A tie
// goes to the later arrival. An exact copy never counts, so if your alerts reuse their words, add
// a bulletin number as a term.
pub fn Stream.status(self, story: StoryId) -> List<Text> {
  claim never panics
  claim (result.is_empty() and every notice: Notice { not @has_notice(story, notice) })
    or any latest: Notice {
      @has_notice(story, latest) and result == latest.status and every notice: Notice {
        if @has_notice(story, notice) { (notice.at, notice.item) <= (latest.at, latest.item) }
      }
    }

  @live.statuses.current(@resolve(story) else return [])
}

// The claims here and in the parts are written in these terms.

// Whether an item is in the story that an identifier leads to.
pub spec fn Stream.holds(self, story: StoryId, item: ItemId) -> Bool {
  @story_of(item) is some(home) and @resolve(story) == home
}

// Whether a story is live, and this is the notice of an item that it has now.
spec fn Stream.has_notice(self, story: StoryId, notice: Notice) -> Bool {
  @is_live(story) and @holds(story, notice.item) and @notices.has(notice)
}

// Whether each identifier still leads to the items that it did `before`, apart from those taken.
pub spec fn Stream.keeps_items(self, before: Stream, taken: [ItemId]) -> Bool {
  every story: StoryId, item: ItemId {
    if before.holds(story, item) and not taken.has(item) { @holds(story, item) }
  }
}

// Whether two items are in different stories that the stream will never merge.
pub spec fn Stream.are_parted(self, a: ItemId, b: ItemId) -> Bool {
  @ledger.story_of(a) is some(one)
    and @ledger.story_of(b) is some(other)
    and one != other
    and (@live.separations.has(one, other)
      or @ledger.phase(one) == :retired
      or @ledger.phase(other) == :retired)
}

pub spec fn Stream.keeps_parted(self, before: Stream) -> Bool {
  every a: ItemId, b: ItemId {
    if before.are_parted(a, b) { @are_parted(a, b) }
  }
}

// Whether one of two items is in each of two stories.
pub spec fn Stream.straddle(self, x: ItemId, y: ItemId, a: StoryId, b: StoryId) -> Bool {
  (@holds(a, x) and @holds(b, y)) or (@holds(a, y) and @holds(b, x))
}

// Whether these are the stories that have been merged into others since `before`, each listed once.
pub spec fn Stream.lists_merges(self, before: Stream, merged: [StoryId]) -> Bool {
  ledger.is_distinct(merged) and every story: StoryId {
    merged.has(story)
      == ((before.resolve(story) else story) == story and (@resolve(story) else story) != story)
  }
}

// Whether these are the stories that have retired since `before`, each listed once.
pub spec fn Stream.lists_retirements(self, before: Stream, retired: [StoryId]) -> Bool {
  ledger.is_distinct(retired) and every story: StoryId {
    retired.has(story)
      == (@resolve(story) == story
        and (before.is_live(story) or before.resolve(story) is none)
        and not @is_live(story))
  }
}
