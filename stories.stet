// Sorts arriving items into developing stories, and marks each as a first report, a new development
// or a repeat.

pub module

must only panic explicitly

part corrections, merges

import ./core/contenders { Contenders }
import ./core/ledger { Bag, Ledger }
import ./core/live_state { LiveState }
import ./core/separations
import ./core/statuses { Notice }
import ./core/vocabularies { Addition, Neighbor, Shares, Vector, Vocabularies }

// Items are numbered from 0, in the order that they were accepted, so `Int(item)` is an index into
// your own list of them.
pub type ItemId = ledger.ItemId

// Stories are numbered from 0, in the order that they began.
pub type StoryId = ledger.StoryId

pub type Threshold = F64 where 0.0 < it <= 1.0

// A length of time that's more than zero.
pub type Period = ledger.Period

// A term and its weight.
pub type WeightedTerm = vocabularies.WeightedTerm

// An earlier item, and how similar it is.
pub type Resemblance = vocabularies.Resemblance

pub data Options {
  // The time that it takes an item's weight in its story's vocabulary to halve.
  half_life: Period = 12h,
  // A term is new to a story again when none of its items has had it for this long.
  forget_after: Period = 72h,
  // A story retires when nothing has arrived for it for this long.
  retire_after: Period = 48h,
  // An item that's no copy or near copy joins the most similar live story if their similarity is at
  // least this.
  join_similarity: Threshold = 0.3,
  // An item that's at least this similar to its nearest item is a near copy, and joins that item's
  // story, however similar the stories are. With none, only an exact copy follows its original.
  near_copy_similarity: Threshold? = 0.9,
  // An item that joins a story is a development if its novelty is at least this.
  development_novelty: Threshold = 0.25,
  // Two live stories merge as soon as their similarity is at least this, unless they're kept apart.
  merge_similarity: Threshold = 0.4,
  // An item that's dated more than this after the stream's clock is refused, so that one misdated
  // item can move the clock no further. The default is 30 days, and none is no limit. Set it well
  // below `retire_after`, or such an item can still retire every story. It doesn't apply until the
  // stream has a clock, so call `advance` with a time that you trust before the first item, and
  // again to cross a real gap.
  max_leap: Period? = 720h,
  // Terms that say how a story stands, such as "issued" and "lifted". An item that changes its
  // story's `status` is a development, however low its novelty. They may be in any order, or listed
  // twice.
  status_terms: List<Text> = [],
}
  // Otherwise a first report could be merged at once into the story that it was too far from.
  where join_similarity <= merge_similarity, "merge_similarity can't be less than join_similarity"

pub type Verdict = first_report | development | repeat

// What the stream made of one item.
pub data Arrival {
  item: ItemId,
  // The story that it's in, after any merges that it caused.
  story: StoryId,
  verdict: Verdict,
  // The item's terms that its story lacked or had forgotten, in sorted order. An exact copy has
  // none, and a near copy has none that its nearest item has.
  new_terms: List<Text>,
  // The share of the item's weight that's in its new terms, from 0 to 1.
  novelty: F64,
  // The most similar earlier item in any live story, or none if none shares a term with this one.
  // For an exact copy, it's the original.
  nearest: Resemblance?,
  // The stories that this item caused to be merged into `story`.
  merged: List<StoryId>,
  // The stories that retired in the time up to this item.
  retired: List<StoryId>,
}

pub type Refusal = no_terms | too_far_ahead(Duration)

Refusal is Shown {
  fn text(self) -> Text {
    match self {
      :no_terms => "the item has no terms"
      :too_far_ahead(leap) => "the item is {leap} ahead of the stream, which is more than max_leap"
    }
  }
}

pub type Stream {
  options: Options,
  ledger: Ledger,
  live: LiveState,
  // Those of the options, so that an item's time doesn't depend on how many there are.
  status_terms: Set<Text>,
  // The notice of every item that has a status.
  notices: ProofOnly<List<Notice>> = proof_only([]),
}
  claim @ledger.retire_after == @options.retire_after
  // The stories that an item is compared with are exactly the live ones.
  claim every story: StoryId {
    @live.vocabularies.has(story) == (@ledger.phase(story) == :live)
  }
  claim every story: StoryId {
    every original in @live.vocabularies.originals(story) {
      @ledger.story_of(original.item) == story
    }
  }
  // Each item of a live story has its weights there, with those of its copies.
  claim every item: ItemId {
    if @ledger.story_of(item) is some(story) and @ledger.phase(story) == :live {
      @ledger.original_of(item) is some(original) and @live.vocabularies.lists(story, original)
    }
  }
  // Only live stories are kept apart.
  claim every a: StoryId, b: StoryId {
    if @live.separations.has(a, b) { @ledger.phase(a) == :live and @ledger.phase(b) == :live }
  }
  claim every term: Text { @status_terms.has(term) == @options.status_terms.has(term) }
  // No exact copy has a notice, so none gives a story its status or makes another item late.
  claim every notice in @notices { not @ledger.is_copy(notice.item) }
  // A live story has the notices of exactly the items that it has now, and any other has none.
  claim every notice in @notices { Int(notice.item) < @ledger.item_count() }
  claim every story: StoryId, notice: Notice {
    @live.statuses.has(story, notice)
      == (@notices.has(notice)
        and @ledger.story_of(notice.item) == story
        and @ledger.phase(story) == :live)
  }
  claim every method except [add, admit] { identical(@notices, (old self).notices) }
  // An identifier goes on leading where the story that it led to does.
  claim every method {
    every story: StoryId {
      if (old self).resolve(story) is some(successor) { @resolve(story) == @resolve(successor) }
    }
  }
  // It goes on leading to the items that it has led to, through any merges. A split or a move
  // claims that of the items that it doesn't take.
  claim every method except [split, move, transfer, hand_over] { @keeps_items(old self, []) }
  // Parted items stay so. An editor's move or merge claims that of all but those it puts together.
  claim every method except [move, merge, transfer, hand_over, unite] { @keeps_parted(old self) }
  // A retired story stays retired, under the same identifier and with the same items.
  claim every method {
    every story: StoryId {
      if (old self).resolve(story) is some(retired) and not (old self).is_live(story) {
        @resolve(story) == retired
          and not @is_live(story)
          and every item: ItemId { @holds(story, item) == (old self).holds(story, item) }
      }
    }
  }
  // The options, and an item's terms and arrival time, which the claims below rely on, never
  // change.
  claim every method { identical(@options, (old self).options) }
  claim every method { @ledger.continues((old self).ledger) }

pub fn Stream.new(options: Options = Options {}) -> Stream {
  claim identical(result.options, options) and result.item_count() == 0 and result.now() is none

  Stream {
    options,
    ledger: Ledger.new(options.retire_after),
    live: LiveState.new(options.half_life, options.forget_after),
    status_terms: Set.of(options.status_terms),
  }
}

// Sorts one item into a story. Terms are compared exactly as they're spelled, and their order
// doesn't matter. An item may be late, and its terms then start out partly faded.
//
// Drop footers, signatures and other boilerplate first. They count as a shared subject, and can
// fold unrelated items into one story.
pub fn Stream.add(edit self, at: Moment, terms: [Text]) -> Arrival fails Refusal {
  claim terminates

  // `nearest_in` assumes that a story which shares a term has an item that does. That's only
  // tested.
  claim never panics except [Vocabularies.nearest_in]
  claim fails
    == (terms.is_empty()
      or ((old self).now() is some(now) and @options.max_leap is some(limit) and at - now > limit))
  claim if fails { identical(self, old self) }
  claim if terms.is_empty() { fails Refusal.no_terms }
  claim if fails and not terms.is_empty() and (old self).now() is some(now) {
    fails Refusal.too_far_ahead(at - now)
  }

  claim if succeeds {
    Int(result.item) == (old self).item_count()
      and @item_count() == Int(result.item) + 1
      and @story_of(result.item) == result.story
      and @is_live(result.story)
  }

  claim if succeeds {
    @now() == max((old self).now() else at, at)
      and @ledger.arrival_time(result.item) == @now()
      and @ledger.had_terms(result.item, terms)
  }

  // `merged` lists each story that was merged, once. They were live, and all went into the item's.
  claim if succeeds {
    every story in result.merged { story != result.story and @resolve(story) == result.story }
  }

  claim if succeeds { @lists_merges(old self, result.merged) }
  claim if succeeds {
    every story in result.merged { (old self).is_live(story) }
  }

  claim if succeeds { @lists_retirements(old self, result.retired) }

  // With the default `max_leap`, no item moves the clock more than 30 days.
  claim if @options.max_leap == (Options {}).max_leap and (old self).now() is some(before) {
    @now() is some(after) and after - before <= 30 * 24h
  }

  // However it's dated, an item can't retire a story more than `max_leap` early.
  claim if succeeds and (old self).now() is some(now) and @options.max_leap is some(limit) {
    every item: ItemId {
      if (old self).ledger.arrival_time(item) is some(arrived)
          and now + limit - arrived < @options.retire_after {
        @story_of(item) is some(story) and @is_live(story)
      }
    }
  }

  // A first report begins a story, and is alone in it. Any other item joins one that was live.
  claim if succeeds {
    if result.verdict == :first_report {
      (old self).resolve(result.story) is none
        and every item: ItemId { @holds(result.story, item) == (item == result.item) }
    } else {
      (old self).resolve(result.story) == result.story and (old self).is_live(result.story)
    }
  }

  // New terms are the item's own, each once and in sorted order. All of a first report's are new.
  claim if succeeds {
    every term in result.new_terms { terms.has(term) }
  }

  claim if succeeds { ledger.is_ascending(result.new_terms) }
  claim if succeeds and result.verdict == :first_report {
    result.novelty == 1.0 and every term in terms { result.new_terms.has(term) }
  }

  // An item that joins a story is a development if its novelty is high enough, and otherwise only
  // if it has a status term.
  claim if succeeds and result.verdict != :first_report {
    if result.novelty >= @options.development_novelty {
      result.verdict == :development
    } else {
      result.verdict == :repeat or any term in terms { @options.status_terms.has(term) }
    }
  }

  // Unless a merge follows, it's a development exactly when its novelty is high enough or the
  // status that a caller sees has changed.
  claim if succeeds and result.verdict != :first_report and result.merged.is_empty() {
    (result.verdict == :development)
      == (result.novelty >= @options.development_novelty
        or @status(result.story) != (old self).status(result.story))
  }

  // If merges follow, that's judged by one of the stories that they unite, as it was before.
  claim if succeeds and result.verdict != :first_report {
    any joined: StoryId {
      (old self).ledger.phase(joined) == :live
        and @resolve(joined) == result.story
        and (result.verdict == :development)
          == (result.novelty >= @options.development_novelty
            or @has_changed_status(old self, joined))
    }
  }

  claim if succeeds { @has_noted(old self, at, terms.sorted()) }

  // The nearest item is an earlier one, in a live story.
  claim if succeeds and result.nearest is some(nearest) {
    nearest.item < result.item and @story_of(nearest.item) is some(story) and @is_live(story)
  }

  // A near copy is never a first report, and ends up with its nearest item.
  claim if succeeds
      and result.nearest is some(nearest)
      and @options.near_copy_similarity is some(least)
      and nearest.similarity >= least {
    result.verdict != :first_report and @story_of(nearest.item) == result.story
  }

  // An exact copy of an item in a live story is a repeat, goes to that story, and has no status.
  claim if succeeds {
    every earlier: ItemId {
      if (old self).ledger.had_terms(earlier, terms)
          and @story_of(earlier) is some(story)
          and @is_live(story) {
        result.verdict == :repeat
          and result.story == story
          and result.new_terms.is_empty()
          and identical(@notices, (old self).notices)
          and result.nearest is some(original)
          and @ledger.had_terms(original.item, terms)
      }
    }
  }

  if @refusal(at, terms) is some(reason) { fail reason }

  retired = @advance(at)
  spec advanced = @ledger
  bag = Bag { terms: terms.sorted() }
  vector = @live.vocabularies.weigh(bag)
  neighbors = @live.vocabularies.neighbors(vector)
  original = @ledger.find_original(bag)
  Judgment { joins, verdict, new_terms, novelty, nearest } = if original is some(first) {
    judge_copy(first)
  } else {
    @judge(at, vector, neighbors)
  }

  item = ItemId(@ledger.item_count())
  spec before = self
  (joined, changes_status) = @admit(at, bag, vector, original, joins)
  spec admitted = self
  prove if verdict != :first_report {
    before.ledger.phase(joined) == :live and (old self).ledger.phase(joined) == :live
  }

  // A first report is less similar than `join_similarity` to every story, so it can't merge.
  merged = if verdict == :first_report { [] } else { @converge_after_gain(joined, neighbors) }
  story = @ledger.successor(joined)
  prove @ledger.has_merged(admitted.ledger, merged)
  prove @ledger.keeps_together(admitted.ledger)
  prove if merged.is_empty() { @ledger.phase(joined) == :live }
  prove if verdict == :first_report {
    joined == advanced.next_story() and story == joined
  } else {
    admitted.ledger.next_story() == advanced.next_story()
  }

  prove every other in merged {
    @ledger.phase(other) == :merged
      and advanced.phase(other) == :live
      and (old self).ledger.phase(other) == :live
  }

  prove every other: StoryId {
    other == joined or admitted.ledger.phase(other) == advanced.phase(other)
  }

  prove every other: StoryId {
    (@ledger.phase(other) == :retired) == (advanced.phase(other) == :retired)
  }

  prove every other: StoryId {
    (@ledger.phase(other) == :merged) == (merged.has(other) or advanced.phase(other) == :merged)
  }

  prove @ledger.phase(story) == :live and admitted.ledger.phase(story) == :live
  prove if verdict != :first_report { (old self).ledger.phase(story) == :live }
  prove if merged.is_empty() {
    story == joined and @status(story) == admitted.status(joined)
  }

  // Nothing has come back to life, so a story that's live now was live when the copy was looked up.
  prove @ledger.keeps_together(advanced)
  prove every earlier: ItemId {
    if advanced.story_of(earlier) is some(was) {
      (advanced.phase(was) == :live or advanced.phase(was) == :retired)
        and @ledger.story_of(earlier) == @ledger.successor(was)
    }
  }

  prove every earlier: ItemId {
    if advanced.story_of(earlier) is some(was)
        and @story_of(earlier) is some(home)
        and @is_live(home) {
      advanced.phase(was) == :live
    }
  }

  // A copy that was found was given no notice.
  prove if original is not none { identical(@notices, (old self).notices) }

  // Nor has anything retired since, so the nearest item's story is still live.
  prove every earlier: ItemId {
    if advanced.story_of(earlier) is some(was) and advanced.phase(was) == :live {
      @story_of(earlier) is some(home) and @ledger.phase(home) == :live
    }
  }

  Arrival {
    item,
    story,
    verdict: if verdict == :repeat and changes_status { :development } else { verdict },
    new_terms,
    novelty,
    nearest,
    merged,
    retired,
  }
}

// Puts an item in its original's story, or else in the chosen one, or else in a new one. Returns
// that story, and whether the item changed its status.
fn Stream.admit(
  edit self,
  at: Moment,
  bag: Bag,
  vector: Vector,
  original: ItemId?,
  chosen: StoryId?,
) -> (StoryId, Bool) {
  proved require @ledger.clock is not none, original == @ledger.find_original(bag)
  proved require if chosen is some(story) { @ledger.phase(story) == :live }
  proved require ledger.is_ascending(vocabularies.terms_of(vector))
  proved require every term: Text {
    vocabularies.terms_of(vector).has(term) == bag.terms.has(term)
  }

  claim @ledger.has_admitted(old @ledger, bag, chosen, result.0)
  claim result.1 == @has_changed_status(old self, result.0)
  claim result.1 == (@status(result.0) != (old self).status(result.0))
  claim if result.1 {
    original is none and any term in bag.terms { @options.status_terms.has(term) }
  }

  claim @has_noted(old self, at, bag.terms)

  item = ItemId(@ledger.item_count())
  story = @ledger.admit(bag, chosen)
  if original is some(first) {
    // A copy's date only says when it was sent again, so it has no say in the status.
    @live.vocabularies.learn_copy(story, first, vector, at)
    return (story, false)
  }

  @live.vocabularies.learn_original(story, item, vector, at)
  notice = Notice { item, at, status: @status_in(vector) }
  prove if notice.status.first() is some(term) { notice.status.has(term) }
  spec heard = notice
  changes_status = @live.statuses.admit(story, notice)
  @notices =
    proof_only(if @live.statuses.has(story, heard) { @notices + [heard] } else { @notices })
  (story, changes_status)
}

fn Stream.status_in(self, vector: Vector) -> List<Text> {
  claim every term: Text {
    result.has(term)
      == (vocabularies.terms_of(vector).has(term) and @options.status_terms.has(term))
  }

  claim if ledger.is_ascending(vocabularies.terms_of(vector)) { ledger.is_ascending(result) }

  vector.filter(entry => @status_terms.has(entry.term)).map(entry => entry.term)
}

fn Stream.refusal(self, at: Moment, terms: [Text]) -> Refusal? {
  if terms.is_empty() { return :no_terms }
  leap = at - (try @now())
  if leap > (try @options.max_leap) { :too_far_ahead(leap) } else { none }
}

// Lets time pass without an item, and returns the stories that retire, in the order that they fell
// quiet. The stream's clock never goes back, so an earlier time does nothing.
pub fn Stream.advance(edit self, time: Moment) -> List<StoryId> {
  claim terminates
  claim never panics
  claim @now() == max((old self).now() else time, time) and @item_count() == (old self).item_count()
  claim @lists_retirements(old self, result)

  // Time alone merges nothing.
  claim every story: StoryId { @resolve(story) == (old self).resolve(story) }

  // Nor does a live story's status fade.
  claim every story: StoryId {
    if @ledger.phase(story) == :live { @status(story) == (old self).status(story) }
  }

  claim every story: StoryId, notice: Notice {
    if @ledger.phase(story) == :live {
      @live.statuses.would_change(story, notice) == (old @live.statuses).would_change(story, notice)
    }
  }

  retired = @ledger.advance(time)
  @live.retire(retired)
  retired
}

type Judgment {
  // The story that the item's similarity points to.
  joins: StoryId? = none,
  verdict: Verdict,
  new_terms: List<Text>,
  novelty: F64,
  nearest: Resemblance?,
}

// A copy isn't compared with anything, since its story may have moved on or forgotten its terms.
// The ledger puts it with its original.
fn judge_copy(original: ItemId) -> Judgment {
  nearest = Resemblance { item: original, similarity: 1.0 }
  Judgment { verdict: :repeat, new_terms: [], novelty: 0.0, nearest }
}

fn Stream.judge(self, at: Moment, vector: Vector, neighbors: [Neighbor]) -> Judgment {
  proved require every neighbor in neighbors { @live.vocabularies.has(neighbor.story) }
  claim (result.joins is none) == (result.verdict == :first_report)
  claim every term in result.new_terms { vocabularies.terms_of(vector).has(term) }
  claim if ledger.is_ascending(vocabularies.terms_of(vector)) {
    ledger.is_ascending(result.new_terms)
  }

  claim if result.verdict == :first_report {
    result.novelty == 1.0 and result.new_terms == vocabularies.terms_of(vector)
  } else {
    (result.verdict == :development) == (result.novelty >= @options.development_novelty)
  }

  claim if result.joins is some(story) { @ledger.phase(story) == :live }
  claim if result.nearest is some(nearest) {
    @ledger.story_of(nearest.item) is some(story) and @ledger.phase(story) == :live
  }

  claim if result.nearest is some(nearest) and @options.is_near_copy(nearest) {
    result.joins == @ledger.story_of(nearest.item)
  }

  found = @live.vocabularies.nearest_item(vector, neighbors)
  nearest = found?.resemblance

  // A near copy follows its nearest item, since that item's story may have moved on.
  followed = if nearest is some(earlier) and @options.is_near_copy(earlier) { found } else { none }
  joins = followed?.story else vocabularies.closest(neighbors, @options.join_similarity)?.story
  story = joins else {
    new_terms = vector.map(entry => entry.term)
    return Judgment { verdict: :first_report, new_terms, novelty: 1.0, nearest }
  }

  Addition { new_terms, novelty } =
    @live.vocabularies.addition(story, followed?.position, vector, at)
  verdict: Verdict = if novelty >= @options.development_novelty { :development } else { :repeat }
  Judgment { joins, verdict, new_terms, novelty, nearest }
}

fn Options.is_near_copy(self, nearest: Resemblance) -> Bool {
  @near_copy_similarity is some(least) and nearest.similarity >= least
}

// The latest time that the stream has been given, if any.
pub fn Stream.now(self) -> Moment? { @ledger.clock }

// The number of items that have been accepted.
pub fn Stream.item_count(self) -> Size { @ledger.item_count() }

// Returns the story that an item is in now, or none if there's no such item.
pub fn Stream.story_of(self, item: ItemId) -> StoryId? {
  claim (result is not none) == (Int(item) < @item_count())
  claim if result is some(story) { @resolve(story) == story }

  @ledger.story_of(item)
}

// Returns the story that this one has been merged into, through any number of merges, or else this
// one. Returns none if there's no such story. The other methods follow merges in the same way.
pub fn Stream.resolve(self, story: StoryId) -> StoryId? { @ledger.resolve(story) }

// Returns false if the story has retired, or if there's no such story.
pub fn Stream.is_live(self, story: StoryId) -> Bool {
  // A story is live exactly while one of its items arrived less than `retire_after` ago.
  claim result == any item: ItemId {
    @holds(story, item)
      and @ledger.arrival_time(item) is some(arrived)
      and @now() is some(now)
      and now - arrived < @options.retire_after
  }

  @resolve(story) is some(current) and @ledger.phase(current) == :live
}

// Returns the live stories, oldest first.
pub fn Stream.live_stories(self) -> List<StoryId> {
  claim never panics
  claim every story: StoryId {
    result.has(story) == (@resolve(story) == story and @is_live(story))
  }

  claim every n in 1..result.size { result[n - 1] < result[n] }

  @live.vocabularies.stories()
}

// Returns a story's items, in the order that they arrived.
pub fn Stream.members(self, story: StoryId) -> List<ItemId> {
  claim never panics
  claim every item: ItemId { result.has(item) == @holds(story, item) }
  claim every n in 1..result.size { result[n - 1] < result[n] }

  @ledger.members(@resolve(story) else return []).sorted()
}

// Returns the terms that a live story remembers, heaviest first, with their faded weights.
pub fn Stream.vocabulary(self, story: StoryId) -> List<WeightedTerm> {
  claim never panics

  @live.vocabularies.terms(@resolve(story) else return [], @now() else return [])
}

// Returns the status terms of a live story's latest-dated item that has any, in sorted order. A tie
// goes to the later arrival. An exact copy never counts, so if your alerts reuse their words, add
// a bulletin number as a term.
pub fn Stream.status(self, story: StoryId) -> List<Text> {
  claim never panics
  claim (result.is_empty() and every notice: Notice { not @has_notice(story, notice) })
    or any latest: Notice {
      @has_notice(story, latest) and result == latest.status and every notice: Notice {
        if @has_notice(story, notice) { (notice.at, notice.item) <= (latest.at, latest.item) }
      }
    }

  @live.statuses.current(@resolve(story) else return [])
}

// Whether an item is in the story that an identifier leads to.
pub spec fn Stream.holds(self, story: StoryId, item: ItemId) -> Bool {
  @story_of(item) is some(home) and @resolve(story) == home
}

// Whether a story is live, and this is the notice of an item that it has now.
spec fn Stream.has_notice(self, story: StoryId, notice: Notice) -> Bool {
  @is_live(story) and @holds(story, notice.item) and @notices.has(notice)
}

// Whether the one item that has arrived since `before` has a notice, with its timestamp and status
// terms. It may only lack one if it has no such terms, or is an exact copy.
spec fn Stream.has_noted(self, before: Stream, at: Moment, terms: [Text]) -> Bool {
  item = ItemId(before.item_count())
  if identical(@notices, before.notices) {
    (every term in terms { not @options.status_terms.has(term) }) or @ledger.is_copy(item)
  } else {
    @notices.last() is some(added)
      and @notices == before.notices + [added]
      and added.item == item
      and added.at == at
      and not added.status.is_empty()
      and @options.is_status_of(added.status, terms)
  }
}

// Whether that item's notice changes the status that a story had `before`.
spec fn Stream.has_changed_status(self, before: Stream, story: StoryId) -> Bool {
  @notices.get(before.notices.size) is some(added)
    and before.live.statuses.would_change(story, added)
}

// Whether these are the status terms among an item's terms, each once and in sorted order.
spec fn Options.is_status_of(self, status: [Text], terms: [Text]) -> Bool {
  ledger.is_ascending(status) and every term: Text {
    status.has(term) == (terms.has(term) and @status_terms.has(term))
  }
}

// Whether each identifier still leads to the items that it did `before`, apart from those taken.
pub spec fn Stream.keeps_items(self, before: Stream, taken: [ItemId]) -> Bool {
  every story: StoryId, item: ItemId {
    if before.holds(story, item) and not taken.has(item) { @holds(story, item) }
  }
}

// Whether two items are in different stories that the stream will never merge.
pub spec fn Stream.are_parted(self, a: ItemId, b: ItemId) -> Bool {
  @ledger.story_of(a) is some(one)
    and @ledger.story_of(b) is some(other)
    and one != other
    and (@live.separations.has(one, other)
      or @ledger.phase(one) == :retired
      or @ledger.phase(other) == :retired)
}

pub spec fn Stream.keeps_parted(self, before: Stream) -> Bool {
  every a: ItemId, b: ItemId {
    if before.are_parted(a, b) { @are_parted(a, b) }
  }
}

// Whether one of two items is in each of two stories.
pub spec fn Stream.straddle(self, x: ItemId, y: ItemId, a: StoryId, b: StoryId) -> Bool {
  (@holds(a, x) and @holds(b, y)) or (@holds(a, y) and @holds(b, x))
}

// Whether these are the stories that have been merged into others since `before`, each listed once.
pub spec fn Stream.lists_merges(self, before: Stream, merged: [StoryId]) -> Bool {
  ledger.is_distinct(merged) and every story: StoryId {
    merged.has(story)
      == ((before.resolve(story) else story) == story and (@resolve(story) else story) != story)
  }
}

// Whether these are the stories that have retired since `before`, each listed once.
pub spec fn Stream.lists_retirements(self, before: Stream, retired: [StoryId]) -> Bool {
  ledger.is_distinct(retired) and every story: StoryId {
    retired.has(story)
      == (@resolve(story) == story
        and (before.is_live(story) or before.resolve(story) is none)
        and not @is_live(story))
  }
}
