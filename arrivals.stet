// Sorts an item as it arrives, and gives its verdict.

part of stories

pub type Verdict = first_report | development | repeat

// What the stream made of one item.
pub data Arrival {
  item: ItemId,
  // The story that it's in, after any merges that it caused.
  story: StoryId,
  verdict: Verdict,
  // The item's terms that its story lacked or had forgotten, in sorted order. An exact copy has
  // none, and a near copy has none that its nearest item has.
  new_terms: List<Text>,
  // The share of the item's weight that's in its new terms, from 0 to 1.
  novelty: F64,
  // The most similar earlier item in any live story, or none if none shares a term with this one.
  // For an exact copy, it's the original.
  nearest: Resemblance?,
  // The stories that this item caused to be merged into `story`.
  merged: List<StoryId>,
  // The stories that retired in the time up to this item.
  retired: List<StoryId>,
}

pub type Refusal = no_terms | too_far_ahead(Duration)

Refusal is Shown {
  fn text(self) -> Text {
    match self {
      :no_terms => "the item has no terms"
      :too_far_ahead(leap) => "the item is {leap} ahead of the stream, which is more than max_leap"
    }
  }
}

// Sorts one item into a story. Terms are compared exactly as they're spelled, and their order
// doesn't matter. An item may be late, and its terms then start out partly faded.
//
// Drop footers, signatures and other boilerplate first. They count as a shared subject, and can
// fold unrelated items into one story.
pub fn Stream.add(edit self, at: Moment, terms: [Text]) -> Arrival fails Refusal {
  claim terminates

  // `nearest_in` assumes that a story which shares a term has an item that does. That's only
  // tested.
  claim never panics except [Vocabularies.nearest_in]
  claim if (old self).add_refusal(at, terms) is some(reason) { fails reason } else { succeeds }
  claim if fails { identical(self, old self) }
  claim if succeeds { @has_accepted(old self, at, terms, result) }
  claim if succeeds { @has_limited_leap(old self) }
  claim @keeps_default_leap(old self)
  claim if succeeds { @lists_retirements(old self, result.retired) }
  claim if succeeds { @begins_or_joins(old self, result) }
  claim if succeeds { has_own_new_terms(result, terms) }
  claim if succeeds { @has_live_nearest(result) and @follows_near_copy(result) }
  claim if succeeds { @repeats_exact_copy(old self, terms, result) }
  claim if succeeds { @has_noted(old self, at, terms.sorted()) }
  claim if succeeds and result.verdict != :first_report { @has_judged(old self, result) }
  claim if succeeds { @has_merged_into(old self, result.merged, result.story) }

  if @refusal(at, terms) is some(reason) { fail reason }

  retired = @advance(at)
  spec advanced = @ledger
  bag = Bag { terms: terms.sorted() }
  vector = @live.vocabularies.weigh(bag)
  neighbors = @live.vocabularies.neighbors(vector)
  original = @ledger.find_original(bag)
  Placement { joins, new_terms, novelty, nearest } = if original is some(first) {
    @place_copy(first)
  } else {
    @place(at, vector, neighbors)
  }

  item = ItemId(@ledger.item_count())
  (joined, changes_status) = @admit(at, bag, vector, original, joins)
  verdict = @options.verdict(joins, novelty, changes_status)
  spec admitted = self

  // A first report is less similar than `join_similarity` to every story, so it can't merge.
  merged = if verdict == :first_report { [] } else { @converge_after_gain(joined, neighbors) }
  story = @ledger.successor(joined)

  // The rest is proof. These lead to the claims on copies and on the nearest item.
  proof arrival_changes_few_phases(advanced, admitted.ledger, @ledger, bag, joins, joined, merged)
  proof items_stay_as_live(advanced, @ledger)
  prove if original is not none { verdict == :repeat and @ledger.is_copy(item) }

  // These lead to `begins_or_joins` and `has_judged`.
  prove if verdict != :first_report {
    (old self).ledger.phase(joined) == :live and (old self).ledger.phase(story) == :live
  }

  prove if merged.is_empty() {
    story == joined and @status(story) == admitted.status(joined)
  }

  // These lead to `has_merged_into`.
  prove every other in merged { (old self).ledger.phase(other) == :live }
  prove @lists_merges(old self, merged)

  Arrival { item, story, verdict, new_terms, novelty, nearest, merged, retired }
}

fn Stream.refusal(self, at: Moment, terms: [Text]) -> Refusal? {
  if terms.is_empty() { return :no_terms }
  leap = at - (try @now())
  if leap > (try @options.max_leap) { :too_far_ahead(leap) } else { none }
}

// `joins` is the story that the item joined, or none if it began one. An exact copy is always a
// repeat, since it has no novelty and no status.
fn Options.verdict(self, joins: StoryId?, novelty: F64, changes_status: Bool) -> Verdict {
  if joins is none { return :first_report }
  if novelty >= @development_novelty or changes_status { :development } else { :repeat }
}

// Where an item belongs, and what it adds there.
type Placement {
  // The live story that it joins, or none if it begins one.
  joins: StoryId?,
  new_terms: List<Text>,
  novelty: F64,
  nearest: Resemblance?,
}

// A copy isn't compared with anything, since its story may have moved on or forgotten its terms.
fn Stream.place_copy(self, original: ItemId) -> Placement {
  nearest = Resemblance { item: original, similarity: 1.0 }
  Placement { joins: @story_of(original), new_terms: [], novelty: 0.0, nearest }
}

// Places an item that's no exact copy.
fn Stream.place(self, at: Moment, vector: Vector, neighbors: [Neighbor]) -> Placement {
  proved require every neighbor in neighbors { @live.vocabularies.has(neighbor.story) }
  claim every term in result.new_terms { vocabularies.terms_of(vector).has(term) }
  claim if ledger.is_ascending(vocabularies.terms_of(vector)) {
    ledger.is_ascending(result.new_terms)
  }

  claim if result.joins is none {
    result.novelty == 1.0 and result.new_terms == vocabularies.terms_of(vector)
  }

  claim if result.joins is some(story) { @ledger.phase(story) == :live }
  claim if result.nearest is some(nearest) {
    @ledger.story_of(nearest.item) is some(story) and @ledger.phase(story) == :live
  }

  claim if result.nearest is some(nearest) and @options.is_near_copy(nearest) {
    result.joins == @ledger.story_of(nearest.item)
  }

  found = @live.vocabularies.nearest_item(vector, neighbors)
  nearest = found?.resemblance

  // A near copy follows its nearest item, since that item's story may have moved on.
  followed = if nearest is some(earlier) and @options.is_near_copy(earlier) { found } else { none }
  joins = followed?.story else vocabularies.closest(neighbors, @options.join_similarity)?.story
  story = joins else return Placement {
    joins,
    new_terms: vector.map(entry => entry.term),
    novelty: 1.0,
    nearest,
  }

  Addition { new_terms, novelty } =
    @live.vocabularies.addition(story, followed?.position, vector, at)
  Placement { joins, new_terms, novelty, nearest }
}

fn Options.is_near_copy(self, nearest: Resemblance) -> Bool {
  @near_copy_similarity is some(least) and nearest.similarity >= least
}

// Puts an item in its original's story, or else in the chosen one, or else in a new one. Returns
// that story, and whether the item changed its status.
fn Stream.admit(
  edit self,
  at: Moment,
  bag: Bag,
  vector: Vector,
  original: ItemId?,
  chosen: StoryId?,
) -> (StoryId, Bool) {
  proved require @ledger.clock is not none, original == @ledger.find_original(bag)
  proved require if chosen is some(story) { @ledger.phase(story) == :live }
  proved require ledger.is_ascending(vocabularies.terms_of(vector))
  proved require every term: Text {
    vocabularies.terms_of(vector).has(term) == bag.terms.has(term)
  }

  claim @ledger.has_admitted(old @ledger, bag, chosen, result.0)
  claim result.1 == @has_changed_status(old self, result.0)
  claim result.1 == (@status(result.0) != (old self).status(result.0))
  claim @has_noted(old self, at, bag.terms)

  item = ItemId(@ledger.item_count())
  story = @ledger.admit(bag, chosen)
  if original is some(first) {
    // A copy's date only says when it was sent again, so it has no say in the status.
    @live.vocabularies.learn_copy(story, first, vector, at)
    return (story, false)
  }

  @live.vocabularies.learn_original(story, item, vector, at)
  notice = Notice { item, at, status: @status_in(vector) }
  prove if notice.status.first() is some(term) { notice.status.has(term) }
  spec heard = notice
  changes_status = @live.statuses.admit(story, notice)
  @notices =
    proof_only(if @live.statuses.has(story, heard) { @notices + [heard] } else { @notices })
  (story, changes_status)
}

fn Stream.status_in(self, vector: Vector) -> List<Text> {
  claim every term: Text {
    result.has(term)
      == (vocabularies.terms_of(vector).has(term) and @options.status_terms.has(term))
  }

  claim if ledger.is_ascending(vocabularies.terms_of(vector)) { ledger.is_ascending(result) }

  vector.filter(entry => @status_terms.has(entry.term)).map(entry => entry.term)
}

// The claims above are written in these terms. `before` is the stream before the item arrived.

// The first of the refusals that applies, if any.
pub spec fn Stream.add_refusal(self, at: Moment, terms: [Text]) -> Refusal? {
  if terms.is_empty() {
    :no_terms
  } else if @now() is some(now) and @options.max_leap is some(limit) and at - now > limit {
    :too_far_ahead(at - now)
  } else {
    none
  }
}

// Whether the item has the next number and is in a live story, and the clock has reached its date.
pub spec fn Stream.has_accepted(
  self,
  before: Stream,
  at: Moment,
  terms: [Text],
  arrival: Arrival,
) -> Bool {
  Int(arrival.item) == before.item_count()
    and @item_count() == Int(arrival.item) + 1
    and @story_of(arrival.item) == arrival.story
    and @is_live(arrival.story)
    and @now() == max(before.now() else at, at)
    and @ledger.arrival_time(arrival.item) == @now()
    and @ledger.had_terms(arrival.item, terms)
}

// Whether no story has retired more than `max_leap` early, if the stream had a clock and a limit.
pub spec fn Stream.has_limited_leap(self, before: Stream) -> Bool {
  now = before.now() else return true
  limit = @options.max_leap else return true
  every item: ItemId {
    if before.ledger.arrival_time(item) is some(arrived)
        and now + limit - arrived < @options.retire_after {
      @story_of(item) is some(story) and @is_live(story)
    }
  }
}

// Whether the clock, if the stream had one and has the default `max_leap`, has moved no more than
// 30 days. That's asked whatever the default is, so a default of none breaks it.
pub spec fn Stream.keeps_default_leap(self, before: Stream) -> Bool {
  if @options.max_leap == (Options {}).max_leap and before.now() is some(now) {
    @now() is some(after) and after - now <= 30 * 24h
  } else {
    true
  }
}

// Whether a first report has begun a story and is alone in it, and any other item has joined one
// that was live.
pub spec fn Stream.begins_or_joins(self, before: Stream, arrival: Arrival) -> Bool {
  if arrival.verdict == :first_report {
    before.resolve(arrival.story) is none
      and every item: ItemId { @holds(arrival.story, item) == (item == arrival.item) }
  } else {
    before.resolve(arrival.story) == arrival.story and before.is_live(arrival.story)
  }
}

// Whether the new terms are the item's own, each once and in sorted order. All of a first report's
// are new.
pub spec fn has_own_new_terms(arrival: Arrival, terms: [Text]) -> Bool {
  ledger.is_ascending(arrival.new_terms)
    and (every term in arrival.new_terms { terms.has(term) })
    and (arrival.verdict != :first_report
      or (arrival.novelty == 1.0 and every term in terms { arrival.new_terms.has(term) }))
}

// Whether the nearest item, if there is one, is an earlier one in a live story.
pub spec fn Stream.has_live_nearest(self, arrival: Arrival) -> Bool {
  nearest = arrival.nearest else return true
  nearest.item < arrival.item and @story_of(nearest.item) is some(story) and @is_live(story)
}

// Whether the item, if it's a near copy, is no first report and has ended up with its nearest item.
pub spec fn Stream.follows_near_copy(self, arrival: Arrival) -> Bool {
  if arrival.nearest is some(nearest)
      and @options.near_copy_similarity is some(least)
      and nearest.similarity >= least {
    arrival.verdict != :first_report and @story_of(nearest.item) == arrival.story
  } else {
    true
  }
}

// Whether the item, if it has exactly the terms of one in a live story, is recorded as a copy and
// is a repeat in that story.
pub spec fn Stream.repeats_exact_copy(
  self,
  before: Stream,
  terms: [Text],
  arrival: Arrival,
) -> Bool {
  every earlier: ItemId {
    if before.ledger.had_terms(earlier, terms)
        and @story_of(earlier) is some(story)
        and @is_live(story) {
      @ledger.is_copy(arrival.item)
        and arrival.verdict == :repeat
        and arrival.story == story
        and arrival.new_terms.is_empty()
        and arrival.nearest is some(original)
        and @ledger.had_terms(original.item, terms)
    }
  }
}

// Whether an item that joined a story is a development exactly when its novelty is high enough or
// it changed the status. Unless a merge followed, that's the status that a caller sees. In any
// case, it's judged by one of the stories that were united, as it was before.
pub spec fn Stream.has_judged(self, before: Stream, arrival: Arrival) -> Bool {
  is_development = arrival.verdict == :development
  is_novel = arrival.novelty >= @options.development_novelty
  (not arrival.merged.is_empty()
      or is_development == (is_novel or @status(arrival.story) != before.status(arrival.story)))
    and any joined: StoryId {
      before.ledger.phase(joined) == :live
        and @resolve(joined) == arrival.story
        and is_development == (is_novel or @has_changed_status(before, joined))
    }
}

// Whether these are the stories that have been merged, each listed once. They were live, and all
// went into `survivor`.
pub spec fn Stream.has_merged_into(
  self,
  before: Stream,
  merged: [StoryId],
  survivor: StoryId,
) -> Bool {
  @lists_merges(before, merged) and every story in merged {
    before.is_live(story) and story != survivor and @resolve(story) == survivor
  }
}

// Whether the one item that has arrived since `before` has a notice, with its timestamp and status
// terms. It has none if it's an exact copy, or has no such terms.
spec fn Stream.has_noted(self, before: Stream, at: Moment, terms: [Text]) -> Bool {
  item = ItemId(before.item_count())
  if @ledger.is_copy(item) or every term in terms { not @options.status_terms.has(term) } {
    identical(@notices, before.notices)
  } else {
    @notices.last() is some(added)
      and @notices == before.notices + [added]
      and added.item == item
      and added.at == at
      and not added.status.is_empty()
      and @options.is_status_of(added.status, terms)
  }
}

// Whether that item's notice changes the status that a story had `before`.
spec fn Stream.has_changed_status(self, before: Stream, story: StoryId) -> Bool {
  @notices.get(before.notices.size) is some(added)
    and before.live.statuses.would_change(story, added)
}

// Whether these are the status terms among an item's terms, each once and in sorted order.
spec fn Options.is_status_of(self, status: [Text], terms: [Text]) -> Bool {
  ledger.is_ascending(status) and every term: Text {
    status.has(term) == (terms.has(term) and @status_terms.has(term))
  }
}
