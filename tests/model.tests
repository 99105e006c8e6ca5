// A plain version of the package. It keeps only the items, and works out each vocabulary afresh
// whenever it needs one. It shares the package's public types, and none of its code.
import stories {
  Arrival, Correction, CorrectionRefusal, ItemId, Options, Refusal, Resemblance, StoryId, Verdict,
}

pub type Weights = Map<Text, F64>

pub data Item {
  at: Moment,
  arrived: Moment,
  counts: Map<Text, Int>,
  weights: Weights,
  is_copy: Bool,
  status: List<Text>,
  story: StoryId,
}

pub data Model {
  options: Options,
  now: Moment? = none,
  items: List<Item> = [],
  // For each story, the one that it was merged into, if any.
  successors: List<StoryId?> = [],
  live: List<StoryId> = [],
  // Each pair that has been kept apart, in one order or the other. It may since have merged or
  // retired.
  apart: List<(StoryId, StoryId)> = [],
}

fn dot(a: Weights, b: Weights) -> F64 {
  var total = 0.0
  for term, weight in a { total += weight * (b.get(term) else 0.0) }
  total
}

fn cosine(a: Weights, b: Weights) -> F64 {
  (dot(a, b) / (dot(a, a) * dot(b, b)).sqrt()).round_to(9)
}

pub fn Model.members(self, story: StoryId) -> List<ItemId> {
  var members = List<ItemId>()
  for n, item in @items {
    if item.story == story { members.push(ItemId(n)) }
  }

  members
}

pub fn Model.resolve(self, story: StoryId) -> StoryId {
  var current = story
  while @successors[Int(current)] is some(next) { current = next }
  current
}

pub fn Model.kept_apart_from(self, story: StoryId) -> List<StoryId> {
  if not @live.has(story) { return [] }
  pairs = @apart.map(((a, b)) => (@resolve(a), @resolve(b)))
  @live.filter(other => other != story and (pairs.has((story, other)) or pairs.has((other, story))))
}

pub fn Model.weights_at(self, story: StoryId, time: Moment) -> Weights {
  var weights = Weights()
  for item in @items {
    if item.story != story { continue }
    fade = 0.5.pow((time - item.at).float_seconds() / @options.half_life.float_seconds())
    for term, weight in item.weights { weights.get_or_insert(term, 0.0) += weight * fade }
  }

  weights
}

// A cosine is the same at any time, so this picks one at which the weights haven't underflowed.
fn Model.direction(self, story: StoryId) -> Weights {
  times = @members(story).map(item => @items[Int(item)].at)
  @weights_at(story, times.max() else panic("a live story has an item"))
}

pub fn Model.remembers(self, story: StoryId, term: Str, time: Moment) -> Bool {
  @items.any(item => {
    item.story == story and item.counts.has(term) and time < item.at + @options.forget_after
  })
}

pub fn Model.status(self, story: StoryId) -> List<Text> {
  if not @live.has(story) { return [] }
  with_status =
    @items.filter(item => item.story == story and not item.is_copy and not item.status.is_empty())

  // The sort is stable, so of those that tie, the last is the one that arrived last.
  with_status.sorted_by(item => item.at).last()?.status else []
}

pub fn Model.advance(edit self, time: Moment) -> List<StoryId> {
  now = if @now is some(before) and before > time { before } else { time }
  @now = now
  quiet = @live.filter(story => {
    @members(story).all(item => @items[Int(item)].arrived + @options.retire_after <= now)
  })

  @live.retain(story => not quiet.has(story))
  quiet.sorted_by(story => @members(story).last() else panic("a live story has an item"))
}

fn Model.weigh(self, counts: Map<Text, Int>) -> Weights {
  var weights = Weights()
  for term, count in counts {
    holders =
      @live.count(story => @items.any(item => item.story == story and item.counts.has(term)))
    rarity = if holders == 0 {
      1.0
    } else {
      1.0 - F64(holders).log2() / F64(@live.size + 1).log2() / 2.0
    }

    weights[term] = (1.0 + F64(count).ln()) * rarity
  }

  length = dot(weights, weights).sqrt()
  Map.of(weights.keys(), term => (term, weights[term] / length))
}

fn Model.nearest(self, weights: Weights) -> Resemblance? {
  var found = List<Resemblance>()
  for n, item in @items {
    if item.is_copy or not @live.has(item.story) or dot(weights, item.weights) == 0.0 { continue }
    found.push(Resemblance { item: ItemId(n), similarity: cosine(weights, item.weights) })
  }

  found.min_by(each => (-each.similarity, each.item))
}

// Returns the item that this one is a near copy of, if any.
fn Model.followed_item(self, nearest: Resemblance?) -> Item? {
  found = try nearest
  if found.similarity < (try @options.near_copy_similarity) { return none }
  @items[Int(found.item)]
}

// Merges the closest pair of live stories if they're close enough, and returns the one that's gone.
fn Model.merge_once(edit self) -> StoryId? {
  directions = @live.map(story => @direction(story))
  var pairs = List<(F64, StoryId, StoryId)>()
  for j in 0..@live.size {
    apart = @kept_apart_from(@live[j])
    for i in 0..j {
      if apart.has(@live[i]) { continue }
      pairs.push((cosine(directions[i], directions[j]), @live[i], @live[j]))
    }
  }

  (similarity, older, newer) = try pairs.min_by(pair => (-pair.0, pair.1, pair.2))
  if similarity < @options.merge_similarity { return none }
  @unite(older, newer)
}

fn Model.merge_all(edit self) -> List<StoryId> {
  var merged = List<StoryId>()
  while @merge_once() is some(absorbed) { merged.push(absorbed) }
  merged
}

// Returns the story that's gone.
fn Model.unite(edit self, older: StoryId, newer: StoryId) -> StoryId {
  is_newer_larger = @members(newer).size > @members(older).size
  (survivor, absorbed) = if is_newer_larger { (newer, older) } else { (older, newer) }
  for edit item in @items {
    if item.story == absorbed { item.story = survivor }
  }

  @successors[Int(absorbed)] = survivor
  @live.retain(story => story != absorbed)
  absorbed
}

pub fn Model.refusal(self, at: Moment, terms: [Text]) -> Refusal? {
  if terms.is_empty() {
    :no_terms
  } else if @now is some(now) and @options.max_leap is some(limit) and now + limit < at {
    :too_far_ahead(at - now)
  } else {
    none
  }
}

// Adds an item that has no refusal.
pub fn Model.add(edit self, at: Moment, terms: [Text]) -> Arrival {
  retired = @advance(at)
  arrived = @now else panic("advance sets the clock")
  var counts = Map<Text, Int>()
  for term in terms { counts.increment(term) }
  weights = @weigh(counts)
  original = @items.find_where(item => item.counts == counts and @live.has(item.story))
  closest = @live
    .filter(story => cosine(weights, @direction(story)) >= @options.join_similarity)
    .min_by(story => (-cosine(weights, @direction(story)), story))

  var story = StoryId(@successors.size), verdict = Verdict.first_report
  var new_terms = counts.keys().sorted(), novelty = 1.0, nearest = @nearest(weights)
  followed = @followed_item(nearest)
  if original is some(n) {
    (story, verdict, novelty) = (@items[n].story, Verdict.repeat, 0.0)
    new_terms.clear()
    nearest = Resemblance { item: ItemId(n), similarity: 1.0 }
  } else if (followed?.story else closest) is some(joined) {
    story = joined
    new_terms.retain(term => not @remembers(joined, term, at))
    if followed is some(earlier) { new_terms.retain(term => not earlier.counts.has(term)) }
    added = weights.filter((term, _) => new_terms.has(term))
    novelty = dot(added, added).round_to(9)
    verdict = if novelty < @options.development_novelty { :repeat } else { :development }
  } else {
    @successors.push(none)
    @live.push(story)
  }

  item = ItemId(@items.size)
  status = counts.keys().filter(term => @options.status_terms.has(term)).sorted()
  status_before = @status(story)
  @items.push(Item { at, arrived, counts, weights, is_copy: original is not none, status, story })
  if verdict == :repeat and @status(story) != status_before { verdict = :development }

  merged = @merge_all()
  Arrival { item, story: @resolve(story), verdict, new_terms, novelty, nearest, merged, retired }
}

pub type Request = split(List<ItemId>) | move(List<ItemId>, StoryId) | merge(StoryId, StoryId)

pub fn Model.correction_refusal(self, request: Request) -> CorrectionRefusal? {
  (listed, named): (List<ItemId>, List<StoryId>) = match request {
    :split(items) => (items, [])
    :move(items, story) => (items, [story])
    :merge(a, b) => ([], [a, b])
  }

  if listed.is_empty() and request is not :merge(_, _) { return :no_items }
  if listed.any(item => Int(item) >= @items.size) { return :not_found }
  if named.any(story => Int(story) >= @successors.size) { return :not_found }
  homes = Set.of(listed.map(item => @items[Int(item)].story)).keys()
  current = homes + named.map(story => @resolve(story))
  if current.any(story => not @live.has(story)) { return :retired }
  if homes.size > 1 { return :several_stories }
  if current is [a, b] and a == b { return :same_story }
  if request is :split(_) and @taken(listed) == @members(homes[0]) { return :nothing_left }
  none
}

fn Model.taken(self, listed: [ItemId]) -> List<ItemId> {
  @members(@items[Int(listed[0])].story).filter(member => {
    listed.any(item => @items[Int(item)].counts == @items[Int(member)].counts)
  })
}

// Makes a correction that has no refusal.
pub fn Model.correct(edit self, request: Request) -> Correction {
  match request {
    :split(listed) => {
      story = StoryId(@successors.size)
      @successors.push(none)
      @live.push(story)
      @move(listed, story)
    }
    :move(listed, story) => @move(listed, @resolve(story))
    :merge(a, b) => @merge(@resolve(a), @resolve(b))
  }
}

fn Model.move(edit self, listed: [ItemId], target: StoryId) -> Correction {
  source = @items[Int(listed[0])].story
  items = @taken(listed)
  if items == @members(source) { return Correction { ..@merge(source, target), items } }
  for item in items { @items[Int(item)].story = target }
  for other in @kept_apart_from(source) + [source] { @apart.push((target, other)) }
  retired = @advance(@now else panic("an item has set the clock"))
  merged = @merge_all()
  Correction { story: @resolve(target), items, merged, retired }
}

fn Model.merge(edit self, a: StoryId, b: StoryId) -> Correction {
  absorbed = @unite(min(a, b), max(a, b))
  merged = [absorbed] + @merge_all()
  Correction { story: @resolve(a), items: [], merged, retired: [] }
}
