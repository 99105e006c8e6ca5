// The vocabulary of every live story, indexed by term, so that a comparison only visits the stories
// that share a term with the item. This file keeps the index, and its parts put it to use.
//
// Fading scales all of a story's weights alike, which changes no cosine. So old weights are left
// alone, and a newer item is scaled up instead: it doubles for each half-life since the story's
// origin. The origin moves forward before that could overflow.

part vocabularies/weighing, vocabularies/comparing, vocabularies/nearest

import ./ledger { Bag, ItemId, Period, StoryId, is_ascending, is_distinct }
import ./overlaps { Overlaps, Slot }
import ./tally { Tally }

// A weight that has doubled this often can still be squared, with hundreds of doublings to spare.
const max_doublings = 200.0

// A quiet story's weights are reported as if they had halved no more often than this. They're as
// good as 0 by then, but at 1,075 they'd all be exactly 0, and no longer say which is heaviest.
const max_halvings = 800.0

// The lengths of two stories that have merged, each divided by that of the united story. Its cosine
// with any other story is the sum of theirs, weighted by these.
pub data Shares { survivor: F64, absorbed: F64 }

// What one story knows of one term.
type Mention {
  weight: F64,
  latest: Moment,
  uses: List<Use>,
  // The greatest weight in `uses`.
  peak: F64,
}

// A term's weight in one item, which doesn't fade. The position is in the Profile's `originals`.
type Use { position: Size, weight: F64 }

// An item that's no exact copy, and its timestamp.
pub data Original { item: ItemId, at: Moment }

// The sum of the weights of an original's exact copies, as they are at the latest of their
// timestamps.
type Copies { vector: Vector, latest: Moment }

// An original, with the weights that it arrived with. Its exact copies go wherever it does, and
// `latest` is the latest of its timestamp and theirs.
type Piece { original: Original, vector: Vector, latest: Moment }

type Profile {
  story: StoryId,
  terms: List<Text> = [],
  // Its items, apart from exact copies.
  originals: List<Original> = [],
  // The first of those to have arrived.
  earliest: ItemId? = none,
  // The time at which its weights are as stored. One of its items has this timestamp, so however
  // far the others have faded, its length is at least 1.
  origin: Moment,
  // The latest of its items' timestamps.
  latest: Moment,
  // The sum of the squares of its terms' weights.
  squared_length: F64 = 0.0,
}
  claim every original in @originals { @earliest is some(first) and first <= original.item }

fn Profile.add_originals(edit self, added: [Original]) {
  claim identical(self, Profile { ..old self, originals: @originals, earliest: @earliest })
  claim @originals == old @originals + added

  for original in added { @earliest = min(@earliest else original.item, original.item) }
  @originals.extend(added)
}

pub type Vocabularies {
  half_life: Period,
  forget_after: Period,
  mentions: Map<Text, Map<Slot, Mention>> = Map(),
  // Indexed by slot.
  profiles: List<Profile> = [],
  slots: Map<StoryId, Slot> = Map(),
  vacant: List<Slot> = [],
  overlaps: Overlaps = Overlaps.new(),
  // What each original's exact copies have added to its story, so that it can go where they go.
  copies: Map<ItemId, Copies> = Map(),
}
  // Each story has a slot of its own, and a vacant slot is no story's.
  claim every story, slot in @slots { slot < @profiles.size and @profiles[slot].story == story }
  claim every slot in @vacant {
    slot < @profiles.size and @slots.get(@profiles[slot].story) != slot
  }
  claim is_distinct(@vacant)
  // A term only leads to stories that are still here, and that list it.
  claim every term, holders in @mentions {
    every slot, _ in holders {
      slot < @profiles.size
        and @slots.get(@profiles[slot].story) == slot
        and @profiles[slot].terms.has(term)
    }
  }
  // Each term that a story lists is listed once, and leads back to it.
  claim every profile in @profiles { is_distinct(profile.terms) }
  claim every slot, profile in @profiles {
    every term in profile.terms { @mentions.get(term) is some(holders) and holders.has(slot) }
  }
  // Each use of a term is by one of the story's items.
  claim every _, holders in @mentions {
    every slot, mention in holders {
      @profiles.get(slot) is some(profile) and is_used_within(mention, profile.originals.size)
    }
  }

pub fn Vocabularies.new(half_life: Period, forget_after: Period) -> Vocabularies {
  claim every story: StoryId { not result.has(story) }

  Vocabularies { half_life, forget_after }
}

// Returns the terms that a story remembers, heaviest first, with their weights as they are now.
pub fn Vocabularies.terms(self, story: StoryId, now: Moment) -> List<WeightedTerm> {
  slot = @slots.get(story) else return []
  profile = @profiles[slot]
  scale = max(@doublings(now, profile.origin), -max_halvings).exp2()
  var terms = List<WeightedTerm>()
  for term in profile.terms {
    mention = @mentions[term][slot]
    if not @is_remembered(mention, now) { continue }
    terms.push(WeightedTerm { term, weight: mention.weight * scale })
  }

  terms.sort_by(entry => (-entry.weight, entry.term[..]))
  terms
}

// Adds an item that's no exact copy to a story's vocabulary, which is begun if the story has none.
pub fn Vocabularies.learn_original(
  edit self,
  story: StoryId,
  item: ItemId,
  vector: Vector,
  at: Moment,
) {
  claim every other: StoryId { @has(other) == (other == story or (old self).has(other)) }
  claim every other: StoryId {
    @originals(other)
      == (old self).originals(other) + if other == story { [Original { item, at }] } else { [] }
  }

  (slot, scale) = @make_ready(story, at)
  position = @profiles[slot].originals.size
  @profiles[slot].add_originals([Original { item, at }])
  for entry in vector {
    var mention = Mention { weight: entry.weight * scale, latest: at, uses: [], peak: entry.weight }
    mention.uses.push(Use { position, weight: entry.weight })
    @add_mention(slot, entry.term, mention)
  }
}

// Adds an exact copy of one of a story's items.
pub fn Vocabularies.learn_copy(
  edit self,
  story: StoryId,
  original: ItemId,
  vector: Vector,
  at: Moment,
) {
  claim every other: StoryId { @has(other) == (other == story or (old self).has(other)) }
  claim every other: StoryId { @originals(other) == (old self).originals(other) }

  @add_copied_weights(story, vector, at)
  earlier = @copies.get(original)?.latest else at
  latest = max(earlier, at)
  scale = @doublings(latest, at).exp2()
  earlier_scale = @doublings(latest, earlier).exp2()
  edit sum = @copies.get_or_insert(original, Copies { vector: [], latest })
  sum.latest = latest

  // Each copy has the same terms, in the same order, as the first.
  for n, entry in vector {
    if n == sum.vector.size {
      sum.vector.push(WeightedTerm { term: entry.term, weight: 0.0 })
    }

    sum.vector[n].weight = sum.vector[n].weight * earlier_scale + entry.weight * scale
  }
}

// The weights of copies count toward their story, but aren't uses, so that `nearest_item` never
// finds a copy.
fn Vocabularies.add_copied_weights(edit self, story: StoryId, vector: Vector, at: Moment) {
  claim every other: StoryId { @has(other) == (other == story or (old self).has(other)) }
  claim every other: StoryId { @originals(other) == (old self).originals(other) }

  (slot, scale) = @make_ready(story, at)
  for entry in vector {
    mention = Mention { weight: entry.weight * scale, latest: at, uses: [], peak: 0.0 }
    @add_mention(slot, entry.term, mention)
  }
}

// Moves these items, and the copies of them, to another story, which is begun if it has no
// vocabulary. The one that they leave is learned again from its other items. Taking their weights
// away would leave rounding errors, which can be far larger than what remains of older items.
pub fn Vocabularies.transfer(edit self, items: Set<ItemId>, source: StoryId, target: StoryId) {
  proved require source != target, @has(source)
  claim every other: StoryId {
    if other != source and other != target { @has(other) == (old self).has(other) }
  }

  claim every other: StoryId, item: ItemId {
    @lists(other, item)
      == if (old self).lists(source, item) and (other == source or other == target) {
        other == (if items.has(item) { target } else { source })
          or (other == target and (old self).lists(target, item))
      } else {
        (old self).lists(other, item)
      }
  }

  // With the latest first, a story's origin moves at most once.
  pieces = @take_apart(source).sorted_by(piece => piece.latest)
  spec emptied = self
  for n, piece in reverse pieces {
    invariant every other: StoryId, item: ItemId {
      @lists(other, item)
        == (emptied.lists(other, item)
          or (other == (if items.has(item) { target } else { source })
            and any done in pieces[n..] { done.original.item == item }))
    }

    original = piece.original
    story = if items.has(original.item) { target } else { source }
    @learn_original(story, original.item, piece.vector, original.at)
    if @copies.get(original.item) is some(copies) {
      @add_copied_weights(story, copies.vector, copies.latest)
    }
  }
}

// Takes a story out, and returns each of its originals with the weights that it arrived with.
fn Vocabularies.take_apart(edit self, story: StoryId) -> List<Piece> {
  proved require @has(story)
  claim every other: StoryId { @has(other) == (other != story and (old self).has(other)) }
  claim every other: StoryId {
    other == story or @originals(other) == (old self).originals(other)
  }

  claim result.map(piece => piece.original.item)
    == (old self).originals(story).map(original => original.item)

  (profile, mentions) = @vacate(story)
  var pieces = profile.originals.map(original => Piece {
    original,
    vector: [],
    latest: max(original.at, @copies.get(original.item)?.latest else original.at),
  })

  for n, mention in mentions {
    for use in mention.uses {
      pieces[use.position].vector.push(WeightedTerm { term: profile.terms[n], weight: use.weight })
    }
  }

  pieces
}

// Moves one story's vocabulary into another's, in time that depends on the absorbed one's size.
pub fn Vocabularies.merge(edit self, absorbed: StoryId, survivor: StoryId) -> Shares {
  proved require absorbed != survivor, @has(absorbed), @has(survivor)
  claim every other: StoryId { @has(other) == (other != absorbed and (old self).has(other)) }
  claim @story_count() == (old self).story_count() - 1
  claim @originals(survivor) == (old self).originals(survivor) + (old self).originals(absorbed)
  claim every other: StoryId {
    other == absorbed or other == survivor or @originals(other) == (old self).originals(other)
  }

  slot = @slots[survivor]
  (profile, mentions) = @vacate(absorbed)
  @extend_to(slot, profile.latest)
  scale = @doublings(@profiles[slot].origin, profile.origin).exp2()
  own_length = @profiles[slot].squared_length.sqrt()
  offset = @profiles[slot].originals.size
  @profiles[slot].add_originals(profile.originals)
  for n, taken in take mentions {
    var mention = taken
    mention.weight *= scale
    for edit use in mention.uses { use.position += offset }
    @add_mention(slot, profile.terms[n], mention)
  }

  length = @profiles[slot].squared_length.sqrt()
  Shares { survivor: own_length / length, absorbed: profile.squared_length.sqrt() * scale / length }
}

// The stories that have a vocabulary, oldest first.
pub fn Vocabularies.stories(self) -> List<StoryId> {
  claim every story: StoryId { result.has(story) == @has(story) }
  claim every n in 1..result.size { result[n - 1] < result[n] }

  @slots.keys().sorted()
}

// Drops a story's vocabulary.
pub fn Vocabularies.remove(edit self, story: StoryId) {
  proved require @has(story)
  claim every other: StoryId { @has(other) == (other != story and (old self).has(other)) }
  claim every other: StoryId {
    other == story or @originals(other) == (old self).originals(other)
  }

  (profile, _) = @vacate(story)
  for original in profile.originals { @copies.swap_remove(original.item) }
}

// Begins a story's vocabulary if it has none. Returns its slot, and what to scale weights with this
// timestamp by.
fn Vocabularies.make_ready(edit self, story: StoryId, at: Moment) -> (Slot, F64) {
  slot = @slots.get(story) else { @begin(story, at) }
  @extend_to(slot, at)
  (slot, @doublings(@profiles[slot].origin, at).exp2())
}

fn Vocabularies.begin(edit self, story: StoryId, at: Moment) -> Slot {
  proved require not @has(story)
  claim every other: StoryId { @originals(other) == (old self).originals(other) }
  claim every other: StoryId {
    @slots.get(other) == if other == story { result } else { (old @slots).get(other) }
  }

  profile = Profile { story, origin: at, latest: at }
  slot = @vacant.pop() else @profiles.size
  if slot == @profiles.size { @profiles.push(profile) } else { @profiles[slot] = profile }
  @slots[story] = slot
  slot
}

// Takes a story out. Returns its profile, and its mention of each of the profile's terms.
fn Vocabularies.vacate(edit self, story: StoryId) -> (Profile, List<Mention>) {
  proved require @has(story)
  claim every other: StoryId {
    @slots.get(other) == if other == story { none } else { (old @slots).get(other) }
  }

  claim @slots.size == old @slots.size - 1
  claim result.0.originals == (old self).originals(story)
  claim result.1.size == result.0.terms.size
  claim every mention in result.1 { is_used_within(mention, result.0.originals.size) }
  claim every other: StoryId {
    other == story or @originals(other) == (old self).originals(other)
  }

  slot = @slots.swap_remove(story) else panic("a live story has a vocabulary")
  @vacant.push(slot)
  @overlaps.remove(slot)
  blank = Profile { story, origin: Moment.epoch(), latest: Moment.epoch() }
  profile = replace(edit @profiles[slot], blank)
  var taken = List<Mention>()
  for n, term in profile.terms {
    invariant every key, holders in @mentions {
      every other, mention in holders {
        (old @mentions).get(key) is some(before)
          and identical(before.get(other), some(mention))
          and (other != slot or not profile.terms[..n].has(key))
      }
    }

    invariant every key, before in old @mentions {
      every other, _ in before {
        (other == slot and profile.terms[..n].has(key))
          or (@mentions.get(key) is some(holders) and holders.has(other))
      }
    }

    invariant taken.size == n
    invariant every mention in taken { is_used_within(mention, profile.originals.size) }

    edit holders = @mentions[term]
    taken.push(holders.swap_remove(slot) else panic("each of a story's terms has a mention"))
    if holders.is_empty() { @mentions.swap_remove(term) }
  }

  (profile, taken)
}

fn Vocabularies.add_mention(edit self, slot: Slot, term: Str, take added: Mention) {
  proved require @is_taken(slot)
  proved require is_used_within(added, @profiles[slot].originals.size)
  claim identical(@slots, old @slots)
  claim every other: StoryId { @originals(other) == (old self).originals(other) }

  edit profile = @profiles[slot]
  edit holders = @mentions.get_or_insert(term, Map())
  @overlaps.add(slot, added.weight, other => holders.get(other)?.weight else 0.0)
  if edit holders.get(slot) is some(mention) {
    profile.squared_length += added.weight * (2.0 * mention.weight + added.weight)
    mention.weight += added.weight
    mention.latest = max(mention.latest, added.latest)
    mention.uses.extend(added.uses)
    mention.peak = max(mention.peak, added.peak)
  } else {
    profile.squared_length += added.weight * added.weight
    profile.terms.push(term)
    holders[slot] = added
  }
}

// Gets a story ready for the weights of an item with this timestamp.
fn Vocabularies.extend_to(edit self, slot: Slot, at: Moment) {
  proved require @is_taken(slot)
  claim identical(@slots, old @slots)
  claim every other: StoryId { @originals(other) == (old self).originals(other) }

  doublings = @doublings(@profiles[slot].origin, at)
  edit profile = @profiles[slot]
  profile.latest = max(profile.latest, at)
  if doublings <= max_doublings { return }

  scale = (-doublings).exp2()
  for term in profile.terms { @mentions[term][slot].weight *= scale }
  profile.squared_length *= scale * scale
  @overlaps.scale(slot, scale)
  profile.origin = at
}

// The number of half-lives from one time to another, which is negative if `end` comes first.
fn Vocabularies.doublings(self, start: Moment, end: Moment) -> F64 {
  F64((end - start).micros()) / F64(@half_life.micros())
}

fn Vocabularies.is_remembered(self, mention: Mention, at: Moment) -> Bool {
  at - mention.latest < @forget_after
}

// The claims here and in stories.stet are written in these terms.

// Whether a story has a vocabulary.
pub spec fn Vocabularies.has(self, story: StoryId) -> Bool { @slots.has(story) }

// The items of a story that `nearest_item` can find.
pub spec fn Vocabularies.originals(self, story: StoryId) -> [Original] {
  if @slots.get(story) is some(slot) { @profiles[slot].originals } else { [] }
}

pub spec fn Vocabularies.lists(self, story: StoryId, item: ItemId) -> Bool {
  any original in @originals(story) { original.item == item }
}

pub spec fn Vocabularies.story_count(self) -> Int { @slots.size }

spec fn Vocabularies.is_taken(self, slot: Int) -> Bool {
  @profiles.get(slot) is some(profile) and @slots.get(profile.story) is some(own) and own == slot
}

spec fn is_used_within(mention: Mention, item_count: Int) -> Bool {
  every use in mention.uses { use.position < item_count }
}
