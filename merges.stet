// Merges the stories that converge, whether an item or a correction drew them together.

part of stories

// A story that has changed, and the others whose similarity to it may now reach `merge_similarity`.
type Suspects { story: StoryId, others: List<StoryId> }

// Returns the suspects when a story gains weights that have these neighbors.
fn Stream.drawn_to(self, story: StoryId, neighbors: [Neighbor]) -> Suspects {
  Suspects { story, others: vocabularies.drawn_closer(neighbors, story, @options.merge_similarity) }
}

// Returns the suspects for a story that may have changed in any way.
fn Stream.close_to(self, story: StoryId) -> Suspects {
  if @ledger.phase(story) != :live { return Suspects { story, others: [] } }
  Suspects { story, others: @vocabularies.close_to(story, @options.merge_similarity) }
}

// Merges the stories that have converged, closest pair first, so that again no two that may merge
// reach `merge_similarity`. `suspects` has to include each pair that reaches it now. Returns the
// stories that were merged into others.
//
// If several stories have changed, they have to be kept apart from each other. Then whatever one of
// them merges with is out of the others' reach, so their contenders stay right.
fn Stream.converge(edit self, suspects: [Suspects]) -> List<StoryId> {
  claim @now() == (old self).now() and @item_count() == (old self).item_count()
  claim @ledger.has_merged((old self).ledger, result)
  claim @ledger.keeps_together((old self).ledger)
  claim every story: StoryId {
    if (old self).is_live(story) { @is_live(story) }
  }

  claim if result.is_empty() { identical(@statuses, old @statuses) }

  // If only one story has changed, every merge is with that story.
  claim if suspects is [only] {
    every story in result { @ledger.successor(story) == @ledger.successor(only.story) }
  }

  var merged = List<StoryId>()
  var contests = suspects.map(each => Contenders.new(each.story))
  for n, each in suspects { @measure(edit contests[n], each.others) }
  loop {
    // Only stories that aren't kept apart are merged here.
    invariant @keeps_parted(old self)
    invariant @ledger.keeps_together((old self).ledger)
    invariant every story: StoryId {
      if (old self).is_live(story) { @is_live(story) }
    }

    invariant contests.size == suspects.size
    invariant if suspects is [only] {
      (every story in merged { @ledger.successor(story) == @ledger.successor(only.story) })
        and @ledger.successor(contests[0].story) == @ledger.successor(only.story)
    }

    invariant @ledger.has_merged((old self).ledger, merged)
    decreases @vocabularies.story_count()

    (n, other) = @closest_pair(contests) else return merged
    story = contests[n].story
    prove @may_merge(story, other)
    spec before = self
    Union { survivor, absorbed, neighbors, shares } = @unite(story, other)
    prove before.ledger.successor(story) == story and before.ledger.successor(other) == other
    prove @ledger.successor(absorbed) == @ledger.successor(story)
    merged.push(absorbed)

    // Starting over is rare, since a story at least doubles its items when it's absorbed.
    if survivor == story {
      contests[n].absorb(absorbed, neighbors, shares)
    } else {
      contests[n] = Contenders.new(survivor)
    }

    @measure(edit contests[n], @drawn_to(survivor, neighbors).others)
  }
}

// Adds these to a story's contenders, apart from those that it has or may not merge with.
fn Stream.measure(edit self, edit contenders: Contenders, others: [StoryId]) {
  claim contenders.story == (old contenders).story
  claim identical(self, Stream { ..old self, vocabularies: @vocabularies })
  claim @vocabularies.story_count() == (old @vocabularies).story_count()

  story = contenders.story
  added = others.filter(other => not contenders.has(other) and @may_merge(story, other))
  if added.is_empty() { return }
  for n, similarity in @vocabularies.similarities(story, added) {
    contenders.add(added[n], similarity)
  }
}

// Returns the most similar pair that may merge, if it reaches `merge_similarity`, as a position in
// the list and one of the contenders there. A tie goes to the pair with the oldest story, and then
// by the other.
fn Stream.closest_pair(self, contests: [Contenders]) -> (Size, StoryId)? {
  claim if result is some((n, other)) { n < contests.size and @may_merge(contests[n].story, other) }

  var pairs = List<(Size, StoryId, Contender)>()
  for n, contest in contests {
    story = contest.story
    closest = contest.closest(@options.merge_similarity, other => @may_merge(story, other))
    if closest is some(other) { pairs.push((n, story, other)) }
  }

  (n, _, best) = try pairs.min_by(((_, story, other)) => {
    (-other.similarity, min(story, other.story), max(story, other.story))
  })

  (n, best.story)
}

fn Stream.may_merge(self, a: StoryId, b: StoryId) -> Bool {
  a != b and @ledger.phase(a) == :live and @ledger.phase(b) == :live and not @separations.has(a, b)
}

// What came of a merge. The neighbors are those that the absorbed story had.
type Union { survivor: StoryId, absorbed: StoryId, neighbors: List<Neighbor>, shares: Shares }

// Merges two live stories.
fn Stream.unite(edit self, a: StoryId, b: StoryId) -> Union {
  proved require a != b, @ledger.phase(a) == :live, @ledger.phase(b) == :live
  claim (result.survivor == a and result.absorbed == b)
    or (result.survivor == b and result.absorbed == a)
  claim @now() == (old self).now() and @item_count() == (old self).item_count()
  claim @ledger.keeps_together((old self).ledger)
  claim @vocabularies.story_count() == (old self).vocabularies.story_count() - 1
  claim every story: StoryId {
    @ledger.phase(story)
      == if story == result.absorbed { :merged } else { (old self).ledger.phase(story) }
  }

  claim every story: StoryId {
    @ledger.successor(story)
      == if (old self).ledger.successor(story) == result.absorbed {
        result.survivor
      } else {
        (old self).ledger.successor(story)
      }
  }

  claim every x: ItemId, y: ItemId {
    if (old self).are_parted(x, y) and not (old self).straddle(x, y, a, b) { @are_parted(x, y) }
  }

  claim if (old self).may_merge(a, b) { @keeps_parted(old self) }

  (survivor, absorbed) = @larger_first(a, b)
  neighbors = @vocabularies.neighbors(@vocabularies.vector_of(absorbed))
  @ledger.merge(absorbed, survivor)
  shares = @vocabularies.merge(absorbed, survivor)
  @separations.merge(absorbed, survivor)
  @statuses.merge(absorbed, survivor)
  prove every item: ItemId {
    @ledger.story_of(item)
      == if (old self).ledger.story_of(item) == absorbed {
        survivor
      } else {
        (old self).ledger.story_of(item)
      }
  }

  prove every item: ItemId {
    (old self).holds(a, item) == ((old self).ledger.story_of(item) == a)
  }

  proof separations.is_mutual(old @separations)
  prove every one: StoryId {
    if (old @separations).has(absorbed, one) and one != survivor {
      @separations.has(survivor, one) and @separations.has(one, survivor)
    }
  }

  Union { survivor, absorbed, neighbors, shares }
}

// The story with more items survives a merge, or the older of two with as many. So an item only
// moves when its story at least doubles.
fn Stream.larger_first(self, a: StoryId, b: StoryId) -> (StoryId, StoryId) {
  claim result == (a, b) or result == (b, a)

  a_size = @ledger.members(a).size
  b_size = @ledger.members(b).size
  if a_size > b_size or (a_size == b_size and a < b) { (a, b) } else { (b, a) }
}
