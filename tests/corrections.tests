import random
import stories { Correction, CorrectionRefusal, ItemId, Options, StoryId, Stream }
import ./helpers { hear, start, status_terms, stream_of, weights }

// Two faults' tickets, which all go to story 0.
fn desk_feed() -> Stream {
  var stream = Stream.new()
  for hour, text in [
    "cannot login update error 403",
    "cannot login update error android",
    "cannot export update error 500",
    "export report error 500",
    "cannot export update error 500",
  ] {
    expect hear(edit stream, text, hour * 1h).story == 0
  }

  stream
}

// The same, once the second fault has been split off as story 1.
fn split_desk() -> Stream {
  var stream = desk_feed()
  expect stream.split([3, 2]) == Correction { story: 1, items: [2, 3, 4], merged: [], retired: [] }
  stream
}

// The cosine of two stories that have forgotten nothing, to three places.
fn similarity(stream: Stream, a: StoryId, b: StoryId) -> F64 {
  (product(stream, a, b) / (product(stream, a, a) * product(stream, b, b)).sqrt()).round_to(3)
}

fn product(stream: Stream, a: StoryId, b: StoryId) -> F64 {
  theirs = Map.of_pairs(weights(stream, b))
  weights(stream, a).sum(((term, weight)) => weight * (theirs.get(term) else 0.0))
}

test "a split leaves each story what its own items make it, and keeps them apart" {
  var stream = split_desk()
  expect stream.now() == start + 4h and stream.item_count() == 5
  expect stream.kept_apart_from(0) == [1] and stream.kept_apart_from(1) == [0]
  expect similarity(stream, 0, 1) == 0.541
  expect weights(stream, 0) == [
    ("cannot", 0.731013975),
    ("error", 0.731013975),
    ("login", 0.731013975),
    ("update", 0.731013975),
    ("android", 0.376060309),
    ("403", 0.354953666),
  ]

  expect weights(stream, 1).has(("export", 1.317572771))

  again = hear(edit stream, "cannot export update error 500", 5h)
  expect again.verdict == :repeat and again.story == 1 and again.nearest?.item == 2
  news = hear(edit stream, "login android 403 export", 6h)
  expect news.verdict == :development and news.story == 0
  expect news.new_terms == ["export"] and news.novelty == 0.25
  expect again.merged.is_empty() and news.merged.is_empty()
}

test "an editor can merge a split again, and identifiers stay with the story that items leave" {
  var stream = split_desk()
  expect stream.merge(0, 1) == Correction { story: 1, items: [], merged: [0], retired: [] }
  expect stream.members(1) == [0, 1, 2, 3, 4] and stream.kept_apart_from(1).is_empty()
  expect stream.split([0, 1]).story == 2 and stream.kept_apart_from(2) == [1]
  expect stream.resolve(0) == 1 and stream.members(0) == [2, 3, 4]
  expect stream.kept_apart_from(0) == [2]
}

test "being kept apart passes on through a split and a merge" {
  var stream = split_desk()
  expect stream.split([3]).story == 2
  expect List.filled_by(3, n => stream.kept_apart_from(StoryId(n))) == [[1, 2], [0, 2], [0, 1]]
  expect stream.merge(2, 0) == Correction { story: 0, items: [], merged: [2], retired: [] }
  expect stream.members(0) == [0, 1, 3] and stream.kept_apart_from(0) == [1]
  expect similarity(stream, 0, 1) == 0.808
}

test "a story that a split leaves with no recent item retires in that call" {
  var stream = desk_feed()
  _ = stream.advance(start + 49h)
  expect stream.split([3, 2]) == Correction { story: 1, items: [2, 3, 4], merged: [], retired: [0] }
  expect stream.members(0) == [0, 1] and not stream.is_live(0)
  expect stream.kept_apart_from(1).is_empty() and stream.kept_apart_from(0).is_empty()

  var quiet = copy stream
  expect quiet.advance(start + 52h - 1us).is_empty() and quiet.advance(start + 52h) == [1]

  again = hear(edit stream, "cannot login update error 403", 49h)
  expect again.verdict == :development and again.story == 1 and again.new_terms == ["403", "login"]
}

test "a split of only old items makes a story that retires at once" {
  var stream = desk_feed()
  _ = stream.advance(start + 49h)
  expect stream.split([1, 0, 1]) == Correction { story: 1, items: [0, 1], merged: [], retired: [1] }
  expect stream.live_stories() == [0] and hear(edit stream, "invoice", 49h).story == 2
}

test "a split's new story merges into one that it's close to" {
  var stream = Stream.new()
  for hour, text in ["quake strikes japan", "quake japan tsunami", "quake strikes chile"] {
    expect hear(edit stream, text, hour * 1h).story == 0
  }

  expect hear(edit stream, "chile santiago", 3h).story == 1
  expect stream.split([2]) == Correction { story: 1, items: [2], merged: [2], retired: [] }
  expect stream.kept_apart_from(1) == [0]
}

// Story 0 is "a b" and "a c", and is too far from the others to merge until it's split.
fn two_sided(others: [Str]) -> Stream {
  var stream = stream_of(["a b", "a c"], Options { join_similarity: 0.45, merge_similarity: 0.45 })
  for n, text in others { expect hear(edit stream, text).story == StoryId(n + 1) }
  stream
}

test "both sides of a split can merge, and the closer pair goes first" {
  var stream = two_sided(["b b b b b b b b b b b b x", "c"])
  expect stream.split([1]) == Correction { story: 2, items: [1], merged: [3, 1], retired: [] }
  expect stream.resolve(1) == 0 and stream.kept_apart_from(0) == [2]
}

test "of two pairs that are as close, the one with the lowest number merges first" {
  var stream = two_sided(["c", "b"])
  expect stream.split([1]) == Correction { story: 1, items: [1], merged: [2, 3], retired: [] }
}

test "of two pairs that are as close, 0 with 3 merges before 1 with 2" {
  texts = ["c c1 x x1 x2", "a a1 m m1", "c c1 m m1", "a a1 y y1 y2"]
  var stream = stream_of(texts, Options { status_terms })
  expect List.filled_by(3, n => stream.members(StoryId(n))) == [[0], [1, 2], [3]]
  expect stream.split([2]) == Correction { story: 0, items: [2], merged: [3, 2], retired: [] }
  expect stream.kept_apart_from(0) == [1] and stream.kept_apart_from(1) == [0]
}

test "a near copy doesn't go with its original, and nor does an item with other counts" {
  var stream = stream_of(["a b c d e f", "a b c d e f wire", "a a b c d e f", "f e d c b a"])
  expect stream.split([3]).items == [0, 3] and stream.members(0) == [1, 2]
}

test "the README's correction does what it shows" {
  export_fault = "cannot export update error"
  var stream = stream_of(["cannot login update error", export_fault, export_fault])
  expect stream.split([1]) == Correction { story: 1, items: [1, 2], merged: [], retired: [] }
  expect stream.kept_apart_from(1) == [0] and hear(edit stream, "export error").story == 1
}

expect split_desk().kept_apart_from(7).is_empty()

fn desk_with_invoice() -> Stream {
  var stream = split_desk()
  invoice = hear(edit stream, "invoice charged twice", 5h)
  expect invoice.item == 5 and invoice.story == 2
  stream
}

test "a story that items move to is kept apart from theirs, and from all that theirs is" {
  var stream = desk_with_invoice()
  expect stream.move([3], 2) == Correction { story: 2, items: [3], merged: [], retired: [] }
  expect stream.members(2) == [3, 5] and stream.kept_apart_from(2) == [0, 1]
}

test "a move of every item is a merge" {
  var stream = desk_with_invoice()
  expect stream.move([5], 1) == Correction { story: 1, items: [5], merged: [2], retired: [] }
  expect stream.kept_apart_from(1) == [0]
}

test "a move of every item keeps the larger story's identifier, though it's not the target" {
  var stream = desk_with_invoice()
  expect stream.move([3, 4], 2)
    == Correction { story: 1, items: [2, 3, 4], merged: [2], retired: [] }
}

test "an editor can move items between stories that are kept apart, and they stay so" {
  var stream = split_desk()
  expect stream.move([4], 0) == Correction { story: 0, items: [2, 4], merged: [], retired: [] }
  expect stream.kept_apart_from(0) == [1] and stream.members(1) == [3]
}

test "a story that retires in a move still passes on those that it's kept apart from" {
  var stream = stream_of(["a b", "a c", "a d"])
  _ = hear(edit stream, "a b e", 10h)
  _ = hear(edit stream, "a d f", 10h)
  expect hear(edit stream, "x y", 10h).story == 1
  expect stream.split([2, 4]).story == 2
  _ = stream.advance(start + 50h)
  expect stream.move([3], 1) == Correction { story: 1, items: [3], merged: [], retired: [0] }
  expect stream.kept_apart_from(1) == [2]
}

// All that a caller can ask about the stream.
fn answers(stream: Stream) -> Text {
  stories = List.filled_by(4, n => StoryId(n)).map(story => {
    (stream.members(story), weights(stream, story), stream.kept_apart_from(story))
  })

  "{stream.now() else start} {stream.item_count()} {stream.live_stories()} {stories}"
}

test "a refused correction says why, and changes nothing" {
  var stream = split_desk()
  expect stream.split([]) fails :no_items
  expect stream.move([], 7) fails :no_items
  expect stream.split([0, 2, 9]) fails :not_found
  expect stream.move([0], 7) fails :not_found
  expect stream.move([0, 2], 7) fails :not_found
  expect stream.split([0, 2]) fails :several_stories
  expect stream.move([0, 2], 0) fails :several_stories
  expect stream.move([0], 0) fails :same_story
  expect stream.merge(1, 1) fails :same_story
  expect stream.split([3, 4]) fails :nothing_left
  expect answers(stream) == answers(split_desk())
  expect hear(edit stream, "invoice charged twice", 5h).story == 2
}

test "a retired story can't be corrected" {
  var stream = split_desk()
  expect stream.advance(start + 49h) == [0]
  before = answers(stream)
  expect stream.split([0]) fails :retired
  expect stream.split([0, 2]) fails :retired
  expect stream.move([3], 0) fails :retired
  expect stream.merge(0, 1) fails :retired
  expect stream.move([0], 7) fails :not_found
  expect answers(stream) == before
}

test "a merge unites stories that share nothing, and the larger keeps its identifier" {
  (a, b) = each((StoryId(0), StoryId(1)), (StoryId(1), StoryId(0)))
  var stream = stream_of(["quake coast", "budget vote", "budget vote"])
  expect stream.merge(a, b) == Correction { story: 1, items: [], merged: [0], retired: [] }
  expect stream.members(0) == [0, 1, 2] and stream.live_stories() == [1]
  expect hear(edit stream, "quake coast").story == 1
}

test "a merge can draw in a third story" {
  // The third is at 0.35 to each of the others, and at 0.5 to their sum.
  var stream = stream_of(["a b", "c d", "a c x y"], Options { join_similarity: 0.4 })
  expect stream.live_stories() == [0, 1, 2]
  expect stream.merge(1, 0) == Correction { story: 0, items: [], merged: [1, 2], retired: [] }
}

test "a merge follows earlier merges, and needs two live stories" {
  var stream = stream_of(["a", "b", "c", "d"])
  _ = stream.merge(0, 1)
  expect stream.merge(1, 0) fails :same_story
  expect stream.merge(1, 2).story == 0

  _ = hear(edit stream, "a", 1h)
  expect stream.advance(start + 48h) == [3]
  expect stream.merge(3, 4) fails :not_found
  expect stream.merge(0, 3) fails :retired
  expect stream.merge(3, 3) fails :retired
}

expect "{CorrectionRefusal.retired}" == "a story has retired"

// This only follows items, and knows nothing of which stories are kept apart.
test "the stream never reunites items that an editor has parted" (seed: u64) {
  var rng = random.new(seed), stream = Stream.new(Options { retire_after: 12h })
  var parted = List<(ItemId, ItemId)>()
  for n in 0..60 {
    _ = stream.add(start + n * 1h, List.filled_by(2, _ => "t{rng.below(8)}"))
    item = ItemId(max(n - rng.below(8), 0))
    source = stream.story_of(item) else panic("it has arrived")
    target = stream.story_of(ItemId(max(n - rng.below(8), 0))) else panic("it has arrived")
    (ours, theirs) = (stream.members(source), stream.members(target))
    match rng.below(6) {
      0 | 1 => {
        taken = stream.split([item]).items catch _ { continue }
        parted.extend(pairs_across(taken, ours))
      }
      2 => {
        taken = stream.move([item], target).items catch _ { continue }
        parted = without_pairs(parted, taken, theirs) + pairs_across(taken, ours)
      }
      3 => {
        _ = stream.merge(source, target) catch _ { continue }
        parted = without_pairs(parted, ours, theirs)
      }
      else => {}
    }

    expect parted.all(((a, b)) => stream.story_of(a) != stream.story_of(b))
  }
}

// Pairs each item that was taken from a story with each that stayed.
fn pairs_across(taken: [ItemId], members: [ItemId]) -> List<(ItemId, ItemId)> {
  members.filter(item => not taken.has(item)).flat_map(stayed => taken.map(item => (item, stayed)))
}

fn without_pairs(
  pairs: [(ItemId, ItemId)],
  ours: [ItemId],
  theirs: [ItemId],
) -> List<(ItemId, ItemId)> {
  pairs.filter(
    ((a, b)) => not (ours.has(a) and theirs.has(b)) and not (ours.has(b) and theirs.has(a))
  )
}
