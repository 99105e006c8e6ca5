// Status terms.
import stories { Arrival, ItemId, Options, Resemblance, StoryId, Stream, Verdict }
import ./helpers { hear, start, status_terms }

const warning = "japan coast tsunami warning"

// Adds an item about the warning, which has to arrive in story 0.
fn warn(edit stream: Stream, words: Str, after: Duration) -> Arrival {
  arrival = hear(edit stream, "{warning} {words}", after)
  expect arrival.story == 0
  arrival
}

fn warning_feed() -> Stream {
  var stream = Stream.new(Options { status_terms })
  _ = warn(edit stream, "issued", 0h)
  _ = warn(edit stream, "lifted", 2h)
  stream
}

// Arrivals.

test "a change of status is a development, however low its novelty" {
  var stream = Stream.new(Options { status_terms })
  expect warn(edit stream, "issued", 0h).verdict == :first_report
  expect stream.status(0) == ["issued"]
  lifted = warn(edit stream, "lifted", 2h)
  expect lifted.verdict == :development and lifted.new_terms == ["lifted"]
  expect lifted.novelty == 0.2 and lifted.nearest == Resemblance { item: 0, similarity: 0.8 }
  expect stream.status(0) == ["lifted"] and stream.status(7).is_empty()
}

test "with no status terms, an all-clear that changes one word is a repeat" {
  var stream = Stream.new()
  _ = warn(edit stream, "issued", 0h)
  lifted = warn(edit stream, "lifted", 2h)
  expect lifted.verdict == :repeat and lifted.new_terms == ["lifted"]
  expect lifted.novelty == 0.2 and lifted.nearest == Resemblance { item: 0, similarity: 0.8 }
  expect stream.status(0).is_empty()
}

test "the same status, or none, is no change, but going back to an earlier one is" {
  var stream = warning_feed()
  for n, words in ["lifted today", "sirens", "lifted officials"] {
    expect warn(edit stream, words, 3h + n * 1h).verdict == :repeat
    expect stream.status(0) == ["lifted"]
  }

  again = warn(edit stream, "issued again", 6h)
  expect again.verdict == :development and again.new_terms == ["again"]
  expect again.novelty == 0.166666667 and stream.status(0) == ["issued"]
}

test "an item that's dated before the status doesn't change it, but one that ties does" {
  var stream = warning_feed()
  expect warn(edit stream, "issued agency", 1h).verdict == :repeat
  expect stream.status(0) == ["lifted"]
  expect warn(edit stream, "issued again", 2h).verdict == :development
  expect stream.status(0) == ["issued"]
}

test "a status is a set of terms, and a story's first is a change" {
  bank = "bank app card payments failing north region customers since morning"
  var stream = Stream.new(Options { status_terms })
  _ = hear(edit stream, bank, 0h)
  expect stream.status(0).is_empty()
  first = hear(edit stream, "{bank} resolved", 1h)
  expect first.verdict == :development and first.novelty == 0.090909091
  expect hear(edit stream, "{bank} resolved issued", 2h).verdict == :development
  expect stream.status(0) == ["issued", "resolved"]
  twice = hear(edit stream, "{bank} resolved resolved", 3h)
  expect twice.verdict == :development and twice.new_terms.is_empty() and twice.novelty == 0.0
  expect stream.status(0) == ["resolved"] and stream.members(0) == [0, 1, 2, 3]
}

test "status terms are compared exactly, and may be listed in any order, or twice" {
  var stream = Stream.new(Options { status_terms: ["lifted", "issued", "lifted"] })
  _ = warn(edit stream, "lifted issued", 0h)
  expect warn(edit stream, "Lifted", 1h).verdict == :repeat
  expect stream.status(0) == ["issued", "lifted"]
}

test "a status isn't forgotten until its story retires" {
  var stream = warning_feed()
  _ = warn(edit stream, "sirens", 40h)
  _ = warn(edit stream, "review", 80h)
  expect stream.vocabulary(0).all(entry => entry.term != "lifted")
  expect stream.status(0) == ["lifted"]
  expect warn(edit stream, "lifted review", 81h).verdict == :repeat
  expect stream.advance(start + 129h) == [0]
  expect stream.status(0).is_empty()
}

// Merges and corrections.

test "an item is judged by the story that it joins, before any merge that it causes" {
  (term, verdict) = each(("issued", Verdict.repeat), ("lifted", Verdict.development))
  var stream = Stream.new(Options {
    status_terms,
    development_novelty: 1.0,
    join_similarity: 0.2,
    merge_similarity: 0.2,
  })

  _ = hear(edit stream, "a b c d e issued", 0h)
  _ = hear(edit stream, "x y z lifted", 2h)
  bridge = hear(edit stream, "a b c d e x y z {term}", 1h)
  expect bridge.verdict == verdict and bridge.merged == [1]
  expect stream.status(0) == ["lifted"]
}

test "in a merge, a tie goes to the later arrival, though its story is absorbed" {
  var stream = warning_feed()
  _ = hear(edit stream, "ferry delays resolved", 2h)
  expect stream.merge(0, 1).merged == [1]
  expect stream.status(0) == ["resolved"]
}

test "a split gives each story its own items' status, and a merge gives both the later" {
  var stream = warning_feed()
  _ = stream.split([1])
  expect stream.status(0) == ["issued"] and stream.status(1) == ["lifted"]
  _ = stream.merge(0, 1)
  expect stream.status(0) == ["lifted"] and stream.status(1) == ["lifted"]
  expect warn(edit stream, "lifted today", 3h).verdict == :repeat
}

test "a moved item gives its new story a status only if it's the latest there" {
  (item, left, joined) = each((ItemId(0), "lifted", "resolved"), (ItemId(1), "issued", "lifted"))
  var stream = warning_feed()
  _ = hear(edit stream, "ferry delays resolved", 1h)
  _ = stream.move([item], 1)
  expect stream.status(0) == [left] and stream.status(1) == [joined]
}

test "a story that retires in a split has no status" {
  var stream = warning_feed()
  _ = stream.advance(start + 49h)
  expect stream.split([1]).retired == [0]
  expect stream.status(0).is_empty() and stream.status(1) == ["lifted"]
}

// Exact copies.

test "an exact copy of an earlier status is still a repeat, and leaves the status alone" {
  (words, verdict) = each(("lifted today", Verdict.repeat), ("issued again", Verdict.development))
  var stream = warning_feed()
  expect warn(edit stream, "issued", 3h).verdict == :repeat
  expect stream.status(0) == ["lifted"]
  expect warn(edit stream, words, 4h).verdict == verdict
}

test "an exact copy of the current status makes no item late" {
  var stream = warning_feed()
  expect warn(edit stream, "lifted", 5h).verdict == :repeat
  expect warn(edit stream, "issued agency", 4h).verdict == :development
  expect stream.status(0) == ["issued"]
}

test "a re-run doesn't hide an all-clear that's dated before it" {
  var stream = Stream.new(Options { status_terms })
  _ = warn(edit stream, "issued", 0h)
  expect warn(edit stream, "issued", each(3h, 24h)).verdict == :repeat
  lifted = warn(edit stream, "lifted", 2h)
  expect lifted.verdict == :development and lifted.new_terms == ["lifted"] and lifted.novelty == 0.2
  expect stream.status(0) == ["lifted"]
}

test "a split doesn't let an exact copy of an earlier status give the status" {
  var stream = warning_feed()
  _ = warn(edit stream, "issued", 3h)
  _ = stream.split([warn(edit stream, "sirens", 4h).item])
  expect stream.status(0) == ["lifted"] and stream.status(1).is_empty()
}

test "a late copy doesn't give the status once the later items have left" {
  var stream = warning_feed()
  resolved = warn(edit stream, "resolved", 5h)
  expect warn(edit stream, "issued", 3h).verdict == :repeat
  _ = stream.split([resolved.item])
  expect stream.status(0) == ["lifted"] and stream.status(1) == ["resolved"]
}

test "a copy doesn't give the status in a merge" {
  var stream = Stream.new(Options { status_terms })
  _ = warn(edit stream, "issued", 0h)
  _ = hear(edit stream, "ferry delays resolved", 2h)
  _ = warn(edit stream, "issued", 3h)
  _ = stream.merge(0, 1)
  expect stream.status(0) == ["resolved"]
}

test "a warning that's issued again in the same words is a repeat" {
  var stream = warning_feed()
  expect warn(edit stream, "issued", 6h).verdict == :repeat
  expect stream.status(0) == ["lifted"]
}

test "a warning that's issued again with a new bulletin number is a development" {
  var stream = Stream.new(Options { status_terms })
  _ = warn(edit stream, "issued b1", 0h)
  _ = warn(edit stream, "lifted b2", 2h)
  again = warn(edit stream, "issued b3", 6h)
  expect again.verdict == :development and again.new_terms == ["b3"]
  expect stream.status(0) == ["issued"]
}

// The limits that README.md lists.

test "a status term that's negated sets the status, so the real all-clear is a repeat" {
  var stream = Stream.new(Options { status_terms })
  _ = warn(edit stream, "issued", 0h)
  expect warn(edit stream, "not lifted", 1h).verdict == :development
  expect stream.status(0) == ["lifted"]
  lifted = warn(edit stream, "lifted", 2h)
  expect lifted.verdict == :repeat and lifted.new_terms.is_empty()
  expect lifted.nearest == Resemblance { item: 1, similarity: 0.912870929 }
}

test "an all-clear can be a repeat in a similar story, even after a split, until it's moved" {
  chile = "chile coast tsunami warning"
  var stream = Stream.new(Options { status_terms })
  _ = warn(edit stream, "issued", 0h)
  _ = hear(edit stream, "{chile} issued", 1h)
  expect stream.split([1]).story == 1
  _ = warn(edit stream, "lifted officials say", 2h)
  lifted = hear(edit stream, "{chile} lifted officials say", 4h)
  expect lifted.verdict == :repeat and lifted.story == 0
  expect lifted.new_terms == ["chile"] and lifted.novelty == 0.184987694
  expect stream.status(1) == ["issued"]

  _ = stream.move([3], 1)
  expect stream.status(0) == ["lifted"] and stream.status(1) == ["lifted"]
}

test "an item that's misdated ahead holds the status until it's split off" {
  var stream = Stream.new(Options { status_terms })
  _ = warn(edit stream, "issued", 0h)
  _ = warn(edit stream, "issued officials", 24h)
  lifted = warn(edit stream, "lifted", 2h)
  expect lifted.verdict == :repeat and lifted.new_terms == ["lifted"]
  expect stream.status(0) == ["issued"]

  _ = stream.split([1])
  expect stream.status(0) == ["lifted"] and stream.status(1) == ["issued"]
}

test "an old piece with a tag passes as a return to its status, unless it has its first date" {
  (date, verdict, status) =
    each((5h, Verdict.development, "issued"), (0h, Verdict.repeat, "lifted"))
  var stream = warning_feed()
  _ = stream.advance(start + 5h)
  expect warn(edit stream, "issued wire", date).verdict == verdict
  expect stream.status(0) == [status]
}
