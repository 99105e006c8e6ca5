// Exact copies and near copies. statuses.tests has what they mean for a status.
import random
import stories { ItemId, Options, Resemblance, StoryId, Stream, Verdict }
import ./helpers { hear, start, status_terms, stream_of, weights }

test "a copy is a repeat, whatever the order of its terms" {
  var stream = Stream.new()
  first = hear(edit stream, "quake hits coast quake")
  again = hear(edit stream, "coast quake quake hits")
  expect again.verdict == :repeat and again.story == first.story
  expect stream.members(first.story) == [first.item, again.item]
}

test "a copy is a repeat even when its story has forgotten all its terms" {
  var stream = Stream.new(Options { half_life: 1ms, forget_after: 1h })
  first = hear(edit stream, "a b c d")
  _ = hear(edit stream, "c d e f", 2h)
  expect hear(edit stream, "e f g h", 4h).story == first.story
  again = hear(edit stream, "a b c d", 6h)
  expect again.verdict == :repeat and again.story == first.story
  expect again.new_terms.is_empty() and again.novelty == 0.0
}

test "every copy points to the original" {
  var stream = Stream.new()
  _ = hear(edit stream, "a a b b")
  first = hear(edit stream, "a b")
  for _ in 0..3 {
    expect hear(edit stream, "b a").nearest == Resemblance { item: first.item, similarity: 1.0 }
  }
}

test "a copy's weight can cause a merge" {
  var stream = stream_of(["quake coast", "quake coast", "quake tsunami"], Options { status_terms })
  alone = hear(edit stream, "tsunami")
  expect alone.verdict == :first_report and alone.story == 1
  again = hear(edit stream, "quake tsunami", 24h)
  expect again.verdict == :repeat and again.story == 0 and again.new_terms.is_empty()
  expect again.nearest == Resemblance { item: 2, similarity: 1.0 } and again.merged == [1]
}

const rerun = "explosion heard near harbor street school wire"

// One story, which moves on until it has little in common with its first item.
fn harbor_feed(options: Options = Options {}) -> Stream {
  var stream = Stream.new(options)
  for (after, text) in [
    (0h, "explosion heard near harbor street school"),
    (2h, "harbor street explosion gas leak blamed"),
    (12h, "gas leak blamed northgas pipe harbor"),
    (24h, "northgas pipe gas inquiry opens regulator"),
    (36h, "northgas inquiry regulator chief resigns pipe"),
  ] {
    expect hear(edit stream, text, after).story == 0
  }

  stream
}

test "a re-run with a word added is a repeat, though its story has moved on" {
  var stream = harbor_feed()
  again = hear(edit stream, rerun, 40h)
  expect again.nearest == Resemblance { item: 0, similarity: 0.9258201 }
  expect again.verdict == :repeat and again.story == 0
  expect again.new_terms == ["wire"] and again.novelty == 0.142857143
}

test "without near_copy_similarity, a re-run is a first report if its story has moved on" {
  var stream = harbor_feed(Options { near_copy_similarity: none })
  again = hear(edit stream, rerun, 40h)
  expect again.verdict == :first_report and again.story == 1
}

test "a near copy that adds enough is a development" {
  var stream = harbor_feed(Options { development_novelty: 0.1 })
  again = hear(edit stream, rerun, 40h)
  expect again.verdict == :development and again.story == 0
}

test "a near copy follows its original, though another story is more similar" {
  var stream = harbor_feed()
  expect hear(edit stream, "school wire theft", 38h).story == 1
  again = hear(edit stream, rerun, 40h)
  expect again.verdict == :repeat and again.story == 0 and again.merged.is_empty()
  expect again.new_terms == ["wire"] and again.novelty == 0.154593236
  expect again.nearest == Resemblance { item: 0, similarity: 0.912461549 }
}

test "a near copy's original's terms aren't new, though the story has forgotten them" {
  var stream = harbor_feed()
  _ = hear(edit stream, "northgas chief resigns shares fall", 60h)
  _ = stream.advance(start + 80h)
  forgotten: List<Text> = ["explosion", "heard", "near", "street", "school"]
  expect not stream.vocabulary(0).any(entry => forgotten.has(entry.term))
  again = hear(edit stream, rerun, 80h)
  expect again.verdict == :repeat and again.story == 0 and again.new_terms == ["wire"]
}

test "a forgotten term that only another item had is new in a near copy" {
  var stream = harbor_feed()
  _ = hear(edit stream, "northgas chief resigns shares fall", 60h)
  again = hear(edit stream, "explosion heard near harbor street school leak", 90h)
  expect again.story == 0 and again.new_terms == ["leak"]
}

test "a term that the story remembers isn't new in a near copy" {
  var stream = harbor_feed()
  again = hear(edit stream, "explosion heard near harbor street school gas", 40h)
  expect again.verdict == :repeat and again.story == 0
  expect again.new_terms.is_empty() and again.novelty == 0.0
}

test "a re-run is a first report once its original's story has retired" {
  var stream = harbor_feed()
  again = hear(edit stream, rerun, 84h)
  expect again.retired == [0] and again.nearest is none
  expect again.verdict == :first_report and again.story == 1
}

test "reaching near_copy_similarity exactly is enough" {
  strict = Options { join_similarity: 1.0, merge_similarity: 1.0 }
  (options, verdict, story) = each(
    (strict, Verdict.repeat, StoryId(0)),
    (Options { ..strict, near_copy_similarity: 0.901 }, Verdict.first_report, StoryId(1)),
  )

  var stream = Stream.new(options)
  _ = hear(edit stream, "a b c d e f g h i j")
  second = hear(edit stream, "a b c d e f g h i k", 1h)
  expect second.nearest == Resemblance { item: 0, similarity: 0.9 }
  expect second.verdict == verdict and second.story == story
  if verdict == :repeat { expect second.new_terms == ["k"] }
}

// One story, which moves on until it has none of its first item's terms.
fn drifting_feed(first: Str) -> Stream {
  var stream = Stream.new(Options { status_terms })
  for n, text in [first, "c d e f", "e f g h", "g h i j"] {
    expect hear(edit stream, text, n * 12h).story == 0
  }

  stream
}

test "four words with a tag added are no near copy, and can be a first report" {
  var stream = drifting_feed("a b c d")
  again = hear(edit stream, "a b c d wire", 40h)
  expect again.verdict == :first_report and again.story == 1
  expect again.nearest == Resemblance { item: 0, similarity: 0.894427191 }
}

test "five words with a tag added are a near copy" {
  var stream = drifting_feed("a b c d z")
  again = hear(edit stream, "a b c d z wire", 40h)
  expect again.verdict == :repeat and again.story == 0 and again.new_terms == ["wire"]
  expect again.nearest == Resemblance { item: 0, similarity: 0.912870929 }
}

test "a near copy adds its weight, keeps its story live, and can be a later item's nearest" {
  var stream = harbor_feed()
  again = hear(edit stream, rerun, 40h)
  expect weights(stream, 0).has(("wire", 0.377964473))
  expect stream.advance(start + 87h).is_empty()
  expect hear(edit stream, "school wire", 87h).nearest?.item == again.item
}

test "a near copy can cause a merge" {
  var stream = harbor_feed(Options { half_life: 1h })
  expect hear(edit stream, "school", 38h).story == 1
  again = hear(edit stream, "explosion heard near harbor street school school", 40h)
  expect again.verdict == :repeat and again.story == 0 and again.merged == [1]
}

test "no piece of a live story becomes news again by gaining a tag" (seed: u64) {
  var rng = random.new(seed), stream = Stream.new(), at = start
  var pieces = List<(ItemId, List<Text>)>(), progress = [0; 3]
  for n in 0..60 {
    // Each piece drops a few of its subject's words, and brings in as many new ones.
    subject = rng.below(progress.size)
    progress[subject] += 1 + rng.below(4)
    terms = List.filled_by(12, i => "s{subject}w{progress[subject] + i}")
    at += rng.below(6) * 1h
    pieces.push((stream.add(at, terms).item, terms))

    (original, words) = pieces[rng.below(pieces.size)]
    if n % 4 == 3 and stream.story_of(original) is some(story) and stream.is_live(story) {
      again = stream.add(at, words + ["tag{n}"])
      expect again.verdict == :repeat and again.new_terms == ["tag{n}"]
      expect again.story == stream.story_of(original)
    }
  }
}
