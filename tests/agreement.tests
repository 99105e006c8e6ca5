// Runs the same feeds through the package and the plain version, and compares all that they say.
import random
import stories { Arrival, Correction, ItemId, Options, StoryId, Stream }
import ./model { Model, Request }

// `control` gets the same calls as `stream`, but has no status terms.
type Pair { stream: Stream, model: Model, control: Stream }

fn Pair.new(options: Options) -> Pair {
  control = Stream.new(Options { ..options, status_terms: [] })
  Pair { stream: Stream.new(options), model: Model { options }, control }
}

// The time that offsets count from. A stream has no clock until it's first given a time.
fn Pair.time(self) -> Moment { @model.now else Moment.epoch() }

// Returns none if the item is refused.
fn Pair.add(edit self, offset: Duration, terms: [Text]) -> Arrival? {
  at = @time() + offset
  arrival = @stream.add(at, terms) catch reason {
    expect @model.refusal(at, terms) == reason
    return none
  }

  expect @model.refusal(at, terms) is none
  expect arrival == @model.add(at, terms)
  usual = @control.add(at, terms)
  expect arrival == usual
    or (usual.verdict == :repeat and arrival == Arrival { ..usual, verdict: :development })
  arrival
}

fn Pair.wait(edit self, offset: Duration) {
  time = @time() + offset
  retired = @stream.advance(time)
  expect retired == @model.advance(time) and retired == @control.advance(time)
}

fn apply(edit stream: Stream, request: Request) -> Correction {
  match request {
    :split(items) => stream.split(items)
    :move(items, story) => stream.move(items, story)
    :merge(a, b) => stream.merge(a, b)
  }
}

// Returns none if the correction is refused.
fn Pair.correct(edit self, request: Request) -> Correction? {
  correction = apply(edit @stream, request) catch reason {
    expect @model.correction_refusal(request) == reason
    return none
  }

  expect @model.correction_refusal(request) is none
  expect correction == @model.correct(request)
  expect correction == apply(edit @control, request)
  correction
}

fn Pair.compare_state(self) {
  expect @stream.now() == @model.now and @stream.live_stories() == @model.live
  expect @stream.item_count() == @model.items.size
  for n, item in @model.items { expect @stream.story_of(ItemId(n)) == item.story }
  for n in 0..@model.successors.size {
    story = StoryId(n)
    current = @model.resolve(story)
    is_live = @model.live.has(current)
    expect @stream.resolve(story) == current and @stream.is_live(story) == is_live
    expect @stream.members(story) == @model.members(current)
    expect @stream.kept_apart_from(story) == @model.kept_apart_from(current)
    expect @stream.status(story) == @model.status(current)

    expected = @model.weights_at(current, @time())
      .filter((term, _) => is_live and @model.remembers(current, term, @time()))
    vocabulary = @stream.vocabulary(story)
    expect vocabulary == @control.vocabulary(story)
    expect vocabulary.map(entry => entry.term).sorted() == expected.keys().sorted()
    expect vocabulary.all(entry => entry.weight.is_near(expected[entry.term], 1e-9))
    expect vocabulary == vocabulary.sorted_by(entry => (-entry.weight, entry.term[..]))
  }
}

// With so few terms, items often overlap, tie or are copies.
type Word = ant | bee | cat | dog | eel | fox
type Hours = Int where -6 <= it <= 6
type LeapHours = Int where 1 <= it <= 6
type Number = Int where 0 <= it <= 4

type Step =
  | add(Hours, List<Word>)
  | wait(Hours)
  | split(List<Number>)
  | move(List<Number>, Number)
  | merge(Number, Number)

type Tenths = Int where 1 <= it <= 10

test "short feeds agree with the plain version" (
  steps: List<Step>,
  a: Tenths,
  b: Tenths,
  novelty: Tenths,
  near_copy: Tenths?,
  fades_fast: Bool,
  max_leap: LeapHours?,
  status_words: List<Word>,
) {
  (forget_after, retire_after) = each((4h, 7h), (7h, 4h))
  var pair = Pair.new(Options {
    half_life: if fades_fast { 1m } else { 2h },
    forget_after,
    retire_after,
    max_leap: max_leap.map(hours => hours * 1h),
    near_copy_similarity: near_copy.map(tenths => F64(tenths) / 10.0),
    development_novelty: F64(novelty) / 10.0,
    join_similarity: F64(min(a, b)) / 10.0,
    merge_similarity: F64(max(a, b)) / 10.0,
    status_terms: status_words.map(word => Text(word.name)),
  })

  pair.compare_state()
  for step in steps {
    match step {
      :add(hours, words) => _ = pair.add(hours * 1h, words.map(word => Text(word.name)))
      :wait(hours) => pair.wait(hours * 1h)
      :split(items) => _ = pair.correct(:split(items.map(n => ItemId(n))))
      :move(items, story) => _ = pair.correct(:move(items.map(n => ItemId(n)), StoryId(story)))
      :merge(one, other) => _ = pair.correct(:merge(StoryId(one), StoryId(other)))
    }

    pair.compare_state()
  }
}

// Generated lists are short, so these feeds are drawn from seeds. Each item takes its terms from a
// few neighbors on a ring, which makes stories drift into each other. Items are mostly up to 30
// ticks apart, and a fifth of them are late.
fn compare_long_feed(seed: u64, options: Options, tick: Duration) {
  var rng = random.new(seed), pair = Pair.new(options)
  var arrivals = List<Arrival>(), refusals = 0
  for n in 0..200 {
    center = rng.below(30)
    terms = List.filled_by(1 + rng.below(4), _ => "t{(center + rng.below(4)) % 30}")
    ticks = if rng.below(5) == 0 { -rng.below(400) } else { rng.below(30) }
    if pair.add(ticks * tick, terms) is some(arrival) {
      arrivals.push(arrival)
    } else {
      refusals += 1
    }

    if n % 20 == 19 { pair.compare_state() }
  }

  // The feed is only a good test if it reaches each kind of event.
  for verdict in stories.Verdict.all { expect arrivals.any(arrival => arrival.verdict == verdict) }
  expect arrivals.any(arrival => not arrival.merged.is_empty())
  expect arrivals.any(arrival => not arrival.retired.is_empty())
  expect (refusals > 0) == (options.max_leap is some(limit) and limit < 29 * tick)
}

test "long feeds agree with the plain version" {
  seed = each(u64(1), 2, 3)
  options = Options {
    half_life: each(20s, 3h),
    forget_after: 3h,
    retire_after: 5h,
    join_similarity: 0.3,
    merge_similarity: each(0.3, 0.45),
  }

  compare_long_feed(seed, options, 1m)
}

test "long feeds agree with the plain version, however many items are near copies" {
  options = Options {
    near_copy_similarity: each(none, some(0.25), some(0.6)),
    half_life: each(20s, 3h),
    forget_after: 1h,
    retire_after: 5h,
  }

  compare_long_feed(6, options, 1m)
}

test "long feeds agree with the plain version under the defaults, and near them" {
  seed = each(u64(4), 5)
  options = each(
    Options {},
    Options { development_novelty: 0.1, max_leap: 4h },
    Options { development_novelty: 0.6, max_leap: 4h },
  )

  compare_long_feed(seed, options, 10m)
}

// Mostly names live stories and some items of one of them, and now and then any at all. It often
// takes a story's latest item, which can leave it with no recent one.
fn Pair.draw_request(self, edit rng: random.Rng) -> Request {
  is_wild = rng.below(8) == 0
  pool = if is_wild {
    List.filled_by(@model.successors.size + 1, n => StoryId(n))
  } else {
    copy @model.live
  }

  story = pool[rng.below(pool.size)]
  other = pool[rng.below(pool.size)]
  members = @model.members(story).last_items(if rng.below(2) == 0 { 1 } else { 100 })
  items = List.filled_by(rng.below(3) + Int(not is_wild), _ => {
    if is_wild {
      ItemId(rng.below(@model.items.size + 2))
    } else {
      members[rng.below(members.size)]
    }
  })

  match rng.below(5) {
    0 => :merge(story, other)
    1 | 2 => :move(items, other)
    else => :split(items)
  }
}

// Follows a feed like those above, with more copies, and a correction after every other item.
// Returns the corrections that weren't refused.
fn compare_corrected_feed(
  seed: u64,
  options: Options,
  tick: Duration,
  size: Int,
) -> List<Correction> {
  var rng = random.new(seed), pair = Pair.new(options), corrections = List<Correction>()
  for n in 0..size {
    center = rng.below(12)
    terms = List.filled_by(1 + rng.below(3), _ => "t{(center + rng.below(3)) % 12}")
    ticks = if rng.below(5) == 0 { -rng.below(400) } else { rng.below(30) }
    _ = pair.add(ticks * tick, terms)
    if n % 2 == 1 and pair.correct(pair.draw_request(edit rng)) is some(correction) {
      corrections.push(correction)
      pair.compare_state()
    }
  }

  corrections
}

test "long feeds agree with the plain version through corrections" {
  options = Options {
    half_life: each(20s, 3h),
    forget_after: 2h,
    retire_after: 3h,
    merge_similarity: each(0.3, 0.5),
  }

  corrections = compare_corrected_feed(7, options, 1m, 150)

  // The feed is only a good test if it reaches each kind of event.
  expect corrections.any(correction => correction.items.is_empty())
  expect corrections.any(correction => not correction.merged.is_empty())
  expect corrections.any(correction => correction.retired == [correction.story])
  expect corrections.any(correction => correction.retired.any(story => story != correction.story))
}

// With no time between items, similarities often tie.
test "drawn feeds agree with the plain version through corrections" (seed: u64, tenths: Tenths) {
  threshold = F64(tenths) / 10.0
  options = Options { retire_after: 2h, join_similarity: threshold, merge_similarity: threshold }
  _ = compare_corrected_feed(seed, options, each(0s, 1m), 24)
}

const status_terms: List<Text> = ["t9", "t1", "t2", "t5", "t10"]

// With no time between items, their dates all tie.
test "long feeds with status terms agree with the plain version through corrections" {
  options = Options { status_terms, forget_after: 2h, retire_after: 3h, development_novelty: 0.6 }
  _ = compare_corrected_feed(each(u64(8), 9), options, each(0s, 1m), 150)
}

test "drawn feeds with status terms agree with the plain version through corrections" (seed: u64) {
  options = Options { status_terms, retire_after: 2h, development_novelty: 0.6 }
  _ = compare_corrected_feed(seed, options, each(0s, 1m), 24)
}

// Tickets of uneven length, with either or both of two footers, and now and then a short one or a
// correction. Returns the stories that each call merged.
fn compare_footer_feed(seed: u64, options: Options, tick: Duration) -> List<List<StoryId>> {
  var rng = random.new(seed), pair = Pair.new(options), merges = List<List<StoryId>>()
  footers: List<List<Text>> = [["a", "b", "c"], ["x", "y", "z"], ["a", "b", "c", "x", "y", "z"]]
  for n in 0..36 {
    is_short = n >= 20 and rng.below(3) == 0
    length = if is_short { rng.below(2) } else { 4 + rng.below(4) }
    terms = List.filled_by(length, _ => "w{rng.below(150)}") + footers[rng.below(5) / 2]
    ticks = if rng.below(5) == 0 { -rng.below(30) } else { rng.below(3) }
    if pair.add(ticks * tick, terms) is some(arrival) { merges.push(arrival.merged) }
    if is_short and pair.correct(pair.draw_request(edit rng)) is some(correction) {
      merges.push(correction.merged)
    }
  }

  pair.compare_state()
  merges
}

// With the short half-life, stories that merge can be hundreds of half-lives apart.
test "feeds with footers agree with the plain version, however many merges a call sets off" {
  options = Options { half_life: each(1s, 12h), join_similarity: 0.35, merge_similarity: 0.35 }
  tick = each(0s, 1m)
  var longest = 0
  for seed in 0..6 {
    merges = compare_footer_feed(u64(seed), options, tick)
    for merged in merges { longest = max(longest, merged.size) }
  }

  expect longest >= 5
}

test "both parts of a split can set off merges, and take turns by which pair is closest" {
  var rng = random.new(each(u64(1), 2, 3))
  var pair = Pair.new(Options { join_similarity: 0.35, merge_similarity: 0.35 })
  footers: List<List<Text>> = [["a", "b", "c"], ["x", "y", "z"]]
  for n in 0..20 { _ = pair.add(0s, footers[n % 2]) }
  _ = pair.correct(:merge(0, 1))
  for n in 0..30 {
    own = List.filled_by(if n < 4 { 15 } else { 5 + rng.below(3) }, i => "t{n}w{i}")
    _ = pair.add(0s, own + copy footers[n % 2])
  }

  split = try pair.correct(:split([0]))
  turns = split.merged.chunks_by(story => pair.stream.resolve(story))
  expect turns.size > 2
  pair.compare_state()
}
