// Runs the same feeds through the package and the plain version, and compares all that they say.
import random
import stories { Arrival, ItemId, Options, StoryId, Stream }
import ./model { Model }

type Pair { stream: Stream, model: Model }

fn Pair.new(options: Options) -> Pair {
  var stream = Stream.new(options)
  _ = stream.advance(Moment.epoch())
  Pair { stream, model: Model { options, now: Moment.epoch() } }
}

fn Pair.add(edit self, offset: Duration, terms: [Text]) -> Arrival? {
  at = @model.now + offset
  if terms.is_empty() {
    expect @stream.add(at, terms) fails :no_terms
    return none
  }

  arrival = @stream.add(at, terms)
  expect arrival == @model.add(at, terms)
  arrival
}

fn Pair.wait(edit self, offset: Duration) {
  time = @model.now + offset
  expect @stream.advance(time) == @model.advance(time)
}

fn Pair.compare_state(self) {
  expect @stream.now() == @model.now and @stream.live_stories() == @model.live
  expect @stream.item_count() == @model.items.size
  for n, item in @model.items { expect @stream.story_of(ItemId(n)) == item.story }
  for n in 0..@model.successors.size {
    story = StoryId(n)
    current = @model.resolve(story)
    is_live = @model.live.has(current)
    expect @stream.resolve(story) == current and @stream.is_live(story) == is_live
    expect @stream.members(story) == @model.members(current)

    expected = @model.weights_at(current, @model.now)
      .filter((term, _) => is_live and @model.remembers(current, term, @model.now))
    vocabulary = @stream.vocabulary(story)
    expect vocabulary.map(entry => entry.term).sorted() == expected.keys().sorted()
    expect vocabulary.all(entry => entry.weight.is_near(expected[entry.term], 1e-9))
    expect vocabulary.map(entry => -entry.weight).is_sorted()
  }
}

// With so few terms, items often overlap, tie or are copies.
type Word = ant | bee | cat | dog | eel | fox
type Hours = Int where -6 <= it <= 6
type Step = add(Hours, List<Word>) | wait(Hours)
type Tenths = Int where 1 <= it <= 10

test "short feeds agree with the plain version" (
  steps: List<Step>,
  a: Tenths,
  b: Tenths,
  fades_fast: Bool,
) {
  var pair = Pair.new(Options {
    half_life: if fades_fast { 1m } else { 2h },
    forget_after: 4h,
    retire_after: 7h,
    join_similarity: F64(min(a, b)) / 10.0,
    merge_similarity: F64(max(a, b)) / 10.0,
  })

  for step in steps {
    match step {
      :add(hours, words) => _ = pair.add(hours * 1h, words.map(word => Text(word.name)))
      :wait(hours) => pair.wait(hours * 1h)
    }

    pair.compare_state()
  }
}

// Generated lists are short, so these feeds are drawn from seeds. Each item takes its terms from a
// few neighbors on a ring, which makes stories drift into each other.
test "long feeds agree with the plain version" {
  var rng = random.new(each(u64(1), 2, 3))
  var pair = Pair.new(Options {
    half_life: each(20s, 3h),
    forget_after: 3h,
    retire_after: 5h,
    join_similarity: 0.3,
    merge_similarity: each(0.3, 0.45),
  })

  var arrivals = List<Arrival>()
  for n in 0..200 {
    center = rng.below(30)
    terms = List.filled_by(1 + rng.below(4), _ => "t{(center + rng.below(4)) % 30}")
    minutes = if rng.below(5) == 0 { -rng.below(400) } else { rng.below(30) }
    arrivals.push(pair.add(minutes * 1m, terms) else panic("the item has a term"))
    if n % 20 == 19 { pair.compare_state() }
  }

  // The feed is only a good test if it reaches each kind of event.
  for verdict in stories.Verdict.all { expect arrivals.any(arrival => arrival.verdict == verdict) }
  expect arrivals.any(arrival => not arrival.merged.is_empty())
  expect arrivals.any(arrival => not arrival.retired.is_empty())
}
