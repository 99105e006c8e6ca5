// Checks that an item's time doesn't depend on anything that shares no term with it. The same drawn
// items go to a stream that holds a little of such ballast, and to one that holds a lot. It exits
// with 1 if they're much slower in the second.
import random
import stories { Stream, StoryId }

table Ballast     | gap: Duration | title: Str {
  live_stories    | 1m            | "other live stories"
  // These items are far enough apart that stories go on retiring among them.
  retired_stories | 10m           | "retired stories"
  earlier_items   | 1m            | "earlier items and terms of the same stories"
  earlier_copies  | 1m            | "earlier copies in the same stories"
}

const start = Moment.epoch()
const subject_count = 3
const words_each = 12

// Returns a stream that has the ballast and a story for each subject, and those stories.
fn prepare(ballast: Ballast, amount: Int) -> (Stream, List<StoryId>) {
  var stream = Stream.new()
  _ = stream.advance(if ballast == :retired_stories { start - 100h } else { start })
  for n in 0..amount {
    terms = match ballast {
      :live_stories | :retired_stories => ["id{n}"]
      :earlier_items => former_terms(n % subject_count) + ["id{n}"]
      :earlier_copies => former_terms(n % subject_count)
    }

    _ = stream.add(start - 1000h, terms)
  }

  // The former terms have faded, so these items turn their stories to the subjects.
  homes = List.filled_by(subject_count, subject => {
    words = List.filled_by(words_each, n => "s{subject}w{n}")
    stream.add(start, former_terms(subject) + words).story
  })

  (stream, homes)
}

fn former_terms(subject: Int) -> List<Text> { ["s{subject}a", "s{subject}b"] }

fn draw_words(edit rng: random.Rng, subject: Int, count: Int) -> List<Text> {
  List.filled_by(count, _ => "s{subject}w{rng.below(words_each)}")
}

// Draws an item on a subject, a copied one, one with an aside, a stray, or a run that ends in a
// merge.
fn draw_items(edit rng: random.Rng) -> List<List<Text>> {
  subject = rng.below(subject_count)
  words = draw_words(edit rng, subject, 5)
  own = List.filled_by(3, _ => "x{rng.below(1_000_000_000)}")
  match rng.below(5) {
    0 => [words]
    1 => [words, words]
    2 => [words + draw_words(edit rng, rng.below(subject_count), 3)]
    3 => [own]
    // These begin a story, and draw it toward the subject until they merge.
    else => [own] + List.filled_by(4, _ => own + draw_words(edit rng, subject, 6))
  }
}

// Returns the time of the quickest batch, which is the one that other work disturbed least.
fn time_items(ballast: Ballast, amount: Int) -> Duration {
  var (stream, homes) = prepare(ballast, amount)
  var rng = random.new(1), at = start, times = List<Duration>(), merges = 0
  for _ in 0..10 {
    items = List.filled_by(100, _ => draw_items(edit rng)).flat_map(group => group)
    began = Clock.monotonic()
    for terms in items {
      at += ballast.gap
      merges += stream.add(at, terms).merged.size
    }

    times.push((Clock.monotonic() - began) * 100 / items.size)
  }

  live_homes = homes.filter(home => stream.is_live(home)).filter_map(home => stream.resolve(home))
  if merges == 0 or Set.of(live_homes).size != subject_count {
    panic("the items cause merges, and each subject keeps its own story")
  }

  times.min() else panic("there are batches")
}

fn main() -> u8 {
  var is_steady = true
  for ballast in Ballast.all {
    few = time_items(ballast, 60)
    many = time_items(ballast, 60_000)
    Console.print("{ballast.title}: 100 items take {few} beside 60, and {many} beside 60,000")
    if many > 4 * few { is_steady = false }
  }

  if is_steady { 0 } else { 1 }
}
