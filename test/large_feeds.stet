// Times the package on made-up feeds, and checks that it finds the subjects that they were made
// from. An argument sets the number of items in each feed. It exits with 1 if too many are sorted
// wrongly, or if status terms, or items that mention a second subject, slow a feed down.
import random
import stories { Options, Stream, StoryId }

// How many subjects are in the news at once, how many items each gets, and the time between items.
data Shape {
  name: Text,
  subjects: Int,
  items_each: Int,
  gap: Duration = 20s,
  // Whether every other item takes a few terms from a second subject.
  has_asides: Bool = false,
  // How many of the commonest words are status terms.
  status_words: Size = 0,
}

const endless = Int.max_value()

const shapes: List<Shape> = [
  Shape { name: "200 subjects at a time", subjects: 200, items_each: 50 },
  Shape { name: "one subject that never ends", subjects: 1, items_each: endless },
  Shape { name: "the same, with status terms", subjects: 1, items_each: endless, status_words: 10 },
  Shape { name: "a new subject for each item", subjects: 1, items_each: 1 },
  Shape { name: "five subjects that never end", subjects: 5, items_each: endless },
  Shape { name: "the same, with asides", subjects: 5, items_each: endless, has_asides: true },
]

// `share_right` is the share of items that went where they should: a subject's first item to a new
// story, and any other to the story of the one before it.
data Outcome { share_right: F64, spent: Duration }

type Subject { number: Int, item_count: Int = 0 }

// Half of an item's 30 terms are from its subject's vocabulary, which gains and loses a word every
// four hours. The rest are from the language at large, where the nth commonest word is n times
// rarer than the first.
fn make_terms(edit rng: random.Rng, subject: Subject, elapsed: Duration) -> List<Text> {
  List.filled_by(15, _ => subject_term(edit rng, subject.number, elapsed))
    + List.filled_by(15, _ => "w{100_000.0.pow(rng.float()).floor()}")
}

fn subject_term(edit rng: random.Rng, number: Int, elapsed: Duration) -> Text {
  "s{number}w{elapsed / 4h + rng.below(20)}"
}

fn run(shape: Shape, item_count: Int) -> Outcome {
  status_terms = List.filled_by(shape.status_words, n => "w{n + 1}")
  var rng = random.new(1), stream = Stream.new(Options { status_terms }), spent = 0s, right = 0
  var subjects = List.filled_by(shape.subjects, n => Subject { number: n })
  var next_number = shape.subjects, last_story = Map<Int, StoryId>()
  for n in 0..item_count {
    edit subject = subjects[rng.below(subjects.size)]
    var terms = make_terms(edit rng, subject, shape.gap * n)
    if shape.has_asides and n % 2 == 1 {
      other = rng.below(shape.subjects)
      for edit term in terms[25..] { term = subject_term(edit rng, other, shape.gap * n) }
    }

    began = Clock.monotonic()
    arrival = stream.add(Moment.epoch() + shape.gap * n, terms)
    spent += Clock.monotonic() - began

    is_right = if last_story.put(subject.number, arrival.story) is some(before) {
      stream.resolve(before) == arrival.story
    } else {
      arrival.verdict == :first_report
    }

    right += Int(is_right)
    subject.item_count += 1
    if subject.item_count == shape.items_each {
      last_story.swap_remove(subject.number)
      subject = Subject { number: next_number }
      next_number += 1
    }
  }

  share = F64(right) / F64(item_count)
  Console.print(
    "{shape.name}: {spent.micros() / item_count} us an item, {stream.live_stories().size} live stories, "
      + "{(100.0 * share).to_fixed(2)}% sorted rightly"
  )

  Outcome { share_right: share, spent }
}

fn main() -> u8 {
  item_count = if Env.args().first() is some(arg) { arg.to_int() else 0 } else { 20_000 }
  if item_count < 1 {
    Log.line("give the number of items in each feed, such as 100000")
    return 2
  }

  outcomes = shapes.map(shape => run(shape, item_count))
  [_, without_statuses, with_statuses, _, without_asides, with_asides] = outcomes else {
    panic("there are six shapes")
  }

  if with_statuses.spent > 3 * without_statuses.spent {
    Log.line("status terms make the feed more than three times as slow")
    return 1
  }

  if with_asides.spent > 5 * without_asides.spent {
    Log.line("asides make the feed more than five times as slow")
    return 1
  }

  if outcomes.all(outcome => outcome.share_right >= 0.95) { 0 } else { 1 }
}
