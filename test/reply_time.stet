// Checks that short replies to tickets that share a footer take no more than five times as long as
// longer ones. A short reply is mostly footer, so it draws its story toward all the others, though
// nothing merges. It exits with 1 if they take longer, or get the wrong answers.
import stories { Arrival, Resemblance, StoryId, Stream }

const gap = 5s

fn words(prefix: Str, count: Int) -> List<Text> { List.filled_by(count, n => "{prefix}w{n}") }

fn add(edit stream: Stream, terms: [Text]) -> Arrival {
  stream.add((stream.now() else Moment.epoch()) + gap, terms)
}

// `is_right` is whether each reply was a repeat in its ticket's story, and nothing merged.
data Outcome { spent: Duration, is_right: Bool, last: Arrival? }

// Replies to each ticket but the first two, newest first. A reply has the footer, `quoted` of its
// ticket's terms, and one new term for every six in the footer.
fn reply(tickets: Stream, footer_size: Int, quoted: Int) -> Outcome {
  var stream = copy tickets, outcome = Outcome { spent: 0s, is_right: true, last: none }
  for n in reverse 2..tickets.item_count() {
    terms = words("footer", footer_size) + words("t{n}", quoted) + words("r{n}", footer_size / 6)
    began = Clock.monotonic()
    arrival = add(edit stream, terms)
    outcome.spent += Clock.monotonic() - began
    if arrival.verdict != :repeat or arrival.story != StoryId(n) or not arrival.merged.is_empty() {
      outcome.is_right = false
    }

    outcome.last = arrival
  }

  outcome
}

fn even_tickets_are_quick() -> Bool {
  var stream = Stream.new()
  for n in 0..8000 {
    _ = add(edit stream, words("footer", 30) + words("t{n}", 75))
  }

  (short, long) = (reply(stream, 30, 10), reply(stream, 30, 30))
  Console.print("8000 tickets: short replies in {short.spent}, longer ones in {long.spent}")
  short.is_right
    and long.is_right
    and short.last is some(last)
    and last.novelty == 0.222220162
    and last.nearest == Resemblance { item: 2, similarity: 0.45277834 }
    and short.spent <= 5 * long.spent
}

fn main() -> u8 {
  if even_tickets_are_quick() { 0 } else { 1 }
}
