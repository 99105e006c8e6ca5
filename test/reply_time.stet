// Checks that short replies to tickets that share a footer take no more than five times as long as
// longer ones. A short reply is mostly footer, so it draws its story toward all the others, though
// nothing merges. It exits with 1 if they take longer, or get the wrong answers.
import random
import stories { Arrival, Resemblance, StoryId, Stream }
import ./common/helpers { add, words }

const gap = 5s

// A reply has the footer, `quoted` of its ticket's terms, and one new term for every six in the
// footer. `is_right` is whether each was a repeat in its ticket's story, and nothing merged.
type Trial {
  stream: Stream,
  footer_size: Int,
  quoted: Int,
  spent: Duration = 0s,
  is_right: Bool = true,
  last: Arrival? = none,
}

fn Trial.reply(edit self, n: Int) {
  terms = words("footer", @footer_size) + words("t{n}", @quoted) + words("r{n}", @footer_size / 6)
  began = Clock.monotonic()
  arrival = add(edit @stream, terms, gap)
  @spent += Clock.monotonic() - began
  if arrival.verdict != :repeat or arrival.story != StoryId(n) or not arrival.merged.is_empty() {
    @is_right = false
  }

  @last = arrival
}

// Replies to each ticket but the first two, newest first. Returns the last short reply's arrival,
// or none if the check fails.
fn compare_replies(tickets: Stream, footer_size: Int) -> Arrival? {
  var short = Trial { stream: copy tickets, footer_size, quoted: footer_size / 3 }
  var long = Trial { stream: copy tickets, footer_size, quoted: footer_size }

  // They take turns, so that other work on the machine doesn't decide the answer.
  for n in reverse 2..tickets.item_count() {
    short.reply(n)
    long.reply(n)
  }

  Console.print(
    "{tickets.item_count()} tickets, footer of {footer_size}: "
      + "short replies in {short.spent}, longer ones in {long.spent}"
  )

  if short.is_right and long.is_right and short.spent <= 5 * long.spent { short.last } else { none }
}

fn even_tickets_are_quick() -> Bool {
  var stream = Stream.new()
  for n in 0..8000 {
    _ = add(edit stream, words("footer", 30) + words("t{n}", 75), gap)
  }

  compare_replies(stream, 30) is some(last)
    and last.novelty == 0.222220162
    and last.nearest == Resemblance { item: 2, similarity: 0.45277834 }
}

// Each ticket has from 2.5 to 3.5 times as many terms of its own as its footer has. It also has a
// product's name, which some others share.
fn uneven_tickets_are_quick(edit rng: random.Rng, ticket_count: Int, footer_size: Int) -> Bool {
  var stream = Stream.new()
  for n in 0..ticket_count {
    own = words("t{n}", footer_size * 5 / 2 + rng.below(footer_size))
    _ = add(edit stream, words("footer", footer_size) + own + ["product{rng.below(100)}"], gap)
  }

  compare_replies(stream, footer_size) is not none
}

fn main() -> u8 {
  var rng = random.new(1), failures = 0
  for (ticket_count, footer_size) in [(3000, 6), (2000, 12), (1000, 60), (300, 300)] {
    failures += Int(not uneven_tickets_are_quick(edit rng, ticket_count, footer_size))
  }

  if even_tickets_are_quick() and failures == 0 { 0 } else { 1 }
}
