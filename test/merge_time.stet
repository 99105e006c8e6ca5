// Checks that a call that sets off many merges takes no more than five times as long as adding the
// tickets that it merges. It exits with 1 if one takes longer, or gives the wrong answer.
import stories { Resemblance, Stream }

const gap = 5s

fn words(prefix: Str, count: Int) -> List<Text> { List.filled_by(count, n => "{prefix}w{n}") }

fn add(edit stream: Stream, terms: [Text]) -> stories.Arrival {
  stream.add((stream.now() else Moment.epoch()) + gap, terms)
}

fn one_ticket_merges_all(ticket_count: Int) -> Bool {
  footer = words("footer", 12)
  var stream = Stream.new()
  began = Clock.monotonic()
  for n in 0..ticket_count {
    _ = add(edit stream, copy footer + words("t{n}", if n < 2 { 60 } else { 12 }))
  }

  added = Clock.monotonic()
  story_count = stream.live_stories().size
  arrival = add(edit stream, footer + ["help"])
  (adding, merging) = (added - began, Clock.monotonic() - added)
  Console.print("{ticket_count} tickets: added in {adding}, merged in {merging}")
  story_count == ticket_count
    and (arrival.verdict, arrival.story, arrival.new_terms) == (:repeat, 2, ["help"])
    and arrival.novelty == 0.249997579
    and arrival.nearest == Resemblance { item: 2, similarity: 0.489189393 }
    and arrival.merged.size == ticket_count - 1
    and merging <= 5 * adding
}

fn main() -> u8 {
  if one_ticket_merges_all(16_000) { 0 } else { 1 }
}
