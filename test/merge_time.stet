// Checks that a call that sets off many merges takes no more than five times as long as adding the
// tickets that it merges. It exits with 1 if one takes longer, or gives the wrong answer.
import random
import stories { Resemblance, Stream }
import ./common/helpers { add, best_of_three, words }

table Cause     | title: Str {
  short_tickets | "short tickets"
  split         | "a split"
  move          | "a move"
  merges        | "an editor's merges"
}

const gap = 5s

fn one_ticket_merges_all(ticket_count: Int) -> Bool {
  footer = words("footer", 12)
  var stream = Stream.new()
  began = Clock.monotonic()
  for n in 0..ticket_count {
    _ = add(edit stream, words("t{n}", if n < 2 { 60 } else { 12 }) + copy footer, gap)
  }

  added = Clock.monotonic()
  story_count = stream.live_stories().size
  arrival = add(edit stream, footer + ["help"], gap)
  (adding, merging) = (added - began, Clock.monotonic() - added)
  Console.print("{ticket_count} tickets: added in {adding}, merged in {merging}")
  story_count == ticket_count
    and (arrival.verdict, arrival.story, arrival.new_terms) == (:repeat, 2, ["help"])
    and arrival.novelty == 0.249997579
    and arrival.nearest == Resemblance { item: 2, similarity: 0.489189393 }
    and arrival.merged.size == ticket_count - 1
    and merging <= 5 * adding
}

// Puts the bare footer in story 0, as item 0 and its copies, among enough else to hide it.
fn misfile(edit stream: Stream, footer: [Text]) {
  for _ in 0..5 { _ = add(edit stream, footer, gap) }
  for _ in 0..50 { _ = add(edit stream, ["other"], gap) }
  _ = stream.merge(0, 1)
}

// Each cause makes a story that's mostly the footer. Returns the number of stories that then merge.
fn set_off(edit stream: Stream, cause: Cause, footer: [Text]) -> Int {
  live = stream.live_stories().reversed()
  match cause {
    :short_tickets => for n in 0..3 { _ = add(edit stream, ["help{n}"] + copy footer, gap) }
    :split => _ = stream.split([0])
    :move => _ = stream.move([0], live[0])
    :merges => for story in live[1..100] {
      if stream.resolve(story) != stream.resolve(live[0]) { _ = stream.merge(live[0], story) }
    }
  }

  live.size - stream.live_stories().size
}

// A ticket has from 1 to `spread` times as many terms of its own as its footer has, and the longer
// ones never merge. It also has a product's name, which some others share.
fn drawn_feed_is_quick(edit rng: random.Rng, cause: Cause, spread: Int) -> Bool {
  (ticket_count, footer) = (1500 + rng.below(1500), words("footer", 12 + rng.below(30)))
  var stream = Stream.new()
  if cause is :split | :move { misfile(edit stream, footer) }
  began = Clock.monotonic()
  for n in 0..ticket_count {
    // Until a few stories have the footer, it weighs enough to join tickets of the usual length.
    extra = if n < 10 { 4 * footer.size } else { rng.below((spread - 1) * footer.size + 1) }
    own = words("t{n}", footer.size + extra) + ["product{rng.below(100)}"]
    _ = add(edit stream, own + copy footer, gap)
  }

  adding = Clock.monotonic() - began
  (merging, merge_count) = best_of_three(() => {
    var trial = copy stream
    trial_began = Clock.monotonic()
    count = set_off(edit trial, cause, footer)
    (Clock.monotonic() - trial_began, count)
  })

  Console.print(
    "{ticket_count} drawn tickets: added in {adding}, {merge_count} merged by {cause.title} in {merging}"
  )

  merge_count > ticket_count / 10 and merging <= 5 * adding
}

fn main() -> u8 {
  var rng = random.new(1), failures = 0
  for cause in Cause.all {
    for spread in [1, 2] {
      failures += Int(not drawn_feed_is_quick(edit rng, cause, spread))
    }
  }

  if one_ticket_merges_all(16_000) and failures == 0 { 0 } else { 1 }
}
