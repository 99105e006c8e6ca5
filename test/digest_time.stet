// Checks that an item that's about as near to thousands of others is still quick. It exits with 1
// if one is slow, or gets the wrong answer.
import random
import stories { Resemblance, StoryId, Stream }
import ./common/helpers { add, best_of_three, median, words }

const gap = 2s

// The digest names every alert, and has `extra` as well.
fn digest_is_quick(alert_count: Int, extra: [Text], similarity: F64, limit: Duration) -> Bool {
  var stream = Stream.new()
  names = words("name", alert_count)
  for name in names { _ = add(edit stream, [name] + words(name, 9), gap) }
  terms = names + extra
  began = Clock.monotonic()
  digest = add(edit stream, terms, gap)
  spent = Clock.monotonic() - began
  Console.print("a digest of {alert_count} alerts, with {extra.size} more terms: {spent}")
  digest.verdict == :first_report
    and digest.story == StoryId(alert_count)
    and digest.nearest == Resemblance { item: 0, similarity }
    and spent <= limit
}

// Each story has up to `most_items` alerts, which share their subject and each have a name. The
// digest names them all, so any story of several seems nearer than its items turn out to be.
fn drawn_digest_is_quick(edit rng: random.Rng, most_items: Int, longest: Int) -> Bool {
  var stream = Stream.new(), names = List<Text>()
  began = Clock.monotonic()
  for story in 0..4000 + rng.below(4000) {
    length = 5 + rng.below(longest - 4)
    for name in words("name{story}", 1 + rng.below(most_items)) {
      _ = add(edit stream, [name] + words("subject{story}", length), gap)
      names.push(name)
    }
  }

  adding = Clock.monotonic() - began
  (spent, _) = best_of_three(() => {
    var trial = copy stream
    trial_began = Clock.monotonic()
    digest = add(edit trial, names, gap)
    (Clock.monotonic() - trial_began, digest)
  })

  Console.print("{names.size} drawn alerts: added in {adding}, and their digest in {spent}")
  spent <= 5 * adding
}

// Tickets with a footer arrive evenly. Once as many stories retire as begin, the footer weighs the
// same in each, and by the fifth day a new ticket is exactly as near to them all.
fn steady_feed_is_quick(has_replies: Bool) -> Bool {
  var stream = Stream.new(), days = List<Duration>()
  for day in 0..6 {
    var times = List<Duration>()
    for n in 0..720 {
      began = Clock.monotonic()
      _ = add(edit stream, words("footer", 12) + words("t{day}_{n}", 40), 2m)
      if has_replies {
        _ = add(edit stream, words("footer", 12) + words("t{day}_{n}", 30), 0s)
      }

      times.push(Clock.monotonic() - began)
    }

    days.push(median(times))
  }

  Console.print("a ticket's median time on each day of a steady feed: {days}")
  stream.live_stories().size == 1440 and days[5] <= 5 * days[2]
}

fn main() -> u8 {
  var rng = random.new(1)
  checks = [
    drawn_digest_is_quick(edit rng, 1, 15),
    drawn_digest_is_quick(edit rng, 3, 5),
    drawn_digest_is_quick(edit rng, 4, 15),
    steady_feed_is_quick(false),
    steady_feed_is_quick(true),
    digest_is_quick(40_000, [], 0.001581139, 1s),
    digest_is_quick(40_000, ["namew0"], 0.002677038, 1s),
    digest_is_quick(8000, words("own", 500_000), 0.000443678, 5s),
  ]

  if checks.has(false) { 1 } else { 0 }
}
