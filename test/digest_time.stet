// Checks that an item that's about as near to thousands of others is still quick. It exits with 1
// if one is slow, or gets the wrong answer.
import stories { Arrival, Resemblance, StoryId, Stream }

fn words(prefix: Str, count: Int) -> List<Text> { List.filled_by(count, n => "{prefix}w{n}") }

fn add(edit stream: Stream, terms: [Text], gap: Duration = 2s) -> Arrival {
  stream.add((stream.now() else Moment.epoch()) + gap, terms)
}

// The digest names every alert, and has `extra` as well.
fn digest_is_quick(alert_count: Int, extra: [Text], similarity: F64, limit: Duration) -> Bool {
  var stream = Stream.new()
  names = words("name", alert_count)
  for name in names { _ = add(edit stream, [name] + words(name, 9)) }
  terms = names + extra
  began = Clock.monotonic()
  digest = add(edit stream, terms)
  spent = Clock.monotonic() - began
  Console.print("a digest of {alert_count} alerts, with {extra.size} more terms: {spent}")
  digest.verdict == :first_report
    and digest.story == StoryId(alert_count)
    and digest.nearest == Resemblance { item: 0, similarity }
    and spent <= limit
}

fn main() -> u8 {
  checks = [
    digest_is_quick(40_000, [], 0.001581139, 1s),
    digest_is_quick(40_000, ["namew0"], 0.002677038, 1s),
    digest_is_quick(8000, words("own", 500_000), 0.000443678, 5s),
  ]

  if checks.has(false) { 1 } else { 0 }
}
