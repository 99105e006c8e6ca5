// Follows a few days of headlines, and prints what the package makes of each.
import stories { Arrival, Options, Stream, StoryId }
import unicode

// Each headline comes with its hour.
const feed: List<(Int, Text)> = [
  (0, "Smoke seen over the harbor district"),
  (0, "Council debates the transit budget"),
  (1, "Crews called to a warehouse fire"),
  (1, "Council debates transit budget tonight"),
  (2, "Harbor district schools close as smoke spreads"),
  (2, "Crews called to a warehouse fire"),
  (3, "Warehouse fire crews report two injured"),
  (4, "Warehouse fire is the source of harbor district smoke"),
  (5, "Crews fight warehouse fire as smoke covers harbor district"),
  (6, "Crews fight the warehouse fire in the harbor district"),
  (9, "Council passes transit budget, fares to rise"),
  (30, "Police suspect arson in harbor warehouse fire"),
  (60, "Police charge former owner with warehouse arson"),
  (61, "Council debates the transit budget"),
]

const stop_words: List<Text> = ["a", "as", "in", "is", "of", "over", "the", "to", "with"]

// The package compares terms exactly, so it's for the caller to fold case and drop small words.
// Headlines have no footers or signatures, but tickets do, and those should be dropped too.
fn terms_of(headline: Str) -> List<Text> {
  unicode
    .split_where(headline, c => not unicode.is_letter(c) and not unicode.is_digit(c))
    .map(word => unicode.fold_full(word))
    .filter(word => not word.is_empty() and not stop_words.has(word))
}

fn print_arrival(arrival: Arrival) {
  (hour, headline) = feed[Int(arrival.item)]
  label = arrival.verdict.name.replace("_", " ").pad_end(12)
  Console.print("{"{hour}h".pad_start(3)}  story {arrival.story}  {label}  {headline}")

  indent = " ".repeat(30)
  if arrival.verdict == :development {
    Console.print("{indent}new: {arrival.new_terms.join(", ")}")
  }

  if arrival.nearest is some(nearest) {
    Console.print("{indent}like: {feed[Int(nearest.item)].1} ({nearest.similarity.to_fixed(2)})")
  }

  for story in arrival.merged {
    Console.print("     (story {story} has merged into story {arrival.story})")
  }
}

fn print_summary(stream: Stream, story: StoryId) {
  leading = stream.vocabulary(story).first_items(4).map(entry => entry.term).join(", ")
  Console.print("story {story}, {stream.members(story).size.with_noun("item", "items")}: {leading}")
}

fn main() {
  var stream = Stream.new(Options { max_leap: 1h })
  for (hour, headline) in feed {
    // A real feed would take this from a clock that it trusts, so that max_leap can refuse a
    // misdated item.
    now = Moment.epoch() + hour * 1h
    for story in stream.advance(now) { Console.print("     (story {story} has retired)") }
    print_arrival(stream.add(now, terms_of(headline)))
  }

  Console.print("\nStill live:")
  for story in stream.live_stories() { print_summary(stream, story) }
}
