// Items that are dated ahead of the stream, and how far `max_leap` guards against them.
import stories { Options, Refusal, Stream }
import ./helpers { hear, start, stream_of }

test "by default, an item with the wrong year is refused, and a later copy is still a repeat" {
  var stream = Stream.new()
  _ = hear(edit stream, "quake japan")
  _ = hear(edit stream, "bank rates", 1h)
  expect hear(edit stream, "typo", 87_600h) fails Refusal.too_far_ahead(87_599h)
  expect stream.live_stories() == [0, 1] and stream.now() == start + 1h
  again = hear(edit stream, "quake japan", 2h)
  expect again.item == 2 and again.verdict == :repeat and again.story == 0
}

test "by default, an item can be 30 days ahead, and advance crosses a longer gap" {
  var stream = Stream.new()
  _ = hear(edit stream, "quake japan")
  expect hear(edit stream, "bank rates", 720h + 1us) fails Refusal.too_far_ahead(720h + 1us)
  expect hear(edit stream, "bank rates", 720h).retired == [0]
  expect hear(edit stream, "jury verdict", 2000h) fails Refusal.too_far_ahead(1280h)
  _ = stream.advance(start + 2000h)
  expect hear(edit stream, "jury verdict", 2000h).item == 2
}

test "without max_leap, an item with the wrong year retires every story" {
  var stream = Stream.new(Options { max_leap: none })
  _ = hear(edit stream, "quake japan")
  _ = hear(edit stream, "bank rates", 1h)
  expect hear(edit stream, "typo", 87_600h).retired == [0, 1]
}

test "by default, an item that's over 30 days ahead leaves the story live and the clock alone" {
  leap = each(720h + 1us, 87_600h)
  var stream = stream_of(["quake hits coast"])
  expect hear(edit stream, "bank rates", leap) fails Refusal.too_far_ahead(leap)
  expect stream.is_live(0) and stream.now() == start
}

test "an item can be as far ahead as max_leap allows, even if that's over 30 days" {
  (options, leap) = each(
    (Options {}, 720h),
    (Options { max_leap: none }, 87_600h),
    (Options { max_leap: 1000h }, 1000h),
  )

  var stream = stream_of(["quake hits coast"], options)
  bank = hear(edit stream, "bank rates", leap)
  expect bank.verdict == :first_report and bank.story == 1 and bank.retired == [0]
}

test "an item that's more than max_leap ahead is refused, and advance crosses a real gap" {
  var stream = Stream.new(Options { max_leap: 24h })
  first = hear(edit stream, "quake hits coast", 1000h)
  expect hear(edit stream, "typo", 1024h + 1us) fails :too_far_ahead(_)
  expect stream.now() == start + 1000h and stream.is_live(first.story) and stream.item_count() == 1
  expect hear(edit stream, "quake hits coast", 1024h).verdict == :repeat

  expect stream.advance(start + 5000h) == [first.story]
  expect hear(edit stream, "after the outage", 5000h).verdict == :first_report
}

test "a refusal says how far ahead of the stream the item was" {
  leap = each(24h + 1us, 30h, 100_000h)
  var stream = Stream.new(Options { max_leap: 24h })
  _ = hear(edit stream, "quake hits coast", 5h)
  expect hear(edit stream, "typo", 5h + leap) fails Refusal.too_far_ahead(leap)
  expect hear(edit stream, "", 5h + leap) fails :no_terms
}

expect "{Refusal.too_far_ahead(90s)}"
  == "the item is 90s ahead of the stream, which is more than max_leap"

test "an item within max_leap retires only the stories that were that close to retiring" {
  var stream = Stream.new(Options { max_leap: 1h })
  quake = hear(edit stream, "quake hits coast").story
  vote = hear(edit stream, "council passes budget", 1us).story
  _ = stream.advance(start + 47h)
  expect hear(edit stream, "typo", 48h).retired == [quake] and stream.is_live(vote)
}

test "a max_leap that reaches retire_after lets one item retire every story" {
  var stream = Stream.new(Options { max_leap: 72h })
  quake = hear(edit stream, "quake hits coast").story
  vote = hear(edit stream, "council passes budget").story
  expect hear(edit stream, "typo", 60h).retired == [quake, vote]
}

test "leaps add up, since each is measured from the one before" {
  var stream = Stream.new(Options { max_leap: 24h })
  quake = hear(edit stream, "quake hits coast").story
  expect hear(edit stream, "typo", 24h).retired.is_empty()
  expect hear(edit stream, "another slip", 48h).retired == [quake]
}

test "max_leap doesn't cover the first item, and a misdated one stops stories retiring" {
  var stream = Stream.new(Options { max_leap: 1h })
  _ = hear(edit stream, "typo", 100_000h)
  quake = hear(edit stream, "quake hits coast").story
  expect stream.advance(start + 1000h).is_empty() and stream.is_live(quake)

  // By that clock, its terms were forgotten long ago.
  expect stream.vocabulary(quake).is_empty()
}

test "with the clock set first, as in the README, max_leap covers the first item" {
  var stream = Stream.new(Options { max_leap: 1h })
  _ = stream.advance(start)
  expect hear(edit stream, "typo", 100_000h) fails Refusal.too_far_ahead(100_000h)
  quake = hear(edit stream, "quake hits coast")
  expect hear(edit stream, "typo", 60h) fails Refusal.too_far_ahead(60h)

  _ = stream.advance(start + 2h)
  warning = hear(edit stream, "quake coast tsunami warning", 2h)
  expect warning.verdict == :development and warning.story == 0
  expect warning.new_terms == ["tsunami", "warning"] and warning.nearest?.item == quake.item
  expect stream.advance(start + 50h) == [quake.story]
}
