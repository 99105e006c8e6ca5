// The earlier item that an item most resembles.
import stories { Options, Resemblance, Stream }
import ./helpers { hear }

test "the nearest item is the most similar, and the earliest of a tie" {
  var stream = Stream.new()
  first = hear(edit stream, "a b c d")
  expect first.nearest is none
  second = hear(edit stream, "a b e f")
  expect hear(edit stream, "a b g h").nearest == Resemblance { item: first.item, similarity: 0.5 }
  expect hear(edit stream, "a e f i").nearest == Resemblance { item: second.item, similarity: 0.75 }
  expect hear(edit stream, "x y").nearest is none
}

test "the earliest of a tie is nearest, even if it has gone to a newer story" {
  var stream = Stream.new(Options { merge_similarity: 1.0 })
  for text in ["a b c d", "e f g h", "i j k l", "m n o p", "i j k q"] {
    _ = hear(edit stream, text)
  }

  if each(false, true) {
    _ = stream.merge(0, 2)
  } else {
    _ = stream.merge(0, 3)
    _ = stream.move([0], 2)
  }

  expect stream.story_of(0) == 2
  expect hear(edit stream, "a e").nearest?.item == 0
}

test "a first report can still resemble an item, however faded" {
  var stream = Stream.new(Options { half_life: 1ms })
  first = hear(edit stream, "a b c d")
  _ = hear(edit stream, "c d e f", 1h)
  late = hear(edit stream, "a b x y", 1h)
  expect late.verdict == :first_report
  expect late.nearest == Resemblance { item: first.item, similarity: 0.5 }
}
