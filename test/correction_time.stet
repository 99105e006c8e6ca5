// Checks that a correction's time doesn't depend on stories that have nothing to do with it, and
// that it grows only in step with the story that it divides. An argument sets the number of items
// in the largest story. It exits with 1 if either check fails.
import random
import stories { ItemId, Options, Stream, StoryId }
import ./common/helpers { best_of_three, median }

table Ballast     | title: Str {
  live_stories    | "other live stories"
  retired_stories | "retired stories"
  parted_stories  | "other stories that are kept apart in pairs"
  // Each took the place of the one before, and the first identifier is the one that's used.
  merged_stories  | "earlier identifiers of the same story"
}

type Action = split | move | merge

const start = Moment.epoch()

// `home` leads to a story about a fault.
type Trial { stream: Stream, home: StoryId, times: Map<Action, List<Duration>> = Map() }

fn Trial.new(ballast: Ballast, amount: Int) -> Trial {
  var stream = Stream.new()
  first = stream.add(start, ["cannot", "login"])
  others = ["403", "500"].map(code => stream.add(start, ["cannot", "login", code]).item)
  for n in 0..amount {
    match ballast {
      :live_stories | :retired_stories => _ = stream.add(start, ["id{n}"])
      :parted_stories => {
        _ = stream.add(start, ["id{n}"])
        _ = stream.split([stream.add(start, ["id{n}", "tag{n}"]).item])
      }
      :merged_stories => _ = stream.merge(first.story, stream.split(others).story)
    }
  }

  if ballast == :retired_stories {
    for hours in [30, 60] { _ = stream.add(start + hours * 1h, ["cannot", "login"]) }
  }

  Trial { stream, home: first.story }
}

fn Trial.add(edit self, terms: [Text]) -> ItemId {
  @stream.add(@stream.now() else panic("it has had an item"), terms).item
}

// Leaves the fault's story with all the items that it had, and a few more.
fn Trial.correct(edit self, round: Int) {
  one = @add(["cannot", "login", "one{round}"])
  two = @add(["cannot", "login", "two{round}"])
  began = Clock.monotonic()
  split = @stream.split([one]).story
  after_split = Clock.monotonic()
  _ = @stream.move([two], split)
  after_move = Clock.monotonic()
  _ = @stream.merge(@home, split)
  @times.get_or_insert(:merge, []).push(Clock.monotonic() - after_move)
  @times.get_or_insert(:move, []).push(after_move - after_split)
  @times.get_or_insert(:split, []).push(after_split - began)
}

// The two streams take turns, and their median times are compared, so that other work on the
// machine doesn't decide the answer.
fn is_steady(ballast: Ballast) -> Bool {
  var few = Trial.new(ballast, 60), many = Trial.new(ballast, 60_000)
  for round in 0..21 {
    few.correct(round)
    many.correct(round)
  }

  times = Action.all.map(action => (median(few.times[action]), median(many.times[action])))
  Console.print("beside 60 and 60,000 {ballast.title}: {times}")

  // The clock only counts microseconds.
  times.all(((short, long)) => long <= 4 * (short + 1us))
}

// Makes one story of 30-term items, and returns the time that it takes to split off half of them.
fn time_large_split(item_count: Int, half_life: Duration) -> Duration {
  var rng = random.new(1), stream = Stream.new(Options { half_life })
  for n in 0..item_count {
    terms = List.filled_by(30, i => if i < 15 {
      "s{n / 100 + rng.below(20)}"
    } else {
      "w{rng.below(100_000)}"
    })

    story = stream.add(start + n * 1s, terms).story
    if stream.resolve(0) != story { _ = stream.merge(0, story) }
  }

  (split, merge) = best_of_three(() => {
    began = Clock.monotonic()
    story = stream.split(List.filled_by(item_count / 2, n => ItemId(2 * n))).story
    after_split = Clock.monotonic()
    _ = stream.merge(0, story)
    (after_split - began, Clock.monotonic() - after_split)
  })

  Console.print("{item_count} items, half-life {half_life}: split in {split}, merged in {merge}")
  split
}

// A small story fits in the processor's cache, so its items can be a few times as quick. With the
// short half-life, the story's items span thousands of them.
fn grows_in_step(item_count: Int) -> Bool {
  small = time_large_split(item_count / 100, 12h)
  large = time_large_split(item_count, 12h)
  large <= 10 * 100 * small and time_large_split(item_count, 1s) <= 3 * large
}

fn main() -> u8 {
  item_count = if Env.args().first() is some(arg) { arg.to_int() else 0 } else { 20_000 }
  if item_count < 10_000 {
    Log.line("give the number of items in the largest story, which is at least 10000")
    return 2
  }

  unsteady_count = Ballast.all.count(ballast => not is_steady(ballast))
  if grows_in_step(item_count) and unsteady_count == 0 { 0 } else { 1 }
}
