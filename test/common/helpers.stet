// What the scripts in test/ share.
import stories { Arrival, Stream }

pub fn words(prefix: Str, count: Int) -> List<Text> { List.filled_by(count, n => "{prefix}w{n}") }

// Adds an item that's dated `gap` after the stream's clock.
pub fn add(edit stream: Stream, terms: [Text], gap: Duration) -> Arrival {
  stream.add((stream.now() else Moment.epoch()) + gap, terms)
}

// Runs a trial three times, so that other work on the machine doesn't decide the answer. A trial
// returns its time and anything else that it found, and this returns those of the quickest.
pub fn best_of_three<T, E>(trial: fn() -> (Duration, T) fails E) -> (Duration, T) {
  var best = trial()
  for _ in 0..2 {
    next = trial()
    if next.0 < best.0 { best = next }
  }

  best
}

pub fn median(times: [Duration]) -> Duration { times.sorted()[times.size / 2] }
