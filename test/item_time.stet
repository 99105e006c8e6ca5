// Checks that an item's time doesn't depend on anything that shares no term with it. The same drawn
// items go to a stream that holds a little of such ballast, and to one that holds a lot. It exits
// with 1 if they're much slower in the second.
import random
import stories { Options, Stream, StoryId }
import ./common/helpers { median }

table Ballast      | gap: Duration | title: Str {
  live_stories     | 1m            | "other live stories"
  // These items are far enough apart that stories go on retiring among them.
  retired_stories  | 10m           | "retired stories"
  earlier_items    | 1m            | "earlier items and terms of the same stories"
  earlier_copies   | 1m            | "earlier copies in the same stories"
  earlier_statuses | 1m            | "status terms, and earlier statuses of the same stories"
}

type Event = report | copied_report | rerun | aside | stray | merge

const start = Moment.epoch()
const subject_count = 3
const words_each = 12

// `homes` has each subject's story.
type Trial {
  stream: Stream,
  homes: List<StoryId>,
  at: Moment = start,
  merges: Int = 0,
  times: Map<Event, List<Duration>> = Map(),
}

fn Trial.new(ballast: Ballast, amount: Int) -> Trial {
  var options = Options {}
  if ballast == :earlier_statuses {
    options.status_terms = List.filled_by(amount, n => "id{n}")
    for subject in 0..subject_count { options.status_terms += subject_words(subject) }
  }

  var stream = Stream.new(options)
  _ = stream.advance(if ballast == :retired_stories { start - 100h } else { start })
  for n in 0..amount {
    terms = match ballast {
      :live_stories | :retired_stories => ["id{n}"]
      :earlier_items | :earlier_statuses => former_terms(n % subject_count) + ["id{n}"]
      :earlier_copies => former_terms(n % subject_count)
    }

    _ = stream.add(start - 1000h, terms)
  }

  // The former terms have faded, so these items turn their stories to the subjects.
  homes = List.filled_by(subject_count, subject => {
    stream.add(start, former_terms(subject) + subject_words(subject)).story
  })

  Trial { stream, homes }
}

fn former_terms(subject: Int) -> List<Text> { ["s{subject}a", "s{subject}b"] }

fn subject_words(subject: Int) -> List<Text> { List.filled_by(words_each, n => "s{subject}w{n}") }

fn draw_words(edit rng: random.Rng, subject: Int, count: Int) -> List<Text> {
  List.filled_by(count, _ => "s{subject}w{rng.below(words_each)}")
}

fn draw_items(edit rng: random.Rng, event: Event) -> List<List<Text>> {
  subject = rng.below(subject_count)
  words = draw_words(edit rng, subject, 5)
  own = List.filled_by(3, _ => "x{rng.below(1_000_000_000)}")
  match event {
    :report => [words]
    :copied_report => [words, words]
    // A report with all of its subject's words, and then a near copy of it.
    :rerun => [subject_words(subject) + own[..1], subject_words(subject) + own[..2]]
    :aside => [words + draw_words(edit rng, (subject + 1) % subject_count, 3)]
    :stray => [own]
    // These begin a story, and draw it toward the subject until they merge.
    :merge => [own] + List.filled_by(4, _ => own + draw_words(edit rng, subject, 6))
  }
}

fn Trial.add(edit self, event: Event, items: [List<Text>], gap: Duration) {
  began = Clock.monotonic()
  for terms in items {
    @at += gap
    @merges += @stream.add(@at, terms).merged.size
  }

  @times.get_or_insert(event, []).push(Clock.monotonic() - began)
}

// Whether the items caused merges, and each subject still has a live story of its own.
fn Trial.went_as_planned(self) -> Bool {
  live = @homes.filter(home => @stream.is_live(home)).filter_map(home => @stream.resolve(home))
  @merges > 0 and Set.of(live).size == subject_count
}

// The two streams take turns, and their median times are compared, so that other work on the
// machine doesn't decide the answer.
fn is_steady(ballast: Ballast) -> Bool {
  var few = Trial.new(ballast, 60), many = Trial.new(ballast, 60_000), rng = random.new(1)
  for _ in 0..21 {
    for event in Event.all {
      items = draw_items(edit rng, event)
      few.add(event, items, ballast.gap)
      many.add(event, items, ballast.gap)
    }
  }

  times = Event.all.map(event => (median(few.times[event]), median(many.times[event])))
  Console.print("beside 60 and 60,000 {ballast.title}: {times}")
  few.went_as_planned()
    and many.went_as_planned()
    // The clock only counts microseconds.
    and times.all(((short, long)) => long <= 4 * (short + 1us))
}

fn main() -> u8 {
  if Ballast.all.count(ballast => not is_steady(ballast)) == 0 { 0 } else { 1 }
}
