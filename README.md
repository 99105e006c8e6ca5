# stories
A Stet package that sorts a feed of news items or support tickets into running stories. Give it each item as a timestamp and a bag of terms. It says whether that's a first report, a development or a repeat, which terms are new, and which earlier item it most resembles. Older terms fade, stories that converge are merged, and quiet ones retire.

Add it to your project with `stet add PATH/TO/THIS/FOLDER news/stories`, and then:

```stet
import news/stories { Options, Stream }

fn main() {
  // Set the stream's clock from one that you trust before each item. An item that's dated more than
  // max_leap after it is refused.
  var stream = Stream.new(Options { max_leap: 1h })
  start = Moment.from_seconds(1_800_000_000)
  _ = stream.advance(start)
  _ = stream.add(start, ["quake", "hits", "coast"])

  _ = stream.advance(start + 2h)
  arrival = stream.add(start + 2h, ["quake", "coast", "tsunami", "warning"])
  Console.print("{arrival.verdict.name} in story {arrival.story}: {arrival.new_terms.join(", ")}")
  if arrival.nearest is some(nearest) { Console.print("most like item {nearest.item}") }
}
```
```text
development in story 0: tsunami, warning
most like item 0
```

Terms are compared exactly, so fold their case and drop words such as "the" first. demo/main.stet does that for a few days of headlines. Run it with `stet run demo/main.stet`.

## Calls
| Call | What it does |
|-|-|
| `add(at, terms)` | Sorts an item, and returns an `Arrival`. It fails with `:no_terms` or `:too_far_ahead`. |
| `advance(time)` | Lets time pass with no item, and returns the stories that retire. |
| `story_of(item)` | The story that an item is in now. |
| `resolve(story)` | The story that this one was merged into, or else itself. The next three follow merges too. |
| `is_live(story)` | Whether it can still gain items. |
| `members(story)` | Its items, in the order that they arrived. |
| `vocabulary(story)` | The terms that a live story remembers, heaviest first. The first few make a label. |
| `live_stories()`, `item_count()`, `now()` | The live stories, the number of items, and the latest time given. |

An `Arrival` has the `item` and its `story`, the `verdict`, the `new_terms` and their share of the item (`novelty`), the `nearest` earlier item, and the stories that were `merged` or `retired`. Items are numbered from 0, so `Int(item)` indexes your own list of them.

## How it decides
A term weighs more the more often the item has it, and up to half less the more live stories have it. A story's vocabulary is the sum of its items' weights, each faded by its age. Similarity is the cosine of two sets of weights, from 0 to 1.

| Option | Default | Meaning |
|-|-|-|
| `join_similarity` | 0.3 | An item that's no copy or near copy joins the most similar live story that reaches this. Otherwise it's a `:first_report`. |
| `near_copy_similarity` | 0.9 | An item whose `nearest` reaches this is a near copy, and joins that item's story. It may be above or below the other thresholds, or none to turn this off. |
| `development_novelty` | 0.25 | An item that joins is a `:development` if its novelty reaches this. Otherwise it's a `:repeat`. |
| `merge_similarity` | 0.4 | Two live stories merge when they reach this. It can't be less than `join_similarity`. |
| `half_life` | 12h | How long an item's weight in its story takes to halve. |
| `forget_after` | 72h | A term is new again when the story hasn't had it for this long. |
| `retire_after` | 48h | A story retires when nothing has arrived for it for this long. |
| `max_leap` | 720h | An item that's dated more than this after `now()` is refused. With none, there's no limit. See below. |

A near copy, such as a piece that's sent again with a byline, follows its nearest item even if that story has moved on or another is more similar. Its new terms are those that its nearest item lacks and the story doesn't remember, and their share makes it a development or a repeat as usual. One word counts for more in a short item: four words with a fifth added are at 0.89, so by default that's no near copy, and can be a first report. A longer item can fall short too, if other stories have taken up its words.

It counts terms and doesn't read them, so an item that changes one decisive word is a repeat. That word is still in `new_terms`. The defaults were only tried on made-up feeds, so tune them on yours.

## Misdated items
The stream's clock is the latest time that it has been given, and never goes back. So an item that's dated in the future retires stories early, and then none retires, or frees its memory, until the real time catches up. If it's more than `forget_after` ahead, other stories' `vocabulary` is empty too.

The default `max_leap` of 30 days refuses an item that's dated a year or more ahead. One that's dated in the past is accepted as late. The package can't tell a misdated item from a real gap, and `max_leap` only limits how far one item can move a clock that's already set:
- An item that's less far ahead is accepted, and can still retire every story. With the defaults, any that's from 48h to 30 days ahead does.
- It doesn't cover a first item, or the time that you give to `advance`. A first item that's dated years ahead is accepted, and no story retires for years.
- After a real gap that's longer than `max_leap`, every item is refused until you call `advance`.
- Leaps add up. Each is measured from the clock, which the one before has moved.

So do as the example does. Call `advance` with a clock that you trust before each item, including the first, and set a short `max_leap`. An item can retire a story up to `max_leap` early, so keep it well below `retire_after`.

## What's proved
These hold for every feed and all options.

**Items and stories**
- Every accepted item is in exactly one story, and `members` lists it once.
- A first report begins a new story, and is alone in it. Any other item goes to a story that was already live.
- An item that joins a story is a development exactly when its `novelty` reaches `development_novelty`.
- An exact copy of an item in a live story is a repeat with no new terms, and goes to that story. Its `nearest` has the same terms.
- An item whose `nearest` has a similarity of at least `near_copy_similarity` is never a first report, and ends up in that item's story. Finding the nearest item, and their similarity, are only tested.
- `new_terms` are terms of the item, each once and in sorted order. A first report's are all of its terms.
- `nearest`, if there is one, is an earlier item of a live story.

**Merges**
- A story's identifier leads to all the items that it ever led to, through any number of merges.
- `merged` lists exactly the stories that the item caused to merge, each once. They were live, and now lead to the item's story. `advance` merges nothing.

**Retirement**
- A story is live exactly while one of its items arrived less than `retire_after` ago, by the stream's clock. `live_stories` lists exactly those, oldest first.
- A retired story stays retired, with the same items.
- `retired`, and what `advance` returns, list exactly the stories that retired in that call, each once.

**Refusals**
- An item is refused exactly if it has no terms or breaks `max_leap`. The failure says which, and nothing changes.
- With the default `max_leap`, and once the stream has a clock, no item moves it more than 30 days.
- Unless `max_leap` is none, and once the stream has a clock, an item only retires stories that were within `max_leap` of retiring.

**Calls**
- `add` and `advance` always end, and no index or count in the package goes out of range.
- `advance`, `members`, `vocabulary` and `live_stories` never panic. `add` can only panic in the search for the nearest item, which checks on each call that a story that shares a term has an item that does. The rules above are about calls that return.

## What's only tested
The proofs say nothing of what the weights are, so all that depends on them is only tested:
- whether an item that isn't a copy or a near copy joins a story, and which one
- which terms of an item that joins a story are new, and its `novelty`, unless it's an exact copy
- whether it has a `nearest` item, that none is nearer, and their similarity
- which stories merge, and which of them keeps its identifier
- `vocabulary`

So are the defaults, the order of `merged` and `retired`, that a copy's `nearest` is the first with those terms, that the search for the nearest item never panics, that weights stay finite, that retired stories' terms are freed, and the times below. Most of these are compared with a plain version (tests/model.tests) on generated feeds, with every option varied.

Options are checked when they're made. It's a panic to give a threshold that isn't above 0 and at most 1, a period that isn't more than zero, or a `merge_similarity` that's less than `join_similarity`.

## Time and memory
test/large_feeds.stet times five feeds of 30-term items. With 100,000 items, an item took about 60 µs among 400 live stories, 180 µs among 8,600, 220 µs when a single story held them all, and 190 µs among five stories whose items often mention each other.

An item's time grows with the number of live stories, and of their items, that share a term with it. test/item_time.stet checks that it doesn't grow with the rest. But a story that never goes quiet keeps all of its items, and each is a candidate for `nearest`. So if its items keep using the same words, each takes longer than the last: 60,000 such items took 23 s in all. It's worse the more words they share: 30,000 re-runs of one 29-word piece, each with a tag of its own, took about 35 s.

A live story keeps its items' terms. That's about 2 KB for a 30-term item, or 10 KB if no earlier item had any of its terms. Once it retires, up to about 100 bytes an item are kept, so that identifiers keep working. A stream lives in memory, and the same calls in the same order rebuild it.
