# stories
This Stet package sorts a feed of news items or support tickets into running stories, so that a reader can follow a few stories and skip the repeats.

You give it each item as a timestamp and a list of terms. It puts the item in a story, and tells you whether it's a first report, a new development or a repeat. It also tells you which terms are new, and which earlier item is nearest to it. A story's older terms fade, stories that grow alike are merged, and a story that falls quiet is retired. Until then, we call it live. An editor can correct the sorting.

## Sorting a feed
Add the package to your project with `stet add PATH/TO/THIS/FOLDER news/stories`. This program sorts three headlines:

```stet
import news/stories { Options, Stream }

const feed: List<(Duration, List<Text>)> = [
  (0h, ["quake", "hits", "coast"]),
  (2h, ["quake", "coast", "tsunami", "warning"]),
  (3h, ["tsunami", "warning", "hits", "coast"]),
]

fn main() {
  var stream = Stream.new(Options { max_leap: 1h })
  for (after, terms) in feed {
    // Set the stream's clock from one that you trust before each item. An item that's dated more
    // than max_leap after it is refused.
    now = Moment.from_seconds(1_800_000_000) + after
    _ = stream.advance(now)

    arrival = stream.add(now, terms)
    Console.print("item {arrival.item}: {arrival.verdict.name} in story {arrival.story}")
    if not arrival.new_terms.is_empty() { Console.print("  new: {arrival.new_terms.join(", ")}") }
    if arrival.nearest is some(nearest) { Console.print("  most like item {nearest.item}") }
  }
}
```
```text
item 0: first_report in story 0
  new: coast, hits, quake
item 1: development in story 0
  new: tsunami, warning
  most like item 0
item 2: repeat in story 0
  most like item 1
```

Terms are compared exactly, so fold their case and drop words such as "the" first. **Drop footers, signatures and other boilerplate too,** or unrelated items can end up in one story. Read the [limits](#limits) before you hide repeats from anyone.

For a longer example, run `stet run demo/main.stet`, which follows a few days of headlines.

## What's proved
These rules hold for every feed, any corrections and all options.

- **Items.** Every accepted item is in exactly one story. A first report begins a story of its own, and any other item joins one that was live. An item's new terms are its own, and all of a first report's terms are new. Its nearest item is an earlier one in a live story.
- **Copies.** An exact copy of an item in a live story is a repeat in that story. It has no new terms, and its nearest item has the same terms. A [near copy](#copies) is never a first report, and ends up in its nearest item's story.
- **Verdicts.** An item that joins a story is a development exactly when the share of it that's new reaches your threshold, or it changes the story's [status](#status-terms). If it also causes merges, the proof only shows that for one of the stories that merge.
- **Statuses.** A live story's status comes from the latest-dated item that it now has, among those with a status term. A tie goes to the later arrival, and an exact copy never counts.
- **Merges.** A merged story's identifier always leads where its successor's does. An identifier keeps leading to its items, unless an editor takes them out. Time alone merges nothing, and the stories that an item merges all go into its own.
- **Retirement.** A story is live exactly while one of its items arrived less than `retire_after` ago, by the stream's clock. A retired story stays retired, with the same items.
- **Misdated items.** Once the stream has a clock, no item retires a story more than `max_leap` early. By default, no item moves the clock more than 30 days.
- **Corrections.** A split or a move takes exactly the listed items and those of their story with the same terms. They never again share a story with those that they left, unless an editor puts them together. A correction returns the story that they end up in, and changes neither the clock nor the number of items. Being kept apart is mutual, and only live stories are kept apart.
- **Reports.** Each call lists exactly the stories that it merged or retired, once each. `members` lists exactly a story's items, and `live_stories` exactly the live stories, each once and in order.
- **Refusals.** An item or a correction is refused exactly when one of the reasons below applies. The failure gives the first of them, and nothing changes.
- **Panics.** `add`, `advance` and the corrections always end, and no index or count goes out of range. The corrections, `advance`, `members`, `vocabulary`, `status`, `live_stories` and `kept_apart_from` never panic. `add` could only panic in the search for the nearest item, which checks on every call that a story that shares a term has an item that does. The rules above are about calls that return.

## What's only tested
The proofs say nothing about how terms are weighed. So unless an item is an exact copy, it's only tested which story it joins, which of its terms are new there and what share they make, and which item is nearest and how near. It's also only tested which stories merge, which of them keeps its identifier, what `vocabulary` returns, and that a story keeps no trace of the weights of items that left it.

These are only tested too:
- An item that causes merges is judged by the story that it joined.
- Status terms change no other answer, except to turn a repeat into a development.
- No more stories are kept apart than the rules say.
- `merged` and `retired` are in the right order, and a copy's nearest item is the first with those terms.
- The search for the nearest item never panics, and weights stay finite.
- The defaults and the times are those below, and a retired story's terms are freed.

Most of this is compared with a plain version, tests/model.tests, on generated feeds and corrections with every option varied.

## Calls
| Call | What it does |
|-|-|
| `add(at, terms)` | It sorts an item, and returns an `Arrival`. It fails with `:no_terms`, or with `:too_far_ahead` if the item breaks `max_leap`. |
| `advance(time)` | It lets time pass with no item, and returns the stories that retire. |
| `story_of(item)` | It returns the story that an item is in now. |
| `resolve(story)` | It returns the story that this one was merged into, or else this one. Every other call that takes a story follows merges too. |
| `is_live(story)` | It says whether the story can still gain items. |
| `members(story)` | It lists the story's items, in the order that they arrived. |
| `vocabulary(story)` | It lists the terms that a live story remembers, heaviest first. The first few make a label. |
| `status(story)` | It lists a live story's status terms, in sorted order. There are none if the story has retired or doesn't exist. |
| `split(items)`, `move(items, story)`, `merge(a, b)` | These are an editor's [corrections](#corrections). |
| `kept_apart_from(story)` | It lists the live stories that the stream will never merge this one with, lowest first. |
| `live_stories()`, `item_count()`, `now()` | These return the live stories (oldest first), the number of items and the stream's clock. |

An `Arrival` has the `item` and its `story`, the `verdict`, the `new_terms` in sorted order and their share of the item (`novelty`), the `nearest` earlier item, and the stories that were `merged` or `retired`. Items are numbered from 0, so `Int(item)` indexes your own list of them.

The stream's clock is the latest time that it has been given, and never goes back. An item that's dated before it is accepted as late. Its terms fade and are forgotten by its own timestamp, but it keeps its story live from when it arrived.

## How it decides
A term weighs more the more often the item has it, and up to half less the more live stories have it. A story's vocabulary is the sum of its items' weights, each faded by its age. Similarity is the cosine of two sets of weights, from 0 to 1.

| Option | Default | Meaning |
|-|-|-|
| `join_similarity` | 0.3 | An item that's no copy or near copy joins the most similar live story that reaches this. Otherwise it's a `:first_report`. |
| `near_copy_similarity` | 0.9 | An item whose `nearest` reaches this is a near copy. It may be above or below the other thresholds, or none to turn this off. |
| `development_novelty` | 0.25 | An item that joins is a `:development` if its novelty reaches this. Otherwise it's a `:repeat`. |
| `merge_similarity` | 0.4 | Two live stories merge when they reach this, unless they're kept apart. |
| `half_life` | 12h | An item's weight in its story takes this long to halve. |
| `forget_after` | 72h | A term is new again when the story hasn't had it for this long. |
| `retire_after` | 48h | A story retires when nothing has arrived for it for this long. |
| `max_leap` | 720h | An item that's dated more than this after `now()` is refused. With none, there's no limit. |
| `status_terms` | `[]` | An item that changes its story's status is a `:development`, however low its novelty. |

It's a panic to make options with a threshold that isn't above 0 and at most 1, a period that isn't more than zero, or a `merge_similarity` that's less than `join_similarity`.

The closest pair of stories merges first, and one item can cause several merges. In any merge, the story with more items keeps its identifier, or the older if they have as many.

### Copies
An exact copy has the same terms as an item in a live story, each as many times, in any order and with any timestamp.

A near copy, such as a piece that's sent again with a byline, joins its nearest item's story, even if that has moved on or another is more similar. Its new terms are those that its nearest item lacks and the story doesn't remember. In every other way, it's an ordinary item.

### Status terms
"Warning lifted" differs from "warning issued" by one word. If you name such words, a desk that hides repeats still sees the change:

```stet
import news/stories { Options, Stream }

fn main() {
  var stream = Stream.new(Options { status_terms: ["issued", "lifted"] })
  now = Moment.from_seconds(1_800_000_000)
  _ = stream.advance(now)
  _ = stream.add(now - 2h, ["japan", "coast", "tsunami", "warning", "issued"])

  arrival = stream.add(now, ["japan", "coast", "tsunami", "warning", "lifted"])
  Console.print("{arrival.verdict.name}, with novelty {arrival.novelty}")
  Console.print("the status is now {stream.status(arrival.story).join(", ")}")
}
```
```text
development, with novelty 0.2
the status is now lifted
```

Status terms may be listed in any order, or twice. An item's status is the set of them that it has, and an exact copy has none. A story's status is that of its latest-dated item that has one. It doesn't fade, and isn't forgotten.

Giving a story its first status is a change, and so is going back to an earlier one. That's judged before any merge that the item causes. An item that's dated before the one that the status comes from leaves it alone, and is judged by its novelty.

## Corrections
Two faults whose tickets share their wording can land in one story. An editor can part them, and the stream won't merge them again:

```stet
import news/stories { Stream }

fn main() {
  var stream = Stream.new()
  now = Moment.from_seconds(1_800_000_000)
  _ = stream.advance(now)
  _ = stream.add(now, ["cannot", "login", "update", "error"])
  ticket = stream.add(now, ["cannot", "export", "update", "error"])
  _ = stream.add(now, ["cannot", "export", "update", "error"])

  correction = stream.split([ticket.item])
  Console.print("items {correction.items} are now story {correction.story}")
  Console.print("kept apart from {stream.kept_apart_from(correction.story)}")
  Console.print("the next goes to story {stream.add(now, ["export", "error"]).story}")
}
```
```text
items [1, 2] are now story 1
kept apart from [0]
the next goes to story 1
```

- `split(items)` makes some items of one live story into a new story, with the next number.
- `move(items, story)` puts them in another live story instead. If it takes every item, it's just a merge.
- `merge(a, b)` unites two live stories, however unlike.

Items may be listed in any order, or twice. Their exact copies and originals go with them, but near copies don't. Then, in the same call:
1. Each story becomes what its own items make it, with the weights that they arrived with. The one that they left keeps its identifier.
2. The story that gets them is kept apart from the one that they left, and from all that that one is kept apart from. A merge's survivor is kept apart from all the others that either story was. An editor can still merge such a pair, or move items between them.
3. A story that now has no recent item retires, even if it's the new one.
4. Live stories that reach `merge_similarity` and aren't kept apart merge.

The `Correction` has the `story` that the items end up in, the `items` that it took in order (none for `merge`), and the stories that were `merged` or `retired`. Earlier verdicts stand. A correction fails with the first `CorrectionRefusal` that applies: `:no_items`, `:not_found`, `:retired`, `:several_stories`, `:same_story` or, for a split, `:nothing_left`.

## Time and memory
In test/large_feeds.stet's feeds of 100,000 items with 30 terms each, an item took from 60 to 220 µs. Its time grows with its terms, the live stories and items that share them, and the stories that it draws toward its own, merges or retires. A digest that names 40,000 alerts took 0.1 s, and a ticket that merged 16,000 others took 5 s. Status terms add very little. The scripts in test/ time such feeds, and check that ordinary items and corrections aren't slowed by unrelated stories.

A split, or a move of some items, works their story out again from all of its items. That took 0.4 ms for a story of 100 items and 1 s for one of 100,000, and 1.6 KB an item until the call returned. A merge goes through the absorbed story's terms, which took 0.15 s for 50,000 items. A correction's time also grows with the vocabulary of the story that gets the items, and with the stories that share a term with those it changes or are kept apart from them.

A live story keeps about 2 KB for a 30-term item, or 10 KB if all of its terms are new to the stream. A status adds about 120 bytes, and any number of exact copies add 1 to 2 KB. About 100 bytes are kept for good for each item, split and merge, so that identifiers keep working.

## Limits
**It counts terms, and doesn't read them.** The defaults were only tried on made-up feeds, so tune them on yours.
- A shared footer can fold unrelated items into one story, and nothing warns you. Nine feeds of 2,000 unrelated tickets with the same 12-term footer each ended as about 1,100 stories, or as a single one. Without the footer, each made 2,000.
- An item that changes one decisive word is a repeat, unless that's a status term. The word is still in `new_terms`.
- A short piece that's sent again with a tag can be a first report. Four words with a fifth added are only at 0.89, so by default that's no near copy. A longer item can fall short too, if other stories have taken up its words.

**A change of status can be missed.**
- "Not lifted", or another subject's "lifted", sets the status, and the real all-clear is then a repeat.
- An all-clear can also be a repeat in a similar story, even after a split. Its own story's status stays as it was until an editor moves it there.
- A warning that really is issued again, in exactly the same terms, is a repeat and leaves the status alone. If your alerts reuse their words, add a bulletin number as a term, and give a re-run the same number as its original.
- An old piece that's sent again with a tag and a new date passes as a return to its status. Give such a piece its first date.
- An item that's misdated ahead holds the status until the dates catch up, or an editor takes it out.
- A merge or a correction can change a status with no development to show it. So can a repeat, by a merge that it causes.

**A split or a move can retire the story that the items left, and that can't be undone.** It happens when they were its only recent items.

**It can't tell a misdated item from a real gap.** An item that's dated in the future retires stories early, and then none retires, or frees its memory, until the real time catches up. If it's more than `forget_after` ahead, other stories' `vocabulary` is empty too. So call `advance` with a clock that you trust before each item, and keep `max_leap` well below `retire_after`.
- With the defaults, an item that's from 48 hours to 30 days ahead is accepted, and retires every story.
- `max_leap` doesn't cover a first item, or the time that you give to `advance`. After a first item that's dated years ahead, no story retires for years.
- After a real gap that's longer than `max_leap`, every item is refused until you call `advance`.
- Leaps add up, since each is measured from the clock that the one before has moved.

**Some feeds are slow.**
- When many live stories share terms, such as a footer, each item visits them all. 30,000 tickets with a 12-term footer took 20 s, and one more that merged them took 34 s. Twice the tickets take at least four times as long.
- A story that never goes quiet keeps all of its items, and each that shares a term is a candidate for `nearest`. 60,000 items that reused their story's words took 23 s, and 30,000 tagged re-runs of one 29-word piece took 35 s.
- An item that's mostly a common footer is slow to join a very large story. Among 8,000 tickets with that footer, it took 20 ms in a story of 100,000 terms, and 60 ms in one of 300,000. An editor's merge of such a ticket into that story has the same work to do.
- A long story is slow if `half_life` is far shorter than the time between its items. 20,000 items, 5 minutes apart, took 35 s with a `half_life` of 1 s, and 0.2 s by default.

**A stream lives in memory.** It isn't saved, but the same calls in the same order rebuild it.
- A burst's memory is used again, but it isn't all given back. Of 1 GB, 385 MB stayed after every story had retired.
- Each pair of stories that's kept apart takes up to 100 bytes, until one of them retires. Splitting a story into 1,000 parts makes half a million pairs, which took 35 MB.
