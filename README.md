# stories
A Stet package that sorts a feed of news items or support tickets into running stories. Give it each item as a timestamp and a bag of terms. It says whether that's a first report, a development or a repeat, which terms are new, and which earlier item it most resembles. Older terms fade, stories that converge are merged, and quiet ones retire. An editor can correct the sorting.

Add it to your project with `stet add PATH/TO/THIS/FOLDER news/stories`, and then:

```stet
import news/stories { Options, Stream }

fn main() {
  // Set the stream's clock from one that you trust before each item. An item that's dated more than
  // max_leap after it is refused.
  var stream = Stream.new(Options { max_leap: 1h })
  start = Moment.from_seconds(1_800_000_000)
  _ = stream.advance(start)
  _ = stream.add(start, ["quake", "hits", "coast"])

  _ = stream.advance(start + 2h)
  arrival = stream.add(start + 2h, ["quake", "coast", "tsunami", "warning"])
  Console.print("{arrival.verdict.name} in story {arrival.story}: {arrival.new_terms.join(", ")}")
  if arrival.nearest is some(nearest) { Console.print("most like item {nearest.item}") }
}
```
```text
development in story 0: tsunami, warning
most like item 0
```

Terms are compared exactly, so fold their case and drop words such as "the" first. demo/main.stet does that for a few days of headlines. Run it with `stet run demo/main.stet`.

**Drop footers, signatures and other boilerplate too.** The terms can't tell a footer from a subject, and one that every story has still counts for half. So a shared footer can fold unrelated items into one story, and nothing warns you. Nine drawn feeds of 2,000 unrelated tickets with the same 12-term footer each ended as about 1,100 stories, or as a single one. Without the footer, each made 2,000.

## Calls
| Call | What it does |
|-|-|
| `add(at, terms)` | Sorts an item, and returns an `Arrival`. It fails with `:no_terms` or `:too_far_ahead`. |
| `advance(time)` | Lets time pass with no item, and returns the stories that retire. |
| `story_of(item)` | The story that an item is in now. |
| `resolve(story)` | The story that this one was merged into, or else itself. Every other call that takes a story follows merges too. |
| `is_live(story)` | Whether it can still gain items. |
| `members(story)` | Its items, in the order that they arrived. |
| `vocabulary(story)` | The terms that a live story remembers, heaviest first. The first few make a label. |
| `status(story)` | A live story's status terms, in sorted order. It's empty if the story has none, has retired or doesn't exist. |
| `split(items)`, `move(items, story)`, `merge(a, b)` | An editor's corrections. See below. |
| `kept_apart_from(story)` | The live stories that the stream will never merge it with, lowest first. |
| `live_stories()`, `item_count()`, `now()` | The live stories, the number of items, and the latest time given. |

An `Arrival` has the `item` and its `story`, the `verdict`, the `new_terms` and their share of the item (`novelty`), the `nearest` earlier item, and the stories that were `merged` or `retired`. Items are numbered from 0, so `Int(item)` indexes your own list of them.

## How it decides
A term weighs more the more often the item has it, and up to half less the more live stories have it. A story's vocabulary is the sum of its items' weights, each faded by its age. Similarity is the cosine of two sets of weights, from 0 to 1.

| Option | Default | Meaning |
|-|-|-|
| `join_similarity` | 0.3 | An item that's no copy or near copy joins the most similar live story that reaches this. Otherwise it's a `:first_report`. |
| `near_copy_similarity` | 0.9 | An item whose `nearest` reaches this is a near copy, and joins that item's story. It may be above or below the other thresholds, or none to turn this off. |
| `development_novelty` | 0.25 | An item that joins is a `:development` if its novelty reaches this. Otherwise it's a `:repeat`. |
| `merge_similarity` | 0.4 | Two live stories merge when they reach this, unless they're kept apart. It can't be less than `join_similarity`. |
| `half_life` | 12h | How long an item's weight in its story takes to halve. |
| `forget_after` | 72h | A term is new again when the story hasn't had it for this long. |
| `retire_after` | 48h | A story retires when nothing has arrived for it for this long. |
| `max_leap` | 720h | An item that's dated more than this after `now()` is refused. With none, there's no limit. See below. |
| `status_terms` | `[]` | An item that changes its story's status is a `:development`, however low its novelty. See below. |

An exact copy has the same terms as an item in a live story, each as many times, in any order and with any timestamp.

When stories converge, the closest pair merges first, and one item can cause several merges. The story with more items keeps its identifier, or the older if they have as many.

A near copy, such as a piece that's sent again with a byline, follows its nearest item even if that story has moved on or another is more similar. Its new terms are those that its nearest item lacks and the story doesn't remember, and their share makes it a development or a repeat as usual. Like any item, it adds its weight, keeps its story live, can cause merges and can be a later item's nearest. One word counts for more in a short item: four words with a fifth added are at 0.89, so by default that's no near copy, and can be a first report. A longer item can fall short too, if other stories have taken up its words.

It counts terms and doesn't read them, so an item that changes one decisive word is a repeat, unless that's a status term. The word is still in `new_terms`. The defaults were only tried on made-up feeds, so tune them on yours.

## Status terms
"Warning lifted" differs from "warning issued" by one word. Name such words, and a desk that hides repeats still sees the change:

```stet
import news/stories { Options, Stream }

fn main() {
  var stream = Stream.new(Options { status_terms: ["issued", "lifted"] })
  now = Moment.from_seconds(1_800_000_000)
  _ = stream.advance(now)
  _ = stream.add(now - 2h, ["japan", "coast", "tsunami", "warning", "issued"])

  arrival = stream.add(now, ["japan", "coast", "tsunami", "warning", "lifted"])
  Console.print("{arrival.verdict.name}, with novelty {arrival.novelty}")
  Console.print("the status is now {stream.status(arrival.story).join(", ")}")
}
```
```text
development, with novelty 0.2
the status is now lifted
```

Status terms are compared exactly, and may be listed in any order, or twice.
- An item's status is the set of status terms that it has. An exact copy has none.
- A story's status is that of its latest-dated item that has any, and a tie goes to the later arrival. It doesn't fade, and isn't forgotten. After a merge or a correction, it comes from the items that the story then has.
- An item that changes the status of the story that it joins is a development. That includes giving the story its first status, and going back to an earlier one. It's judged before any merge that the item causes.
- Any other item is judged as usual, including one that's dated before the item that the status comes from. So an item that's misdated ahead holds the status until the dates catch up, or an editor takes it out.
- A merge or a correction can change a status with no development to show it. So can a repeat, by a merge that it causes.

**An exact copy is always a repeat, and never counts toward a status,** whatever its date and whatever merges or corrections follow. Its original counts, by its own date. So a re-run of "issued" doesn't hide an all-clear that arrives after it with an earlier date.

**If your alerts reuse their words, add a bulletin number as a term.** If the warning above really is issued again, in exactly the same terms, that's a repeat and the status stays "lifted". With "b1", "b2" and "b3" added to the three in turn, the last is a development, and the status is "issued". Give a re-run the same number as its original.

## Corrections
Two faults whose tickets share their boilerplate can land in one story. An editor can part them, and the stream won't merge them again:

```stet
import news/stories { Stream }

fn main() {
  var stream = Stream.new()
  now = Moment.from_seconds(1_800_000_000)
  _ = stream.advance(now)
  _ = stream.add(now, ["cannot", "login", "update", "error"])
  ticket = stream.add(now, ["cannot", "export", "update", "error"])
  _ = stream.add(now, ["cannot", "export", "update", "error"])

  correction = stream.split([ticket.item])
  Console.print("items {correction.items} are now story {correction.story}")
  Console.print("kept apart from {stream.kept_apart_from(correction.story)}")
  Console.print("the next goes to story {stream.add(now, ["export", "error"]).story}")
}
```
```text
items [1, 2] are now story 1
kept apart from [0]
the next goes to story 1
```

- `split(items)` makes some items of one live story into a new story, with the next number.
- `move(items, story)` puts them in another live story instead. If it takes every item, it's just a merge.
- `merge(a, b)` unites two live stories, however unlike. The one with more items keeps its identifier, or the older if they have as many.

Items may be listed in any order, or twice. All of the story's items with exactly the same terms go with a listed one, but near copies don't. Then, in the same call:
1. Each story becomes what its own items make it, with the weights that they arrived with. The one that they left keeps its identifier, and no trace of them.
2. The story that gets them is kept apart from the one that they left, and from all that that one is kept apart from. That's mutual, and a merge's survivor is kept apart from all the others that either story was. An editor can still merge such a pair, or move items between them.
3. A story that now has no recent item retires, even if it's the new one. The clock doesn't move, and a correction doesn't count as an arrival.
4. Live stories that reach `merge_similarity` and aren't kept apart merge, closest pair first.

The `Correction` has the `story` that the items end up in, the `items` that it took (none for `merge`), and the stories that were `merged` or `retired`. Earlier verdicts stand. A correction that's refused changes nothing, and fails with the first `CorrectionRefusal` that applies: `:no_items`, `:not_found`, `:retired`, `:several_stories`, `:same_story` or, for a split, `:nothing_left`.

## Misdated items
The stream's clock is the latest time that it has been given, and never goes back. So an item that's dated in the future retires stories early, and then none retires, or frees its memory, until the real time catches up. If it's more than `forget_after` ahead, other stories' `vocabulary` is empty too.

The default `max_leap` of 30 days refuses an item that's dated a year or more ahead. One that's dated in the past is accepted as late. Its terms fade and are forgotten by its own timestamp, but it keeps its story live from when it arrived. The package can't tell a misdated item from a real gap, and `max_leap` only limits how far one item can move a clock that's already set:
- An item that's less far ahead is accepted, and can still retire every story. With the defaults, any that's from 48h to 30 days ahead does.
- It doesn't cover a first item, or the time that you give to `advance`. A first item that's dated years ahead is accepted, and no story retires for years.
- After a real gap that's longer than `max_leap`, every item is refused until you call `advance`.
- Leaps add up. Each is measured from the clock, which the one before has moved.

So do as the example does. Call `advance` with a clock that you trust before each item, including the first, and set a short `max_leap`. An item can retire a story up to `max_leap` early, so keep it well below `retire_after`.

## What's proved
These hold for every feed, any corrections and all options.

**Items and stories**
- Every accepted item is in exactly one story, and `members` lists it once.
- A first report begins a new story, and is alone in it. Any other item goes to a story that was already live.
- An exact copy of an item is a repeat with no new terms, and goes to that item's story, if the story is still live when the copy arrives. Its `nearest` has the same terms.
- An item whose `nearest` has a similarity of at least `near_copy_similarity` is never a first report, and ends up in that item's story. Finding the nearest item, and their similarity, are only tested.
- `new_terms` are terms of the item, each once and in sorted order. A first report's are all of its terms.
- `nearest`, if there is one, is an earlier item of a live story.

**Developments and statuses**
- An item that joins a story is a development exactly when its `novelty` reaches `development_novelty` or it changes that story's status. So an item that changes the status is never a repeat.
- If the item also causes merges, it's judged before them. The proof then only shows that the verdict is right for one of the stories that merge. That this is the story it joined is only tested.
- An item's status is its status terms, each once and in sorted order. An exact copy has none, so it never gives a story its status or makes another item late.
- Through any merges and corrections, `status` is that of the latest-dated item that the story now has, among those with a status. A tie goes to the later arrival. It's empty if there's no such item, or the story isn't live.

**Merges**
- Through any number of merges, a story's identifier still leads to its items. Only a split or a move takes one away.
- Once a story is merged, its identifier always leads where its successor's does.
- An arrival's `merged` lists exactly the stories that the item caused to merge, each once. They were live, and now lead to the item's story. `advance` merges nothing.

**Retirement**
- A story is live exactly while one of its items arrived less than `retire_after` ago, by the stream's clock. `live_stories` lists exactly those, oldest first.
- A retired story stays retired, with the same items.
- `retired`, and what `advance` returns, list exactly the stories that retired in that call, each once.

**Corrections**
- A split or a move takes exactly the listed items and those of their story with the same terms. It returns them in order, and they're all in the story that it returns.
- A split returns the new story, a move its target, and a merge the united story. If that story is merged in the same call, its successor is returned.
- An item that was taken never again shares a story with one that it left behind, unless a move takes one of them to the other's story, or an editor merges their two stories.
- `merged` and `retired` list exactly the stories that were merged or that retired in that call, each once. The clock and the number of items don't change.
- A correction is refused exactly when one of the six reasons applies. The failure is the first of them, and nothing changes.
- Being kept apart is mutual, and `kept_apart_from` lists only live stories, lowest first.

**Refused items**
- An item is refused exactly if it has no terms or breaks `max_leap`. The failure says which, and nothing changes.
- With the default `max_leap`, and once the stream has a clock, no item moves it more than 30 days.
- Unless `max_leap` is none, and once the stream has a clock, an item only retires stories that were within `max_leap` of retiring.

**Calls**
- `add`, `advance` and the corrections always end, and no index or count in the package goes out of range.
- The corrections, `advance`, `members`, `vocabulary`, `status`, `live_stories` and `kept_apart_from` never panic. `add` can only panic in the search for the nearest item, which checks on each call that a story that shares a term has an item that does. The rules above are about calls that return.

## What's only tested
The proofs say nothing of what the weights are, so all that depends on them is only tested:
- whether an item that isn't a copy or a near copy joins a story, and which one
- which terms of an item that joins a story are new, and its `novelty`, unless it's an exact copy
- whether it has a `nearest` item, that none is nearer, and their similarity
- which stories merge, and which of them keeps its identifier
- `vocabulary`, and that a story keeps no trace of items that left it

These are only tested too:
- that status terms change no answer, except to turn a repeat into a development
- that no more stories are kept apart than the rules say
- the order of `merged` and `retired`, and that a copy's `nearest` is the first item with those terms
- that the search for the nearest item never panics, and that weights stay finite
- the defaults, that retired stories' terms are freed, and the times below

Most of these are compared with a plain version (tests/model.tests) on generated feeds and corrections, with every option varied.

Options are checked when they're made. It's a panic to give a threshold that isn't above 0 and at most 1, a period that isn't more than zero, or a `merge_similarity` that's less than `join_similarity`.

## Time and memory
test/large_feeds.stet times six feeds of 30-term items. With 100,000 items, an item took about 60 µs among 400 live stories, 180 µs among 8,600, 220 µs when a single story held them all, and 190 µs among five stories whose items often mention each other.

An item's time grows with:
- its terms, and for each, the live stories and the items of theirs that have it. So a digest that names 40,000 alerts took 0.1 s, though it was equally near to them all.
- the other stories that it draws its own story toward, which are those that it's at least `merge_similarity` times as like. Checking them for a merge goes through their terms, or through its own story's terms and the stories that have those, whichever is quicker. Short replies to 8,000 tickets with a footer took two to three times as long as longer ones.
- the stories that it causes to merge. Each costs about as much as an item with all of the absorbed story's terms. A ticket that merged 16,000 others took 5 s, where adding them had taken 3 s. That's the same when a correction sets off the merges.
- the terms of the stories that retire as it arrives, and once in every 200 half-lives those of its own story.

The scripts in test/ check the first three, and that an ordinary item's time doesn't grow with what shares no term with it.

These feeds are still slow:
- **Many live stories that share terms, such as a footer.** Each item visits them all, so twice the tickets take at least four times as long. 30,000 with a 12-term footer took 20 s, and one more that merged them took 34 s.
- **A story that never goes quiet, and keeps using the same words.** It keeps all of its items, and each is a candidate for `nearest`: 60,000 such items took 23 s in all. It's worse the more words they share: 30,000 re-runs of one 29-word piece, each with a tag of its own, took about 35 s.
- **Items that join a very large story, but are mostly a footer that thousands of other stories have.** Among 8,000 such tickets, each item took 20 ms in a story of 100,000 terms, and 60 ms in one of 300,000. With more of the story's own words, it took 2 ms. An editor's merge of such a ticket into that story has the same check to make.
- **A long story with a `half_life` that's far shorter than the time between its items.** 20,000 items, 5 minutes apart and each with 5 new terms, took 35 s with a `half_life` of 1 s, and 0.2 s by default.

Status terms add little to an item's time, however many are listed and however large its story: about 0.2 µs for a five-term item in a story of five million. Each item that has a status takes about 120 bytes more for one status term, until its story retires.

A live story keeps its items' terms. That's about 2 KB for a 30-term item, or 10 KB if no earlier item had any of its terms, and 1 to 2 KB more for one that has exact copies, however many. Once it retires, about 100 bytes an item are kept, so that identifiers keep working. A stream lives in memory, and the same calls in the same order rebuild it.

A split, or a move of some of a story's items, works that story out again from all of its items, however few it takes. For 30-term items, that took 0.4 ms for a story of 100 and 1 s for one of 100,000, and about 1.6 KB an item until the call returned. A merge goes through the terms of the story that's absorbed: 0.15 s for 50,000 items. A correction's time also grows with the vocabulary of a story that gets items, with the stories that share a term with those it changes, and with those that they're kept apart from. test/correction_time.stet checks that it doesn't grow with the rest.

Each split or merge keeps about 100 bytes for good. Each pair that's kept apart takes up to about 100 bytes, until one of the two retires. The parts of one story are all kept apart from each other, so splitting it into 1,000 makes half a million pairs, which took 35 MB.
