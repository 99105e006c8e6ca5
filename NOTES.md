# Notes

## Rules that must always hold
1. Every accepted item belongs to exactly one story, through any corrections.
2. A merged story's identifier still leads to its successor, and items that were together stay together unless a split or a move parts them.
3. Items that an editor has parted never share a story again, unless an editor's move or merge itself puts them together.
4. A first report begins a story of its own, and any other item goes to a story that was live.
5. An exact copy of an item in a live story is always a repeat, in that item's story. It never gives a story its status, and never makes another item late.
6. An item that's at least `near_copy_similarity` like its nearest item is never a first report, and ends up in the same story as that item.
7. An item's nearest item is an earlier one in a live story, and its new terms are its own.
8. An arriving item that changes its story's status is never a repeat. That's judged before any merge that it causes. Turning such a repeat into a development is all that status terms do to any other answer.
9. Through any merges and corrections, a story's weights and status come only from the items that it now has, with the weights that they arrived with. It keeps no trace of items that left.
10. A story retires when none of the items that it now has arrived within `retire_after`, and never sooner. A correction doesn't count as an arrival, or move the clock.
11. A retired story never gains a member, loses one or comes back.
12. Once the stream has a clock, no item moves it more than `max_leap`, which is 30 days by default. So no item retires a story more than that early.
13. No story is merged or retired without the call saying so.
14. A refused item or correction changes nothing.

## Other rules
**Arrivals**
- An item that has no terms is refused for that, even if it also breaks `max_leap`. `:too_far_ahead` carries the time from the clock to the item.
- Stories retire before an item is compared, so a copy that arrives just as its original's story retires isn't a copy of a live item.
- A first report's novelty is 1. Any item's new terms are measured before the merges that it causes.
- An exact copy's nearest item is at similarity 1. A copy adds its weight to the story, but is never anyone's nearest item.
- Unless an item is a copy or a near copy, its nearest item may be in another story than the one that it joins. The nearest item's age doesn't count. There's none if no item of a live story shares a term.

**Weights**
- An item's weights are fixed when it arrives: `1 + ln(count)`, times `1 - ln(stories with the term) / (2 ln(1 + live stories))`, scaled to length 1. A term that no story has counts as one that a single story has.
- A forgotten term still counts toward similarity, by what's left of its weight.
- Similarity and novelty are rounded to nine places. A tie goes to the older story or the earlier item.
- Terms of equal weight in a `vocabulary` are in sorted order. A quiet story's weights stop falling after about 800 half-lives, so that they keep their order.

**Merges and corrections**
- Of pairs that are equally close, the one with the lowest number merges first. If they share that number, the other decides.
- A move that takes every item still returns those items, and the story that was named as its target may be the one that loses its identifier.
- A correction's `merged` begins with the editor's own merge, if there is one. The story that the items left can merge too, so not all of them need lead to the correction's story.
- A story that retires in a move still passes on those that it was kept apart from.
- Being kept apart only stops merges. An arriving item can join either story.
