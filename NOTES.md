# Notes

## Open questions about the spec
None.

## Rules that must always hold
1. Every accepted item belongs to exactly one story, through any corrections.
2. A merged story's identifier still leads to its successor, and items that were together stay together unless a split or a move parts them.
3. An exact copy of an item in a live story is always a repeat, in that item's story.
4. A retired story never gains a member, loses one or comes back.
5. A story retires when none of the items that it now has arrived within the set time, and never sooner.
6. A refused item or correction changes nothing.
7. A first report begins a story of its own, and any other item goes to a story that was live.
8. No story is merged or retired without the call saying so.
9. An item's nearest item is an earlier one in a live story, and its new terms are its own.
10. Once the stream has a clock, one item can't retire a story more than `max_leap` early.
11. An item that's at least `near_copy_similarity` like its nearest item is never a first report, and ends up in the same story as that item.
12. With the default options, once the stream has a clock, no item moves it more than 30 days.
13. Items that an editor has parted never share a story again, unless an editor's move or merge itself puts them together.
14. A story is what its own items make it, with the weights that they arrived with. It keeps no trace of items that left.
15. A correction doesn't move the clock, or count as an arrival.
16. An arriving item that changes its story's status is never a repeat. That's judged before any merge that it causes.
17. Through any merges and corrections, a story's status comes only from the items that it now has.
18. Status terms change no other answer, except to turn a repeat into a development.
19. An exact copy never gives a story its status, and never makes another item late.

## Other rules
- Only items in live stories can be `nearest`. A retired story's terms are dropped.
- An exact copy has the same terms, each as many times, in any order and with any timestamp.
- Late items are accepted.
- A repeat keeps its story live. A story is quiet only when nothing at all arrives for it.
- A story that never goes quiet keeps all of its items. README.md gives the cost.
- An item that has no terms is refused for that, even if it also breaks `max_leap`. `:too_far_ahead` carries the time from the clock to the item.
- Terms of equal weight in a `vocabulary` are in sorted order. A quiet story's weights stop falling after about 800 half-lives, so that they keep their order.
- A late item's terms fade, and are judged forgotten or not, by its own timestamp. It keeps its story live from the clock's time when it arrived.
- Stories retire before an item is compared, so a copy that arrives just as its original's story retires isn't a copy of a live item.
- A first report's new terms are all its terms, and its novelty is 1. New terms are in sorted order, and are measured before any merge that the item causes.
- An exact copy's nearest item is its original, at similarity 1. A copy adds its weight to the story, but is never anyone's nearest item.
- A near copy is otherwise an ordinary item. It adds its weight to the story, keeps it live, can cause merges, and can be a later item's nearest.
- Unless the item is a copy or a near copy, its nearest item may be in another story than the one joined. The nearest item's age doesn't count. There's none if no item of a live story shares a term.
- An item's weights are fixed when it arrives: `1 + ln(count)`, times `1 - ln(stories with the term) / (2 ln(1 + live stories))`, scaled to length 1. A term that no story has counts as one that a single story has.
- A forgotten term still counts toward similarity, by what's left of its weight.
- Similarity and novelty are rounded to nine places. A tie goes to the older story or the earlier item.
- In a merge the story with more items keeps its identifier, or the older if they have as many. The closest pair merges first, and one item or correction can cause several merges. A tie goes to the pair with the lowest number, and then by the other number.
- A move that takes every item is a merge, so the story that was named as its target may be the one that loses its identifier. It still returns the items that it took.
- A correction's `merged` begins with the editor's own merge, if there is one. The story that the items left can merge too, so not all of them need lead to the correction's story.
- A story that gets items is kept apart before any story retires, and stories retire before any merge. So a story that retires in a move still passes on those that it was kept apart from.
- A split of only old items makes a story that retires in that call. It still takes the next number, and is the one returned.
- Being kept apart only stops merges. An arriving item can join either story.
- A merge or a correction can change a story's status with no development to show it. So can a repeat, by a merge that it causes.
