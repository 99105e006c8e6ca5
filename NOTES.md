# Notes

## Open questions about the spec
- **Which earlier items can an arrival resemble?** Only those in live stories. A retired story's terms are dropped, so that a long feed's text doesn't stay in memory.
- **What is an exact copy?** The same terms, each as many times, in any order and with any timestamp.
- **Which items are accepted?** Feeds arrive out of order, so a late item is accepted. An item with no terms is refused.
- **Does a repeat keep a story alive?** Yes. A story is quiet only when nothing at all arrives for it.

## Rules that must always hold
1. Every accepted item belongs to exactly one story.
2. A merged story's identifier still leads to its successor, and items that were together stay together.
3. An exact copy of an item in a live story is always a repeat.
4. A retired story never gains a member, loses one or comes back.
5. A story retires when it has been quiet for the set time, and never sooner.
6. A refused item changes nothing.
