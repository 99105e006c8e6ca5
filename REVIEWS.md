# Reviews

## 2027-01-09, of d13acdb
One bug, which is of time. No wrong answer and no panic.

### What I tried
All of it went through a built caller that imports the package.
- 6,000 drawn feeds of 120 steps, against a model of my own. They had ties, late items, copies, near copies, status terms, non-ASCII terms and all three corrections, with periods from 1 µs to the longest there is. Every answer agreed.
- The earliest and latest times in one story, and items of 500,000 terms that were copied, split and merged. No call took a second.
- README.md's three examples, which print what it shows, and the gaps that it and NOTES.md name.
- Feeds of tickets that share a footer, which found the bug.

### Bug: one `add` takes minutes when it sets off many merges
**Input.** Use the default options. F is a footer of 12 terms, `f0` to `f11`. Add 16,000 unrelated tickets, 5 s apart. Each has F and terms that no other has: 60 of them in the first two tickets, and 12 in the rest. That takes 2.5 s in all, and leaves 16,000 live stories. Then, 5 s later, add F and `help`.

**Right answer.** By the rules, that item merges all of the stories into one. It should take seconds at most: the stories have under 400,000 terms between them, and an editor's `merge` of two such stories among 4,000 took 8 ms. README.md gives 180 µs an item among 8,600 live stories, and warns of no such stall.

**What it did.** It gave that answer after 191 s. Twice the tickets take at least four times as long:

| Tickets | Adding them all | The one short ticket |
|-|-|-|
| 2,000 | 0.04 s | 0.7 s |
| 4,000 | 0.16 s | 7.5 s |
| 8,000 | 0.55 s | 33 s |
| 16,000 | 2.5 s | 191 s |

The tickets needn't be so regular. I drew nine feeds of 5,000, each ticket with F and 5 to 60 random words. In one, the short ticket caused over 400 merges, and took about 10 s on a busy machine.

### For the owner to decide
These follow the rules as they're written, but could hurt a user. The worst is first. W is "japan coast tsunami warning", the status terms are "issued", "lifted" and "resolved", and the other options are the defaults.

1. **A change of status is hidden if it's worded as before.** Add "W issued" at hour 0, "W lifted" at 2 and "W issued" at 6. The second warning is a repeat, and `status` says "lifted" while it's in force. "W lifted today" at 8 is then a repeat too, so the desk sees neither. An all-clear is lost in the same way: after "W issued", "W lifted" and "W issued again", a second "W lifted" leaves the status "issued". Automatic alerts tend to reuse their words. This is the open question in NOTES.md: should the ticket's rule win over "an exact copy is always a repeat"?
2. **A shared footer can fold unrelated stories into one.** In the bug's feed, one short ticket merges 16,000 stories, and the next unrelated ticket is a development of the result. Five of the nine drawn feeds became a single story with no short ticket at all. README.md says to drop words such as "the", but not to drop boilerplate.
3. **An old piece that's sent again can hide a change.** Add "W issued" at hour 0, its copy at 3, and then "W lifted", dated 2. That's a repeat, and the status stays "issued". If the same three arrive in order of date, it's a development, and the status is "lifted".
4. **An item that's misdated ahead hides changes until its date.** Add "W issued" at hour 0, "W issued officials" misdated 24, and "W lifted" at 2. That's a repeat, and the status stays "issued".
5. **By default, a date that's three days out retires every story.** Add "W issued" at hour 0 and "ferry delays" misdated 72. A copy of "W issued" at hour 1 is then a first report. After a first item that's ten years ahead, no story retires, and later stories' `vocabulary` is empty. After a real gap of over 30 days, every item is refused until `advance` is called.
6. **A merge can change a status with no development.** Add "a b c d e issued" at hour 0, "v w x y z lifted" at 1, and then "a b c d e v w x y z" twice at 2, the second time with another "z". That last item is a repeat, but it merges the stories, and story 0's status goes from "issued" to "lifted". "a b c d e lifted" at 3 is then a repeat too.
7. **A misfiled item leaves a trace after it's split off,** despite rule 14 in NOTES.md. Add "W issued" at hour 0, "chile coast tsunami warning resolved" at 1 and "W issued" at 5, and split off item 1. The copy still counts as having no status, so "W lifted", dated 3, makes the status "lifted". Had item 1 never come, it would stay "issued".

## 2027-01-09, of 05d3df1
Two more bugs, both of time. No wrong answer and no panic. The code is as it was in the review above, whose bug is still open.

### What I tried
All of it went through a built caller that imports the package.
- 40 feeds of about 2,000 real Debian changelog entries, against a model of my own. They had late items, copies, status terms, varied options and all three corrections, and ended with up to 1,150 live stories. Every answer agreed.
- README.md's figures for the memory of live items, copies, statuses, retired items and corrections. They hold, apart from case 5 below.
- Times when nothing merges: replies among many live stories, long items, ties for the nearest item, short half-lives, and a quiet feed after a burst of a million items.
- The gaps that README.md and NOTES.md name on status terms, stories that are kept apart, and corrections that retire a story.

### Bug 1: short replies to tickets that share a footer take minutes, though nothing merges
**Input.** Use the default options, with items 5 s apart. F is a footer of 30 terms. Add 8,000 tickets, each with F and 75 terms that no other has. Then add one reply to each, newest ticket first, leaving out tickets 0 and 1. A reply has F, 10 of its ticket's own terms and 5 that are new.

**Right answer.** Each reply is a repeat in its ticket's story, and nothing merges. That should take seconds. README.md says that an item's time grows with the stories and items that share a term with it. Those are the same if each reply has 30 of its ticket's terms in place of 10, and those longer replies take 3 s in all.

**What it did.** It gave those answers after 271 s, which is 34 ms a reply. README.md gives 180 µs for a 30-term item among 8,600 live stories.

| Tickets | Adding them all | Replies with 30 of their ticket's terms | Replies with 10 |
|-|-|-|-|
| 2,000 | 0.16 s | 0.19 s | 8 s |
| 8,000 | 1.6 s | 2.9 s | 271 s |

It takes a feed in which the footer doesn't draw the stories together. Three drawn feeds of 10,000 tickets and replies with a footer had hundreds of merges, and took under 3 s each.

### Bug 2: one item that's equally near to many others takes minutes
**Input.** Use the default options. Add 40,000 unrelated alerts, 2 s apart. Alert n has `id{n}` and 9 other terms that no other has. That takes 0.15 s in all. Then add a daily digest, whose terms are the 40,000 ids.

**Right answer.** It's a first report, whose nearest item is item 0. That should take well under a second, since it shares just one term with each story. With `id0` listed twice, which breaks the tie, the same digest takes 0.04 s.

**What it did.** It gave that answer after 72 s. It took 3.8 s for 10,000 alerts and 15 s for 20,000. For 64,000, I stopped it after 500 s on a busy machine.

The item's other terms count too. A digest of 8,000 alerts took 2.6 s, and 79 s with 500,000 more terms that no story has. Alerts of 5 to 15 terms tie less often, and a digest of 40,000 of those took 7.7 s.

### For the owner to decide
These add to the list above, with the same W and options. C is "chile coast tsunami warning". The worst is first.

1. **A status change that joins the wrong story is hidden, even after an editor's split.** Add "W issued" at hour 0 and "C issued" at 1, which is a repeat, and split it off. Add "W lifted officials say" at 2 and "C lifted officials say" at 4. Chile's all-clear is a repeat in Japan's story, and Chile's status stays "issued".
2. **A status that's set by mistake hides the real change.** Add "W issued", "W not lifted" and "W lifted", in that order. The status is "lifted" from the second item on, and the real all-clear is a repeat. "Not resolved" does the same to a ticket. So does another subject that shares a word: after "flood warning issued" and "storm warning lifted", "flood warning lifted" is a repeat.
3. **A footer can send replies to the wrong ticket.** In bug 1's feed, reply to every ticket, oldest first. Only one of the 8,000 replies ends up in a story with its own ticket's number, though only two of them cause merges.
4. **A split can retire a story for good, so a slip can't be undone.** Add "W issued" at hour 0 and "W sirens" at 40, advance to 50, and split off item 1. Story 0 retires, and its status is gone. `merge` and `move` then refuse to put the item back.
5. **A burst's memory isn't all given back.** 100,000 items of 30 new terms took 1 GB. After they had all retired, the process still held 350 MB, where README.md's 100 bytes an item would be 10 MB. Later bursts reuse it, so it doesn't build up.
6. **A very short half-life slows a long story.** I added 20,000 items, 5 minutes apart, that make one story. Each had 10 slowly changing terms and 5 of its own. They took 0.14 s by default, and 12 s with a `half_life` of 1 s. Half as many took 2.2 s.
