# Reviews

## 2027-01-09, of d13acdb
One bug, which is of time. No wrong answer and no panic.

### What I tried
All of it went through a built caller that imports the package.
- 6,000 drawn feeds of 120 steps, against a model of my own. They had ties, late items, copies, near copies, status terms, non-ASCII terms and all three corrections, with periods from 1 µs to the longest there is. Every answer agreed.
- The earliest and latest times in one story, and items of 500,000 terms that were copied, split and merged. No call took a second.
- README.md's three examples, which print what it shows, and the gaps that it and NOTES.md name.
- Feeds of tickets that share a footer, which found the bug.

### Bug: one `add` takes minutes when it sets off many merges
**Input.** Use the default options. F is a footer of 12 terms, `f0` to `f11`. Add 16,000 unrelated tickets, 5 s apart. Each has F and terms that no other has: 60 of them in the first two tickets, and 12 in the rest. That takes 2.5 s in all, and leaves 16,000 live stories. Then, 5 s later, add F and `help`.

**Right answer.** By the rules, that item merges all of the stories into one. It should take seconds at most: the stories have under 400,000 terms between them, and an editor's `merge` of two such stories among 4,000 took 8 ms. README.md gives 180 µs an item among 8,600 live stories, and warns of no such stall.

**What it did.** It gave that answer after 191 s. Twice the tickets take at least four times as long:

| Tickets | Adding them all | The one short ticket |
|-|-|-|
| 2,000 | 0.04 s | 0.7 s |
| 4,000 | 0.16 s | 7.5 s |
| 8,000 | 0.55 s | 33 s |
| 16,000 | 2.5 s | 191 s |

The tickets needn't be so regular. I drew nine feeds of 5,000, each ticket with F and 5 to 60 random words. In one, the short ticket caused over 400 merges, and took about 10 s on a busy machine.

### For the owner to decide
These follow the rules as they're written, but could hurt a user. The worst is first. W is "japan coast tsunami warning", the status terms are "issued", "lifted" and "resolved", and the other options are the defaults.

1. **A change of status is hidden if it's worded as before.** Add "W issued" at hour 0, "W lifted" at 2 and "W issued" at 6. The second warning is a repeat, and `status` says "lifted" while it's in force. "W lifted today" at 8 is then a repeat too, so the desk sees neither. An all-clear is lost in the same way: after "W issued", "W lifted" and "W issued again", a second "W lifted" leaves the status "issued". Automatic alerts tend to reuse their words. This is the open question in NOTES.md: should the ticket's rule win over "an exact copy is always a repeat"?
2. **A shared footer can fold unrelated stories into one.** In the bug's feed, one short ticket merges 16,000 stories, and the next unrelated ticket is a development of the result. Five of the nine drawn feeds became a single story with no short ticket at all. README.md says to drop words such as "the", but not to drop boilerplate.
3. **An old piece that's sent again can hide a change.** Add "W issued" at hour 0, its copy at 3, and then "W lifted", dated 2. That's a repeat, and the status stays "issued". If the same three arrive in order of date, it's a development, and the status is "lifted".
4. **An item that's misdated ahead hides changes until its date.** Add "W issued" at hour 0, "W issued officials" misdated 24, and "W lifted" at 2. That's a repeat, and the status stays "issued".
5. **By default, a date that's three days out retires every story.** Add "W issued" at hour 0 and "ferry delays" misdated 72. A copy of "W issued" at hour 1 is then a first report. After a first item that's ten years ahead, no story retires, and later stories' `vocabulary` is empty. After a real gap of over 30 days, every item is refused until `advance` is called.
6. **A merge can change a status with no development.** Add "a b c d e issued" at hour 0, "v w x y z lifted" at 1, and then "a b c d e v w x y z" twice at 2, the second time with another "z". That last item is a repeat, but it merges the stories, and story 0's status goes from "issued" to "lifted". "a b c d e lifted" at 3 is then a repeat too.
7. **A misfiled item leaves a trace after it's split off,** despite rule 14 in NOTES.md. Add "W issued" at hour 0, "chile coast tsunami warning resolved" at 1 and "W issued" at 5, and split off item 1. The copy still counts as having no status, so "W lifted", dated 3, makes the status "lifted". Had item 1 never come, it would stay "issued".
