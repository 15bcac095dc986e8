# Reviews

## 2027-01-09, at aac3b48 (after "Let me send a backup home")

**No bug found.** Each code below goes after `?night=` in the address.

### What was tried

All of it was in Chromium, on the served page with its real workers.

- The nights in the ticket's eight cases, whose reports and hundred nights give its figures.
- A model of the night, written for this review and not committed, against the page: 62 random links and about 1,400 random clicks, drags and jumps in time, at desktop and phone widths. The report's rows, the aims, backup time, the cards and the marked decisions agreed after every step. So did the hundred nights, on about 120 plans, and the best five for `busy-45-0b5-210h4`.
- Sending home in the minute of a wake, on the way, during a call, with a talk owed and while the night plays.
- Double clicks, Enter twice, undo and redo, "Start over" and then Undo, a change during a search, and losing the network after the page has loaded.
- Broken links, a decision at minute 2^56 − 1, and a link with 724 decisions whose night ends at 19:29.

### For the owner to decide

Each follows README.md's rules, but could surprise or mislead a coordinator. The weightiest is first.

1. **A heaviest hour stops at the night's end, so someone else's talk can turn the verdict.** `quiet-77` is "a shift that listeners can sustain", with Ben's heaviest hour at 57, though he goes home at strain 62. Book Chen a talk at 05:59 (`quiet-77-479t2`). Nothing changes for Ben, but the night is 14 minutes longer, his hour is 62, and "listeners pay for it". A backup's strain at home counts toward their hour. Should everyone's, after the night ends?
2. **A backup who's sent home may stay for hours.** The ticket says that they go in that minute, and README.md asks about those who are on a call or owed a talk. That's common: in `busy-45-0w4` it's so for 214 of the 480 minutes until 06:00. In `bad_news-80-0w4-0f1-237h4`, Eli is off the phone and sent home at 01:57, but his talk doesn't start until 03:30, and he goes at 03:45. All of that is backup time. Should the talk of someone who's going home come sooner?
3. **A backup can get a new call in the minute that they're sent home,** since a minute's calls come before its decisions. In `busy-45-0w4-367h4`, Eli answers a 34-minute call at 04:07, is sent home at 04:07, and goes at 05:16.
4. **One whom the rule has just woken can't be sent home in that minute,** which is README.md's second question. In `busy-45-0b5`, the button at 22:35 moves the clock and gives `36h4`. A link with `35h4` is marked, and Eli stays until morning.
5. **The comparison counts a night that listeners can't sustain.** `busy-81-0r0-0s40-0f1-0b5-210h4` ends at 07:56, so the verdict and the hundred nights call it bad. The comparison lists that policy as meeting both aims, with no word of the late end.
6. **A double click on a decision's cross can take back two,** since the next row slides under the pointer. `busy-45-10r0-20s40-30m20` becomes `busy-45-30m20`. Two undos bring them back.
7. **A reload keeps only what's in the address.** After "Start over" and a reload, Undo is disabled and the decisions are gone. After 45 quick key presses on a slider, the address was three behind, and caught up within a second.

Also seen: at a width of 320 pixels, the aims at the top of `busy-45` make the page 4 pixels too wide.
