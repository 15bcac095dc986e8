# Reviews

## 2027-01-09, at c5d006c (a second look, where the review below didn't)

**Two small bugs found.** Each code below goes after `?night=` in the address.

### Bugs

1. **On a phone, scrolling the page can change the plan and lose the best five.**
   - *Input:* open `busy-45-0b5` at 390 × 800 with touch, and find the best policy. Scroll with a swipe straight up, which happens to begin on the standing rule's track, near its right end and away from its thumb.
   - *Right answer:* the page scrolls, and nothing else changes. Nobody dragged the slider or meant to decide anything, and the tracks span most of the screen's width.
   - *What it did:* the page scrolled, the code became `busy-45-0b26`, the longest wait went from 4 minutes to 16, and the best five were cleared. Undo brought back the rule, but not the list. The rest policy's sliders do it too: such a swipe turned `busy-45` into `busy-45-0r26`, or `busy-45-0s89`. One over the timeline moved the clock from 22:00 to 04:51.
   - This was Chromium's emulated touch, and no real phone. A bare slider on an empty page moves in the same way.
2. **A heaviest hour can run a minute past the night's end, and that minute can turn the verdict.**
   - *Input:* `busy-495-0r0-0s40-0b5`, which ends at 06:18.
   - *Right answer:* Chen's heaviest hour is 05:18–06:18 and averages 60, so listeners can sustain the shift. README.md says that "strain that's left when the night ends doesn't" count, and backup time stops at 06:18 too.
   - *What it did:* it gave Chen 05:19–06:19 and 61, counting the 53 points left at 06:18, and said that "listeners pay for it".
   - The late hour is common: it shows in 152 of the quiet Tuesday's first 1,000 seeds, and `quiet-77` ends at 06:00 but gives Ben 05:01–06:01. A turned verdict is rare: this was the only one in 2,000 nights. Leaving that minute out changed no heaviest hour in the nights that the last three tickets name. It bears on point 1 of the review below: if the owner wants strain after the end to count, it's README.md that has to change.

### What was tried

It was in Chromium, on the site that `stet release` writes. The counts and the right answer in bug 2 come from `stet eval`, in a scratch copy.

- The site in nested and oddly named folders, without its last slash, as `index.html`, and with other things in the address.
- The log, the caption, the room and the timeline against the cards at every minute of 44 random nights, about 21,000 minutes, and the log against the report. All agreed.
- All 64 "Use" buttons on two plans, each against its row, and then 64 undos. Each of the best five against the hundred nights. Sorting the report by each column, with dashes in it.
- A search with the worker's file missing, which gave the same five. Leaving the page during a search and coming back, a frozen tab, Back and Forward, and a refused clipboard.
- The keys after each kind of control, with the guide open and while a slider is held, and Enter held down.
- Swipes and double taps on a phone and a tablet, a phone on its side, text at twice the size, and forced colors.

### For the owner to decide

1. **A second tap on "Wake Eli" can send him home.** At 390 pixels with touch, "Send home" appears over the top edge of where "Wake" was. Two taps half a second apart on the top fifth of the button give `busy-45-0w4-0h4`, and he can't be woken again without an undo. Likewise, two on the bottom edge of "Send home" in `busy-45-0w4` at 04:07 also book him a talk. Quick double taps, taps in the middle and a mouse didn't do it.
2. **With forced colors, as in a high-contrast theme, some charts are blank.** The callers' bars, the comparison's dots, the strain gauges and the colors in the timeline's key all vanish. The figures and the tables remain.
3. **P and N do nothing just after a night is chosen,** until the focus leaves that list. Ctrl+Z works there.

## 2027-01-09, at aac3b48 (after "Let me send a backup home")

**No bug found.** Each code below goes after `?night=` in the address.

### What was tried

All of it was in Chromium, on the served page with its real workers.

- The nights in the ticket's eight cases, whose reports and hundred nights give its figures.
- A model of the night, written for this review and not committed, against the page: 62 random links and about 1,400 random clicks, drags and jumps in time, at desktop and phone widths. The report's rows, the aims, backup time, the cards and the marked decisions agreed after every step. So did the hundred nights, on about 120 plans, and the best five for `busy-45-0b5-210h4`.
- Sending home in the minute of a wake, on the way, during a call, with a talk owed and while the night plays.
- Double clicks, Enter twice, undo and redo, "Start over" and then Undo, a change during a search, and losing the network after the page has loaded.
- Broken links, a decision at minute 2^56 − 1, and a link with 724 decisions whose night ends at 19:29.

### For the owner to decide

Each follows README.md's rules, but could surprise or mislead a coordinator. The weightiest is first.

1. **A heaviest hour stops at the night's end, so someone else's talk can turn the verdict.** `quiet-77` is "a shift that listeners can sustain", with Ben's heaviest hour at 57, though he goes home at strain 62. Book Chen a talk at 05:59 (`quiet-77-479t2`). Nothing changes for Ben, but the night is 14 minutes longer, his hour is 62, and "listeners pay for it". A backup's strain at home counts toward their hour. Should everyone's, after the night ends?
2. **A backup who's sent home may stay for hours.** The ticket says that they go in that minute, and README.md asks about those who are on a call or owed a talk. That's common: in `busy-45-0w4` it's so for 214 of the 480 minutes until 06:00. In `bad_news-80-0w4-0f1-237h4`, Eli is off the phone and sent home at 01:57, but his talk doesn't start until 03:30, and he goes at 03:45. All of that is backup time. Should the talk of someone who's going home come sooner?
3. **A backup can get a new call in the minute that they're sent home,** since a minute's calls come before its decisions. In `busy-45-0w4-367h4`, Eli answers a 34-minute call at 04:07, is sent home at 04:07, and goes at 05:16.
4. **One whom the rule has just woken can't be sent home in that minute,** which is README.md's second question. In `busy-45-0b5`, the button at 22:35 moves the clock and gives `36h4`. A link with `35h4` is marked, and Eli stays until morning.
5. **The comparison counts a night that listeners can't sustain.** `busy-81-0r0-0s40-0f1-0b5-210h4` ends at 07:56, so the verdict and the hundred nights call it bad. The comparison lists that policy as meeting both aims, with no word of the late end.
6. **A double click on a decision's cross can take back two,** since the next row slides under the pointer. `busy-45-10r0-20s40-30m20` becomes `busy-45-30m20`. Two undos bring them back.
7. **A reload keeps only what's in the address.** After "Start over" and a reload, Undo is disabled and the decisions are gone. After 45 quick key presses on a slider, the address was three behind, and caught up within a second.

Also seen: at a width of 320 pixels, the aims at the top of `busy-45` make the page 4 pixels too wide.
