# Looking After Night Listeners

This web page lets a helpline's coordinator try out plans for a night shift. Four volunteers and one supervisor work from 22:00 to 06:00, and two backups are asleep at home. Hard calls leave strain, which eases with quiet time or a talk with the supervisor. You have two aims: that nobody waits over 10 minutes, and that no listener's heaviest hour averages over 60 points of strain.

The people, the calls and the rates are invented, and none of this is clinical guidance.

## Running it

The page has no server. It's written in Stet, whose pages are experimental, and it has only been tried in Chromium. These commands need Node 22.15 or later.

    stet run --watch    # serves it at http://127.0.0.1:8080
    stet test           # runs the tests, some of them in Chromium
    stet test --scripts # also checks forced colors, with a script in test/
    stet prove          # proves the claims
    stet release        # writes the site to site/dist, which works in any folder

## Planning a night

Play the night, or drag along its timeline. The console chooses who answers next and whom the supervisor joins. At any minute you can change the rest policy or the standing rule for waking backups, wake a backup or send one home, book a talk or raise an urgent request, and the rest of the night is redrawn with the same calls. The morning report puts callers' waits beside each listener's heaviest hour. "How it works", on the page, gives the rates and the keys.

Here is an example.

1. Open <http://127.0.0.1:8080/?night=busy-45>. The longest wait is 16 minutes, and the heaviest hour is 78. Under "A hundred nights", 6 of 100 nights like it are good.
2. With the clock at 22:00, set the standing rule to 5 minutes, so that the console wakes the backups for you. The figures are now 4, 73 and 22.
3. Press "Find the best policy", and use the first. They're now 1, 67 and 73, and the address ends in `busy-45-0r0-0s40-0a0-0b5`.

The plan now suits most busy Fridays, but the verdict on this one still says that listeners pay for it, because of Ben's heaviest hour.

## Links

The address holds the calls and your decisions, so a link or a reload brings them back. After a burst of 20 quick changes, it can be half a second behind.

The code after `?night=` has parts that are joined by hyphens. The first is the kind of night, which is `quiet`, `busy` or `bad_news`. The second is a seed from 1 to 999999, which chooses the calls. Each other part is a decision, written as its minutes since 22:00, a letter and a number. So `busy-45-0w4-90r20` wakes Eli at 22:00, and sets quiet time to 20 minutes at 23:30.

| Letter | Decision | Number |
|-|-|-|
| `r` | Quiet time after a hard call | 0 to 30 minutes, usually 5 |
| `s` | The strain from which a talk is owed | 20 to 100, usually 70 |
| `m` | The length of a talk | 5 to 30 minutes, usually 15 |
| `a` | Who answers next | 0 for "Least strained", 1 for the usual "In turn", 2 for "First desk" |
| `f` | What the supervisor favors | 0 for the usual "Recovery talks", 1 for "Hard calls" |
| `b` | The standing rule | 1 to 30 minutes, or 0 for the usual "Never" |
| `w` | Wake a backup | A seat |
| `h` | Send a backup home | A seat |
| `t` | Book a talk | A seat |
| `u` | Raise an urgent request | A seat |

The first five are the rest policy. Seats 0 to 5 are Amara, Ben, Chen, Dara, Eli and Farah, and the last two are the backups. Decisions are put in order of time. A code that can't be read gives a fresh night, and the page says so.

## The rules

A rule that's **proved** holds for every minute of a night, under any calls, policy and decisions. One that's **only tested** has been tried on examples.

### Calls and strain

These are proved.

- **A call is never ended early.** It goes on, with the same listener, for its whole length.
- Callers queue from the minute that they ring, are answered in that order, and never hang up. None waits while a listener is ready, which means present, off the phone, and owed neither a talk nor quiet time.
- Strain starts at 0, and rises and falls at the rates in "How it works". At home, and after the night ends, it eases by 0.2 a minute.
- The policy's quiet time follows each hard or severe call, and no new call comes during it.
- The night ends at the first minute from 06:00 on at which every caller has been answered and no call or talk is left.

The number of volunteers, the usual policy, and how many calls there are and how hard are only tested.

### Urgent requests

These are proved.

- **An urgent request takes priority.** While any is open, the supervisor is with the one that has been open longest, and no talk moves on.
- A listener asks 8 minutes into a severe call, and after the first minute of a hard or severe call that leaves them at 80 points or more. They do so whatever was asked before, unless the call is ending. A request that's still open serves, and keeps its age and its minutes of help.
- A request stays open until it has had 10 minutes of help, or its call is over.

It's only tested that each of those two comes just once in a call.

### Recovery talks

These are proved.

- A talk is owed when a call ends at or above the policy's level of strain, or with nobody having come to its latest request. A listener is owed one at most, so one that was booked during the call serves, even for a longer one.
- **A listener who's owed a talk gets no new call until it's finished.**
- **An interrupted talk remains owed.** It gets shorter by just the minutes that are spent in it with the supervisor.
- When nothing is urgent, the supervisor sees a begun talk through, and otherwise goes where the policy says.
- A talk waits from the first minute at which it's owed and its listener is off the phone, quiet time or not. The next to begin is the one that has waited longest, if that's 30 minutes or more. Among equal waits, or if none has reached 30, the most strained listener goes first, and then the earlier desk.

### Waking a backup

These are proved.

- A backup is woken just when you or your standing rule says. They arrive 20 minutes later, unless the night has ended or they've turned back, and stay until they're sent home.
- A minute is uncovered if no listener is ready once its calls are answered and your decisions made. With the rule at N, the console wakes one backup in any minute, up to and including 05:30, that's at least the Nth uncovered minute in a row, unless a backup is on the way. Minutes from before you chose the rule count, and Eli goes before Farah.

It's only tested that the log tells of the rule's wakes, and that they aren't among your decisions.

### Sending a backup home

These are proved.

- A backup is sent home just when you say so while they're here or on the way, and nobody else ever leaves.
- They're given no more calls, though one that they answered in that same minute is still theirs. Neither you nor the rule can wake them again.
- They go, or turn back, in the first minute in which they're off the phone and owed no talk, even one that their last call leaves. Quiet time keeps nobody. Until they go, you can still book them a talk or raise a request.

These are only tested.

- Your decisions come before the rule, so one whom it woke in this very minute turns back in the next. There the button moves the clock on a minute.
- Their card says "Going home" while they finish, and then "Gone home". The room, the timeline and the log show when they left.

### Your decisions

It's proved that each decision takes hold in its own minute, if it makes sense then, and that choosing what's already in force changes nothing. These are only tested.

- A minute's decisions come after its calls have been answered.
- Every decision is listed and can be taken back, and each click or drag is one step to undo.
- A decision changes nothing before its minute, and later ones stand. Any that no longer makes sense is marked, such as waking someone who has been sent home, or sending home someone who's asleep, already sent or not a backup.
- Using another policy keeps all your other decisions, including the standing rule. Other calls, as from "Different calls", keep all but your talks and requests.

### The morning report

These are proved.

- The report has every caller's wait, the overtime, and a row for everyone but the backups who slept. A row has that listener's own calls, hard calls, finished talks and longest wait.
- **A listener's heaviest hour is the 60 minutes with the most strain, at work or at home afterwards.** So it may run past the night's end, and sitting on without a call or a talk until the others go makes no difference to it. The earliest wins a tie, and its average and peak are right. They have none just when their strain never rose, even by a tenth of a point.
- Backup time adds up the minutes from each backup's waking until they go or the night ends, even if they never arrive.
- The first aim is met just when nobody waits over 10 minutes, and the second just when no hour of anyone's averages over 60, rounded down.
- The verdict says that listeners can sustain the shift just when it meets the second aim and ends by 07:30.

These are only tested, as are the verdict's other words, the average wait, the count of late callers and the order of the rows.

- Ending by 07:30 is no third aim. If a night ends later with its heaviest hour within the aim, the verdict says when the team goes home.
- The report gives a whole heaviest hour, and the timeline marks the part within the night. Someone who has none gets a dash, and no mark.
- Strain is shown rounded down, and backup time under an hour is given in minutes alone.

### The comparison, the hundred nights and the best policy

These are proved.

- The hundred nights are seeds 1 to 100 of this kind of night, and each one's figures are those of its own report. Their counts and their total backup time are right. A backup who was sent home still counts as woken.
- A night is good if it meets both aims and ends by 07:30. The worst has the longest wait, then the heavier heaviest hour, and then the lower seed.
- The best five policies are ranked by the most good nights, and then the least total backup time. Remaining ties go to less quiet time, a higher talk level, "Least strained" and "Recovery talks", in that order. No policy that was tried and left out beats one of them.

These are only tested.

- The comparison runs tonight's calls under 64 policies, each held all night with your other decisions, and you can use any of them. The search tries all 64 on the hundred nights, and lists none twice.
- The hundred nights have the decisions that other calls keep, and opening one is like "Different calls" with that seed. What's shown of them is never left over from another plan, and their average backup time is rounded down to the minute.
- The best five, or a search that's under way, go when your wakes, your sendings home, your rule or the kind of night change. Neither Undo nor a reload brings them back.

### The screen, touches and presses

Where the waiting callers' labels don't all fit in the room, it's proved that the first in their list is shown. These are only tested.

- Longer waits come first in that list, and no two labels overlap. A phone's room scrolls sideways, so there the longest wait is also given beside the count of callers.
- A time that's 24 hours or more after opening is followed by "+1 day", "+2 days" and so on, counting whole days since opening. Only the timeline's scale leaves that out.
- A slider shows its effect while it's held. The rule's slider hides the best five meanwhile, and only clears them if it's let go at another value.
- **Scrolling never changes your plan, the clock, the best five or what you can undo.** A finger sets a slider, or the timeline, once it lifts or has been dragged over 16 pixels sideways. One that scrolls the page, or lands while the page is still moving, sets nothing.
- **A second press doesn't reach what has taken the first one's place.** If what you pressed has moved or gone, a press within 24 pixels of that spot is ignored for one second, unless you've used a key or a slider in between. A button that stays where it is counts every press, and "Undo" and "Redo" are never ignored.
- Taking a decision back moves the focus to the next one's words, so a second Enter takes back nothing.
- With forced colors, as in a high-contrast theme, the bars, dots and gauges take the theme's colors. The timeline's lanes and their key keep their own, on a dark ground.

## Where the proofs stop

The code that takes your clicks and draws the page has no proof, so links, the log and all else that's shown are only tested. Touch and forced colors were tried in Chromium's emulation, and not on a real phone or theme. Real web workers were only tried by hand.

Three rules are proved of each single step, such as a minute passing, but only tested of a whole night.

- The listener who answers is one whom the policy puts first. Breaking ties has no proof at all.
- No talk or request appears unless it fell due or you asked for it.
- The standing rule does nothing but wake a backup, just as you would.

Indexes, sums and ranges are checked at run time wherever the compiler can't rule a mistake out. A failed check panics, and the proofs say nothing of a run that does. That none fails is only tested.

## Known limits

- The comparison can count a policy as meeting both aims though its night ends after 07:30.
- Under "Hard calls", a talk can wait for hours, even for a backup who's going home.
- A reload keeps only what's in the address.
- P and N do nothing while the list of nights has the focus.
- Undoing a wake or a talk can move "Undo" from under the pointer for a moment.
- In a dark forced theme, a chosen button's words are hard to read.
- At 320 pixels, the page is slightly too wide.

## The code

site/src/rules has no vars or views. `Shift` is the helpline at one minute, `Night` runs it against a `Plan` and keeps a frame of each minute, and `Outcome` judges the result. In site/src, session.stet holds the page's state, words.stet has its sentences, and views/ draws it. Read [presses.stet](site/src/presses.stet) before you add a control, and make any slider a `Range`. Tests are beside the file that they test.

To read the proofs, begin with [harms.stet](site/src/rules/harms.stet), which says what never happens over a whole night. promises.stet, dues.stet, frame_rules.stet, waking.stet and sending_home.stet give the rules a minute at a time, and report_rules.stet gives the report's. None of those runs, and nor do progress.stet, so_far.stet and harm_lemmas.stet, which serve their proofs. The other claims are on the code that they're about.

[model.tests](site/src/rules/model.tests) is a second, plain version of a night, which shares only the program's calls and this README's reading of the brief. The minutes, the report and the log are compared with it on generated nights, the verdict on rushes around 06:00, and the page on a few fixed plans. The page tests' figures for whole nights come from it, apart from the best five and a few others that are the owner's. If a rate or a limit changes, change it in the program, in the claims that write it out (most are in dues.stet) and in the model, and then work the figures out again:

    stet eval site/src/figures.tests 'report_for("busy-45-0w4")' 'trials_for("busy-45")' 'hundred_for("busy-45-0b5")'
    stet eval site/src/figures.tests 'model_for("busy-45").scenes[374]'    # one minute

The hundred nights and the search run in a web worker, or on the page's own thread if that can't be loaded. In Stet 56, `stet profile` fails on a page that runs a worker, so to use it, take the worker out of background.stet for the while.

The page uses Stet's look, icons, data tables, dialog, tabs, toasts, tooltips, shortcuts and undo. Stet has no part for charts, so those are drawn here. It leaves out extra/zoomable, since a drag along the timeline moves the clock and the whole night fits, and widgets/menus, since a plain select is enough for three nights. The hundred nights' marks have their own arrow keys, since they form a grid and widgets/list_keys moves along one line. Their ticks and crosses are text, since a hundred icons slowed each frame.
