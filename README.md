# Looking After Night Listeners

A helpline staffing simulation in one web page, with no server. Four volunteers and one supervisor work from 22:00 to 06:00, and two backups are asleep at home. Hard calls leave strain, which eases with quiet time or a talk with the supervisor. You're the coordinator. Try to have nobody wait over 10 minutes, and no listener's heaviest hour average over 60 points of strain.

- **Play** the night, or drag along its timeline. The console chooses who answers next and whom the supervisor joins.
- **Change the rest policy, wake a backup or send one home, book a talk or raise an urgent request** at any minute. The rest of the night is redrawn at once, with the same calls.
- **Read the morning report,** which has callers' waits beside each listener's heaviest hour. Below it, the same calls are run under 64 policies, and you can take up any of them.
- **Plan for calls that you can't foresee.** Set a standing rule that wakes the backups, see how your plan does on a hundred nights of the same kind, and find the policy that does best on them.
- Any decision can be taken back, and each click or drag is one step to undo. The address holds the calls and the decisions, so a reload or a link brings them back. After a burst of 20 quick changes, it can be half a second behind.

"How it works", on the page, gives the rates and the keys. The people, the calls and the rates are invented, and none of this is clinical guidance.

It's written in Stet, whose pages are experimental. It has only been tried in Chromium, and these commands need Node 22.15 or later.

    stet run --watch    # serves it at http://127.0.0.1:8080
    stet test           # runs the tests, some of them in Chromium
    stet test --scripts # also checks forced colors, with a script in test/
    stet prove          # proves the claims
    stet release        # writes the site to site/dist, which works in any folder

## The rules that it keeps

These rules are **proved** for every minute of a night, under any calls, policy and decisions. [promises.stet](site/src/rules/promises.stet), [dues.stet](site/src/rules/dues.stet), [frame_rules.stet](site/src/rules/frame_rules.stet), [waking.stet](site/src/rules/waking.stet) and [sending_home.stet](site/src/rules/sending_home.stet) state them a minute at a time, and [harms.stet](site/src/rules/harms.stet) says what they add up to over a night.

- **A call is never ended early.** It goes on, with the same listener, for its whole length.
- **A listener who's owed a recovery talk gets no new call until it's finished.** The same goes for quiet time.
- **An urgent request takes priority.** While any is open, the supervisor is with the one that has been open longest, counted from the minute that it was raised, and no talk moves on. A request stays open until it has had 10 minutes of help, or its call is over.
- **An interrupted talk remains owed.** A talk gets shorter by just the minutes that are spent in it with the supervisor.
- A talk becomes owed when a call ends at or above the policy's level of strain, or with nobody having come to its latest request. The policy's quiet time follows each hard or severe call.
- A listener has an urgent request open 8 minutes into a severe call, and when a hard or severe call first leaves them at 80 points or more, unless that call is ending.
- Strain starts at 0, and rises and falls at the rates in "How it works". A backup arrives 20 minutes after being woken, unless the night has ended or they've turned back, and stays until they're sent home.
- A change of policy, a woken backup, a booked talk and a request that you raise each take hold in their own minute, if they make sense then.
- When nothing is urgent, the supervisor sees a begun talk through, and otherwise goes where the policy says.
- The next talk to begin is the one that has waited longest, if that's 30 minutes or more. Among equal waits, or if none has reached 30, the most strained listener goes first, and then the earlier desk.
- Each caller is in the queue from the minute that they ring, and callers are answered in that order. None waits while a listener is ready, which means present, off the phone, and owed neither a talk nor quiet time.
- **A backup is woken just when you or your standing rule says.** The rule is given under "Planning for calls that you can't foresee". With "Never", only you wake anyone.
- **A backup who has been sent home is given no more calls, and is never woken again.** A call that they answered in that same minute is still theirs. They go in the first minute in which they're off the phone and owed no talk, and at home their strain eases by 0.2 a minute.
- A backup is sent home just when you say so while they're awake, and nobody else ever leaves.
- Every night ends, at the first minute from 06:00 on at which every caller has been answered and no call or talk is left.

The morning report is **proved** to be true of the night, in [report_rules.stet](site/src/rules/report_rules.stet).

- It has every caller's wait, the overtime, and a row for everyone but the backups who slept. A row has that listener's own calls, hard calls, finished talks and longest wait.
- **No 60 minutes have more strain for a listener than their heaviest hour, at work or at home afterwards.** After the night ends, everyone's strain goes on easing by 0.2 a minute. So sitting on without a call or a talk until the others go home makes no difference to it. The earliest hour wins a tie, and its average and peak are right. They have no heaviest hour just when their strain never rose.
- Its backup time has every minute from each backup's waking until they go or the night ends, and no other.
- The first aim is met just when nobody waits over 10 minutes, and the second just when no hour of anyone's averages over 60, rounded down.
- The verdict says that listeners can sustain the shift just when it meets the second aim and ends by 07:30 ([words.stet](site/src/words.stet)). The rest of its words, including what it says of callers, are only tested.

Three more things are **proved** in part.

- **The hundred nights** are seeds 1 to 100, and each one's figures are those of its own report. The counts and the total backup time are right, and no night is worse than the one that's called the worst ([hundred.stet](site/src/rules/hundred.stet)).
- **The best five** are in the order given below, and no policy that was tried and left out beats one of them ([ranking.stet](site/src/rules/ranking.stet)). That all 64 are tried, and that none is listed twice, is only tested.
- **When the waiting callers' labels don't all fit** in the room, the first in their list is always shown ([labels.stet](site/src/rules/labels.stet)). That it's the longest wait, and that no two labels overlap on the screen, is only tested.

**Where the proofs stop.** The code that takes your clicks and draws the page has no proof. These are **only tested**.

- Three rules that are proved of each single step, such as a call ringing or a minute passing, but not of the whole night that you see:
  - The listener who answers is one whom the policy puts first. Breaking ties has no proof at all.
  - No talk or request appears unless it fell due or you asked for it.
  - The standing rule does nothing but wake a backup, just as you would.
- That your decisions in a minute come after its calls have been answered.
- That a night in which nobody is sent home runs as it did before. The tests' calls, waits and talks from then still hold.
- Which of your decisions are kept when the calls or the policy change, and so which plan the hundred nights and the search are run on. Also that the page never shows another plan's results.
- That a decision changes nothing before its minute, which decisions are marked as no longer making sense, and how the plan is edited, apart from a proof that choosing what's in force changes nothing.
- The number of volunteers, the usual policy, and how many calls there are and how hard.
- The average wait, the average backup time, the count of late callers, and the order of the report's rows.
- That scrolling changes nothing, that a second press is ignored, and that the charts show with forced colors. Touch and forced colors are Chromium's emulation of them, and no real phone or theme was tried.
- The log, the comparison, the marks, when the best five are cleared, links, undo, reloads, the minute in which "Send home" is decided, and all else that the page draws and says.

Indexes, sums and the `where` conditions on types, such as strain's range, are **checked at run time** wherever the compiler can't rule a mistake out. A failed check panics, and the proofs say nothing of a run that does. That none fails is only tested.

### The model, and the page tests' figures

[model.tests](site/src/rules/model.tests) is a second, plain version of a night, with its own copy of every rule and rate. The night's minutes, its report and its log are compared with it on generated nights, some with backups sent home. The same three and the verdict are compared on rushes of calls and decisions around 06:00. The page's report, comparison and hundred nights are compared with it on a few fixed plans. It shares the program's calls, and this README's reading of the brief.

The page tests' figures for whole nights come from it, apart from the best five, which are the owner's. If a rate or a limit changes, change it in the program, in the claims that write it out (most are in dues.stet) and in the model, and then work the figures out again from the code in the page's address:

    stet eval site/src/figures.tests 'report_for("busy-45-0w4")' 'trials_for("busy-45")' 'hundred_for("busy-45-0b5")'
    stet eval site/src/figures.tests 'model_for("busy-45").scenes[374]'    # one minute

## Sending a backup home

A backup goes in the minute that they're sent home, with two exceptions.

1. **A backup finishes any call and any talk before going,** even a talk that the call leaves owed, and goes in the first minute with neither. They get no new call meanwhile, and their backup time runs on. Until they go, you can still book them a talk or raise a request. Quiet time keeps nobody.
2. **One whom the rule woke in this very minute turns back in the next.** Your decisions come before the rule, so one in that minute would find them asleep. There the button moves the clock on a minute.

These rules hold either way.

- A backup who's here or on the way can be sent home, and one who's on the way turns back. It's listed, undone and linked like any other decision. Its letter in a link is `h`, with a seat. For someone who's asleep, already sent home or not a backup, it's marked as no longer making sense.
- A backup who has been sent home is given no more calls, and is never woken again. The rule passes over them, and your own waking of them is marked.
- Their card says "Going home" while they finish, and then "Gone home". The room, the timeline and the log show when they left.
- They keep their row in the report, and the night still counts as waking a backup. At home their strain eases as in any quiet minute.
- Whatever keeps your wakes keeps this too, so "your wakes" below includes it.
- A night in which nobody is sent home runs as it did before anyone could be.

## Planning for calls that you can't foresee

- **The rule for waking** is "Never", as usual, or 1 to 30 minutes. It can be changed at any minute, and is listed, undone and linked like any other decision. Its letter in a link is `b`, with 0 for "Never".
- A minute is uncovered if no listener is ready once its calls are answered and your decisions made. With the rule at N, the console wakes one backup in any minute, up to and including 05:30, that's at least the Nth uncovered minute in a row, unless a backup is on the way. Minutes from before you chose the rule count, and Eli goes before Farah. The log tells of it, and it isn't one of your decisions.
- The rule is no part of the rest policy. Whatever keeps your wakes keeps it too.
- **Backup time** is the minutes from each backup's waking until they go or the night ends, added up. An average of it is rounded down to the minute.
- **The hundred nights** are seeds 1 to 100 of this kind of night, with what "Different calls" keeps: your policy, your wakes and your rule. A night is good if it meets both aims and ends by 07:30. The worst has the longest wait, then the heavier heaviest hour, and then the lower seed. Opening one is like "Different calls" with that seed.
- **The best policy** is the one of the comparison's 64 with the most good nights, under your wakes and your rule, and then the least total backup time. Remaining ties go to less quiet time, a higher talk level, "Least strained" and "Recovery talks", in that order. The list of five, or a search that's under way, goes when your wakes, your rule or the kind of night change. Undo doesn't bring it back, and nor does a reload.
- What the page shows of the hundred nights agrees with their own reports, and is never left over from another plan.

## Touches, presses and forced colors

- **Scrolling the page never changes your plan, the clock, the best five or what you can undo.** A finger sets a slider, or the timeline, once it lifts or has been dragged over 16 pixels sideways. One that scrolls the page, or lands while the page is still moving, sets nothing.
- **A second press doesn't reach what has taken the first one's place.** If what you clicked or tapped has moved or gone, a press within 24 pixels of that spot is ignored for **one second**, unless you've used a key or a slider in between. So you can take back one decision a second without moving the pointer. A button that stays where it is, such as the one that skips ahead, counts every press, and "Undo" and "Redo" are never ignored.
- Taking a decision back moves the focus to the next one's words and not to its cross, so a second Enter takes back nothing.
- **With forced colors,** as in a high-contrast theme, the bars, dots and gauges take the theme's colors. The timeline needs more than a theme has, so its lanes and their key keep their own, on a dark ground.

## Where the brief was silent

- A call has only a length and a difficulty, so urgent requests come from those: one 8 minutes into a severe call, and one after the first minute of a hard or severe call that leaves its listener at 80 points or more. Each comes once, whatever was asked before, and neither comes as the call ends. A request that's still open serves, and keeps its age and its minutes of help.
- A call that ends with nobody having come to its latest request leaves a talk owed, whatever the policy. A listener is owed one talk at most, so one that was booked during the call serves, even for a longer one.
- A talk waits from the first minute at which it's owed and its listener is off the phone, quiet time or not. The supervisor starts the one that has waited longest, if that's 30 minutes or more, and otherwise the most strained listener's. Equal waits go to the more strained, and then to the earlier desk.
- A talk that's interrupted resumes where it stopped, ahead of anything that isn't urgent.
- Callers never hang up, since that would flatter the waits. The team stays past 06:00 until every call and talk is done.
- A time that's 24 hours or more after opening is followed by "+1 day", "+2 days" and so on, counting whole days since opening. Only the timeline's scale leaves that out.
- Listeners can't sustain a night that ends after 07:30. If its heaviest hour is within the aim, the verdict says when the team goes home. That's no third aim, so the comparison doesn't count it.
- A heaviest stretch is the 60 minutes with the most strain, and may run past the night's end. The report gives the whole hour, and the timeline marks the part within the night. Strain is shown rounded down, and the aim is judged on what's shown. A listener whose strain never rose, even by a tenth of a point, has no heaviest hour: the report has a dash, and their timeline marks none.
- Deciding at an earlier minute runs the night again from there. Later decisions stand, and any that no longer make sense are marked.
- A backup who has been woken stays until morning, unless they're sent home. Their time counts even if the night ends before they arrive. Under an hour, it's given in minutes alone.
- The rule's slider shows its effect while it's held, as the others do. That hides the best five, which are only cleared if it's let go at another value.
- Where the waiting callers' labels don't all fit in the room, longer waits come first. A phone's room scrolls sideways, so there the longest wait is also given beside the count of callers.
- The comparison keeps your backups, talks and requests and your rule for waking, and replaces only the policy.

## Known limits

- The comparison can count a policy as meeting both aims though its night ends after 07:30.
- Under "Hard calls", a talk can wait for hours, even for a backup who's going home.
- A reload keeps only what's in the address.
- P and N do nothing while the list of nights has the focus.
- Undoing a wake or a talk can move "Undo" from under the pointer for a moment.
- In a dark forced theme, a chosen button's words are hard to read.
- At 320 pixels, the page is slightly too wide.

## The code

site/src/rules has no vars or views. `Shift` is the helpline at one minute, and `Night` runs it against a `Plan` of decisions and keeps a frame of each minute. The seven files that state the proved rules never run, and nor do progress.stet and so_far.stet, which serve their proofs. site/src/session.stet holds the page's state, words.stet its sentences, presses.stet ignores second presses, and views/ draws it. Every slider is a `Range`, from views/range.stet, which lets a finger scroll past. The hundred nights and the search run in a web worker, or on the page's own thread if that can't be loaded. Page tests run a worker's job on the page's thread, so real workers were only tried by hand. In Stet 56, `stet profile` fails on any page that runs a worker, so to use it, take the worker out of `run_hundred` for the while.

The page uses Stet's look, icons, data tables, dialog, tabs, toasts, tooltips, shortcuts and undo. Stet has no part for charts, so those are drawn here. It leaves out extra/zoomable, since a drag along the timeline moves the clock and the whole night fits, and widgets/menus, since a plain select is enough for three nights. The marks have their own arrow keys, since widgets/list_keys moves along one line and they form a grid. Their ticks and crosses are text, since a hundred icons slowed the painting of each frame of the night.
