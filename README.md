# Looking After Night Listeners

A helpline staffing simulation in one web page, with no server. Four volunteers and one supervisor work from 22:00 to 06:00, and two backups are asleep at home. Hard calls leave strain, which eases with quiet time or a talk with the supervisor. You're the coordinator. Try to have nobody wait over 10 minutes, and no listener's heaviest hour average over 60 points of strain.

- **Play** the night, or drag along its timeline. The console chooses who answers next and whom the supervisor joins.
- **Change the rest policy, wake a backup, book a talk or raise an urgent request** at any minute. The rest of the night is redrawn at once, with the same calls.
- **Read the morning report,** which has callers' waits beside each listener's heaviest hour. Below it, the same calls are run under 64 policies, and you can take up any of them.
- Any decision can be taken back. The address holds the calls and the decisions, so a reload or a link brings them back.

"How it works", on the page, gives the rates and the keys. The people, the calls and the rates are invented, and none of this is clinical guidance.

It's written in Stet, whose pages are experimental. It has only been tried in Chromium, and these commands need Node 22.15 or later.

    stet run --watch    # serves it at http://127.0.0.1:8080
    stet test           # runs the tests, a few of them in Chromium
    stet prove          # proves the claims
    stet release        # writes the site to site/dist, which works in any folder

## The rules that it keeps

These are **proved** for every step of a shift, under any calls, policy and decisions. Most are stated in [promises.stet](site/src/rules/promises.stet) and [shift.stet](site/src/rules/shift.stet).

- **A call is never ended early.** It goes on, with the same listener, for its whole length.
- **A listener who's owed a recovery talk gets no new call until it's finished.** The same goes for quiet time.
- **An urgent request takes priority.** While any is open, the supervisor is with the one that has been open longest, and no talk moves on. A request stays open until it has had 10 minutes of help, or its call is over.
- **An interrupted talk remains owed.** A talk gets shorter by just the minutes that are spent in it with the supervisor.
- No caller is dropped from the queue, and callers are answered in the order that they rang. None waits while a listener is ready, which means present, off the phone, and owed neither a talk nor quiet time.
- When a night ends, every caller has been answered, and no call or talk is left over.

It's also proved that the search for a heaviest hour finds one that no other hour outweighs. Giving it the right listener's strain, and averaging that hour, are only tested.

These are **only tested**, by examples, generated plans and page tests.

- How strain rises and falls, and when a talk, quiet time or an urgent request becomes due.
- Which ready listener answers, and whom the supervisor prefers when nothing is urgent.
- That every night does end, and that a decision changes nothing before its minute.
- The report's figures, the log, the comparison, links, undo, and what the page draws. The page tests' figures for whole nights came from a separate implementation of the rules, which isn't kept here.

## Where the brief was silent

- A call has only a length and a difficulty, so urgent requests come from those: 8 minutes into a severe call, or when a hard one takes its listener to 80 points. That happens once in a call at most, though you can raise more.
- A request that nobody came to before the call ended leaves a talk owed, whatever the policy.
- A talk that's interrupted resumes where it stopped, ahead of anything that isn't urgent.
- Callers never hang up, since that would flatter the waits. The team stays past 06:00 until every call and talk is done.
- A heaviest stretch is the 60 minutes with the most strain. Strain is shown rounded down, and the aim is judged on what's shown.
- Deciding at an earlier minute runs the night again from there. Later decisions stand, and any that no longer make sense are marked.
- A backup who has been woken stays until morning.

## The code

site/src/rules has no vars or views. `Shift` is the helpline at one minute, and `Night` runs it against a `Plan` of decisions and keeps a frame of each minute. site/src/session.stet holds the page's state, words.stet its sentences, and views/ draws it.

The page uses Stet's look, icons, data tables, dialog, tabs, toasts, tooltips, shortcuts and undo. Stet has no part for charts, so those are drawn here. It leaves out extra/zoomable, since a drag along the timeline moves the clock and the whole night fits, and widgets/menus, since a plain select is enough for three nights.
