// What the page promises, and how its simulation works.
import icons { Icon }
import widgets/dialog { Dialog }
import widgets/shortcuts
import ../commands { commands }
import ../rules/calls { Difficulty }
import ../rules/console { overdue_minutes }
import ../rules/hundred { night_count }
import ../rules/listener
import ../rules/night { supervisor }
import ../rules/outcome { latest_end, strain_aim, wait_aim }
import ../rules/trials { policies }
import ../rules/wake_rule { last_wake_minute }
import ../session
import ../words

pub view Promises() {
  <footer class="promises">
    <h2>"Whatever you decide"</h2>
    <ul>
      <li><Icon name={icons.phone}/>"A call is never ended to improve the numbers."</li>
      <li>
        <Icon name={icons.coffee}/>
        "A listener who's owed a recovery talk gets no new call until it's finished."
      </li>
      <li>
        <Icon name={icons.hand}/>
        "An urgent request comes first, and a talk that it interrupts is still owed."
      </li>
    </ul>
    <small>
      "The people, the calls and the rates of strain are all invented. This is a model to think with, and not clinical guidance."
    </small>
  </footer>
}

pub view HelpButton() {
  var is_open = false

  <button
    class="ghost icon help"
    aria-label="How it works"
    data-tip="How it works"
    on.click={
      session.go_to(session.minute)
      @is_open = true
    }
  >
    <Icon name={icons.circle_question_mark}/>
  </button>
  if @is_open {
    <Dialog aria-labelledby="help-title" class="guide" on.close={@is_open = false}>
      <h2 id="help-title" tabindex="-1" autofocus>"How it works"</h2>
      <Guide/>
      <h3>"Keys"</h3>
      <shortcuts.Sheet commands={commands}/>
      <button class="primary" on.click={@is_open = false}>"Back to the night"</button>
    </Dialog>
  }
}

fn in_points(tenths: Int) -> Text { (F64(tenths) / F64(listener.tenths_per_point)).to_fixed(1) }

view Guide() {
  <p>
    "You coordinate a helpline from 22:00 to 06:00. Try to have nobody wait over {wait_aim} minutes, "
    "and no listener's heaviest hour average over {strain_aim} points of strain, on as few backups as you can."
  </p>
  <p>
    "The team stays until every call and talk is done. If that's after {words.clock(latest_end)}, "
    "listeners can't sustain the shift, even if it meets both aims."
  </p>
  <h3>"Strain"</h3>
  <p>
    "It runs from 0 to 100. Each minute of a heavy call adds {in_points(Difficulty.heavy.load)}, "
    "a hard one {in_points(Difficulty.hard.load)} and a severe one {in_points(Difficulty.severe.load)}, "
    "or half of that with {supervisor} alongside. A gentle call adds none. A quiet minute takes off "
    "{in_points(listener.quiet_relief)}, and a minute of a recovery talk {in_points(listener.talk_relief)}."
  </p>
  <p>
    "A listener's heaviest hour is the 60 minutes with the most strain, and the earliest wins a tie. After the night ends, "
    "everyone's strain goes on easing by {in_points(listener.quiet_relief)} a minute, and those minutes count. "
    "So a heaviest hour may run past the end. The report gives the whole hour, and the timeline marks the part within the night."
  </p>
  <h3>"One supervisor"</h3>
  <p>
    "{supervisor} goes first to the oldest urgent request, and then to a talk that she has begun. "
    "After that, your policy says whether she starts a talk or sits in on a hard call."
  </p>
  <p>
    "A talk waits from when it's owed and its listener is off the phone, quiet time or not. "
    "{supervisor} starts the one that has waited longest, if that's {overdue_minutes} minutes or more, "
    "and otherwise the most strained listener's. Equal waits go to the more strained, and then to the earlier desk."
  </p>
  <p>
    "A listener asks for urgent help {listener.minutes_until_severe_request} minutes into a severe call, "
    "and after the first minute of a hard or severe call that leaves them at "
    "{listener.points(listener.overwhelming_strain)} or more. Each request comes once, whatever was asked before, "
    "and neither comes as the call ends. One that's still open serves. A request needs "
    "{listener.help_minutes} minutes of help. If the call ends before anyone comes to the latest, they're owed a talk."
  </p>
  <h3>"What you can do"</h3>
  <ul>
    <li><b>"Change the policy."</b>" Quiet time and talks that are already owed stay owed."</li>
    <li><b>"Wake a backup,"</b>" who takes {listener.wake_minutes} minutes to arrive."</li>
    <li><b>"Send a backup home"</b>" for the rest of the night, once the rush is over."</li>
    <li>
      <b>"Talk"</b>
      " books a listener a recovery talk, which also serves for any that their call leaves owed. "
      <b>"Urgent"</b>
      " has them ask for help during a call."
    </li>
    <li><b>"Go back in time"</b>" and decide differently. The same calls will come."</li>
  </ul>
  <h3>"Sending a backup home"</h3>
  <p>
    "They go in that minute, and one who's on the way turns back. But no call is ended and no talk is dropped for it: "
    "one who's on a call or owed a talk takes no new call, and goes once they're off the phone and have had any talk that's owed. "
    "The rule acts after your decisions, so one whom it has woken in this very minute turns back in the next."
  </p>
  <p>
    "Neither you nor the rule can wake them again that night. Their backup time stops when they go. "
    "They keep their row in the report, and at home their strain eases as in any quiet minute. "
    "Sending home counts among your wakes: whatever keeps those keeps it too, and changing it clears the best five."
  </p>
  <h3>"A standing rule"</h3>
  <p>
    "The console can wake the backups for you. A minute is uncovered if no listener is ready once its calls are answered "
    "and your decisions made. With the rule at 5, the console wakes one backup in any minute, up to and including "
    "{words.clock(last_wake_minute)}, that's at least the fifth uncovered minute in a row, unless a backup is on the way. "
    "Minutes from before you chose the rule count. Eli goes before Farah, and they travel and stay as if you'd woken them."
  </p>
  <p>
    "The rule is no part of the rest policy. It stays, as your wakes do, when you use another policy or change the calls."
  </p>
  <p>
    "Backups aren't free. Backup time, in the morning report, is the minutes from each one's waking until they go or the night ends, added up."
  </p>
  <h3>"A hundred nights"</h3>
  <p>
    "A plan that suits one night's calls may not suit the next. So yours is also run on {night_count} nights of the same kind, "
    "whose calls are numbered by a seed. They keep what “Different calls” keeps: your policy, your wakes and your rule, "
    "but not your talks or requests. A night is good if it meets both aims and ends by {words.clock(latest_end)}. "
    "Average backup time is over all {night_count}, rounded down."
  </p>
  <p>
    "The worst night has the longest wait. Ties go to the heavier heaviest hour, and then the lower seed. "
    "You can open any of the nights, and Undo brings you back."
  </p>
  <h3>"The best policy"</h3>
  <p>
    "“Find the best policy” runs the comparison's {policies.size} policies on those nights, with your wakes and your rule, "
    "and lists the best five. More good nights come first, and then less total backup time. Remaining ties go to "
    "less quiet time, a higher talk level, “Least strained” and “Recovery talks”, in that order."
  </p>
  <p>
    "The list stays if you use a policy or open another night of this kind. It goes if your wakes, your rule or the kind of night change."
  </p>
}
