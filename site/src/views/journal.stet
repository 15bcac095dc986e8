// The coordinator's decisions, any of which can be taken back, and the night's log.
import icons { Icon }
import widgets/tabs
import ../address
import ../presses { RepeatableButton }
import ../rules/plan { Decision }
import ../session
import ../words
import ./log { Log }

table Part  | label: Str {
  decisions | "Your decisions"
  log       | "Log so far"
}

pub view Journal() {
  var shown = Part.decisions

  <section class="panel journal" aria-label="Decisions and log">
    <tabs.Tabs
      id="journal"
      aria-label="Journal"
      items={Part.all}
      selected={@shown}
      on.select={@shown = value}
    >
      view label(part) { {part.label} }
    </tabs.Tabs>
    <tabs.Panel id="journal" class="page">
      match @shown {
        :decisions => <Decisions/>
        :log => <Log/>
      }
    </tabs.Panel>
    <footer>
      // These are pressed in runs, each step can shift the page, and each reverses the other.
      <RepeatableButton
        class="small"
        disabled={not session.history.can_undo()}
        on.click={session.undo_step()}
      >
        <Icon name={icons.undo_2}/>"Undo"
      </RepeatableButton>
      <RepeatableButton
        class="small"
        disabled={not session.history.can_redo()}
        on.click={session.redo_step()}
      >
        <Icon name={icons.redo_2}/>"Redo"
      </RepeatableButton>
      <button
        class="small"
        disabled={session.plan.decisions.is_empty()}
        on.click={session.start_over()}
      >
        "Start over"
      </button>
      <button class="small" on.click={address.copy_link()}>
        <Icon name={icons.link}/>"Copy a link to this night"
      </button>
    </footer>
  </section>
}

view Decisions() {
  live decisions = session.plan.decisions

  if @decisions.is_empty() {
    <p class="none">
      "None yet. Change the policy, wake a backup or offer a talk, and it will be listed here."
    </p>
  }
  <ol class="decisions" tabindex="-1">
    for index, decision in @decisions key lasting_key(@decisions, index) {
      <DecisionRow
        words_id="decision-{index}"
        decision={decision}
        took_effect={session.night.took_effect[index]}
        on.remove={take_back(index)}
      />
    }
  </ol>
}

// Against a second click or tap, a row that's taken back has to go, and not be reused for the next
// decision (../presses.stet). So equal decisions are told apart by counting from the last of their
// minute, which leaves the keys of the rows below as they were.
fn lasting_key(decisions: [Decision], index: Int) -> (Decision, Int) {
  decision = decisions[index]
  (decision, decisions.partition_point(it => it.minute <= decision.minute) - index)
}

// Against a second Enter, the focus goes to the next decision's words, and not to its cross.
fn take_back(index: Size) {
  session.take_back(index)
  if index < session.plan.decisions.size { Window.focus("decision-{index}") }
}

view DecisionRow(words_id: HtmlName, decision: Decision, took_effect: Bool, on.remove) {
  live time = words.clock(decision.minute)
  live text = words.describe(decision.order)

  <li>
    <button class="link" aria-label="Go to {@time}" on.click={session.revisit(decision.minute)}>
      {@time}
    </button>
    <span id={words_id} tabindex="-1">
      {@text} if not took_effect { <small>" (no longer applies)"</small> }
    </span>
    <button class="ghost icon small" aria-label="Take back {@time}, {@text}" on.click={on.remove()}>
      <Icon name={icons.x}/>
    </button>
  </li>
}
