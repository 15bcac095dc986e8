// The same night under many policies, as a chart and a list.
import icons { Icon }
import page
import ../rules/night { names }
import ../rules/outcome { Outcome, strain_aim, wait_aim }
import ../rules/policy { Policy }
import ../rules/trials { Trial, best_of, by_wait, policies, run_trial }
import ../session
import ../words
import ./policy_table { Cell, PolicyRow, PolicyTable }

var trials: List<Trial> = []

// Each trial has its own policy, so moving a slider doesn't start them again.
live without_policy = session.scenario.without_policy()
live is_done = @trials.size == policies.size
live best = if @is_done { best_of(@trials) } else { [] }

// Each trial is a whole night, so the page gets a turn between them.
task run_trials {
  restart on @without_policy

  @trials = []
  for policy in policies {
    await sleep(5ms)
    @trials.push(run_trial(@without_policy, policy))
  }
}

pub view Compare() {
  <section class="panel" aria-labelledby="compare-title">
    <header>
      <h2 id="compare-title">"The same calls, under other policies"</h2>
      <p class="finding">{finding()}</p>
    </header>
    <div class="comparison"><Chart/><Listing/></div>
    <small>
      "Each dot is one policy, held all night with {Policy {}.talk_length}-minute talks. "
      "Your backups, talks and requests stand, and so does your rule. Click a dot to use its policy."
    </small>
  </section>
}

fn finding() -> Text {
  if not @is_done { return "Trying {policies.size} policies…" }
  passed = @trials.count(trial => trial.outcome.meets_aims())
  if passed > 0 {
    return "Both aims are met by {passed} of these {policies.size}."
  }

  has_sleeper = session.report.listeners.size < names.size
  "None of these {policies.size} meets both aims.{if has_sleeper { " Try waking a backup." } else { "" }}"
}

view Chart() {
  live yours = session.report.outcome()
  live longest =
    max(@trials.map(trial => trial.outcome.longest_wait).max() else 0, @yours.longest_wait)
  live widest = (max(@longest, 2 * wait_aim) + 1).ceil_div(10) * 10

  <div class="chart" role="img" aria-label="Each policy's longest wait against its heaviest hour">
    <span class="y-title">"Heaviest hour"</span>
    <div class="plot">
      <div class="goal" style.width="{wait_aim * 100 / @widest}%" style.height="{strain_aim}%">
        <span>"Both aims"</span>
      </div>
      for strain in 0..=100 by 20 {
        <span class="y-tick" style.bottom="{strain}%">{strain}</span>
      }
      for wait in [0, @widest / 2, @widest] {
        <span class="x-tick" style.left="{wait * 100 / @widest}%">{wait}</span>
      }
      for index, trial in reverse @trials key index {
        <Dot
          outcome={trial.outcome}
          widest={@widest}
          class="trial"
          role="presentation"
          class.best={@best.has(trial)}
          data-tip="{words.describe_policy(trial.policy)}"
          on.click={session.use_all_night(trial.policy)}
        />
      }
      <Dot outcome={@yours} widest={@widest} class="yours">
        <span
          class.to-left={@yours.longest_wait * 2 > @widest}
          class.below={@yours.heaviest_hour > 85}
        >
          "You"
        </span>
      </Dot>
    </div>
    <span class="x-title">"Longest wait, in minutes"</span>
  </div>
}

view Dot(outcome: Outcome, widest: Int, children: view(), ...div) {
  <div
    ...
    style.left="{outcome.longest_wait * 100 / widest}%"
    style.bottom="{outcome.heaviest_hour}%"
  >
    children()
  </div>
}

fn row_for(trial: Trial) -> PolicyRow {
  outcome = trial.outcome
  PolicyRow {
    policy: trial.policy,
    first: Cell { text: "{outcome.longest_wait} min", is_missed: not outcome.is_prompt() },
    second: Cell { text: "{outcome.heaviest_hour}", is_missed: not outcome.is_light() },
  }
}

// Dots can hide each other, and need a pointer, so the list can show every trial too.
view Listing() {
  var shows_all = false
  live listed = if @shows_all { by_wait(@trials) } else { @best }
  live count = if @shows_all {
    "{@listed.size} policies"
  } else {
    @listed.size.with_noun("best trade-off", "best trade-offs")
  }

  <div class="listing">
    <div class="segmented" role="group" aria-label="Policies to list">
      <button aria-pressed={not @shows_all} on.click={@shows_all = false}>"Best trade-offs"</button>
      <button aria-pressed={@shows_all} on.click={@shows_all = true}>"All {policies.size}"</button>
    </div>
    <PolicyTable
      label="Policies"
      headings={("Wait", "Strain")}
      rows={if @is_done { @listed.map(row_for) } else { none }}
      cards={false}
      class="trade-offs"
    />
    <small class="extent">
      if @is_done { <b>{@count}</b><MoreBelow/> }
    </small>
  </div>
}

// The list's box may end just between two rows, and many browsers hide their scroll bars.
view MoreBelow() {
  var goes_on = false

  task watch_rows {
    await page.watch_rect(".trade-offs table", rows => {
      @goes_on = rows is some(all)
        and page.rect(".trade-offs") is some(box)
        and all.y + all.height > box.y + box.height + 1.0
    })
  }

  if @goes_on {
    <span>"Scroll for more"<Icon name={icons.arrow_down}/></span>
  }
}
