// The plan on a hundred nights of this kind: how often it works, and a mark that opens each night.
import ../background
import ../rules/demand { Seed }
import ../rules/hundred { Hundred, night_count, tally_of, worst_of }
import ../rules/outcome { Outcome, latest_end }
import ../session
import ../words

var latest: Hundred? = none

live any_night = session.scenario.without_seed_talks_or_requests()

// From the moment that the plan changes until its own nights have been run, there are none to show.
live nights = if @latest is some(it) and it.any_night == @any_night {
  some(it.nights)
} else {
  none
}

live tally = @nights.map(all => tally_of(all))
live worst = @nights.map(all => worst_of(all))

task run_nights {
  restart on @any_night

  // Stopping a run ends its worker, so a slider gets time to settle first.
  await sleep(100ms)
  @latest = await background.run_hundred(@any_night)
}

pub view HundredPanel() {
  live late = words.clock(latest_end)

  <section class="panel" aria-labelledby="hundred-title" aria-busy={@nights is none}>
    <header>
      <h2 id="hundred-title">"A hundred nights"</h2>
      <p>"Your policy, wakes and rule, on seeds 1 to {night_count} of this kind of night."</p>
    </header>
    <p class="lead">
      if @tally is some(tally) {
        "{tally.good} of {night_count} nights {if tally.good == 1 { "is" } else { "are" }} good"
      } else {
        "Running {night_count} nights…"
      }
    </p>
    <div class="hundred">
      <Marks/>
      <div class="findings">
        <dl class="tally">
          <Count label="Miss the aim for waits" count={@tally?.missing_waits}/>
          <Count label="Miss the aim for strain" count={@tally?.missing_strain}/>
          <Count label="End after {@late}" count={@tally?.ending_late}/>
          <Count label="Wake a backup" count={@tally?.waking_backup}/>
          <div>
            <dt>"Average backup time"</dt>
            <dd>{@tally.map(it => words.duration(it.average_backup_time())) else "…"}</dd>
          </div>
        </dl>
        <Worst/>
      </div>
    </div>
    <small>
      "A good night, with a tick, meets both aims and ends by {@late}. A night may miss in several ways. "
      "Choose a mark to open its night. The arrow keys move among them."
    </small>
  </section>
}

view Count(label: Str, count: Int?) {
  <div><dt>{label}</dt><dd>{count.map(it => "{it}") else "…"}</dd></div>
}

view Worst() {
  <div class="worst">
    <p>
      if @worst is some(night) {
        <b>"The worst night is seed {night.seed}"</b>
        <span>{words.describe_outcome(night.outcome)}</span>
      } else {
        <b>"The worst night is…"</b>
      }
    </p>
    <button
      class="small"
      disabled={@worst is none}
      on.click={if @worst is some(night) { session.open_calls(night.seed) }}
    >
      "Open the worst night"
    </button>
  </div>
}

// The style sheet has the same number of columns.
const marks_in_row = 10

// The marks are one stop for the Tab key.
view Marks() {
  var tab_stop = 1

  <div
    class="marks"
    role="toolbar"
    aria-label="The nights, by seed"
    on.keydown={
      if event.alt or event.ctrl or event.meta { return }
      next = seed_after(event.key, @tab_stop) else return
      event.prevent_default()
      if 1 <= next <= night_count { Window.focus("seed-{next}") }
    }
  >
    for seed in 1..=night_count {
      <Mark
        seed={seed}
        outcome={@nights?.get(seed - 1)?.outcome}
        id="seed-{seed}"
        tabindex={if seed == @tab_stop { 0 } else { -1 }}
        on.focus={@tab_stop = seed}
      />
    }
  </div>
}

fn seed_after(key: Str, seed: Int) -> Int? {
  match key {
    "ArrowLeft" => seed - 1
    "ArrowRight" => seed + 1
    "ArrowUp" => seed - marks_in_row
    "ArrowDown" => seed + marks_in_row
    "Home" => 1
    "End" => night_count
    else => none
  }
}

// With a talk or a request of your own, tonight is no longer the night that its mark stands for.
live open_seed = if session.plan == @any_night.plan { some(session.scenario.seed) } else { none }

view Mark(seed: Seed, outcome: Outcome?, ...button) {
  live is_good = outcome.map(it => it.is_good())
  live label = if outcome is some(it) {
    "Seed {seed} is {if it.is_good() { "good" } else { "bad" }}. {words.describe_outcome(it)}"
  } else {
    "Seed {seed}"
  }

  <button
    ...
    class="plain mark"
    class.good={@is_good == some(true)}
    class.bad={@is_good == some(false)}
    aria-label={@label}
    aria-current={@open_seed == some(seed)}
    data-tip={@label}
    on.click={session.open_calls(seed)}
  >
    if @is_good is some(good) {
      <b>
        {if good { "✓" } else { "✕" }}
      </b>
    }
    <span>{seed}</span>
  </button>
}
