// The search for the policies that do best on the hundred nights.
import ../background
import ../rules/hundred { night_count, tally_of }
import ../rules/policy { Policy }
import ../rules/ranking { Score, best_count, best_scores }
import ../rules/scenario { AnyNight }
import ../rules/trials { policies }
import ../session
import ../words
import ./policy_table { Cell, PolicyRow, PolicyTable }

// `any_night` has no policy, and `scores` grows as each is tried on it.
data Search { any_night: AnyNight, scores: List<Score> = [] }

var latest: Search? = none

// A slider that's held only hides the search, since it may yet go back to where it was.
live shown = session.scenario.without_policy().without_seed_talks_or_requests()
live decided = session.decided.without_policy().without_seed_talks_or_requests()
live scores = if @latest is some(it) and it.any_night == @shown { some(it.scores) } else { none }

action find_best() {
  restart if running

  var search = Search { any_night: @decided }
  @latest = search
  for policy in policies {
    hundred = await background.run_hundred(search.any_night.with_policy(policy))
    search.scores.push(Score { policy, tally: tally_of(hundred.nights) })
    @latest = search
  }
}

task forget {
  restart on @decided

  find_best.stop()
  @latest = none
}

pub view BestPanel() {
  <section class="panel" aria-labelledby="best-title">
    <header>
      <h2 id="best-title">"The best policy"</h2>
      <p>
        "The {policies.size} policies on those {night_count} nights, with your wakes and your rule."
      </p>
    </header>
    <div class="search" tabindex="-1">
      match @scores {
        none => <Invitation/>
        some(so_far) if so_far.size < policies.size => <Progress tried={so_far.size}/>
        some(all) => <PolicyTable
          label="The best {best_count} policies"
          headings={("Good nights", "Average backup time")}
          rows={best_scores(all).map(row_for)}
          class="best-five"
        />
      }
    </div>
    <small>
      "Each policy is held all night, with {Policy {}.talk_length}-minute talks. More good nights come first, and then less backup time. "
      "The list goes if your wakes, your sendings home, your rule or the kind of night change."
    </small>
  </section>
}

view Invitation() {
  <div class="no-list">
    <button on.click={find_best()}>"Find the best policy"</button>
    <small>
      "That's {(policies.size * night_count).with_commas()} nights, and you can carry on while they run."
    </small>
  </div>
}

view Progress(tried: Int) {
  <div class="no-list">
    <progress aria-label="Policies tried" max={policies.size} value={tried}></progress>
    <small>"Tried {tried} of {policies.size} policies…"</small>
  </div>
}

fn row_for(score: Score) -> PolicyRow {
  PolicyRow {
    policy: score.policy,
    first: Cell { text: "{score.tally.good}" },
    second: Cell { text: words.duration(score.tally.average_backup_time()) },
  }
}
