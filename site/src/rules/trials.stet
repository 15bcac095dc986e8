// Runs the same night under other policies, to show what can be had and at what price.
import ./night { Night }
import ./outcome { Outcome }
import ./policy { Focus, Policy, Rota }
import ./report { Report }
import ./scenario { Scenario }

pub data Trial { policy: Policy, outcome: Outcome }

pub const policies: List<Policy> = make_policies()

// Those that ask least of the callers come first, and so win a tie.
fn make_policies() -> List<Policy> {
  var made = List<Policy>()
  for rest in [0, 10, 20, 30] {
    for talk_level in [70, 55, 40, 25] {
      for rota in [Rota.most_rested, Rota.in_turn] {
        for focus in Focus.all { made.push(Policy { rest, talk_level, rota, focus }) }
      }
    }
  }

  made
}

// The policy holds all night, and the scenario's other decisions stand.
pub fn run_trial(scenario: Scenario, policy: Policy) -> Trial {
  night = Night(scenario.callers(), scenario.plan.with_policy(policy))
  Trial { policy, outcome: Report(night).outcome() }
}

pub fn by_wait(trials: [Trial]) -> List<Trial> {
  trials.sorted_by(it => (it.outcome.longest_wait, it.outcome.heaviest_hour))
}

// The trials that no other one beats, from the shortest wait to the lightest hour.
pub fn best_of(trials: [Trial]) -> List<Trial> {
  var best = List<Trial>()
  for trial in by_wait(trials) {
    if best.last() is some(last) and last.outcome.heaviest_hour <= trial.outcome.heaviest_hour {
      continue
    }

    best.push(trial)
  }

  best
}
