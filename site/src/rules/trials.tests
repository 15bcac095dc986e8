import ./demand { Demand }
import ./night { on_duty }
import ./outcome { Outcome }
import ./policy { Policy }
import ./scenario { Scenario }

type Figure = Int where 0 <= it <= 5

fn is_as_good(one: Trial, other: Trial) -> Bool {
  one.outcome.longest_wait <= other.outcome.longest_wait
    and one.outcome.heaviest_hour <= other.outcome.heaviest_hour
}

test "the best trials are just those that nothing beats, once each" (figures: [(Figure, Figure)]) {
  trials = figures.map(((longest_wait, heaviest_hour)) => Trial {
    policy: Policy {},
    outcome: Outcome { longest_wait, heaviest_hour, overtime: 0 },
  })

  best = best_of(trials)
  for trial in trials {
    is_beaten = trials.any(other => is_as_good(other, trial) and other != trial)
    expect best.count(it => it == trial) == (if is_beaten { 0 } else { 1 })
  }
}

fn can_meet_aims(demand: Demand, backups: Int) -> Bool {
  var scenario = Scenario { demand, seed: demand.usual_seed }
  for seat in on_duty..on_duty + backups { scenario.plan.decide(0, :wake(seat)) }
  policies.any(policy => run_trial(scenario, policy).outcome.meets_aims())
}

test "each night begins with something to mend, and needs one more backup than the last" {
  for demand in Demand.all {
    expect not run_trial(Scenario { demand, seed: demand.usual_seed }, Policy {}).outcome
      .meets_aims()
  }

  expect can_meet_aims(:quiet, 0)
  expect not can_meet_aims(:busy, 0) and can_meet_aims(:busy, 1)
  expect not can_meet_aims(:bad_news, 1) and can_meet_aims(:bad_news, 2)
}
