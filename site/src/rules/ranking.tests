import ./codes { scenario_for }
import ./hundred { Hundred, Tally, tally_of }
import ./policy { Policy }
import ./trials { policies }

fn best_for(code: Str) -> List<Score> {
  any_night = scenario_for(code).without_seed_talks_or_requests()
  best_scores(policies.map(policy => Score {
    policy,
    tally: tally_of(Hundred(any_night.with_policy(policy)).nights),
  }))
}

test "the best five for the busy Friday, under a rule of 5 minutes" {
  set_time_limit(120s)
  expect best_for("busy-45-0b5")
      .map(it => (it.policy, it.tally.good, it.tally.average_backup_time()))
    == [
      (Policy { rota: :most_rested, rest: 0, talk_level: 40 }, 73, 10 * 60 + 31),
      (Policy { rota: :most_rested, rest: 10, talk_level: 40 }, 70, 11 * 60 + 24),
      (Policy { rota: :most_rested, rest: 20, talk_level: 40 }, 70, 12 * 60 + 11),
      (Policy { rota: :most_rested, rest: 0, talk_level: 55 }, 69, 9 * 60 + 34),
      (Policy { rota: :in_turn, rest: 0, talk_level: 40 }, 69, 10 * 60 + 49),
    ]
}

test "on the quiet Tuesday, less quiet time breaks a tie before the rota does" {
  set_time_limit(120s)
  best = best_for("quiet-146").map(it => (it.policy, it.tally.good))
  expect best[0] == (Policy { rota: :most_rested, rest: 0, talk_level: 55 }, 84)
  expect best[3..] == [
    (Policy { rota: :in_turn, rest: 0, talk_level: 40 }, 79),
    (Policy { rota: :most_rested, rest: 10, talk_level: 40 }, 79),
  ]
}

fn made_up(policy: Policy, good: Int = 50, backup_time: Int = 0) -> Score {
  Score {
    policy,
    tally: Tally {
      good,
      backup_time,
      missing_waits: 0,
      missing_strain: 0,
      ending_late: 0,
      waking_backup: 0,
    },
  }
}

test "one minute of total backup time decides, though the averages are the same" {
  scores = [made_up(policies[0], backup_time: 101), made_up(policies[63], backup_time: 100)]
  expect best_scores(scores) == [scores[1], scores[0]]
}

test "when all do equally well, the ties alone give the order" {
  usual = Policy { rest: 0, talk_level: 70, rota: :most_rested, focus: :talks }
  expect best_scores(policies.reversed().map(policy => made_up(policy))).map(it => it.policy) == [
    usual,
    Policy { ..usual, focus: :live_calls },
    Policy { ..usual, rota: :in_turn },
    Policy { ..usual, rota: :in_turn, focus: :live_calls },
    Policy { ..usual, talk_level: 55 },
  ]
}
