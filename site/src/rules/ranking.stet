// Ranks policies by how they do on the hundred nights.
import ./hundred { Tally, basis_of }
import ./policy { Policy }
import ./scenario { Scenario }

pub const best_count = 5

// The hundred nights' basis, with that policy all night in place of the scenario's.
pub fn basis_under(scenario: Scenario, policy: Policy) -> Scenario {
  basis_of(Scenario { ..scenario, plan: scenario.plan.with_policy(policy) })
}

pub data Score { policy: Policy, tally: Tally }

// Totals of backup time are compared, since two averages may round to the same minute.
pub fn best_scores(scores: [Score]) -> List<Score> {
  var ranked = scores.sorted_by(
    it => (
      -it.tally.good,
      it.tally.backup_time,
      it.policy.rest,
      -it.policy.talk_level,
      it.policy.rota != :most_rested,
      it.policy.focus != :talks,
    )
  )

  ranked.truncate(best_count)
  ranked
}
