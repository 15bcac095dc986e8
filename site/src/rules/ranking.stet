// Ranks policies by how they do on the hundred nights.
import ./hundred { Tally }
import ./policy { Policy }

pub const best_count = 5

pub data Score { policy: Policy, tally: Tally }

// Totals of backup time are compared, since two averages may round to the same minute.
pub fn best_scores(scores: [Score]) -> List<Score> {
  claim result.size == min(scores.size, 5) and every it in result { scores.has(it) }
  claim every later, it in result {
    every earlier in 0..later { not beats(it, result[earlier]) }
  }

  claim every it in scores {
    result.has(it) or every listed in result { not beats(it, listed) }
  }

  var ranked = scores.sorted_by(
    it => (
      -it.tally.good,
      it.tally.backup_time,
      it.policy.rest,
      -it.policy.talk_level,
      it.policy.rota != :most_rested,
      it.policy.focus != :talks,
    )
  )

  ranked.truncate(best_count)
  ranked
}

spec fn beats(one: Score, other: Score) -> Bool {
  (a, b) = (one.policy, other.policy)
  if one.tally.good != other.tally.good { return one.tally.good > other.tally.good }
  if one.tally.backup_time != other.tally.backup_time {
    return one.tally.backup_time < other.tally.backup_time
  }

  if a.rest != b.rest { return a.rest < b.rest }
  if a.talk_level != b.talk_level { return a.talk_level > b.talk_level }
  if (a.rota == :most_rested) != (b.rota == :most_rested) { return a.rota == :most_rested }
  a.focus == :talks and b.focus != :talks
}
