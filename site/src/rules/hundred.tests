import ./codes { scenario_for }
import ./outcome { Outcome }

fn nights_for(code: Str) -> List<Summary> {
  Hundred(scenario_for(code).without_seed_talks_or_requests()).nights
}

test "the busy Friday's hundred nights under a rule of 5 minutes, with or without a booked talk" {
  nights = nights_for(each("busy-45-0b5", "busy-45-0b5-100t0"))
  tally = tally_of(nights)
  expect (tally.good, tally.missing_waits, tally.missing_strain, tally.ending_late)
    == (22, 13, 77, 0)
  expect (tally.waking_backup, tally.average_backup_time()) == (99, 10 * 60 + 15)
  expect worst_of(nights).seed == 88
  expect worst_of(nights).outcome == Outcome { longest_wait: 20, heaviest_hour: 78, overtime: 16 }
}

test "the hundred nights count strain at home" {
  (code, figures) = each(("busy-45", (6, 47, 91)), ("quiet-146", (55, 15, 38)))
  tally = tally_of(nights_for(code))
  expect (tally.good, tally.missing_waits, tally.missing_strain) == figures
}

test "of two nights with the longest wait, the one with the heavier hour is the worst" {
  nights = nights_for("busy-45-0w4")
  expect (tally_of(nights).good, tally_of(nights).average_backup_time()) == (22, 8 * 60 + 13)
  expect nights.filter(it => it.outcome.longest_wait >= 20).map(it => (it.seed, it.outcome)) == [
    (31, Outcome { longest_wait: 20, heaviest_hour: 83, overtime: 8 }),
    (88, Outcome { longest_wait: 20, heaviest_hour: 76, overtime: 16 }),
  ]
  expect worst_of(nights).seed == 31
}

fn made_up(seed: Int, longest_wait: Int, heaviest_hour: Int, overtime: Int = 0) -> Summary {
  outcome = Outcome { longest_wait, heaviest_hour, overtime }
  Summary { seed, outcome, backup_time: 0, wakes_backup: false }
}

test "of two equal nights, the lower seed is the worst" {
  nights = [made_up(1, 4, 99), made_up(2, 5, 40), made_up(4, 5, 41), made_up(3, 5, 41)]
  expect worst_of(nights).seed == 3
}

test "a night that meets both aims isn't good if it ends after 07:30" {
  nights = nights_for("quiet-146-0r0-0s25-0a0-0m30-0b1")
  expect tally_of(nights).good == 76
  expect nights
      .filter(it => it.outcome.meets_aims() and not it.outcome.is_good())
      .map(it => (it.seed, it.outcome.overtime))
    == [(95, 99), (97, 103)]
}

test "a night is good at exactly its limits, and one that's over all three counts in each" {
  expect tally_of([made_up(1, 10, 60, overtime: 90), made_up(2, 11, 61, overtime: 91)]) == Tally {
    good: 1,
    missing_waits: 1,
    missing_strain: 1,
    ending_late: 1,
    waking_backup: 0,
    backup_time: 0,
  }
}

test "with no wakes and no rule, no night wakes a backup" {
  tally = tally_of(nights_for("quiet-146"))
  expect (tally.good, tally.waking_backup, tally.backup_time) == (55, 0, 0)
}

test "a backup who's woken in a night's last minute is woken, though they cost nothing" {
  nights = nights_for("quiet-146-480w4")
  expect nights.any(night => night.backup_time == 0) and tally_of(nights).waking_backup == 100
}
