// Runs a plan on a hundred nights of one kind, to show how often it works.
import ./demand { Seed }
import ./night { Night, on_duty }
import ./outcome { Outcome }
import ./report { Report }
import ./report_rules { is_outcome_of }
import ./scenario { AnyNight, Scenario }

pub const night_count = 100

// What's kept of one night's report.
pub data Summary { seed: Seed, outcome: Outcome, backup_time: Int, wakes_backup: Bool }

fn summarize(scenario: Scenario) -> Summary {
  summary_of(scenario.seed, Report(Night(scenario.callers(), scenario.plan)))
}

fn summary_of(seed: Seed, report: Report) -> Summary {
  claim result.seed == seed and is_outcome_of(result.outcome, report)
  claim result.backup_time == report.backup_time
  claim result.wakes_backup == any row in report.listeners { row.seat >= 4 }

  Summary {
    seed,
    outcome: report.outcome(),
    backup_time: report.backup_time,
    wakes_backup: report.listeners.any(row => row.seat >= on_duty),
  }
}

// The nights stay with the plan that they were run for, so they can't be taken for another's.
pub type Hundred { pub readonly any_night: AnyNight, pub readonly nights: List<Summary> }
  claim @nights.size == 100
  claim every index, night in @nights {
    callers = @any_night.demand.callers(index + 1)
    night == summary_of(index + 1, Report(Night(callers, @any_night.plan)))
  }

pub fn Hundred.new(any_night: AnyNight) -> Hundred {
  claim result.any_night == any_night

  Hundred {
    any_night,
    nights: List.filled_by(night_count, index => summarize(any_night.with_seed(index + 1))),
  }
}

// A night may count in several of these. `backup_time` is that of all the nights together.
pub data Tally {
  good: Int,
  missing_waits: Int,
  missing_strain: Int,
  ending_late: Int,
  waking_backup: Int,
  backup_time: Int,
}

pub fn tally_of(nights: [Summary]) -> Tally {
  // 07:30 is 90 minutes after closing.
  claim result.good == nights.count(
    it => it.outcome.longest_wait <= 10
      and it.outcome.heaviest_hour <= 60
      and it.outcome.overtime <= 90
  )
  claim result.missing_waits == nights.count(it => it.outcome.longest_wait > 10)
  claim result.missing_strain == nights.count(it => it.outcome.heaviest_hour > 60)
  claim result.ending_late == nights.count(it => it.outcome.overtime > 90)
  claim result.waking_backup == nights.count(it => it.wakes_backup)
  claim result.backup_time == nights.sum(it => it.backup_time)

  // No night is both good and counted against the plan.
  claim result.good + max(result.missing_waits, max(result.missing_strain, result.ending_late))
    <= nights.size

  Tally {
    good: nights.count(night => night.outcome.is_good()),
    missing_waits: nights.count(night => not night.outcome.is_prompt()),
    missing_strain: nights.count(night => not night.outcome.is_light()),
    ending_late: nights.count(night => night.outcome.ends_late()),
    waking_backup: nights.count(night => night.wakes_backup),
    backup_time: nights.sum(night => night.backup_time),
  }
}

pub fn Tally.average_backup_time(self) -> Int { @backup_time / night_count }

// The longest wait is the worst, then the heavier heaviest hour, and then the lower seed.
pub fn worst_of(nights: [Summary]) -> Summary {
  require not nights.is_empty()

  claim nights.has(result)
  claim every it in nights {
    (it.outcome.longest_wait, it.outcome.heaviest_hour, result.seed)
      <= (result.outcome.longest_wait, result.outcome.heaviest_hour, it.seed)
  }

  nights.min_by(it => (-it.outcome.longest_wait, -it.outcome.heaviest_hour, it.seed))
    else panic("there are no nights")
}
