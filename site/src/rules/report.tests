import ./calls { Call, Caller, Difficulty }
import ./demand { Demand, Seed }
import ./model { Row }
import ./moves { Minute, Move, Rush, Stint, plan_of, plan_with_stints, rush_callers, rush_plan }
import ./night { Night }
import ./outcome { Outcome }
import ./plan { Plan }
import ./stretch { Stretch }
import ./wake_rule { WakeRule }

fn caller(rang_at: Int, length: Int, difficulty: Difficulty) -> Caller {
  Caller { rang_at, call: Call { length, difficulty } }
}

test "a small night comes to the figures that were worked out by hand" {
  // Amara takes the first, with Morag beside her, and Ben takes the second alone. Chen is free at
  // 22:20 for the fifth caller, and Dara at 22:21 for the sixth.
  callers = [
    caller(0, 100, :hard),
    caller(0, 60, :hard),
    caller(0, 20, :gentle),
    caller(0, 21, :gentle),
    caller(10, 5, :gentle),
    caller(10, 5, :gentle),
    caller(475, 12, :gentle),
  ]

  report = Report(Night(callers, Plan()))
  expect report.waits == [0, 0, 0, 0, 10, 11, 0]
  expect (report.average_wait(), report.late_callers(), report.overtime) == (3.0, 1, 7)
  expect report.listeners.map(it => (it.calls, it.hard_calls, it.talks))
    == [(1, 1, 0), (1, 1, 1), (3, 0, 0), (2, 0, 0)]
  expect report.listeners.map(it => it.longest_wait) == [some(0), some(0), some(10), some(11)]

  // Ben climbs 1.2 points a minute to 72, and then drops 2 a minute in his talk.
  expect report.listeners[1].heaviest.peak == 72
  expect not report.outcome().is_prompt()
}

test "a heaviest hour takes in the climb to a peak and the slow easing after it" {
  // Up by 0.4 a minute to 48 at minute 120, then down by 0.2: 20 minutes up and 40 down.
  report = Report(Night([caller(0, 120, :heavy)], Plan()))
  expect report.most_strained().heaviest == Stretch { start: 100, average: 44, peak: 48 }
}

test "a night with no calls reports zeros, and lists a backup only if they were woken" {
  var plan = Plan()
  plan.decide(5, :wake(5))
  report = Report(Night([], plan))
  expect report.listeners.map(it => (it.seat, it.longest_wait))
    == [(0, none), (1, none), (2, none), (3, none), (5, none)]
  expect report.average_wait() == 0.0
  expect report.outcome() == Outcome { longest_wait: 0, heaviest_hour: 0, overtime: 0 }
}

test "backup time runs from each waking to the night's end, even if the backup never arrives" {
  expect Report(Night([], Plan())).backup_time == 0
  expect Report(Night([], plan_of([(0, :wake(5)), (470, :wake(4))]))).backup_time == 480 + 10
  expect Report(Night([], plan_of([(480, :wake(4)), (481, :wake(5))]))).backup_time == 0
}

test "backup time stops when a backup goes, and they keep their row even if it never began" {
  expect Report(Night([], plan_of([(5, :wake(4)), (15, :send_home(4))]))).backup_time == 10
  report = Report(Night([], plan_of([(5, :wake(4)), (5, :send_home(4))])))
  expect report.backup_time == 0 and report.listeners.map(it => it.seat) == [0, 1, 2, 3, 4]
}

test "a heaviest hour can lie wholly after closing time" {
  // With Morag beside her, Amara climbs 0.6 a minute to 72 at 07:59, and her talk takes off 2 a
  // minute. The hour has the last 47 minutes of that climb, and the first 13 of the talk.
  report = Report(Night([caller(479, 120, :hard)], Plan()))
  expect report.most_strained().heaviest == Stretch { start: 553, average: 58, peak: 72 }
  expect (report.most_strained().talks, report.overtime) == (1, 134)
}

fn expect_as_in_model(callers: [Caller], plan: Plan) {
  report = Report(Night(callers, plan))
  plain = model.run(callers, plan.decisions)
  expect report.waits == plain.waits()
  expect report.overtime == plain.now - 480
  expect report.backup_time == plain.backup_time()
  expect (report.outcome().longest_wait, report.outcome().heaviest_hour) == plain.outcome()
  expect plain.rows() == report.listeners.map(it => Row {
    seat: it.seat,
    start: it.heaviest.start.map(start => Int(start)),
    average: it.heaviest.average,
    peak: it.heaviest.peak,
    calls: it.calls,
    hard_calls: it.hard_calls,
    talks: it.talks,
    longest_wait: it.longest_wait,
  })
}

test "a night's report is the model's" (demand: Demand, seed: Seed, moves: [(Minute, Move)]) {
  set_time_limit(120s)
  expect_as_in_model(demand.callers(seed), plan_of(moves))
}

test "the report on a night with backups sent home is the model's" (
  demand: Demand,
  seed: Seed,
  rule: WakeRule,
  stints: [Stint],
) {
  set_time_limit(120s)
  expect_as_in_model(demand.callers(seed), plan_with_stints(rule, stints))
}

test "the report on a rush at closing time is the model's" (rush: Rush) {
  set_time_limit(120s)
  expect_as_in_model(rush_callers(rush), rush_plan(rush))
}
