test "callers ring in order, and only while the lines are open" (demand: Demand, seed: Seed) {
  times = demand.callers(seed).map(caller => caller.rang_at)
  expect times == times.sorted()
  expect times.all(minute => 0 <= minute < 480)
}

test "another seed gives other calls" { expect Demand.busy.callers(1) != Demand.busy.callers(2) }

test "over many nights, the calls are as many and as hard as the tables say" {
  callers = List.filled_by(100, index => Demand.busy.callers(index + 1)).flat_map(night => night)
  expect 3850 < callers.size < 4150
  expect 32 <= callers.count(caller => caller.call.difficulty.is_hard) * 100 / callers.size <= 36
  expect 8 <= callers.count(caller => caller.call.difficulty == :severe) * 100 / callers.size <= 11
}
