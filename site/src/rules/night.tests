import ./calls { Call, Caller }
import ./demand { Demand, Seed }
import ./moves { Minute, Move, plan_of }
import ./plan { Plan }

test "a night with no calls ends at closing time" { expect Night([], Plan()).last_minute() == 480 }

test "a call at closing time is heard out, and the talk after it is had" {
  night = Night([Caller { rang_at: 479, call: Call { length: 120, difficulty: :hard } }], Plan())
  expect night.last_minute() == 479 + 120 + 15
}

test "a decision that no longer makes sense is marked" {
  plan = plan_of([(10, :wake(4)), (20, :wake(4)), (30, :ask_for_help(0)), (500, :wake(5))])
  expect Night([], plan).took_effect == [true, false, false, false]
}

test "any night ends, with each call heard for its whole length" (
  demand: Demand,
  seed: Seed,
  moves: [(Minute, Move)],
) {
  set_time_limit(120s)
  callers = demand.callers(seed)
  night = Night(callers, plan_of(moves))
  expect night.callers == callers

  var heard = List.filled(callers.size, 0)
  for frame in night.frames {
    for listener in frame.listeners {
      if listener.live is some(live) { heard[live.number] += 1 }
    }
  }

  expect heard == callers.map(caller => Int(caller.call.length))
}

test "a decision changes nothing earlier, nor any call under way" (
  seed: Seed,
  minute: Minute,
  move: Move,
) {
  set_time_limit(120s)
  callers = Demand.bad_news.callers(seed)
  before = Night(callers, Plan())
  if minute > before.last_minute() { return }

  after = Night(callers, plan_of([(minute, move)]))
  expect after.frames[..minute] == before.frames[..minute]
  expect after.frames[minute].listeners.map(listener => listener.live?.number)
    == before.frames[minute].listeners.map(listener => listener.live?.number)
}
