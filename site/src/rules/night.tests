import ./calls { Call, Caller }
import ./demand { Demand, Seed }
import ./link
import ./listener { Listener }
import ./model { Person }
import ./moves { Minute, Move, Rush, plan_of, rush_callers, rush_plan }
import ./plan { Plan }
import ./policy { Policy }

test "a night with no calls ends at closing time" { expect Night([], Plan()).last_minute() == 480 }

test "a call at closing time is heard out, and the talk after it is had" {
  night = Night([Caller { rang_at: 479, call: Call { length: 120, difficulty: :hard } }], Plan())
  expect night.last_minute() == 479 + 120 + 15
}

test "a decision that no longer makes sense is marked" {
  plan = plan_of([(10, :wake(4)), (20, :wake(4)), (30, :ask_for_help(0)), (500, :wake(5))])
  expect Night([], plan).took_effect == [true, false, false, false]
}

test "any night ends, with each call heard for its whole length" (
  demand: Demand,
  seed: Seed,
  moves: [(Minute, Move)],
) {
  set_time_limit(120s)
  callers = demand.callers(seed)
  night = Night(callers, plan_of(moves))
  expect night.callers == callers

  var heard = List.filled(callers.size, 0)
  for frame in night.frames {
    for listener in frame.listeners {
      if listener.live is some(live) { heard[live.number] += 1 }
    }
  }

  expect heard == callers.map(caller => Int(caller.call.length))
}

test "a decision changes nothing earlier, nor any call under way" (
  seed: Seed,
  minute: Minute,
  move: Move,
) {
  set_time_limit(120s)
  callers = Demand.bad_news.callers(seed)
  before = Night(callers, Plan())
  if minute > before.last_minute() { return }

  after = Night(callers, plan_of([(minute, move)]))
  expect after.frames[..minute] == before.frames[..minute]
  expect after.frames[minute].listeners.map(listener => listener.live?.number)
    == before.frames[minute].listeners.map(listener => listener.live?.number)
}

fn expect_same_person(listener: Listener, person: Person, minute: Int) {
  expect listener.presence == match person.arrives_at {
    none => :asleep
    some(time) => if time > minute { :on_the_way(time - minute) } else { :here }
  }

  expect (minute, listener.strain, listener.live?.number) == (minute, person.strain, person.caller)
  expect (minute, listener.talk_left()) == (minute, person.talk_left)
  waited = if person.is_waiting_to_talk() { some(minute - person.waiting_since()) } else { none }
  expect (minute, listener.talk_wait()) == (minute, waited)
  expect (minute, listener.rest_left) == (minute, max(person.quiet_until - minute, 0))
  open_for = if person.is_asking() { person.asked_at.map(time => minute - time) } else { none }
  expect (minute, listener.urgent_for()) == (minute, open_for)
  if person.is_here(minute) and person.caller is none {
    expect (minute, listener.minutes_off_calls) == (minute, minute - person.off_calls_since)
  }
}

fn expect_as_in_model(callers: [Caller], plan: Plan) {
  night = Night(callers, plan)
  plain = model.run(callers, plan.decisions)
  for minute, scene in plain.scenes {
    frame = night.frames[minute]
    expect (minute, frame.post?.seat, frame.waiting(), frame.policy)
      == (minute, scene.joined, scene.waiting, scene.policy)
    for seat, person in scene.people { expect_same_person(frame.listeners[seat], person, minute) }
  }

  expect night.frames.size == plain.scenes.size
  expect night.answers.map(it => (it.seat, it.at)) == plain.pickups.map(it => (it.seat, it.at))
  expect night.took_effect == plain.took_effect
}

test "each minute of a night is as the model has it" (
  demand: Demand,
  seed: Seed,
  policy: Policy,
  moves: [(Minute, Move)],
) {
  set_time_limit(120s)
  expect_as_in_model(
    demand.callers(seed),
    Plan.of(Plan().with_policy(policy).decisions + plan_of(moves).decisions),
  )
}

test "each minute of a rush at closing time is as the model has it" (rush: Rush) {
  set_time_limit(120s)
  expect_as_in_model(rush_callers(rush), rush_plan(rush))
}

test "the three usual nights, and one with a talk after 06:00, are as the model has them" {
  scenario = link.read(each("quiet-146", "busy-45", "bad_news-80", "busy-69")) else panic("a typo")
  expect_as_in_model(scenario.callers(), scenario.plan)
}
