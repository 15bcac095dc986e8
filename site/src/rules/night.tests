import ./calls { Call, Caller }
import ./codes { scenario_for }
import ./console { Post }
import ./demand { Demand, Seed }
import ./listener { Listener }
import ./model { Person }
import ./moves { Minute, Move, Rush, Stint, plan_of, plan_with_stints, rush_callers, rush_plan }
import ./outcome { Outcome }
import ./plan { Plan }
import ./policy { Policy }
import ./report { Report }
import ./wake_rule { WakeRule }

test "a night with no calls ends at closing time" { expect Night([], Plan()).last_minute() == 480 }

test "a call at closing time is heard out, and the talk after it is had" {
  night = Night([Caller { rang_at: 479, call: Call { length: 120, difficulty: :hard } }], Plan())
  expect night.last_minute() == 479 + 120 + 15
}

test "a decision that no longer makes sense is marked" {
  plan = plan_of([(10, :wake(4)), (20, :wake(4)), (30, :ask_for_help(0)), (500, :wake(5))])
  expect Night([], plan).took_effect == [true, false, false, false]
}

test "any night ends, with each call heard for its whole length" (
  demand: Demand,
  seed: Seed,
  moves: [(Minute, Move)],
) {
  set_time_limit(120s)
  callers = demand.callers(seed)
  night = Night(callers, plan_of(moves))
  expect night.callers == callers

  var heard = List.filled(callers.size, 0)
  for frame in night.frames {
    for listener in frame.listeners {
      if listener.live is some(live) { heard[live.number] += 1 }
    }
  }

  expect heard == callers.map(caller => Int(caller.call.length))
}

test "a decision changes nothing earlier, nor any call under way" (
  seed: Seed,
  minute: Minute,
  move: Move,
) {
  set_time_limit(120s)
  callers = Demand.bad_news.callers(seed)
  before = Night(callers, Plan())
  if minute > before.last_minute() { return }

  after = Night(callers, plan_of([(minute, move)]))
  expect after.frames[..minute] == before.frames[..minute]
  expect after.frames[minute].listeners.map(listener => listener.live?.number)
    == before.frames[minute].listeners.map(listener => listener.live?.number)
}

fn expect_same_person(listener: Listener, person: Person, minute: Int) {
  expect listener.presence == match person.arrives_at {
    none => :asleep
    some(_) if person.went_at is not none => :gone
    some(_) if person.is_sent_home => :leaving
    some(time) => if time > minute { :on_the_way(time - minute) } else { :here }
  }

  expect (minute, listener.strain, listener.live?.number) == (minute, person.strain, person.caller)
  expect (minute, listener.talk_left()) == (minute, person.talk_left)
  waited = if person.is_waiting_to_talk() { some(minute - person.waiting_since()) } else { none }
  expect (minute, listener.talk_wait()) == (minute, waited)
  expect (minute, listener.rest_left) == (minute, max(person.quiet_until - minute, 0))
  open_for = if person.is_asking() { person.asked_at.map(time => minute - time) } else { none }
  expect (minute, listener.urgent_for()) == (minute, open_for)
  if person.is_here(minute) and person.caller is none {
    expect (minute, listener.minutes_off_calls) == (minute, minute - person.off_calls_since)
  }
}

fn expect_as_in_model(callers: [Caller], plan: Plan) {
  night = Night(callers, plan)
  plain = model.run(callers, plan.decisions)
  for minute, scene in plain.scenes {
    frame = night.frames[minute]
    expect (minute, frame.post?.seat, frame.waiting(), frame.policy)
      == (minute, scene.joined, scene.waiting, scene.policy)
    expect (minute, frame.wake_rule, frame.woken_by_rule)
      == (minute, scene.wake_rule, scene.woken_by_rule)
    for seat, person in scene.people { expect_same_person(frame.listeners[seat], person, minute) }
  }

  expect night.frames.size == plain.scenes.size
  expect night.answers.map(it => (it.seat, it.at)) == plain.pickups.map(it => (it.seat, it.at))
  expect night.took_effect == plain.took_effect
}

test "each minute of a night is as the model has it" (
  demand: Demand,
  seed: Seed,
  policy: Policy,
  moves: [(Minute, Move)],
) {
  set_time_limit(120s)
  expect_as_in_model(
    demand.callers(seed),
    Plan.of(Plan().with_policy(policy).decisions + plan_of(moves).decisions),
  )
}

// A generated move seldom sets a rule early enough to wake anyone.
test "each minute of a night under a rule for waking is as the model has it" (
  demand: Demand,
  seed: Seed,
  rule: WakeRule,
  moves: [(Minute, Move)],
) {
  set_time_limit(120s)
  var plan = plan_of(moves)
  plan.decide(0, :set_wake_rule(rule))
  expect_as_in_model(demand.callers(seed), plan)
}

test "each minute of a night on which backups are sent home is as the model has it" (
  demand: Demand,
  seed: Seed,
  rule: WakeRule,
  stints: [Stint],
) {
  set_time_limit(120s)
  expect_as_in_model(demand.callers(seed), plan_with_stints(rule, stints))
}

test "each minute of a rush at closing time is as the model has it" (rush: Rush) {
  set_time_limit(120s)
  expect_as_in_model(rush_callers(rush), rush_plan(rush))
}

test "the three usual nights, one with a talk after 06:00, and those below are as in the model" {
  code = each(
    "quiet-146",
    "busy-45",
    "bad_news-80",
    "busy-69",
    "bad_news-80-172u1",
    "bad_news-80-0r0-0s25-0a0-0f1",
    "quiet-146-166u1",
    "quiet-146-165u1",
    "busy-45-0b5",
    "busy-45-160b5",
    "busy-45-0b5-35w5",
    "bad_news-80-0b10",
    "bad_news-80-0b1-0t2-0t3",
    "bad_news-80-0r30-0s20-0m30-0f1-450b1",
    "busy-45-0r0-0s40-0b5-210h4",
    "bad_news-80-0w4-0w5-250h4-250h5",
    "bad_news-80-0b10-120h4",
    "busy-45-0w4-0b1-32h4",
    "busy-45-0b5-120h4-130h4-130h5-130h0-200w4",
    "busy-45-0b5-35h4",
  )
  scenario = scenario_for(code)
  expect_as_in_model(scenario.callers(), scenario.plan)
}

fn night_for(code: Str) -> Night {
  scenario = scenario_for(code)
  Night(scenario.callers(), scenario.plan)
}

// The wait and the strain of each listener whose talk hasn't begun.
fn talks_waiting(frame: Frame) -> List<(Text, Int, Int)> {
  List.filled_by(6, seat => seat).filter_map(seat => {
    listener = frame.listeners[seat]
    (names[seat], try listener.talk_wait(), listener.strain / 10)
  })
}

// The minutes from `from` until the end of the call at which that listener asks, and their strain.
fn requests_in_call(night: Night, seat: Int, from: Int) -> List<(Int, Int)> {
  live = night.frames[from].listeners[seat].live else panic("they aren't on a call")
  List
    .filled_by(live.call.length - live.elapsed, minutes => from + minutes)
    .filter(minute => night.frames[minute].listeners[seat].urgent_for() == some(0))
    .map(minute => (minute, night.frames[minute].listeners[seat].strain / 10))
}

test "a talk goes ahead of a more strained listener's after 30 minutes, but not after 29" {
  frames = night_for("bad_news-80-172u1").frames
  expect talks_waiting(frames[222]) == [("Amara", 30, 64), ("Ben", 13, 84), ("Chen", 14, 71)]
  expect talks_waiting(frames[237]) == [("Ben", 28, 81), ("Chen", 29, 68)]
  expect [222, 237, 252].map(minute => frames[minute].post)
    == [0, 1, 2].map(seat => some(Post { seat, need: :talk }))
}

test "the longest that a talk waits is 169 minutes, on a night where strain alone would give 357" {
  night = night_for("bad_news-80-0r0-0s25-0a0-0f1")
  expect night.frames.flat_map(talks_waiting).map(it => it.1).max() == some(169)
  expect night.frames[319].post == some(Post { seat: 1, need: :talk })
  expect night.frames[319].listeners[1].talk_wait() == some(169)
  expect night.last_minute() == 581
  expect Report(night).outcome() == Outcome { longest_wait: 195, heaviest_hour: 39, overtime: 101 }
}

test "a severe call brings one request after 8 minutes, and another at 80" {
  night = night_for("busy-45")
  expect night.frames[64].listeners[2].live?.elapsed == some(0)
  expect requests_in_call(night, 2, 64) == [(72, 57), (92, 81)]
}

test "a request that's open at 80 serves, and one that closes just then doesn't" {
  served = night_for("quiet-146-166u1")
  bens = served.frames[173..=176].map(frame => frame.listeners[1])
  expect bens.map(it => it.strain >= 800) == [false, true, true, true]
  expect bens.map(it => it.urgent_for()) == [some(7), some(8), some(9), none]
  expect requests_in_call(served, 1, 167).is_empty()
  expect requests_in_call(night_for("quiet-146-165u1"), 1, 166) == [(175, 80)]
}

// Whom the rule wakes, and at which minute.
fn rule_wakes(code: Str) -> List<(Text, Int)> {
  frames = night_for(code).frames
  List
    .filled_by(frames.size, minute => minute)
    .filter_map(minute => (names[try frames[minute].woken_by_rule], minute))
}

test "the rule wakes Eli and then Farah, each in the Nth uncovered minute in a row" {
  night = night_for("busy-45-0b5")
  expect night.frames[30..=35].map(frame => frame.uncovered) == [0, 1, 2, 3, 4, 5]
  expect rule_wakes("busy-45-0b5") == [("Eli", 35), ("Farah", 360)]
  expect Report(night).outcome() == Outcome { longest_wait: 4, heaviest_hour: 73, overtime: 3 }
  expect night.last_minute() == 483
  expect rule_wakes("busy-45-0b8")[0] == ("Eli", 57)
  expect rule_wakes("busy-45-0b9")[0] == ("Eli", 153)
}

test "minutes from before the rule was chosen count" {
  expect night_for("busy-45-160b5").frames[144..=145].map(frame => frame.uncovered) == [0, 1]
  expect rule_wakes("busy-45-160b5")[0] == ("Eli", 160)
}

test "a backup whom the rule woke stays when it's switched off, and the other sleeps" {
  expect rule_wakes("busy-45-0b5-120b0") == [("Eli", 35)]
  expect night_for("busy-45-0b5-120b0").frames[483].listeners[4..].map(it => it.presence)
    == [:here, :asleep]
}

test "a backup who arrives to a waiting caller covers nothing, so the next is woken at once" {
  expect rule_wakes("bad_news-80-0b10") == [("Eli", 116), ("Farah", 136)]
}

test "the minute's decisions come before the rule" {
  expect rule_wakes("busy-45-0b5-35w5") == [("Eli", 360)]
  expect rule_wakes("bad_news-80-0b1-0t2-0t3")[0] == ("Eli", 0)
  expect night_for("busy-45-0b5-60w4").took_effect == [true, false]
}

test "the rule wakes a backup at 05:30, and none after it" {
  expect rule_wakes("bad_news-80-0r30-0s20-0m30-0f1-450b1") == [("Eli", 450)]
  expect rule_wakes("bad_news-80-0r30-0s20-0m30-0f1-451b1").is_empty()
}

test "a night under the rule is the night that the same wakes by hand give, with no rule" (
  demand: Demand,
  seed: Seed,
  rule: WakeRule,
) {
  set_time_limit(120s)
  ruled = Night(demand.callers(seed), plan_of([(0, :set_wake_rule(rule))]))
  var plan = Plan()
  for minute, frame in ruled.frames {
    if frame.woken_by_rule is some(seat) { plan.decide(minute, :wake(seat)) }
  }

  expect Night(demand.callers(seed), plan).frames
    == ruled.frames.map(frame => Frame { ..frame, wake_rule: 0, woken_by_rule: none })
}

test "the rule passes over a backup who's sent home, and may wake the other in that minute" {
  expect rule_wakes("bad_news-80-0b10-120h4") == [("Eli", 116), ("Farah", 120)]
  expect night_for("busy-45-0w4-0b1").frames[32].uncovered == 0
  expect rule_wakes("busy-45-0w4-0b1-32h4") == [("Farah", 32)]
  expect rule_wakes("bad_news-80-0b1-0w4-0w5-0h4-0h5").is_empty()
}

test "a sending home comes before the rule, so it misses a backup who's woken in its minute" {
  expect night_for("busy-45-0b5-35h4").took_effect == [true, false]
  expect rule_wakes("busy-45-0b5-35h4")[0] == ("Eli", 35)
}
