import ./calls { Call, Caller }
import ./demand { Demand, Seed }
import ./moves { Minute, Move, Rush, Stint, plan_of, plan_with_stints, rush_callers, rush_plan }
import ./night { Night }
import ./plan { Plan }
import ./model
import ./wake_rule { WakeRule }

test "an interrupted talk is told from start to finish" {
  var plan = Plan()
  plan.decide(0, :offer_talk(1))
  plan.decide(0, :wake(4))
  plan.decide(6, :ask_for_help(0))
  night = Night([Caller { rang_at: 0, call: Call { length: 60, difficulty: :gentle } }], plan)
  expect events_in(night).map(event => (event.minute, event.seat, event.what)) == [
    (0, 0, :answers(:gentle, 0)),
    (0, 1, :is_owed_talk(0)),
    (0, 1, :starts_talk),
    (6, 0, :asks_for_help),
    (6, 1, :is_interrupted(9)),
    (16, 1, :resumes_talk(9)),
    (20, 4, :arrives),
    (25, 1, :finishes_talk(0)),
  ]
}

test "two talks in a row are told as two" {
  var plan = Plan()
  plan.decide(0, :offer_talk(1))
  plan.decide(15, :offer_talk(1))
  expect events_in(Night([], plan)).filter(event => event.minute == 15).map(event => event.what)
    == [:finishes_talk(0), :is_owed_talk(0), :starts_talk]
}

type TalkState = not_owed | owed | talking | interrupted

// How a reader would follow one listener's talks. It's none if the log has stopped making sense.
table after_reading(state: TalkState, what: Happening) -> TalkState? {
  :not_owed                         | :is_owed_talk(_)     => :owed
  :owed                             | :starts_talk         => :talking
  :talking                          | :is_interrupted(_)   => :interrupted
  :interrupted                      | :resumes_talk(_)     => :talking
  :talking                          | :finishes_talk(_)    => :not_owed
  :not_owed                         | :answers(_, _) or :arrives or :asks_for_help => :not_owed
  :not_owed                         | :is_woken_by_rule(_) => :not_owed
  :not_owed                         | :stays_to_finish or :goes_home or :turns_back => :not_owed
  :owed                             | :asks_for_help       => :owed
  :owed or :talking or :interrupted | :stays_to_finish     => state
  _                                 | _                    => none
}

fn expect_log_to_tell_model(callers: [Caller], plan: Plan) {
  events = events_in(Night(callers, plan))
  plain = model.run(callers, plan.decisions)
  expect events.filter(it => it.what is :answers(_, _)).map(it => (it.minute, it.seat, it.what))
    == List.filled_by(
      callers.size,
      number => (
        plain.pickups[number].at,
        plain.pickups[number].seat,
        Happening.answers(callers[number].call.difficulty, plain.waits()[number]),
      ),
    )

  for seat in 0..6 {
    theirs = events.filter(event => event.seat == seat)
    var state = TalkState.not_owed
    for minute, scene in plain.scenes {
      person = scene.people[seat]
      told = theirs.filter(event => event.minute == minute).map(event => event.what)
      for what in told {
        state = after_reading(state, what) else panic("the log is out of order at {minute}")
        if what is :is_owed_talk(strain) | :finishes_talk(strain) {
          expect strain == person.strain / 10
        }

        if what is :is_interrupted(left) | :resumes_talk(left) { expect left == person.talk_left }
      }

      expect (state != :not_owed) == (person.talk_left > 0)
      expect (state == :talking) == (scene.joined == some(seat) and person.caller is none)
      expect told.has(:asks_for_help) == (person.asked_at == some(minute))
      expect told.any(what => what is :is_woken_by_rule(_)) == (scene.woken_by_rule == some(seat))
      has_turned_back = person.went_at is some(time) and time < (person.arrives_at else 0)
      expect told.has(:arrives)
        == (minute > 0 and person.arrives_at == some(minute) and not has_turned_back)
      expect told.has(:turns_back) == (person.went_at == some(minute) and has_turned_back)
      expect told.has(:goes_home) == (person.went_at == some(minute) and not has_turned_back)
      was_sent = minute > 0 and plain.scenes[minute - 1].people[seat].is_sent_home
      expect told.has(:stays_to_finish)
        == (person.is_sent_home and not was_sent and person.went_at is none)
    }
  }
}

test "the log tells the model's night" (demand: Demand, seed: Seed, moves: [(Minute, Move)]) {
  set_time_limit(120s)
  expect_log_to_tell_model(demand.callers(seed), plan_of(moves))
}

test "the log tells of the rule's wakes, and not of one by hand" {
  plan = plan_of([(0, :set_wake_rule(5)), (35, :wake(5))])
  expect_log_to_tell_model(Demand.busy.callers(45), plan)
  expect events_in(Night(Demand.busy.callers(45), plan))
      .filter(it => it.what is :is_woken_by_rule(_))
    == [Event { minute: 360, seat: 4, what: :is_woken_by_rule(5) }]
}

test "the log tells the model's night with backups sent home" (
  demand: Demand,
  seed: Seed,
  rule: WakeRule,
  stints: [Stint],
) {
  set_time_limit(120s)
  expect_log_to_tell_model(demand.callers(seed), plan_with_stints(rule, stints))
}

test "a backup who's sent home in the minute that they arrive does arrive" {
  (minute, told) = each(
    (0, List.filled(1, Happening.turns_back)),
    (19, [:turns_back]),
    (20, [:arrives, :goes_home]),
  )
  events = events_in(Night([], plan_of([(0, :wake(4)), (minute, :send_home(4))])))
  expect events == told.map(what => Event { minute, seat: 4, what })
}

test "a backup's going is told before the wake that it causes" {
  plan = plan_of([(0, :wake(5)), (0, :set_wake_rule(1)), (32, :send_home(5))])
  expect events_in(Night(Demand.busy.callers(45), plan))
      .filter(it => it.minute == 32)
      .map(it => (it.seat, it.what))
    == [(5, :goes_home), (4, :is_woken_by_rule(1))]
}

test "the log tells the model's rush at closing time" (rush: Rush) {
  set_time_limit(120s)
  expect_log_to_tell_model(rush_callers(rush), rush_plan(rush))
}
