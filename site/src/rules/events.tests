import ./calls { Call, Caller }
import ./night { Night }
import ./plan { Plan }

test "an interrupted talk is told from start to finish" {
  var plan = Plan()
  plan.decide(0, :offer_talk(1))
  plan.decide(0, :wake(4))
  plan.decide(6, :ask_for_help(0))
  night = Night([Caller { rang_at: 0, call: Call { length: 60, difficulty: :gentle } }], plan)
  expect events_in(night).map(event => (event.minute, event.seat, event.what)) == [
    (0, 0, :answers(:gentle, 0)),
    (0, 1, :is_owed_talk(0)),
    (0, 1, :starts_talk),
    (6, 0, :asks_for_help),
    (6, 1, :is_interrupted(9)),
    (16, 1, :resumes_talk(9)),
    (20, 4, :arrives),
    (25, 1, :finishes_talk(0)),
  ]
}

test "two talks in a row are told as two" {
  var plan = Plan()
  plan.decide(0, :offer_talk(1))
  plan.decide(15, :offer_talk(1))
  expect events_in(Night([], plan)).filter(event => event.minute == 15).map(event => event.what)
    == [:finishes_talk(0), :is_owed_talk(0), :starts_talk]
}
