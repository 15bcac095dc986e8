import ./calls { Call, Difficulty }
import ./listener { Listener, LiveCall, Request, Talk }
import ./policy { Focus, Rota }

fn on_call(difficulty: Difficulty, elapsed: Int = 20, request: Request? = none) -> Listener {
  Listener { live: LiveCall { number: 0, call: Call { length: 60, difficulty }, elapsed, request } }
}

fn owed(strain: Int, elapsed: Int = 0, waited: Int = 0) -> Listener {
  Listener { strain, talk: Talk { length: 15, elapsed, waited } }
}

test "the supervisor stays free when every call is an ordinary one" (focus: Focus) {
  expect choose_post([Listener {}, on_call(:gentle), on_call(:heavy)], focus) is none
  expect choose_post([], focus) is none
}

test "the policy decides between a talk and a hard call" {
  listeners = [on_call(:hard), owed(500)]
  expect choose_post(listeners, :talks) == some(Post { seat: 1, need: :talk })
  expect choose_post(listeners, :live_calls) == some(Post { seat: 0, need: :hard_call })
}

test "a talk that has begun comes before a hard call or a more strained listener" (focus: Focus) {
  listeners = [on_call(:severe), owed(900), owed(100, elapsed: 1)]
  expect choose_post(listeners, focus) == some(Post { seat: 2, need: :begun_talk })
}

test "the oldest urgent request comes before everything" (focus: Focus) {
  listeners = [
    owed(900, elapsed: 14),
    on_call(:severe, elapsed: 50, request: Request { asked_at: 49 }),
    on_call(:gentle, elapsed: 5, request: Request { asked_at: 2 }),
  ]

  expect choose_post(listeners, focus) == some(Post { seat: 2, need: :urgent })
}

test "the most strained listener talks first, and the hardest, oldest call is joined first" {
  expect choose_post([owed(500), owed(700), owed(600)], :talks)?.seat == some(1)
  expect choose_post([on_call(:hard), on_call(:severe, elapsed: 3)], :talks)?.seat == some(1)
  expect choose_post([on_call(:hard, elapsed: 3), on_call(:hard)], :talks)?.seat == some(1)
}

test "the talk that has waited longest goes first, from exactly 30 minutes" {
  expect choose_post([owed(900), owed(100, waited: 29)], :talks)?.seat == some(0)
  expect choose_post([owed(900, waited: 29), owed(0, waited: 30)], :talks)?.seat == some(1)
  expect choose_post([owed(900, waited: 30), owed(0, waited: 31)], :talks)?.seat == some(1)
}

test "equal waits go to the more strained, and then to the earlier desk" {
  listeners = [owed(100, waited: 40), owed(200, waited: 40), owed(200, waited: 40), owed(900)]
  expect choose_post(listeners, :talks)?.seat == some(1)
}

test "a long wait doesn't outrank a request, a begun talk or the policy" (focus: Focus) {
  overdue = owed(900, waited: 300)
  asking = on_call(:gentle, request: Request { asked_at: 20 })
  expect choose_post([overdue, asking], focus)?.need == some(:urgent)
  expect choose_post([overdue, owed(0, elapsed: 1)], focus)?.need == some(:begun_talk)
  expect choose_post([overdue, on_call(:hard)], :live_calls)?.need == some(:hard_call)
}

test "a talk that's owed waits for the listener's call to end" {
  expect choose_post([Listener { ..on_call(:gentle), talk: Talk { length: 15 } }], :talks) is none
}

test "each rota picks its own listener from those who are ready" {
  listeners = [
    Listener { rest_left: 1, minutes_off_calls: 90 },
    Listener { strain: 300, minutes_off_calls: 5 },
    Listener { strain: 200, minutes_off_calls: 40 },
    Listener { strain: 100, minutes_off_calls: 10 },
    Listener { strain: 100, minutes_off_calls: 20 },
    Listener { ..owed(0), minutes_off_calls: 90 },
    Listener { presence: :asleep },
  ]

  expect Rota.all.map(rota => choose_listener(listeners, rota)) == [some(4), some(2), some(1)]
}
