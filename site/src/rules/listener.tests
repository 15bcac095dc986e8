import ./calls { Call, Difficulty }
import ./policy { Policy }

fn on_call(length: Int, difficulty: Difficulty, strain: Int = 0) -> Listener {
  var listener = Listener { strain }
  listener.answer(0, Call { length, difficulty })
  listener
}

fn after(
  minutes: Int,
  take listener: Listener,
  has_supervisor: Bool = false,
  policy: Policy = Policy {},
) -> Listener {
  for _ in 0..minutes { listener.pass_minute(has_supervisor, policy) }
  listener
}

test "harder calls leave more strain, and a gentle one leaves none" {
  expect Difficulty.all.map(difficulty => after(10, on_call(10, difficulty)).strain)
    == [0, 40, 120, 160]
}

test "the supervisor's company halves the strain of a call" {
  expect after(10, on_call(10, :hard), has_supervisor: true).strain == 60
}

test "strain eases slowly with quiet, and quickly in a talk" {
  owed = Listener { strain: 500, talk: Talk { length: 10 } }
  expect after(10, owed).strain == 480 and after(10, owed).talk_left() == 10
  expect after(10, owed, has_supervisor: true).strain == 300
  expect not after(9, owed, has_supervisor: true).is_ready()
  expect after(10, owed, has_supervisor: true).is_ready()
}

test "a call runs its whole length even at the top of the scale" {
  listener = after(29, on_call(30, :severe, strain: 990))
  expect listener.strain == 1000 and listener.live?.elapsed == some(29)
  expect after(1, listener).live is none
}

test "quiet time follows a hard call, but not a heavy one" {
  policy = Policy { rest: 12 }
  expect not after(21, on_call(10, :hard), policy: policy).is_ready()
  expect after(22, on_call(10, :hard), policy: policy).is_ready()
  expect after(10, on_call(10, :heavy), policy: policy).is_ready()
}

test "a talk is owed from exactly the policy's level" {
  policy = Policy { talk_level: 40, talk_length: 20 }
  expect after(10, on_call(10, :hard, strain: 279), policy: policy).talk_left() == 0
  expect after(10, on_call(10, :hard, strain: 280), policy: policy).talk_left() == 20
}

test "a talk waits from the end of the call, through quiet time, until it begins" {
  var listener = on_call(10, :hard)
  expect listener.owe_talk(15)
  expect after(9, listener).talk_wait() is none and after(10, listener).talk_wait() == some(0)
  resting = after(13, listener)
  expect (resting.rest_left, resting.talk_wait()) == (2, some(3))
  expect after(1, resting, has_supervisor: true).talk_wait() is none
}

test "a severe call brings one request, which ten minutes of help settle" {
  expect not after(7, on_call(40, :severe)).is_urgent()
  asking = after(8, on_call(40, :severe))
  expect asking.urgent_for() == some(0) and after(15, asking).urgent_for() == some(15)
  expect after(9, asking, has_supervisor: true).is_urgent()
  helped = after(10, asking, has_supervisor: true)
  expect not helped.is_urgent() and not after(15, helped).is_urgent()
}

test "a hard call brings a request at 80 points, and a heavy one never does" {
  expect not after(4, on_call(30, :hard, strain: 740)).is_urgent()
  expect after(5, on_call(30, :hard, strain: 740)).is_urgent()
  expect not after(20, on_call(30, :heavy, strain: 900)).is_urgent()
}

test "a request that nobody came to leaves a talk owed" {
  last_minute = after(11, on_call(12, :severe))
  expect after(1, last_minute).talk_left() == 15
  expect after(1, last_minute, has_supervisor: true).talk_left() == 0
}

test "a backup is ready twenty minutes after being woken, and can't be woken twice" {
  var backup = Listener { presence: :asleep }
  expect not after(100, backup).is_ready()
  expect backup.wake()
  expect not backup.wake()
  expect not after(19, backup).is_ready() and after(20, backup).is_ready()
}

test "reaching 80 brings one request, even after one that was raised by hand" {
  var listener = on_call(60, :hard, strain: 700)
  expect listener.ask_for_help()
  helped = after(10, listener, has_supervisor: true)
  expect not after(3, helped).is_urgent() and after(4, helped).urgent_for() == some(0)
  later = after(20, after(10, after(4, helped), has_supervisor: true))
  expect later.strain == 1000 and not later.is_urgent()
}

test "someone who picks up a hard call at 80 or more asks after its first minute, and only then" {
  listener = on_call(60, :hard, strain: each(800, 1000))
  expect not listener.is_urgent() and after(1, listener).urgent_for() == some(0)
  for minutes in 11..60 {
    expect not after(minutes, listener, has_supervisor: true).is_urgent()
  }
}

test "an open request serves, and keeps its age and its help" {
  listener = after(8, on_call(60, :severe, strain: 900), has_supervisor: true)
  expect listener.live?.request == some(Request { asked_at: 1, helped: 7 })
  expect not after(3, listener, has_supervisor: true).is_urgent()
}

test "a request that has just had its tenth minute is closed, so a new one opens" {
  listener = after(18, on_call(60, :severe, strain: 656), has_supervisor: true)
  expect listener.strain == 800 and listener.live?.request == some(Request { asked_at: 18 })
}

test "a talk is owed if nobody came to the latest request, but none comes as the call ends" {
  // The first request is closed 18 minutes in, and they reach 80 two minutes later.
  (length, owed) = each((20, 0), (21, 15))
  helped = after(18, on_call(length, :severe, strain: 624), has_supervisor: true)
  expect after(length - 18, helped, policy: Policy { talk_level: 100 }).talk_left() == owed
}
