import ./calls { Call }
import ./console { Post }

const long_chat = Call { length: 60, difficulty: :gentle }

fn pass(edit shift: Shift, minutes: Int) {
  for _ in 0..minutes { shift.pass_minute() }
}

test "callers wait their turn, and no call is cut short for them" {
  var shift = Shift(1, 0)
  shift.ring(Call { length: 20, difficulty: :gentle })
  shift.ring(Call { length: 7, difficulty: :gentle })
  shift.ring(Call { length: 1, difficulty: :gentle })
  pass(edit shift, 27)
  expect shift.answers.map(answer => answer.at) == [0, 20, 27]
  expect not shift.is_settled()
  pass(edit shift, 1)
  expect shift.is_settled()
}

test "a listener who's owed a talk takes no call until it's finished" {
  var shift = Shift(1, 0)
  expect shift.follow(:change(:talk_level(20)))
  shift.ring(Call { length: 40, difficulty: :hard })
  shift.ring(long_chat)
  pass(edit shift, 60)
  expect shift.answers.map(answer => answer.at) == [0, 55]
}

test "an urgent request interrupts a talk, which stays owed and then resumes" {
  var shift = Shift(2, 0)
  shift.ring(long_chat)
  expect shift.follow(:offer_talk(1))
  shift.ring(long_chat)
  pass(edit shift, 6)
  expect shift.post() == some(Post { seat: 1, need: :begun_talk })

  expect shift.follow(:ask_for_help(0))
  expect shift.post() == some(Post { seat: 0, need: :urgent })
  pass(edit shift, 10)
  expect shift.listeners[1].talk_left() == 9
  expect shift.post() == some(Post { seat: 1, need: :begun_talk })

  pass(edit shift, 9)
  expect shift.answers == [Answer { seat: 0, at: 0 }, Answer { seat: 1, at: 25 }]
}

test "two requests at once are served one after the other" {
  var shift = Shift(2, 0)
  shift.ring(long_chat)
  shift.ring(long_chat)
  expect shift.follow(:ask_for_help(1))
  pass(edit shift, 1)
  expect shift.follow(:ask_for_help(0))
  pass(edit shift, 8)
  expect shift.post()?.seat == some(1)
  pass(edit shift, 1)
  expect shift.post()?.seat == some(0)
  pass(edit shift, 10)
  expect shift.post() is none
}

test "a new policy takes back no talk or quiet time that was already owed" {
  var shift = Shift(1, 0)
  expect shift.follow(:change(:rest(30))) and shift.follow(:change(:talk_level(20)))
  shift.ring(Call { length: 40, difficulty: :hard })
  pass(edit shift, 40)
  expect shift.follow(:change(:rest(0))) and shift.follow(:change(:talk_level(100)))
  expect shift.follow(:change(:talk_length(5)))
  expect shift.listeners[0].talk_left() == 15 and shift.listeners[0].rest_left == 30
}

test "a backup who's woken answers once they arrive" {
  var shift = Shift(1, 1)
  shift.ring(long_chat)
  shift.ring(long_chat)
  pass(edit shift, 3)
  expect shift.follow(:wake(1))
  pass(edit shift, 30)
  expect shift.answers[1] == Answer { seat: 1, at: 23 }
}

// The one volunteer is on a call until minute 120, and the backup arrives at minute 20.
fn shift_with_backup() -> Shift {
  var shift = Shift(1, 1)
  shift.ring(Call { length: 120, difficulty: :gentle })
  expect shift.follow(:wake(1))
  pass(edit shift, 20)
  shift
}

test "a backup who's sent home during a call finishes it and the talk that it leaves, and takes no other" {
  var shift = shift_with_backup()
  expect shift.follow(:change(:talk_level(20)))
  shift.ring(Call { length: 40, difficulty: :hard })
  shift.ring(long_chat)
  expect shift.follow(:send_home(1)) and not shift.follow(:send_home(1))
  pass(edit shift, 39)
  expect shift.listeners[1].live?.elapsed == some(39)
  pass(edit shift, 15)
  expect (shift.listeners[1].presence, shift.listeners[1].talk_left()) == (:leaving, 1)
  pass(edit shift, 1)
  expect shift.listeners[1].presence == :gone
  pass(edit shift, 45)
  expect shift.answers[2] == Answer { seat: 0, at: 120 }
}

test "a backup whose talk is interrupted has the rest of it before going home" {
  var shift = shift_with_backup()
  expect shift.follow(:offer_talk(1))
  pass(edit shift, 6)
  expect shift.follow(:ask_for_help(0)) and shift.follow(:send_home(1))
  pass(edit shift, 10 + 8)
  expect (shift.listeners[1].presence, shift.listeners[1].talk_left()) == (:leaving, 1)
  pass(edit shift, 1)
  expect shift.listeners[1].presence == :gone
}

test "quiet time keeps nobody from going, and at home strain eases and no order reaches them" {
  var shift = shift_with_backup()
  shift.ring(Call { length: 20, difficulty: :hard })
  pass(edit shift, 20)
  expect shift.listeners[1].rest_left == 5 and shift.follow(:send_home(1))
  expect (shift.listeners[1].presence, shift.listeners[1].strain) == (:gone, 120)
  pass(edit shift, 10)
  expect shift.listeners[1].strain == 100
  expect not shift.follow(each(:wake(1), :send_home(1), :offer_talk(1), :ask_for_help(1)))
}

test "an order that makes no sense is refused" {
  var shift = Shift(1, 1)
  order: Order = each(
    :wake(0),
    :wake(2),
    :wake(-1),
    :offer_talk(1),
    :ask_for_help(0),
    :send_home(0),
    :send_home(1),
    :send_home(2),
    :send_home(-1),
  )
  expect not shift.follow(order)
  expect shift == Shift(1, 1)
}

test "a request that's kept waiting keeps its place ahead of a later one" {
  var shift = Shift(3, 0)
  for _ in 0..3 { shift.ring(long_chat) }
  for seat in [0, 2, 1] {
    expect shift.follow(:ask_for_help(seat))
    pass(edit shift, 2)
  }

  pass(edit shift, 4)
  expect shift.listeners.map(listener => listener.urgent_for()) == [none, some(6), some(8)]
  expect shift.post()?.seat == some(2)
}
