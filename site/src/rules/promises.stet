// The helpline's promises, worded from the listener's side. Each compares one listener before and
// after a step of the shift. `minutes` is how long the step took, and `with_supervisor` is how much
// of that the supervisor spent with them. None of this runs: shift.stet has to prove it.
import ./listener { Listener, help_minutes }

pub spec fn are_kept(
  before: Listener,
  after: Listener,
  minutes: Int,
  with_supervisor: Int,
) -> Bool {
  call_runs_on(before, after, minutes)
    and no_call_while_owed(before, after, minutes)
    and no_call_once_sent_home(before, after, minutes)
    and talk_stays_owed(before, after, with_supervisor)
    and rest_stays_owed(before, after, minutes)
    and request_stays_open(before, after, minutes, with_supervisor)
    and request_keeps_its_age(before, after, minutes, with_supervisor)
}

// The same promises from one frame to the next, which are a minute and any number of decisions
// apart. The coordinator may book a new talk in the very minute that one ends or a call begins.
pub spec fn are_kept_between_frames(
  before: Listener,
  after: Listener,
  with_supervisor: Int,
) -> Bool {
  still_owed = before.talk_left() - (if before.live is none { with_supervisor } else { 0 })
  has_new_call = after.live is not none and not call_has_time_left(before, 1)
  call_runs_on(before, after, 1)
    and (still_owed <= 0 or (after.talk_left() == still_owed and not has_new_call))
    and no_call_once_sent_home(before, after, 1)
    and rest_stays_owed(before, after, 1)
    and request_stays_open(before, after, 1, with_supervisor)
    and request_keeps_its_age(before, after, 1, with_supervisor)
}

spec fn call_has_time_left(listener: Listener, minutes: Int) -> Bool {
  listener.live is some(live) and live.elapsed + minutes < live.call.length
}

// A call that has time left goes on, with the same caller and the same length.
spec fn call_runs_on(before: Listener, after: Listener, minutes: Int) -> Bool {
  if not call_has_time_left(before, minutes) { return true }
  before.live is some(was)
    and after.live is some(now)
    and (now.number, now.call, now.elapsed) == (was.number, was.call, was.elapsed + minutes)
}

// Nobody who has just picked up a call is owed a talk or quiet time.
spec fn no_call_while_owed(before: Listener, after: Listener, minutes: Int) -> Bool {
  has_new_call = after.live is not none and not call_has_time_left(before, minutes)
  not has_new_call or (after.talk is none and after.rest_left == 0)
}

spec fn no_call_once_sent_home(before: Listener, after: Listener, minutes: Int) -> Bool {
  before.presence is not :leaving | :gone
    or after.live is none
    or call_has_time_left(before, minutes)
}

// A talk that's owed gets shorter by just the time that's spent with the supervisor, off the phone.
spec fn talk_stays_owed(before: Listener, after: Listener, with_supervisor: Int) -> Bool {
  talked = if before.live is none { with_supervisor } else { 0 }
  before.talk is none or after.talk_left() == before.talk_left() - talked
}

spec fn rest_stays_owed(before: Listener, after: Listener, minutes: Int) -> Bool {
  after.rest_left >= before.rest_left - minutes
}

// An urgent request stays open until the call is over or it has had its full share of help.
spec fn request_stays_open(
  before: Listener,
  after: Listener,
  minutes: Int,
  with_supervisor: Int,
) -> Bool {
  request = before.live?.request else return true
  if not call_has_time_left(before, minutes) { return true }
  if request.helped + with_supervisor >= help_minutes { return true }
  after.is_urgent() and after.live?.request?.helped == some(request.helped + with_supervisor)
}

// An open request ages with the clock, and a new one starts from nothing. So nobody loses their
// place in the line for the supervisor, and nobody jumps it.
spec fn request_keeps_its_age(
  before: Listener,
  after: Listener,
  minutes: Int,
  with_supervisor: Int,
) -> Bool {
  age = after.urgent_for() else return true
  is_the_same_request = call_has_time_left(before, minutes)
    and before.live?.request is some(request)
    and request.helped + with_supervisor < help_minutes
  if is_the_same_request {
    before.urgent_for() is some(was) and age == was + minutes
  } else {
    age == 0 and after.live?.request?.helped == some(0)
  }
}
