// What a minute brings a listener: its strain, and any talk, quiet time or request that falls due.
// promises.stet says that what's owed stays owed, and this says that it becomes owed at all. Each
// rule compares one listener before and after the minute. None of this runs.
import ./calls { Difficulty }
import ./listener { Listener, LiveCall, Presence }
import ./policy { Policy }

// The rules below name these figures, so a slip in one would otherwise change rule and code alike.
pub proof fn figures_are_as_told() {
  claim (listener.tenths_per_point, listener.most_strain) == (10, 1000)
  claim (listener.quiet_relief, listener.talk_relief) == (2, 20)
  claim (listener.minutes_until_severe_request, listener.overwhelming_strain) == (8, 800)
  claim (listener.help_minutes, listener.wake_minutes) == (10, 20)
  claim every difficulty: Difficulty {
    (difficulty.load, difficulty.is_hard) == match difficulty {
      :gentle => (0, false)
      :heavy => (4, false)
      :hard => (12, true)
      :severe => (16, true)
    }
  }
}

// The minute brings all that's due. That still holds once the coordinator has booked a talk, raised
// a request, woken a backup or sent one home, so it's true from one frame to the next.
pub spec fn nothing_is_missed(
  before: Listener,
  after: Listener,
  is_joined: Bool,
  policy: Policy,
) -> Bool {
  after.strain == strain_after(before, is_joined)
    and after.rest_left == rest_after(before, policy)
    and is_same_or_ordered(presence_after(before, after), after)
    and (not is_request_due(before, is_joined) or after.is_urgent())
    and (not is_talk_due(before, is_joined, policy) or is_owed_talk(before, after, policy))
    and after.talk_wait() == talk_wait_after(before, after, is_joined)
}

// The minute itself brings no other talk or request, wakes nobody and sends nobody home. The
// coordinator may, so this is only true before their decisions.
pub spec fn nothing_is_added(
  before: Listener,
  after: Listener,
  is_joined: Bool,
  policy: Policy,
) -> Bool {
  (after.talk is none or before.talk is not none or is_talk_due(before, is_joined, policy))
    and (not after.is_urgent() or before.is_urgent() or is_request_due(before, is_joined))
    and after.presence == presence_after(before, after)
    and remembers_request(before, after, is_joined)
}

// A request stays on record until its call ends or the next one opens, so it closes once it has had
// its help.
spec fn remembers_request(before: Listener, after: Listener, is_joined: Bool) -> Bool {
  live = before.live else return true
  request = live.request else return true
  helped = request.helped + (if is_joined { 1 } else { 0 })
  is_last_minute(live)
    or (helped >= listener.help_minutes and is_request_due(before, is_joined))
    or after.live?.request?.helped == some(helped)
}

// No step changes these unless time passes, though a backup may be woken or sent home.
pub spec fn stand_still(before: Listener, after: Listener) -> Bool {
  (after.strain, after.rest_left) == (before.strain, before.rest_left)
    and (before.talk is none or after.talk == before.talk)
    and is_same_or_ordered(before.presence, after)
}

// Nothing that's ordered brings back someone who has been sent home.
spec fn is_same_or_ordered(presence: Presence, after: Listener) -> Bool {
  after.presence == presence
    or (presence == :asleep and after.presence == :on_the_way(listener.wake_minutes))
    or (presence is not :leaving | :gone and after.presence == presence_once_sent(after))
}

// Someone who has been sent home stays for just as long as they have a call or a talk.
spec fn presence_once_sent(it: Listener) -> Presence {
  if it.live is none and it.talk is none { :gone } else { :leaving }
}

spec fn strain_after(before: Listener, is_joined: Bool) -> Int {
  if before.live is some(live) {
    load = live.call.difficulty.load
    return min(before.strain + (if is_joined { load / 2 } else { load }), listener.most_strain)
  }

  is_talking = is_joined and before.talk is not none
  max(before.strain - (if is_talking { listener.talk_relief } else { listener.quiet_relief }), 0)
}

// The time that the rota goes by. It stands still during a call, and until a backup has arrived.
pub spec fn off_calls_after(before: Listener, minutes: Int) -> Int {
  is_off_calls = before.presence is :here | :leaving | :gone and before.live is none
  before.minutes_off_calls + (if is_off_calls { minutes } else { 0 })
}

// A talk waits from the first minute at which it's owed and its listener is off the phone, until
// the supervisor has spent a minute on it.
spec fn talk_wait_after(before: Listener, after: Listener, is_joined: Bool) -> Int? {
  if after.talk is none or after.live is not none { return none }
  is_first_minute = before.live is not none or before.talk_left() <= (if is_joined { 1 } else { 0 })
  if is_first_minute { return 0 }
  if is_joined { none } else { (try before.talk_wait()) + 1 }
}

spec fn is_last_minute(live: LiveCall) -> Bool { live.elapsed + 1 == live.call.length }

spec fn rest_after(before: Listener, policy: Policy) -> Int {
  ends_hard_call =
    before.live is some(live) and is_last_minute(live) and live.call.difficulty.is_hard
  if ends_hard_call { policy.rest } else { max(before.rest_left - 1, 0) }
}

spec fn presence_after(before: Listener, after: Listener) -> Presence {
  if before.presence == :leaving { return presence_once_sent(after) }
  :on_the_way(minutes) = before.presence else return before.presence
  if minutes <= 1 { :here } else { :on_the_way(minutes - 1) }
}

// A call that goes on brings two requests, whatever was asked before: one a while into a severe
// call, and one after the first minute of a hard or severe call that leaves the listener
// overwhelmed. promises.stet says that an open request keeps its age and its help, and that any
// other is new.
spec fn is_request_due(before: Listener, is_joined: Bool) -> Bool {
  live = before.live else return false
  if is_last_minute(live) { return false }
  (live.call.difficulty == :severe and live.elapsed + 1 == listener.minutes_until_severe_request)
    or (live.call.difficulty.is_hard
      and (live.elapsed == 0 or before.strain < listener.overwhelming_strain)
      and strain_after(before, is_joined) >= listener.overwhelming_strain)
}

// A call leaves a talk owed if it ends at the policy's level of strain or above, or with nobody
// having come to its latest request.
pub spec fn is_talk_due(before: Listener, is_joined: Bool, policy: Policy) -> Bool {
  live = before.live else return false
  nobody_came = live.request is some(request) and request.helped == 0 and not is_joined
  is_strained = strain_after(before, is_joined) >= policy.talk_level * listener.tenths_per_point
  is_last_minute(live) and (nobody_came or is_strained)
}

// They're off the phone, and owed a talk of the policy's length, unless one was already booked.
spec fn is_owed_talk(before: Listener, after: Listener, policy: Policy) -> Bool {
  after.live is none
    and after.talk_left()
      == (if before.talk is none { policy.talk_length } else { before.talk_left() })
}
