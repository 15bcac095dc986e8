// One volunteer, and what a minute of the night does to them.
import ./calls { Call }
import ./dues
import ./policy { Policy, Rest, TalkLength }
import ./progress { work_of }
import ./promises

// Strain is kept in tenths of a point, and shown in whole points from 0 to 100.
pub const tenths_per_point = 10
pub const most_strain = 1000
pub type Strain = Int where 0 <= it <= most_strain

pub fn points(strain: Int) -> Int { strain / tenths_per_point }

pub const quiet_relief = 2
pub const talk_relief = 20

// A listener asks for help this far into a severe call, and when a hard or severe one first leaves
// them this high.
pub const minutes_until_severe_request = 8
pub const overwhelming_strain = 800

// An urgent request stays open until the supervisor has given it this long, or the call ends.
pub const help_minutes = 10
pub const wake_minutes = 20

// `asked_at` is how far into the call the listener asked.
pub data Request { asked_at: Size, helped: Int = 0 }

// `number` is the caller's place among all of the night's callers, counting from 0. `request` is
// the latest in this call, open or closed.
pub data LiveCall { number: Int, call: Call, elapsed: Int = 0, request: Request? = none }
  where 0 <= elapsed < call.length

// `waited` counts the minutes for which it has been owed with its listener off the phone, before it
// began.
pub data Talk { length: TalkLength, elapsed: Int = 0, waited: Int = 0 } where 0 <= elapsed < length

// A backup who's `leaving` has been sent home, but has a call or a talk to finish first.
pub type Presence = asleep | on_the_way(minutes: Int) | here | leaving | gone

pub fn Presence.is_in_room(self) -> Bool { self is :here | :leaving }
pub fn Presence.can_be_sent_home(self) -> Bool { self is :on_the_way(_) | :here }

pub data Listener {
  presence: Presence = :here,
  strain: Strain = 0,
  live: LiveCall? = none,
  // The recovery talk that they're owed, which may be under way.
  talk: Talk? = none,
  rest_left: Rest = 0,
  minutes_off_calls: Int = 0,
}
  where presence is :here | :leaving or (live is none and talk is none),
    presence is :here | :leaving | :gone or (strain == 0 and rest_left == 0),
    presence != :leaving or live is not none or talk is not none,
    live is none or rest_left == 0,
    live is none or talk is none or (talk?.elapsed == some(0) and talk?.waited == some(0))

pub fn Listener.is_ready(self) -> Bool {
  claim result == (@presence == :here and @live is none and @talk_left() + @rest_left == 0)

  @presence == :here and @live is none and @talk is none and @rest_left == 0
}

pub fn Listener.has_call_or_talk(self) -> Bool { @live is not none or @talk is not none }

// How long their urgent request has been open, if they have one.
pub fn Listener.urgent_for(self) -> Int? {
  claim if result is some(age) {
    @live is some(live) and live.request?.asked_at == some(live.elapsed - age)
  }

  live = try @live
  request = try live.request
  if request.helped < help_minutes { live.elapsed - request.asked_at } else { none }
}

pub fn Listener.is_urgent(self) -> Bool {
  claim result == (@live?.request is some(request) and request.helped < help_minutes)

  @urgent_for() is not none
}

pub fn Listener.talk_left(self) -> Int {
  claim if @talk is some(talk) { talk.elapsed + result == talk.length } else { result == 0 }

  if @talk is some(talk) { talk.length - talk.elapsed } else { 0 }
}

// How long their talk has waited, if they're off the phone and it hasn't begun.
pub fn Listener.talk_wait(self) -> Int? {
  claim result == (if @live is none and @talk?.elapsed == some(0) { @talk?.waited } else { none })

  talk = try @talk
  if @live is none and talk.elapsed == 0 { talk.waited } else { none }
}

pub fn Listener.answer(edit self, number: Int, call: Call) {
  proved require @is_ready()

  @live = LiveCall { number, call }
  @minutes_off_calls = 0
}

// These four return false, and change nothing, if they make no sense just now.
pub fn Listener.wake(edit self) -> Bool {
  if @presence != :asleep { return false }
  @presence = :on_the_way(wake_minutes)
  true
}

// No call is ended and no talk is dropped for this, so they may not go at once.
pub fn Listener.send_home(edit self) -> Bool {
  if not @presence.can_be_sent_home() { return false }
  @presence = if @has_call_or_talk() { :leaving } else { :gone }
  true
}

pub fn Listener.ask_for_help(edit self) -> Bool {
  if @is_urgent() { return false }
  live = @live else return false
  @live = LiveCall { ..live, request: Request { asked_at: live.elapsed } }
  true
}

// If they're on a call, it runs its course first.
pub fn Listener.owe_talk(edit self, length: TalkLength) -> Bool {
  if not @presence.is_in_room() or @talk is not none { return false }
  @talk = Talk { length }
  true
}

pub fn Listener.pass_minute(edit self, has_supervisor: Bool, policy: Policy) {
  claim promises.are_kept(old self, self, 1, if has_supervisor { 1 } else { 0 })
  claim dues.nothing_is_missed(old self, self, has_supervisor, policy)
  claim dues.nothing_is_added(old self, self, has_supervisor, policy)
  claim @minutes_off_calls == dues.off_calls_after(old self, 1)
  claim work_of(self) <= work_of(old self)
  claim if old (@live is not none or @rest_left > 0 or (has_supervisor and @talk is not none)) {
    work_of(self) < work_of(old self)
  }

  match @presence {
    :asleep => {}
    :on_the_way(minutes) => @presence = if minutes > 1 { :on_the_way(minutes - 1) } else { :here }
    :here | :leaving => if @live is some(live) {
      @listen(copy live, has_supervisor, policy)
    } else if has_supervisor and @talk is some(talk) {
      @spend_in_talk(copy talk)
    } else {
      @spend_quietly()
    }
    :gone => @spend_quietly()
  }
}

fn Listener.listen(edit self, live: LiveCall, has_supervisor: Bool, policy: Policy) {
  load = live.call.difficulty.load

  // Strain never falls during a call, so only the minute before this one has to be looked at.
  was_overwhelmed = live.elapsed > 0 and @strain >= overwhelming_strain
  @strain = min(@strain + (if has_supervisor { load / 2 } else { load }), most_strain)
  becomes_overwhelmed = not was_overwhelmed and @strain >= overwhelming_strain

  request = next_request(live, becomes_overwhelmed, has_supervisor)
  if live.elapsed + 1 < live.call.length {
    @live = LiveCall { ..live, elapsed: live.elapsed + 1, request }
    return
  }

  // Someone whose latest request got no help is owed a talk, whatever the policy says.
  was_left_alone = not has_supervisor and live.request?.helped == some(0)
  if was_left_alone or points(@strain) >= policy.talk_level { _ = @owe_talk(policy.talk_length) }

  @finish(talk_owed: @talk)
  if live.call.difficulty.is_hard { @rest_left = policy.rest }
}

// The call's latest request as it stands a minute later. One that's still open serves for any that
// falls due.
fn next_request(live: LiveCall, becomes_overwhelmed: Bool, has_supervisor: Bool) -> Request? {
  var latest = live.request
  if has_supervisor and edit latest is some(request) { request.helped += 1 }
  if latest is some(request) and request.helped < help_minutes { return latest }

  difficulty = live.call.difficulty
  is_crisis = difficulty == :severe and live.elapsed + 1 == minutes_until_severe_request
  is_due = is_crisis or (difficulty.is_hard and becomes_overwhelmed)
  if is_due { Request { asked_at: live.elapsed + 1 } } else { latest }
}

fn Listener.spend_in_talk(edit self, talk: Talk) {
  @recover(talk_relief)
  if talk.elapsed + 1 < talk.length {
    @talk = Talk { ..talk, elapsed: talk.elapsed + 1 }
  } else {
    @finish(talk_owed: none)
  }
}

fn Listener.spend_quietly(edit self) {
  @recover(quiet_relief)
  if edit @talk is some(talk) and talk.elapsed == 0 { talk.waited += 1 }
}

fn Listener.recover(edit self, relief: Strain) {
  @minutes_off_calls += 1
  @rest_left = max(@rest_left - 1, 0)
  @strain = max(@strain - relief, 0)
}

// Every call and talk ends here. A backup who stayed for it then goes, unless a talk is still owed.
fn Listener.finish(edit self, talk_owed: Talk?) {
  @live = none
  @talk = talk_owed
  if @presence == :leaving and @talk is none { @presence = :gone }
}
