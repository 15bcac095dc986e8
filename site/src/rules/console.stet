// The console's two choices: whom the supervisor joins, and who answers next. Neither is stored.
// Each is worked out from the listeners as they are, so it can't fall out of date.
//
// A listener's seat is their position in the list.
import ./listener { Listener }
import ./policy { Focus, Rota }

// A talk that has waited this many minutes goes ahead of a more strained listener's.
pub const overdue_minutes = 30

// The reasons that a listener can have to need the supervisor.
pub type Need = urgent | begun_talk | talk | hard_call

// Where the supervisor is, and why.
pub data Post { seat: Int, need: Need }

pub fn Need.is_talk(self) -> Bool { self is :begun_talk | :talk }

// The lowest rank is served first. Only an urgent request outranks a talk that has begun.
table rank(need: Need, focus: Focus) -> Int {
  :urgent     | _           => 0
  :begun_talk | _           => 1
  :talk       | :talks      => 2
  :hard_call  | :live_calls => 2
  _           | _           => 3
}

pub fn need_of(listener: Listener) -> Need? {
  claim (result == some(:urgent)) == listener.is_urgent()
  claim (result == some(:hard_call))
    == (listener.live is some(live) and live.call.difficulty.is_hard and not listener.is_urgent())
  claim (result == some(:talk)) == (listener.live is none and listener.talk?.elapsed == some(0))
  claim (result == some(:begun_talk))
    == (listener.live is none and listener.talk is some(talk) and talk.elapsed > 0)

  if listener.is_urgent() { return :urgent }
  if listener.live is some(live) {
    return if live.call.difficulty.is_hard { :hard_call } else { none }
  }

  talk = try listener.talk
  if talk.elapsed > 0 { :begun_talk } else { :talk }
}

// Among equal needs, the largest weight is served first. A talk is weighed by its wait, once it's
// overdue, and then by strain. A call is weighed by its difficulty and then its age. Strain would
// have the supervisor flit between two calls, since she slows it.
fn weight(listener: Listener) -> (Int, Int) {
  if listener.urgent_for() is some(minutes) { return (minutes, 0) }
  if listener.talk_wait() is some(wait) and wait >= overdue_minutes {
    return (wait, listener.strain)
  }

  live = listener.live else return (0, listener.strain)
  (live.call.difficulty.load, live.elapsed)
}

fn comes_before(one: Listener, other: Listener, focus: Focus) -> Bool {
  need = need_of(one) else return false
  other_need = need_of(other) else return true
  if need == other_need { return weight(one) > weight(other) }
  rank(need, focus) < rank(other_need, focus)
}

pub fn choose_post(listeners: [Listener], focus: Focus) -> Post? {
  // The supervisor is only idle if nobody needs them, and they go to someone who does.
  claim (result is none) == every listener in listeners { need_of(listener) is none }
  claim if result is some(post) {
    0 <= post.seat < listeners.size and need_of(listeners[post.seat]) == some(post.need)
  }

  // While any urgent request is open, the supervisor is with the one that has been open longest.
  claim every listener in listeners {
    if listener.urgent_for() is some(minutes) {
      result is some(post) and listeners[post.seat].urgent_for() is some(most) and most >= minutes
    }
  }

  // Nothing but an urgent request keeps the supervisor from a talk that has begun.
  claim every listener in listeners {
    if need_of(listener) == some(:begun_talk) {
      result is some(post) and post.need is :urgent | :begun_talk
    }
  }

  // After those, the policy says whether a talk or a hard call comes first.
  claim every listener in listeners {
    (favored, other) = if focus == :talks {
      (Need.talk, Need.hard_call)
    } else {
      (Need.hard_call, Need.talk)
    }

    if need_of(listener) == some(favored) { result?.need != some(other) }
  }

  // Talks are started in their turn, and the hardest, longest call is joined first.
  claim every seat, listener in listeners {
    if result is some(post) and need_of(listener) == some(post.need) {
      chosen = listeners[post.seat]
      (post.need != :talk or talks_sooner(chosen, listener, post.seat <= seat))
        and (post.need != :hard_call or is_on_harder_call(chosen, listener))
    }
  }

  if listeners.is_empty() { return none }
  var first = 0
  for seat in 1..listeners.size {
    invariant every earlier in listeners[..seat] {
      not comes_before(earlier, listeners[first], focus)
    }

    invariant every earlier in listeners[..first] { comes_before(listeners[first], earlier, focus) }

    if comes_before(listeners[seat], listeners[first], focus) { first = seat }
  }

  Post { seat: first, need: try need_of(listeners[first]) }
}

// If either has waited 30 minutes, the longer wait goes first. Otherwise the more strained listener
// does, and then the earlier desk.
spec fn talks_sooner(one: Listener, other: Listener, wins_tie: Bool) -> Bool {
  (some(wait), some(other_wait)) = (one.talk_wait(), other.talk_wait()) else return false
  if max(wait, other_wait) >= 30 and wait != other_wait { return wait > other_wait }
  if one.strain == other.strain { wins_tie } else { one.strain > other.strain }
}

// A tie counts.
spec fn is_on_harder_call(one: Listener, other: Listener) -> Bool {
  one.live is some(a)
    and other.live is some(b)
    and (Int(a.call.difficulty), a.elapsed) >= (Int(b.call.difficulty), b.elapsed)
}

// A tie goes to the lower seat.
fn answers_before(one: Listener, other: Listener, rota: Rota) -> Bool {
  has_waited_longer = one.minutes_off_calls > other.minutes_off_calls
  match rota {
    :most_rested => one.strain < other.strain or (one.strain == other.strain and has_waited_longer)
    :in_turn => has_waited_longer
    :first_desk => false
  }
}

// The seat of whoever answers next.
pub fn choose_listener(listeners: [Listener], rota: Rota) -> Int? {
  claim (result is none) == every listener in listeners { not listener.is_ready() }
  claim if result is some(seat) { 0 <= seat < listeners.size and listeners[seat].is_ready() }
  claim every seat, listener in listeners {
    if listener.is_ready() and result is some(first) {
      match rota {
        :most_rested => listeners[first].strain <= listener.strain
        :in_turn => listeners[first].minutes_off_calls >= listener.minutes_off_calls
        :first_desk => first <= seat
      }
    }
  }

  var chosen: Int? = none
  for seat, listener in listeners {
    if not listener.is_ready() { continue }
    if chosen is some(rival) and not answers_before(listener, listeners[rival], rota) { continue }
    chosen = seat
  }

  chosen
}
