// The whole helpline at one minute of the night. Only the methods here can change it, and each of
// them, like any that's added later, has to keep the promises.
import ./calls { Call, Caller, are_in_order }
import ./console { Post, choose_listener, choose_post }
import ./dues
import ./listener { Listener, Talk, wake_minutes }
import ./policy { Policy, Rota, Setting }
import ./progress { is_staffed, work_in, work_lessens }
import ./promises
import ./wake_rule { WakeRule, choose_backup, never_wake }
import ./waking { is_due, is_rule_followed, is_uncovered }

// All that the coordinator can do. Ending a call or canceling a talk isn't among them.
pub type Order =
  | change(Setting)
  | set_wake_rule(WakeRule)
  | wake(seat: Int)
  | send_home(seat: Int)
  | offer_talk(seat: Int)
  | ask_for_help(seat: Int)

pub data Answer { seat: Int, at: Int }

pub type Shift {
  pub readonly minute: Int = 0,
  pub readonly policy: Policy = Policy {},
  pub readonly wake_rule: WakeRule = never_wake,
  // The uncovered minutes in a row just before this one. They're counted whatever the rule.
  pub readonly uncovered_before: Int = 0,
  pub readonly listeners: List<Listener>,
  // The backups have the seats from this one on.
  pub readonly first_backup: Size,
  // Everyone who has rung, in order. The first of them have an answer each, and the rest are
  // waiting.
  pub readonly callers: List<Caller> = [],
  pub readonly answers: List<Answer> = [],
}
  claim @answers.size <= @callers.size
  claim are_in_order(@callers) and every caller in @callers { caller.rang_at <= @minute }
  claim every number, answer in @answers { @callers[number].rang_at <= answer.at <= @minute }
  claim @minute >= 0 and calls_match_answers(@listeners, @callers, @answers, @minute)
  // No caller waits while a listener is ready.
  claim @answers.size == @callers.size or every listener in @listeners { not listener.is_ready() }
  claim every method { @first_backup == old @first_backup }
  claim every method { keeps_promises(old self, self) }
  claim every method { meets_dues(old self, self) }
  claim every method { urgent_comes_first(old self, self) }
  claim every method { loses_no_caller(old self, self) }
  claim every method { follows_rota(old self, self) }

// Whoever is on the phone is with the caller whom they answered, and has been ever since.
pub spec fn calls_match_answers(
  listeners: [Listener],
  callers: [Caller],
  answers: [Answer],
  minute: Int,
) -> Bool {
  every seat, listener in listeners {
    if listener.live is some(live) {
      0 <= live.number < answers.size <= callers.size
        and live.call == callers[live.number].call
        and (answers[live.number].seat, answers[live.number].at) == (seat, minute - live.elapsed)
    }
  }
}

spec fn keeps_promises(before: Shift, after: Shift) -> Bool {
  minutes = after.minute - before.minute
  0 <= minutes <= 1
    and after.listeners.size == before.listeners.size
    and every seat, listener in before.listeners {
      with_supervisor = if before.post()?.seat == some(seat) { minutes } else { 0 }
      promises.are_kept(listener, after.listeners[seat], minutes, with_supervisor)
    }
}

spec fn meets_dues(before: Shift, after: Shift) -> Bool {
  every seat, was in before.listeners {
    (now, is_joined) = (after.listeners[seat], before.post()?.seat == some(seat))
    if after.minute == before.minute {
      dues.stand_still(was, now)
    } else {
      dues.nothing_is_missed(was, now, is_joined, before.policy)
        and dues.nothing_is_added(was, now, is_joined, before.policy)
    }
  }
}

// No talk moves on while anybody is asking for urgent help.
spec fn urgent_comes_first(before: Shift, after: Shift) -> Bool {
  if not before.listeners.any(listener => listener.is_urgent()) { return true }
  every seat, listener in before.listeners {
    after.listeners[seat].talk_left() >= listener.talk_left()
  }
}

// Nobody is dropped from the queue, and whoever counts as answered has just got a listener.
spec fn loses_no_caller(before: Shift, after: Shift) -> Bool {
  before.callers.is_prefix_of(after.callers)
    and before.answers.is_prefix_of(after.answers)
    and every number in before.answers.size..after.answers.size {
      is_put_through(number, after.answers[number], after.listeners, after.callers, after.minute)
    }
}

// Nobody is handed a call while someone whom the policy's rota puts ahead of them is left ready.
spec fn follows_rota(before: Shift, after: Shift) -> Bool {
  every number in before.answers.size..after.answers.size {
    seat = after.answers[number].seat
    off_for = dues.off_calls_after(before.listeners[seat], after.minute - before.minute)
    is_first(seat, after.listeners[seat].strain, off_for, after.listeners, before.policy.rota)
  }
}

spec fn is_first(seat: Int, strain: Int, off_for: Int, others: [Listener], rota: Rota) -> Bool {
  every other_seat, other in others {
    not other.is_ready() or match rota {
      :most_rested => strain <= other.strain
      :in_turn => off_for >= other.minutes_off_calls
      :first_desk => seat < other_seat
    }
  }
}

pub spec fn is_put_through(
  number: Int,
  answer: Answer,
  listeners: [Listener],
  callers: [Caller],
  minute: Int,
) -> Bool {
  answer.at == minute
    and 0 <= answer.seat < listeners.size
    and listeners[answer.seat].live is some(live)
    and (live.number, live.call, live.elapsed) == (number, callers[number].call, 0)
}

pub fn Shift.new(on_duty: Size, backups: Size) -> Shift {
  Shift {
    listeners: List.filled(on_duty, Listener {})
      + List.filled(backups, Listener { presence: :asleep }),
    first_backup: on_duty,
  }
}

pub fn Shift.post(self) -> Post? {
  // Whatever the policy, an open request has the supervisor with whoever has been asking longest.
  claim every listener in @listeners {
    if listener.urgent_for() is some(age) {
      result is some(post) and @listeners[post.seat].urgent_for() is some(most) and most >= age
    }
  }

  choose_post(@listeners, @policy.focus)
}

// Whether every caller has been heard out, and every talk has been had.
pub fn Shift.is_settled(self) -> Bool {
  @answers.size == @callers.size and @listeners.all(listener => not listener.has_call_or_talk())
}

// The uncovered minutes in a row, up to and including this one as it stands.
pub fn Shift.uncovered(self) -> Int {
  claim result == (if is_uncovered(@listeners) { @uncovered_before + 1 } else { 0 })

  if @listeners.any(listener => listener.is_ready()) { 0 } else { @uncovered_before + 1 }
}

pub fn Shift.ring(edit self, call: Call) {
  claim @callers == old @callers + [Caller { rang_at: @minute, call }]
  claim @minute == old @minute and @policy == old @policy
  claim @wake_rule == old @wake_rule and @uncovered_before == old @uncovered_before
  claim every seat, was in old @listeners {
    @listeners[seat] == was or has_picked_up(was, @listeners[seat])
  }

  @callers.push(Caller { rang_at: @minute, call })
  connect_callers(edit @listeners, edit @answers, @callers, @policy, @minute)
}

pub fn Shift.pass_minute(edit self) {
  claim @minute == old @minute + 1 and @callers == old @callers and @policy == old @policy
  claim @wake_rule == old @wake_rule and @uncovered_before == old @uncovered()
  claim if is_staffed(old self) and not old @is_settled() {
    @answers.size > old @answers.size or work_in(@listeners) < work_in(old @listeners)
  }

  @uncovered_before = @uncovered()
  joined = @post()?.seat
  for seat in 0..@listeners.size { @listeners[seat].pass_minute(joined == some(seat), @policy) }
  proof work_lessens(old @listeners, @listeners)

  @minute += 1
  connect_callers(edit @listeners, edit @answers, @callers, @policy, @minute)
}

// Returns false, and changes nothing, if the order makes no sense just now.
pub fn Shift.follow(edit self, order: Order) -> Bool {
  claim @callers == old @callers and @answers == old @answers and @minute == old @minute
  claim @uncovered_before == old @uncovered_before
  claim @wake_rule == (if order is :set_wake_rule(rule) { rule } else { old @wake_rule })
  claim result == makes_sense(order, old @listeners, @first_backup)
  claim if result { is_carried_out(order, old self, self) } else { self == old self }

  match order {
    :change(setting) => {
      @policy.apply(setting)
      true
    }
    :set_wake_rule(rule) => {
      @wake_rule = rule
      true
    }
    :wake(seat) => 0 <= seat < @listeners.size and @listeners[seat].wake()
    :send_home(seat) => @first_backup <= seat < @listeners.size and @listeners[seat].send_home()
    :offer_talk(seat) =>
      0 <= seat < @listeners.size and @listeners[seat].owe_talk(@policy.talk_length)
    :ask_for_help(seat) => 0 <= seat < @listeners.size and @listeners[seat].ask_for_help()
  }
}

// This comes after the minute's calls and decisions. It returns the seat of whoever it woke.
pub fn Shift.follow_wake_rule(edit self) -> Int? {
  claim is_rule_followed(@listeners, result, is_due(@wake_rule, @uncovered(), @minute))

  // It's just as if the coordinator had woken them, and nothing else changes.
  claim if result is some(seat) {
    makes_sense(:wake(seat), old @listeners, @first_backup)
      and is_carried_out(:wake(seat), old self, self)
  } else {
    self == old self
  }

  claim @callers == old @callers and @answers == old @answers and @minute == old @minute
  claim @wake_rule == old @wake_rule and @uncovered_before == old @uncovered_before
  claim work_in(@listeners) == work_in(old @listeners)

  seat = try choose_backup(@listeners, @wake_rule, @uncovered(), @minute)
  _ = @listeners[seat].wake()
  seat
}

pub spec fn makes_sense(order: Order, listeners: [Listener], first_backup: Int) -> Bool {
  match order {
    :change(_) | :set_wake_rule(_) => true
    :wake(seat) => listeners.get(seat) is some(it) and it.presence == :asleep
    :send_home(seat) => seat >= first_backup
      and listeners.get(seat) is some(it)
      and it.presence is :here | :on_the_way(_)
    :offer_talk(seat) =>
      listeners.get(seat) is some(it) and it.presence is :here | :leaving and it.talk is none
    :ask_for_help(seat) =>
      listeners.get(seat) is some(it) and it.live is not none and not it.is_urgent()
  }
}

// An order does what it says, to the listener that it names and to nobody else.
spec fn is_carried_out(order: Order, before: Shift, after: Shift) -> Bool {
  after.policy
      == (if order is :change(setting) {
        before.policy.with_setting(setting)
      } else {
        before.policy
      })
    and every seat, was in before.listeners {
      now = after.listeners[seat]
      if order == :wake(seat) {
        now == Listener { ..was, presence: :on_the_way(wake_minutes) }
      } else if order == :send_home(seat) {
        is_free = was.live is none and was.talk is none
        now == Listener { ..was, presence: if is_free { :gone } else { :leaving } }
      } else if order == :offer_talk(seat) {
        now == Listener { ..was, talk: Talk { length: before.policy.talk_length } }
      } else if order == :ask_for_help(seat) {
        now.urgent_for() == some(0) and now == Listener { ..was, live: now.live }
      } else {
        now == was
      }
    }
}

// Puts waiting callers through, longest wait first, until they or the ready listeners run out.
fn connect_callers(
  edit listeners: List<Listener>,
  edit answers: List<Answer>,
  callers: [Caller],
  policy: Policy,
  minute: Int,
) {
  proved require answers.size <= callers.size
  claim listeners.size == (old listeners).size
  claim (old answers).is_prefix_of(answers) and answers.size <= callers.size
  claim answers.size == callers.size or every listener in listeners { not listener.is_ready() }
  claim every number in (old answers).size..answers.size {
    is_put_through(number, answers[number], listeners, callers, minute)
  }

  claim every number in (old answers).size..answers.size {
    seat = answers[number].seat
    was = (old listeners)[seat]
    was.is_ready() and is_first(seat, was.strain, was.minutes_off_calls, listeners, policy.rota)
  }

  claim if calls_match_answers(old listeners, callers, old answers, minute) {
    calls_match_answers(listeners, callers, answers, minute)
  }

  claim answers.size > (old answers).size or listeners == old listeners
  claim every seat, was in old listeners {
    listeners[seat] == was or has_picked_up(was, listeners[seat])
  }

  while answers.size < callers.size {
    seat = choose_listener(listeners, policy.rota) else return
    listeners[seat].answer(answers.size, callers[answers.size].call)
    answers.push(Answer { seat, at: minute })
  }
}

spec fn has_picked_up(before: Listener, after: Listener) -> Bool {
  before.is_ready()
    and after.live is some(live)
    and (live.elapsed == 0 and live.request is none)
    and after == Listener { ..before, live, minutes_off_calls: 0 }
}
