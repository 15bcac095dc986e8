// A night that's under way, and the steps of each of its minutes, in the order that they're taken.
// The claims here only serve the proof of `Night.new`, and so_far.stet has their terms.
import ./calls { Caller }
import ./demand { open_minutes }
import ./night { Frame }
import ./plan { Plan }
import ./progress { work_in }
import ./shift { Shift }
import ./so_far {
  frame_is_faithful, frames_stay_faithful, have_all_rung, is_between_minutes, is_framed, is_in_step,
  is_recorded,
}

// `took_effect` has an entry for each decision that has been followed.
pub data Run {
  callers: [Caller],
  plan: read Plan,
  shift: Shift,
  frames: List<Frame> = [],
  took_effect: List<Bool> = [],
}

pub fn Run.ring_callers(edit self) {
  proved require is_between_minutes(self)
  claim terminates
  claim is_in_step(self) and have_all_rung(self)
  claim identical(self, Run { ..old self, shift: @shift }) and @shift.minute == old @shift.minute
  claim @shift.callers.size > old @shift.callers.size or @shift == old @shift

  while @callers.get(@shift.callers.size) is some(caller) and caller.rang_at <= @shift.minute {
    invariant is_in_step(self)

    @shift.ring(caller.call)
  }
}

pub fn Run.follow_decisions(edit self) {
  proved require is_in_step(self)
  claim terminates
  claim is_in_step(self) and @plan.has_reached(@took_effect.size, @shift.minute)
  claim identical(self, Run { ..old self, shift: @shift, took_effect: @took_effect })
  claim @shift.minute == old @shift.minute and @shift.callers == old @shift.callers
  claim @took_effect.size > old @took_effect.size or identical(self, old self)

  while @plan.decisions.get(@took_effect.size) is some(next) and next.minute <= @shift.minute {
    invariant is_in_step(self)

    @took_effect.push(@shift.follow(next.order))
  }
}

pub fn Run.follow_rule_and_record(edit self) {
  proved require is_in_step(self) and have_all_rung(self)
  proved require @plan.has_reached(@took_effect.size, @shift.minute)
  claim terminates
  claim is_framed(self) and identical(self, Run { ..old self, shift: @shift, frames: @frames })
  claim @shift.minute == old @shift.minute and @shift.callers == old @shift.callers
  claim @shift.answers == old @shift.answers
  claim work_in(@shift.listeners) == work_in(old @shift.listeners)

  woken_by_rule = @shift.follow_wake_rule()
  prove @shift.policy == @plan.policy_at(@shift.minute)
  prove @shift.wake_rule == @plan.wake_rule_at(@shift.minute)
  spec earlier = @frames
  @frames.push(frame_of(@shift, woken_by_rule))
  proof frame_is_faithful(@shift, earlier, @frames)
}

fn frame_of(shift: Shift, woken_by_rule: Int?) -> Frame {
  claim result.listeners == shift.listeners and result.policy == shift.policy

  Frame {
    listeners: shift.listeners,
    post: shift.post(),
    policy: shift.policy,
    wake_rule: shift.wake_rule,
    uncovered: shift.uncovered(),
    woken_by_rule,
    answered: shift.answers.size,
    rung: shift.callers.size,
  }
}

pub fn Run.is_over(self) -> Bool {
  @shift.minute >= open_minutes and @shift.callers.size == @callers.size and @shift.is_settled()
}

pub fn Run.pass_minute(edit self) {
  proved require is_framed(self) and not @is_over()
  claim terminates
  claim is_between_minutes(self) and identical(self, Run { ..old self, shift: @shift })
  claim @shift.minute == old @shift.minute + 1 and @shift.callers == old @shift.callers
  claim old @shift.is_settled()
    or @shift.answers.size > old @shift.answers.size
    or work_in(@shift.listeners) < work_in(old @shift.listeners)

  @shift.pass_minute()
  proof frames_stay_faithful(@frames, old @shift, @shift)
  prove is_recorded(@shift, @frames)
}
