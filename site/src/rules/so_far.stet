// What's true partway through a night, between the steps in run.stet. These only serve that proof,
// and frame_rules.stet, waking.stet and sending_home.stet have the rules that it arrives at.
import ./calls { Caller, are_in_order, have_same_calls }
import ./console { choose_post }
import ./frame_rules { are_faithful, comes_next, has_no_idle_overtime, shows_order, shows_plan }
import ./night { Frame, names }
import ./plan { Plan, policy_after, wake_rule_after }
import ./progress { is_staffed }
import ./run { Run }
import ./sending_home { are_sent_as_ordered, shows_sendings }
import ./shift { Shift, is_put_through }
import ./waking { is_left_asleep, is_uncovered, shows_wakes, uncovered_before }

// As a minute begins, none of its decisions has been followed.
pub spec fn is_between_minutes(run: Run) -> Bool {
  is_in_step(run) and run.plan.has_reached(run.took_effect.size, run.shift.minute - 1)
}

// This still holds after each of the minute's calls and decisions.
pub spec fn is_in_step(run: Run) -> Bool {
  is_sound(run)
    and is_recorded(run.shift, run.frames)
    and is_following(run.shift, run.frames, run.plan, run.took_effect.size)
}

// The minute's calls and decisions are done, and the last frame shows the shift as they left it.
pub spec fn is_framed(run: Run) -> Bool {
  is_sound(run)
    and have_all_rung(run)
    and run.plan.has_reached(run.took_effect.size, run.shift.minute)
    and run.frames.size == run.shift.minute + 1
    and are_faithful(run.frames, run.shift.callers, run.shift.answers)
    and run.frames.last() is some(last)
    and is_frame_of(last, run.shift)
}

spec fn is_frame_of(frame: Frame, shift: Shift) -> Bool {
  frame.listeners == shift.listeners
    and frame.policy == shift.policy
    and frame.post == choose_post(shift.listeners, shift.policy.focus)
    and frame.uncovered
      == (if is_uncovered(shift.listeners) { shift.uncovered_before + 1 } else { 0 })
    and (frame.answered, frame.rung) == (shift.answers.size, shift.callers.size)
}

// This holds at every step.
spec fn is_sound(run: Run) -> Bool {
  (shift, count) = (run.shift, run.took_effect.size)
  count <= run.plan.decisions.size
    and shift.policy == policy_after(run.plan.decisions[..count])
    and shift.wake_rule == wake_rule_after(run.plan.decisions[..count])
    and shift.first_backup == 4
    and is_staffed(shift)
    and have_same_calls(shift.callers, run.callers)
    and is_on_time(shift, run.callers)
    and shows_plan(run.frames, run.plan)
    and shows_wakes(run.frames, run.plan)
    and shows_sendings(run.frames, run.plan)
    and has_no_idle_overtime(run.frames, shift.minute, run.callers.size)
}

// The callers so far rang at their own minutes, and the next one isn't overdue.
spec fn is_on_time(shift: Shift, callers: [Caller]) -> Bool {
  if not are_in_order(callers) { return true }
  shift.callers.is_prefix_of(callers)
    and (shift.callers.size == callers.size or callers[shift.callers.size].rang_at >= shift.minute)
}

pub spec fn have_all_rung(run: Run) -> Bool {
  if run.callers.get(run.shift.callers.size) is some(next) {
    next.rang_at > run.shift.minute
  } else {
    true
  }
}

// The frames cover every minute before this one, and lead up to the shift as it is now.
pub spec fn is_recorded(shift: Shift, frames: [Frame]) -> Bool {
  frames.size == shift.minute
    and shift.listeners.size == names.size
    and comes_next(frames, shift.minute, shift.listeners)
    and are_faithful(frames, shift.callers, shift.answers)
    and every number, answer in shift.answers {
      answer.at != shift.minute
        or is_put_through(number, answer, shift.listeners, shift.callers, shift.minute)
    }
}

// The first `count` decisions have been followed, each at its own minute, and no other is overdue.
// So far in this minute, nothing else has woken anyone or sent them home.
spec fn is_following(shift: Shift, frames: [Frame], plan: Plan, count: Int) -> Bool {
  require frames.size == shift.minute, 0 <= count <= plan.decisions.size

  shift.uncovered_before == uncovered_before(frames, shift.minute)
    and are_sent_as_ordered(frames, shift.minute, shift.listeners, plan, count)
    and (every seat, it in shift.listeners {
      (it.presence == :asleep) == is_left_asleep(frames, plan, count, shift.minute, seat)
    })
    and every index, it in plan.decisions {
      if index < count {
        it.minute < shift.minute
          or (it.minute == shift.minute and shows_order(shift.listeners, it.order))
      } else {
        it.minute >= shift.minute
      }
    }
}

// A frame of the shift as it stands can be added to the record.
pub proof fn frame_is_faithful(shift: Shift, earlier: [Frame], frames: [Frame]) {
  require is_recorded(shift, earlier), frames.size == earlier.size + 1, earlier.is_prefix_of(frames)
  require is_frame_of(frames[earlier.size], shift)

  claim are_faithful(frames, shift.callers, shift.answers)
}

// Calls that are answered after the last frame don't make any frame untrue.
pub proof fn frames_stay_faithful(frames: [Frame], before: Shift, after: Shift) {
  require are_faithful(frames, before.callers, before.answers), after.callers == before.callers
  require before.answers.is_prefix_of(after.answers)
  require every number in before.answers.size..after.answers.size {
    after.answers[number].at >= frames.size
  }

  claim are_faithful(frames, after.callers, after.answers)
}
