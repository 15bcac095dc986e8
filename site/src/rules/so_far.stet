// What's true partway through a night, for the invariants of the loop that runs it. These only
// serve that proof, and frame_rules.stet has the rules that it arrives at.
import ./calls { Caller, are_in_order }
import ./console { choose_post }
import ./frame_rules { are_faithful, comes_next, shows_order }
import ./night { Frame, names }
import ./plan { Plan, policy_after, wake_rule_after }
import ./sending_home { are_sent_as_ordered }
import ./shift { Shift, is_put_through }
import ./waking { is_left_asleep, uncovered_before }

// The frames cover every minute before this one, and lead up to the shift as it is now.
pub spec fn is_recorded(shift: Shift, frames: [Frame]) -> Bool {
  frames.size == shift.minute
    and shift.listeners.size == names.size
    and comes_next(frames, shift.minute, shift.listeners)
    and are_faithful(frames, shift.callers, shift.answers)
    and every number, answer in shift.answers {
      answer.at != shift.minute
        or is_put_through(number, answer, shift.listeners, shift.callers, shift.minute)
    }
}

// A frame of the shift as it stands can be added to the record.
pub proof fn frame_is_faithful(shift: Shift, earlier: [Frame], frames: [Frame]) {
  require is_recorded(shift, earlier), frames.size == earlier.size + 1, earlier.is_prefix_of(frames)

  spec frame = frames[earlier.size]

  require frame.listeners == shift.listeners,
    frame.post == choose_post(shift.listeners, frame.policy.focus)
  require frame.answered == shift.answers.size, frame.rung == shift.callers.size

  claim are_faithful(frames, shift.callers, shift.answers)
}

// Calls that are answered after the last frame don't make any frame untrue.
pub proof fn frames_stay_faithful(frames: [Frame], before: Shift, after: Shift) {
  require are_faithful(frames, before.callers, before.answers), after.callers == before.callers
  require before.answers.is_prefix_of(after.answers)
  require every number in before.answers.size..after.answers.size {
    after.answers[number].at >= frames.size
  }

  claim are_faithful(frames, after.callers, after.answers)
}

// The callers so far rang at their own minutes, and the next one isn't overdue.
pub spec fn is_on_time(shift: Shift, callers: [Caller]) -> Bool {
  if not are_in_order(callers) { return true }
  shift.callers.is_prefix_of(callers)
    and (shift.callers.size == callers.size or callers[shift.callers.size].rang_at >= shift.minute)
}

// The first `count` decisions have been followed, each at its own minute, and no other is overdue.
// So far in this minute, nothing else has woken anyone or sent them home.
pub spec fn is_following(shift: Shift, frames: [Frame], plan: Plan, count: Int) -> Bool {
  frames.size == shift.minute
    and 0 <= count <= plan.decisions.size
    and shift.first_backup == 4
    and shift.policy == policy_after(plan.decisions[..count])
    and shift.wake_rule == wake_rule_after(plan.decisions[..count])
    and shift.uncovered_before == uncovered_before(frames, shift.minute)
    and are_sent_as_ordered(frames, shift.minute, shift.listeners, plan, count)
    and (every seat, it in shift.listeners {
      (it.presence == :asleep) == is_left_asleep(frames, plan, count, shift.minute, seat)
    })
    and every index, it in plan.decisions {
      if index < count {
        it.minute < shift.minute
          or (it.minute == shift.minute and shows_order(shift.listeners, it.order))
      } else {
        it.minute >= shift.minute
      }
    }
}
