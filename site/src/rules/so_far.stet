// What's true partway through a night, for the invariants of the loop that runs it. These only
// serve that proof, and frame_rules.stet has the rules that it arrives at.
import ./calls { Caller, are_in_order }
import ./frame_rules { are_faithful, comes_next, shows_order }
import ./night { Frame, names }
import ./plan { Plan, policy_after, wake_rule_after }
import ./shift { Shift, is_put_through }
import ./waking { uncovered_before, was_asleep }

// The frames cover every minute before this one, and lead up to the shift as it is now.
pub spec fn is_recorded(shift: Shift, frames: [Frame]) -> Bool {
  frames.size == shift.minute
    and shift.listeners.size == names.size
    and comes_next(frames, shift.minute, shift.listeners)
    and are_faithful(frames, shift.callers, shift.answers)
    and every number, answer in shift.answers {
      answer.at != shift.minute
        or is_put_through(number, answer, shift.listeners, shift.callers, shift.minute)
    }
}

// The callers so far rang at their own minutes, and the next one isn't overdue.
pub spec fn is_on_time(shift: Shift, callers: [Caller]) -> Bool {
  if not are_in_order(callers) { return true }
  shift.callers.is_prefix_of(callers)
    and (shift.callers.size == callers.size or callers[shift.callers.size].rang_at >= shift.minute)
}

// The first `count` decisions have been followed, each at its own minute, and no other is overdue.
pub spec fn is_following(shift: Shift, plan: Plan, count: Int) -> Bool {
  0 <= count <= plan.decisions.size
    and shift.policy == policy_after(plan.decisions[..count])
    and every index, it in plan.decisions {
      if index < count {
        it.minute < shift.minute
          or (it.minute == shift.minute and shows_order(shift.listeners, it.order))
      } else {
        it.minute >= shift.minute
      }
    }
}

// The shift has the rule that the first `count` decisions leave, and so far in this minute only
// those have woken anyone.
pub spec fn is_waking(shift: Shift, frames: [Frame], plan: Plan, count: Int) -> Bool {
  frames.size == shift.minute
    and 0 <= count <= plan.decisions.size
    and shift.wake_rule == wake_rule_after(plan.decisions[..count])
    and shift.uncovered_before == uncovered_before(frames, shift.minute)
    and every seat, listener in shift.listeners {
      is_woken = any index in 0..count {
        plan.decisions[index].minute == shift.minute and plan.decisions[index].order == :wake(seat)
      }

      (listener.presence == :asleep) == (was_asleep(frames, shift.minute, seat) and not is_woken)
    }
}
