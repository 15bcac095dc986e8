// When a backup is woken, in terms of the frames and the plan. The numbers are written out, so that
// they don't come from the code that they judge. None of this runs: night.stet has to prove it.
import ./listener { Listener }
import ./night { Frame }
import ./plan { Plan }

// Each frame has the plan's rule for its minute and a true count of uncovered minutes, and a backup
// sleeps on unless the coordinator or that rule wakes them.
pub spec fn shows_wakes(frames: [Frame], plan: Plan) -> Bool {
  every minute, frame in frames { shows_minute(frames, minute, frame, plan) }
}

// `frames` has to have those before that minute.
pub spec fn shows_minute(frames: [Frame], minute: Int, frame: Frame, plan: Plan) -> Bool {
  require 0 <= minute <= frames.size

  frame.wake_rule == plan.wake_rule_at(minute)
    and frame.uncovered
      == (if is_uncovered(frame.listeners) { uncovered_before(frames, minute) + 1 } else { 0 })
    and is_rule_followed(
      frame.listeners,
      frame.woken_by_rule,
      is_due(frame.wake_rule, frame.uncovered, minute),
    )
    and every seat, it in frame.listeners {
      is_left_asleep(frames, plan, plan.decisions.size, minute, seat)
        == (it.presence == :asleep or frame.woken_by_rule == some(seat))
    }
}

pub spec fn is_uncovered(listeners: [Listener]) -> Bool {
  every it in listeners { not it.is_ready() }
}

pub spec fn uncovered_before(frames: [Frame], minute: Int) -> Int {
  require 0 <= minute <= frames.size

  if minute == 0 { 0 } else { frames[minute - 1].uncovered }
}

// 05:30 is minute 450.
pub spec fn is_due(rule: Int, uncovered: Int, minute: Int) -> Bool {
  1 <= rule <= uncovered and minute <= 450
}

// When it's due and nobody is on the way, the rule wakes the first who's asleep, and otherwise it
// wakes nobody. `listeners` are as it leaves them.
pub spec fn is_rule_followed(listeners: [Listener], woken: Int?, is_time: Bool) -> Bool {
  seat = woken
    else return not is_time
      or (any it in listeners { it.presence is :on_the_way(_) })
      or (every it in listeners { it.presence != :asleep })

  is_time
    and 0 <= seat < listeners.size
    and listeners[seat].presence == :on_the_way(20)
    and every other, it in listeners {
      other == seat
        or it.presence is :here | :leaving | :gone
        or (other > seat and it.presence == :asleep)
    }
}

// As that minute began. The backups have seats 4 and 5.
pub spec fn was_asleep(frames: [Frame], minute: Int, seat: Int) -> Bool {
  require 0 <= minute <= frames.size

  if minute == 0 {
    seat >= 4
  } else {
    frames[minute - 1].listeners.get(seat)?.presence == some(:asleep)
  }
}

// Whether one of the plan's first `count` decisions wakes that seat in that minute.
pub spec fn is_woken_by_hand(plan: Plan, count: Int, minute: Int, seat: Int) -> Bool {
  require 0 <= count <= plan.decisions.size

  any index in 0..count {
    plan.decisions[index].minute == minute and plan.decisions[index].order == :wake(seat)
  }
}

// Whether they were asleep as that minute began, and the first `count` decisions leave them so.
pub spec fn is_left_asleep(
  frames: [Frame],
  plan: Plan,
  count: Int,
  minute: Int,
  seat: Int,
) -> Bool {
  require 0 <= minute <= frames.size, 0 <= count <= plan.decisions.size

  was_asleep(frames, minute, seat) and not is_woken_by_hand(plan, count, minute, seat)
}
