// When a backup is sent home, in terms of the frames and the plan. dues.stet says when they then
// go. None of this runs: night.stet has to prove it.
import ./listener { Listener }
import ./night { Frame }
import ./plan { Plan }
import ./waking { is_left_asleep }

// A listener has been sent home from the minute of the first order that finds them awake and a
// backup, and not before.
pub spec fn shows_sendings(frames: [Frame], plan: Plan) -> Bool {
  every minute, frame in frames {
    are_sent_as_ordered(frames, minute, frame.listeners, plan, plan.decisions.size)
  }
}

// `listeners` are those of that minute, and only the first `count` decisions are looked at.
pub spec fn are_sent_as_ordered(
  frames: [Frame],
  minute: Int,
  listeners: [Listener],
  plan: Plan,
  count: Int,
) -> Bool {
  require 0 <= minute <= frames.size, 0 <= count <= plan.decisions.size

  every seat, it in listeners {
    is_ordered = any index in 0..count { sends_home(frames, plan, index, minute, seat) }
    is_sent_home(it) == (was_sent_home(frames, minute, seat) or is_ordered)
  }
}

pub spec fn is_sent_home(listener: Listener) -> Bool { listener.presence is :leaving | :gone }

// As that minute began.
spec fn was_sent_home(frames: [Frame], minute: Int, seat: Int) -> Bool {
  require 0 <= minute <= frames.size

  minute > 0 and frames[minute - 1].listeners.get(seat) is some(it) and is_sent_home(it)
}

// The backups have seats 4 and 5. One who was asleep has to be woken by an earlier decision.
spec fn sends_home(frames: [Frame], plan: Plan, index: Int, minute: Int, seat: Int) -> Bool {
  require 0 <= minute <= frames.size, 0 <= index < plan.decisions.size

  plan.decisions[index].minute == minute
    and plan.decisions[index].order == :send_home(seat)
    and seat >= 4
    and not is_left_asleep(frames, plan, index, minute, seat)
}
