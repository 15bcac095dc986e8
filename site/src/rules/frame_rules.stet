// The page and the report never see the shift, only its frames. So the rules are stated again here,
// of the frames. None of this runs: night.stet has to prove it of every night.
import ./calls { Caller }
import ./console { choose_post }
import ./dues
import ./listener { Listener, wake_minutes }
import ./night { Frame, names, on_duty }
import ./plan { Plan }
import ./promises
import ./shift { Answer, Order, calls_match_answers, is_put_through }

pub spec fn are_faithful(frames: [Frame], callers: [Caller], answers: [Answer]) -> Bool {
  every minute, frame in frames {
    comes_next(frames, minute, frame.listeners)
      and is_well_run(frame)
      and shows_queue(frame, minute, callers, answers)
      and shows_calls(frame, minute, callers, answers)
  }
}

// Whether the listeners can be like this at that minute, given the frames before it.
pub spec fn comes_next(frames: [Frame], minute: Int, listeners: [Listener]) -> Bool {
  require 0 <= minute <= frames.size

  if minute == 0 { is_opening(listeners) } else { leads_to(frames[minute - 1], listeners) }
}

// Everyone starts fresh, and a backup is asleep or has only just been woken, and may have turned
// back at once.
spec fn is_opening(listeners: [Listener]) -> Bool {
  every seat, it in listeners {
    (it.strain == 0 and it.rest_left == 0 and (it.talk_wait() else 0) == 0)
      and if seat < on_duty {
        it.presence == :here
      } else {
        it.presence is :asleep | :gone or it.presence == :on_the_way(wake_minutes)
      }
  }
}

// The supervisor is where the console puts her, and no caller waits while a listener is ready.
spec fn is_well_run(frame: Frame) -> Bool {
  frame.listeners.size == names.size
    and frame.post == choose_post(frame.listeners, frame.policy.focus)
    and (frame.answered == frame.rung or every it in frame.listeners { not it.is_ready() })
}

// A caller is in the queue from the minute that they ring until the minute that they're answered.
spec fn shows_queue(frame: Frame, minute: Int, callers: [Caller], answers: [Answer]) -> Bool {
  frame.answered <= frame.rung <= callers.size
    and frame.answered <= answers.size
    and (every number, caller in callers { (number < frame.rung) == (caller.rang_at <= minute) })
    and (every number, answer in answers { (number < frame.answered) == (answer.at <= minute) })
}

// Each call that's shown is one that was answered, and each answer is shown in its minute.
pub spec fn shows_calls(frame: Frame, minute: Int, callers: [Caller], answers: [Answer]) -> Bool {
  calls_match_answers(frame.listeners, callers, answers, minute)
    and every number, answer in answers {
      answer.at != minute or is_put_through(number, answer, frame.listeners, callers, minute)
    }
}

// `listeners` are those of the next minute. The supervisor spent this one where the frame shows
// her.
spec fn leads_to(frame: Frame, listeners: [Listener]) -> Bool {
  opaque

  listeners.size == frame.listeners.size and every seat, was in frame.listeners {
    is_joined = frame.post?.seat == some(seat)
    promises.are_kept_between_frames(was, listeners[seat], if is_joined { 1 } else { 0 })
      and dues.nothing_is_missed(was, listeners[seat], is_joined, frame.policy)
  }
}

// From 06:00 on, a frame is only followed by another if a caller, a call or a talk is left.
pub spec fn has_no_idle_overtime(frames: [Frame], count: Int, callers: Int) -> Bool {
  every minute, frame in frames {
    minute < 480
      or minute >= count
      or frame.answered < callers
      or any it in frame.listeners { it.live is not none or it.talk is not none }
  }
}

// Each frame has the policy that the plan gives for its minute, and shows that minute's orders.
pub spec fn shows_plan(frames: [Frame], plan: Plan) -> Bool {
  (every minute, frame in frames { frame.policy == plan.policy_at(minute) })
    and every it in plan.decisions {
      it.minute >= frames.size or shows_order(frames[it.minute].listeners, it.order)
    }
}

// In the minute of an order, a backup is up, a talk is owed or a request is open, if it can be.
pub spec fn shows_order(listeners: [Listener], order: Order) -> Bool {
  every seat, it in listeners {
    (order != :wake(seat) or it.presence != :asleep)
      and (order != :offer_talk(seat) or it.presence is not :here | :leaving or it.talk is not none)
      and (order != :ask_for_help(seat) or it.live is none or it.is_urgent())
  }
}
