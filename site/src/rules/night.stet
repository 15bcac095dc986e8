// Runs a whole night, and keeps a frame of each minute for the page to show.
import ./calls { Caller, are_in_order, have_same_calls }
import ./console { Post }
import ./demand { open_minutes }
import ./frame_rules { are_faithful, has_no_idle_overtime, shows_plan }
import ./listener { Listener }
import ./plan { Plan }
import ./policy { Policy }
import ./progress { minutes_to_next_call, work_in }
import ./run { Run }
import ./sending_home { shows_sendings }
import ./shift { Answer, Shift }
import ./so_far { is_between_minutes }
import ./wake_rule { WakeRule }
import ./waking { shows_wakes }

// The names by seat. The last two are the backups.
pub const names: List<Text> = ["Amara", "Ben", "Chen", "Dara", "Eli", "Farah"]
pub const on_duty = 4
pub const supervisor = "Morag"

// How things stand during one minute, once that minute's calls have rung and its decisions have
// been made. The callers who are waiting are those from `answered` up to `rung`.
pub data Frame {
  listeners: List<Listener>,
  post: Post?,
  policy: Policy,
  wake_rule: WakeRule,
  // The uncovered minutes in a row, up to and including this one.
  uncovered: Int,
  // The seat of whoever the rule woke in this minute.
  woken_by_rule: Int?,
  answered: Size,
  rung: Size,
}

pub fn Frame.waiting(self) -> Int { @rung - @answered }

pub fn Frame.is_talking(self, seat: Int) -> Bool {
  claim result
    == (@post == some(Post { seat, need: :talk })
      or @post == some(Post { seat, need: :begun_talk }))

  @post is some(post) and post.seat == seat and post.need.is_talk()
}

// Whether this is the last minute of a talk with that listener.
pub fn Frame.finishes_talk(self, seat: Int) -> Bool {
  @is_talking(seat) and @listeners[seat].talk_left() == 1
}

pub type Night {
  // The last frame is the minute at which everyone can go home.
  pub readonly frames: List<Frame>,
  pub readonly callers: List<Caller>,
  pub readonly answers: List<Answer>,
  // For each of the plan's decisions, whether it still made sense when its minute came.
  pub readonly took_effect: List<Bool>,
}
  claim @frames.size > open_minutes
  // Every caller gets an answer, so no wait is left out of the report.
  claim @answers.size == @callers.size and are_in_order(@callers)
  claim are_faithful(@frames, @callers, @answers)
  claim every number, answer in @answers {
    0 <= @callers[number].rang_at <= answer.at < @frames.size
  }
  // Nobody goes home from a call, or while they're owed a talk.
  claim every listener in @frames[@frames.size - 1].listeners {
    listener.live is none and listener.talk is none
  }

// The night goes on past closing time for as long as a caller or a talk is left. `callers` have to
// be in the order that they ring.
pub fn Night.new(callers: [Caller], plan: Plan) -> Night {
  claim terminates
  claim result.callers.size == callers.size and have_same_calls(result.callers, callers)

  // Each caller rings at their own minute, so none of their wait goes uncounted.
  claim if are_in_order(callers) { result.callers == callers }
  claim result.took_effect.size == plan.decisions.size
  claim shows_plan(result.frames, plan)
  claim shows_wakes(result.frames, plan)
  claim shows_sendings(result.frames, plan)
  claim has_no_idle_overtime(result.frames, result.frames.size - 1, callers.size)

  var run = Run { callers, plan, shift: Shift(on_duty, names.size - on_duty) }
  loop {
    invariant run.callers == callers and run.plan == plan and is_between_minutes(run)
    decreases (
      max(open_minutes - run.shift.minute, 0),
      callers.size - run.shift.callers.size,
      minutes_to_next_call(callers, run.shift.callers.size, run.shift.minute),
      plan.decisions.size - run.took_effect.size,
      callers.size - run.shift.answers.size,
      work_in(run.shift.listeners),
    )

    run.ring_callers()
    run.follow_decisions()
    run.follow_rule_and_record()
    if run.is_over() { break }
    run.pass_minute()
  }

  prove run.frames[run.shift.minute].listeners == run.shift.listeners
  run.took_effect.grow_by(plan.decisions.size - run.took_effect.size, false)
  Run { shift, frames, took_effect, .. } = take run
  Night { frames, callers: shift.callers, answers: shift.answers, took_effect }
}

pub fn Night.last_minute(self) -> Size { @frames.size - 1 }

// How long the caller at the front of the queue has waited by that minute.
pub fn Night.wait_at(self, minute: Size) -> Int {
  claim every number, caller in @callers {
    if caller.rang_at <= minute < @answers[number].at { minute - caller.rang_at <= result }
  }

  claim result == 0 or any number, caller in @callers {
    minute < @answers[number].at and result == minute - caller.rang_at
  }

  frame = @frames[minute]
  if frame.waiting() == 0 { 0 } else { minute - @callers[frame.answered].rang_at }
}
