// Why every night ends. Left alone, each minute either answers a caller or lessens the work that's
// in hand. None of this runs.
import ./calls { Caller }
import ./listener { Listener }
import ./shift { Shift }

// A call counts for more than the longest talk and quiet time that it could leave owed.
pub spec fn work_of(listener: Listener) -> Int {
  claim result >= 0

  on_call = if listener.live is some(live) { live.call.length - live.elapsed + 60 } else { 0 }
  on_call + listener.talk_left() + listener.rest_left
}

pub spec fn work_in(listeners: [Listener]) -> Int { listeners.sum(work_of) }

// With nobody there to answer, a caller could wait for ever.
pub spec fn is_staffed(shift: Shift) -> Bool { shift.listeners.first()?.presence == some(:here) }

pub proof fn work_lessens(before: [Listener], after: [Listener]) {
  require before.size == after.size
  require every seat, was in before { work_of(after[seat]) <= work_of(was) }

  claim work_in(after) <= work_in(before)
  claim every seat, was in before {
    if work_of(after[seat]) < work_of(was) { work_in(after) < work_in(before) }
  }

  if before.size > 0 {
    work_lessens(before[..before.size - 1], after[..after.size - 1])
  }
}

pub spec fn minutes_to_next_call(callers: [Caller], rung: Int, minute: Int) -> Int {
  if 0 <= rung < callers.size and callers[rung].rang_at > minute {
    callers[rung].rang_at - minute
  } else {
    0
  }
}
