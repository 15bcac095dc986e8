// The inductions that the proofs in harms.stet rest on. None of them is a promise in itself.
import ./harms { is_uncovered_for, minutes_left_waiting, sits_on }
import ./night { Night }
import ./plan { Plan }
import ./report_rules { strain_at }
import ./waking { shows_wakes }

// The console's count of a talk's wait agrees with the frames.
pub proof fn talk_waits_are_true(night: Night, seat: Int, minute: Int) {
  require 0 <= seat < 6, 0 <= minute < night.frames.size

  claim if night.frames[minute].listeners[seat].talk_wait() is some(wait) {
    wait == minutes_left_waiting(night, seat, minute)
  }

  if minute > 0 { talk_waits_are_true(night, seat, minute - 1) }
}

// So does its count of uncovered minutes.
pub proof fn uncovered_minutes_are_true(night: Night, plan: Plan, minute: Int, count: Int) {
  require shows_wakes(night.frames, plan), 0 <= minute < night.frames.size, count >= 0

  claim (night.frames[minute].uncovered >= count) == is_uncovered_for(night, minute, count)

  if minute > 0 {
    uncovered_minutes_are_true(night, plan, minute - 1, max(count - 1, 0))
  }
}

pub proof fn nobody_goes_back_to_sleep(night: Night, seat: Int, minute: Int) {
  require 0 <= seat < 6, -1 <= minute < night.frames.size

  claim if minute >= 0 and night.frames[minute].listeners[seat].presence == :asleep {
    every earlier in 0..=minute { night.frames[earlier].listeners[seat].presence == :asleep }
  }

  if minute > 0 { nobody_goes_back_to_sleep(night, seat, minute - 1) }
}

pub proof fn sitting_on_is_like_home(night: Night, longer: Night, seat: Int, minute: Int) {
  require 0 <= seat < 6, 0 <= minute < longer.frames.size, sits_on(night, longer, seat)

  claim every earlier in 0..=minute {
    longer.frames[earlier].listeners[seat].strain == strain_at(night, seat, earlier)
  }

  if minute > 0 { sitting_on_is_like_home(night, longer, seat, minute - 1) }
}
