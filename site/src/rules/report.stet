// What a night cost its callers and its listeners.
import ./demand { open_minutes }
import ./listener { Strain, quiet_relief }
import ./night { Night, names, on_duty }
import ./outcome { Outcome, wait_aim }
import ./report_rules {
  hour_from, hour_total, is_heaviest_hour, is_longest_wait, is_outcome_of, is_report_on, is_true_of,
  wait_of,
}
import ./stretch { Stretch, heaviest_stretch, stretch_minutes, total_from }

// `longest_wait` is among the callers whom this listener answered.
pub data ListenerReport {
  seat: Int,
  calls: Int,
  hard_calls: Int,
  talks: Int,
  longest_wait: Int?,
  heaviest: Stretch,
}

pub data Report {
  // In minutes, for each caller in the order that they rang.
  waits: List<Int>,
  // A backup who slept through the night is left out.
  listeners: List<ListenerReport>,
  // The minutes for which the team stayed on after closing time.
  overtime: Int,
  // The minutes from each backup's waking until they go or the night ends, added up.
  backup_time: Int,
}

pub fn Report.new(night: Night) -> Report {
  claim is_report_on(result, night)

  waits = waits_in(night)
  last = night.frames[night.last_minute()]
  Report {
    listeners: List
      .filled_by(names.size, seat => seat)
      .filter(seat => last.listeners[seat].presence != :asleep)
      .map(seat => report_on(night, waits, seat)),
    waits,
    overtime: night.last_minute() - open_minutes,
    backup_time: List
      .filled_by(names.size - on_duty, backup => minutes_up(night, on_duty + backup))
      .sum(),
  }
}

// The last frame is the night's end, and no minute is worked in it.
fn minutes_up(night: Night, seat: Int) -> Int {
  night.frames[..night.last_minute()].count(
    frame => frame.listeners[seat].presence is not :asleep | :gone
  )
}

fn waits_in(night: Night) -> List<Int> {
  claim result.size == night.callers.size
  claim every number, wait in result { wait == wait_of(night, number) }

  List.filled_by(
    night.callers.size,
    number => night.answers[number].at - night.callers[number].rang_at,
  )
}

fn report_on(night: Night, waits: [Int], seat: Int) -> ListenerReport {
  proved require 0 <= seat < names.size and waits.size == night.callers.size
  proved require every number, wait in waits { wait == wait_of(night, number) }
  claim result.seat == seat and is_true_of(result, night)

  numbers = List
    .filled_by(waits.size, number => number)
    .filter(number => night.answers[number].seat == seat)
  prove numbers.size == night.answers.count(answer => answer.seat == seat)
  longest_wait = numbers.map(number => waits[number]).max()
  prove is_longest_wait(longest_wait, night, seat)
  ListenerReport {
    seat,
    calls: numbers.size,
    hard_calls: numbers.count(number => night.callers[number].call.difficulty.is_hard),
    talks: night.frames.count(frame => frame.finishes_talk(seat)),
    longest_wait,
    heaviest: heaviest_hour(night, seat),
  }
}

// Strain only eases at home, so no hour that begins after the night's end can be the heaviest.
fn heaviest_hour(night: Night, seat: Int) -> Stretch {
  proved require 0 <= seat < names.size
  claim is_heaviest_hour(result, night, seat)

  end = night.last_minute()
  taken_home = night.frames[end].listeners[seat].strain
  strains: List<Strain> = List.filled_by(end + stretch_minutes, minute => if minute <= end {
    night.frames[minute].listeners[seat].strain
  } else {
    max(taken_home - quiet_relief * (minute - end), 0)
  })

  prove every start in 0..=end { hour_from(night, seat, start) == strains[start..start + 60] }
  prove every start in 0..=end { hour_total(night, seat, start) == total_from(strains, start) }
  prove every start: Int {
    start <= end or hour_total(night, seat, start) <= hour_total(night, seat, end)
  }

  heaviest_stretch(strains)
}

pub fn Report.longest_wait(self) -> Int {
  claim every wait in @waits { wait <= result }
  claim if @waits.is_empty() { result == 0 } else { @waits.has(result) }

  @waits.max() else 0
}

pub fn Report.average_wait(self) -> F64 {
  if @waits.is_empty() { 0.0 } else { F64(@waits.sum()) / F64(@waits.size) }
}

pub fn Report.late_callers(self) -> Int { @waits.count(wait => wait > wait_aim) }

pub fn Report.most_strained(self) -> ListenerReport {
  claim @listeners.has(result)
  claim every row in @listeners { row.heaviest.average <= result.heaviest.average }

  @listeners.min_by(listener => -listener.heaviest.average) else panic("nobody was on duty")
}

pub fn Report.outcome(self) -> Outcome {
  claim is_outcome_of(result, self)

  Outcome {
    longest_wait: @longest_wait(),
    heaviest_hour: @most_strained().heaviest.average,
    overtime: @overtime,
  }
}
