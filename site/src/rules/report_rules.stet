// What the report's figures mean, in terms of the night's frames and answers. The numbers are
// written out, so that they don't come from the code that they judge. None of this runs.
import ./night { Frame, Night }
import ./outcome { Outcome }
import ./report { ListenerReport, Report }
import ./stretch { Stretch }

// It has every caller's wait, and a true row for everyone who isn't still asleep in the morning.
pub spec fn is_report_on(report: Report, night: Night) -> Bool {
  report.waits.size == night.callers.size
    and report.overtime == night.frames.size - 481
    and report.backup_time
      == minutes_awake(night, 4, night.frames.size - 1)
        + minutes_awake(night, 5, night.frames.size - 1)
    and (every number, wait in report.waits { wait == wait_of(night, number) })
    and (every row in report.listeners { is_true_of(row, night) })
    and every seat, it in night.frames[night.frames.size - 1].listeners {
      (it.presence != :asleep) == any row in report.listeners { row.seat == seat }
    }
}

// It has the worst of the waits, the worst of the heaviest hours, and the overtime.
pub spec fn is_outcome_of(outcome: Outcome, report: Report) -> Bool {
  outcome.longest_wait == (report.waits.max() else 0)
    and outcome.overtime == report.overtime
    and (every row in report.listeners { row.heaviest.average <= outcome.heaviest_hour })
    and any row in report.listeners { row.heaviest.average == outcome.heaviest_hour }
}

pub spec fn wait_of(night: Night, number: Int) -> Int {
  require 0 <= number < night.callers.size

  night.answers[number].at - night.callers[number].rang_at
}

// The minutes before `end` for which that listener was on the way or in the room.
pub spec fn minutes_awake(night: Night, seat: Int, end: Int) -> Int {
  require 0 <= seat < 6, 0 <= end < night.frames.size

  night.frames[..end].count(
    frame => frame.listeners[seat].presence is :on_the_way(_) | :here | :leaving
  )
}

// In tenths of a point, at any minute from 22:00 on. After the night's end, it eases by 0.2 points
// a minute.
pub spec fn strain_at(night: Night, seat: Int, minute: Int) -> Int {
  require 0 <= seat < 6, 0 <= minute

  end = night.frames.size - 1
  if minute <= end { return night.frames[minute].listeners[seat].strain }
  max(night.frames[end].listeners[seat].strain - 2 * (minute - end), 0)
}

// Their strain at each of the 60 minutes from `start`.
pub spec fn hour_from(night: Night, seat: Int, start: Int) -> [Int] {
  require 0 <= seat < 6, 0 <= start

  range_list(start, start + 60).map(minute => strain_at(night, seat, minute))
}

pub spec fn hour_total(night: Night, seat: Int, start: Int) -> Int {
  require 0 <= seat < 6, 0 <= start

  hour_from(night, seat, start).sum()
}

pub spec fn is_true_of(row: ListenerReport, night: Night) -> Bool {
  0 <= row.seat < 6
    and is_heaviest_hour(row.heaviest, night, row.seat)
    and is_longest_wait(row.longest_wait, night, row.seat)
    and row.calls == night.answers.count(answer => answer.seat == row.seat)
    and row.hard_calls == range_list(0, night.callers.size).count(number => {
      night.answers[number].seat == row.seat and night.callers[number].call.difficulty.is_hard
    })
    and row.talks == night.frames.count(frame => has_last_minute_of_talk(frame, row.seat))
}

// No 60 minutes outweigh it, at work or at home afterwards, and no earlier ones equal it. Someone
// whose strain never rose has none, and everyone else has one.
pub spec fn is_heaviest_hour(hour: Stretch, night: Night, seat: Int) -> Bool {
  require 0 <= seat < 6

  never_rose = every frame in night.frames { frame.listeners[seat].strain == 0 }
  start = hour.start else return never_rose and hour.average == 0 and hour.peak == 0
  not never_rose
    and start < night.frames.size
    and hour.average == hour_total(night, seat, start) / 600
    and hour.peak == (hour_from(night, seat, start).max() else 0) / 10
    and (every other: Int {
      other < 0 or hour_total(night, seat, other) <= hour_total(night, seat, start)
    })
    and every earlier in 0..start {
      hour_total(night, seat, earlier) < hour_total(night, seat, start)
    }
}

pub spec fn is_longest_wait(wait: Int?, night: Night, seat: Int) -> Bool {
  longest = wait else return every answer in night.answers { answer.seat != seat }
  (every number, it in night.answers { it.seat != seat or wait_of(night, number) <= longest })
    and any number, it in night.answers { it.seat == seat and wait_of(night, number) == longest }
}

spec fn has_last_minute_of_talk(frame: Frame, seat: Int) -> Bool {
  frame.post?.seat == some(seat)
    and frame.listeners.get(seat) is some(it)
    and (it.live is none and it.talk_left() == 1)
}
