// What must never happen to a caller, a listener or the coordinator, over a whole night. The other
// rules go a minute at a time, and these check that they add up to what people were promised.
//
// Each promise is its `require` and `claim` lines, and the lines below those are only its proof. A
// spec function follows the promise that it helps to word. The lemmas are in harm_lemmas.stet.
import ./frame_rules { shows_calls }
import ./harm_lemmas {
  nobody_goes_back_to_sleep, sitting_on_is_like_home, talk_waits_are_true,
  uncovered_minutes_are_true,
}
import ./night { Frame, Night }
import ./outcome { Outcome }
import ./plan { Plan }
import ./report { Report }
import ./report_rules {
  hour_from, hour_total, is_heaviest_hour, is_outcome_of, is_report_on, minutes_awake, strain_at,
  wait_of,
}
import ./sending_home { is_sent_home, shows_sendings }
import ./stretch { Stretch }
import ./waking { is_uncovered, is_woken_by_hand, shows_wakes, was_asleep }

// ## Calls and urgent requests

// A caller is never cut off or handed over: one listener is with them for each minute of their
// call.
pub proof fn no_caller_is_cut_off(night: Night, number: Int, minutes_in: Int) {
  require 0 <= number < night.callers.size, 0 <= minutes_in < night.callers[number].call.length

  claim night.frames.get(night.answers[number].at + minutes_in) is some(frame)
    and frame.listeners.get(night.answers[number].seat)?.live is some(live)
    and (live.number, live.call, live.elapsed) == (number, night.callers[number].call, minutes_in)

  answer = night.answers[number]
  prove shows_calls(night.frames[answer.at], answer.at, night.callers, night.answers)
  if minutes_in > 0 { no_caller_is_cut_off(night, number, minutes_in - 1) }
}

// Nobody is left asking for help while the supervisor is idle, in a talk or with a later request.
pub proof fn no_request_is_passed_over(night: Night, minute: Int, seat: Int) {
  require 0 <= minute < night.frames.size, 0 <= seat < 6

  spec frame = night.frames[minute]
  claim if frame.listeners[seat].urgent_for() is some(age) {
    frame.post is some(post)
      and post.need == :urgent
      and frame.listeners[post.seat].urgent_for() is some(most)
      and most >= age
  }
}

// Whatever was asked earlier in a hard or severe call, the minute that first leaves its listener at
// 80 points has them asking for help, unless it's the call's last.
pub proof fn nobody_is_overwhelmed_in_silence(night: Night, minute: Int, seat: Int) {
  require 0 < minute < night.frames.size, 0 <= seat < 6

  spec (was, now) = (night.frames[minute - 1].listeners[seat], night.frames[minute].listeners[seat])
  claim if was.live is some(live) and live.call.difficulty is :hard | :severe {
    is_first = now.strain >= 800 and (was.strain < 800 or live.elapsed == 0)
    not is_first or live.elapsed + 1 == live.call.length or now.is_urgent()
  }
}

// ## Talks

// However often a talk is interrupted, the listener neither takes a new call nor goes home until
// the supervisor has sat with them for every minute that they were owed.
pub proof fn no_talk_is_skipped(night: Night, seat: Int, from: Int, to: Int) {
  require 0 <= seat < 6, 0 <= from <= to < night.frames.size

  spec still_owed =
    night.frames[from].listeners[seat].talk_left() - minutes_talked(night, seat, from, to)
  spec now = night.frames[to].listeners[seat]
  claim if still_owed > 0 {
    now.talk_left() == still_owed
      and to < night.frames.size - 1
      and (now.live is none or now.live is some(live) and to - live.elapsed <= from)
  }

  if from < to { no_talk_is_skipped(night, seat, from, to - 1) }
}

spec fn minutes_talked(night: Night, seat: Int, from: Int, to: Int) -> Int {
  require 0 <= from <= to <= night.frames.size

  night.frames[from..to].count(frame => frame.is_talking(seat))
}

// No talk begins while another has waited longer, and 30 minutes or more.
pub proof fn no_talk_is_passed_over(night: Night, minute: Int, seat: Int) {
  require 0 <= minute < night.frames.size, 0 <= seat < 6

  spec frame = night.frames[minute]
  spec waited = minutes_left_waiting(night, seat, minute)
  claim if frame.post is some(post) and post.need == :talk and is_free_to_talk(frame, seat) {
    waited < 30 or waited <= minutes_left_waiting(night, post.seat, minute)
  }

  // The console goes by its own count of each wait. That's true of this listener's talk,
  talk_waits_are_true(night, seat, minute)

  // and of the one that begins.
  if frame.post is some(post) { talk_waits_are_true(night, post.seat, minute) }
}

// The minutes in a row before this one for which they were left owed a talk, off the phone. This
// goes by the frames, and not by the count that the console keeps.
pub spec fn minutes_left_waiting(night: Night, seat: Int, minute: Int) -> Int {
  require 0 <= minute < night.frames.size

  if minute == 0 { return 0 }
  frame = night.frames[minute - 1]
  if not is_free_to_talk(frame, seat) or frame.is_talking(seat) { return 0 }
  minutes_left_waiting(night, seat, minute - 1) + 1
}

spec fn is_free_to_talk(frame: Frame, seat: Int) -> Bool {
  frame.listeners.get(seat) is some(it) and it.talk is not none and it.live is none
}

// ## Waking a backup

// Nobody's sleep is broken, unless by the coordinator, until the rule's minutes have all gone
// uncovered. With "Never", or after 05:30, it isn't broken at all.
pub proof fn no_backup_is_woken_needlessly(night: Night, plan: Plan, minute: Int, seat: Int) {
  require shows_wakes(night.frames, plan), 0 <= minute < night.frames.size, 0 <= seat < 6

  spec rule = plan.wake_rule_at(minute)
  claim if was_asleep(night.frames, minute, seat)
      and night.frames[minute].listeners[seat].presence != :asleep {
    is_woken_by_hand(plan, plan.decisions.size, minute, seat)
      or (rule != 0 and minute <= 450 and is_uncovered_for(night, minute, rule))
  }

  uncovered_minutes_are_true(night, plan, minute, rule)
}

// Once the rule's minutes have gone uncovered, by 05:30, help is on the way, unless there's nobody
// left to wake.
pub proof fn no_help_is_left_asleep(night: Night, plan: Plan, minute: Int) {
  require shows_wakes(night.frames, plan), 0 <= minute < night.frames.size

  spec (rule, team) = (plan.wake_rule_at(minute), night.frames[minute].listeners)
  claim if rule != 0 and minute <= 450 and is_uncovered_for(night, minute, rule) {
    (any it in team { it.presence is :on_the_way(_) })
      or every it in team { it.presence is :here | :leaving | :gone }
  }

  uncovered_minutes_are_true(night, plan, minute, rule)
}

// Whether nobody was ready in any of the last `count` minutes, this one included. This goes by the
// frames, and not by the count that the console keeps.
pub spec fn is_uncovered_for(night: Night, minute: Int, count: Int) -> Bool {
  count <= minute + 1 and every earlier, frame in night.frames {
    earlier <= minute - count or earlier > minute or is_uncovered(frame.listeners)
  }
}

// ## Sending a backup home

// Only a backup leaves, and only if the coordinator has said so by then.
pub proof fn nobody_leaves_unasked(night: Night, plan: Plan, minute: Int, seat: Int) {
  require shows_sendings(night.frames, plan), 0 <= minute < night.frames.size, 0 <= seat < 6

  claim if is_sent_home(night.frames[minute].listeners[seat]) {
    seat >= 4 and any it in plan.decisions { it.minute <= minute and it.order == :send_home(seat) }
  }

  if minute > 0 { nobody_leaves_unasked(night, plan, minute - 1, seat) }
}

// No caller is put through to a backup after the minute in which they're sent home.
pub proof fn nobody_sent_home_gets_a_call(night: Night, minute: Int, number: Int) {
  require 0 <= minute < night.frames.size, 0 <= number < night.answers.size

  spec answer = night.answers[number]
  claim if night.frames[minute].listeners.get(answer.seat) is some(it) and is_sent_home(it) {
    answer.at <= minute
  }

  prove shows_calls(night.frames[answer.at], answer.at, night.callers, night.answers)
  if answer.at > minute {
    nobody_is_called_back(night, answer.seat, minute, answer.at - 1)
  }
}

// Nobody goes home from a call or while they're owed a talk, and nobody is kept without one.
pub proof fn nobody_goes_too_soon_or_too_late(night: Night, minute: Int, seat: Int) {
  require 0 <= minute < night.frames.size, 0 <= seat < 6

  spec it = night.frames[minute].listeners[seat]
  claim if is_sent_home(it) {
    (it.presence == :gone) == (it.live is none and it.talk is none)
  }
}

// Someone who has been sent home is never on the way or on duty again, and once gone, stays gone.
pub proof fn nobody_is_called_back(night: Night, seat: Int, from: Int, to: Int) {
  require 0 <= seat < 6, 0 <= from <= to < night.frames.size

  spec (was, now) = (night.frames[from].listeners[seat], night.frames[to].listeners[seat])
  claim if is_sent_home(was) { is_sent_home(now) }
  claim if was.presence == :gone { now.presence == :gone }

  if from < to { nobody_is_called_back(night, seat, from, to - 1) }
}

// Going home takes off no more strain than a quiet minute does, which is 0.2 points.
pub proof fn no_strain_is_left_behind(night: Night, seat: Int, from: Int, to: Int) {
  require 0 <= seat < 6, 0 <= from <= to < night.frames.size

  spec (was, now) = (night.frames[from].listeners[seat], night.frames[to].listeners[seat])
  claim if was.presence == :gone { now.strain == max(was.strain - 2 * (to - from), 0) }

  if from < to {
    no_strain_is_left_behind(night, seat, from, to - 1)
    nobody_is_called_back(night, seat, from, to - 1)
  }
}

// ## The report

// A report never says that an aim is met when it isn't, nor the reverse. Leaving the sleeping
// backups out of it hides nothing.
pub proof fn no_aim_is_misjudged(night: Night, report: Report, outcome: Outcome) {
  require is_report_on(report, night), is_outcome_of(outcome, report)

  claim outcome.is_prompt()
    == every number in 0..night.callers.size { wait_of(night, number) <= 10 }
  claim outcome.is_light() == every seat in 0..6 {
    every start: Int { start < 0 or hour_total(night, seat, start) / 600 <= 60 }
  }

  last = night.frames.size - 1
  prove every seat in 0..6 {
    every start: Int {
      start < 0 or hour_total(night, seat, start) / 600 <= max(outcome.heaviest_hour, 0)
    }
  } by {
    if night.frames[last].listeners[seat].presence == :asleep {
      nobody_goes_back_to_sleep(night, seat, last)
      prove every minute: Int { minute < 0 or strain_at(night, seat, minute) == 0 }
    }
  }
}

// When the others go home makes no difference to a listener's heaviest hour. Here they have the
// same night twice, but in `longer` they then sit on, with no call and no supervisor, until its
// end.
pub proof fn staying_on_changes_no_hour(
  night: Night,
  longer: Night,
  seat: Int,
  hour: Stretch,
  longer_hour: Stretch,
) {
  require 0 <= seat < 6, sits_on(night, longer, seat)
  require is_heaviest_hour(hour, night, seat), is_heaviest_hour(longer_hour, longer, seat)

  claim hour == longer_hour

  sitting_on_is_like_home(night, longer, seat, longer.frames.size - 1)

  prove every start: Int {
    start < 0 or hour_from(night, seat, start) == hour_from(longer, seat, start)
  }
}

pub spec fn sits_on(night: Night, longer: Night, seat: Int) -> Bool {
  require 0 <= seat < 6

  end = night.frames.size - 1
  end < longer.frames.size and every minute, frame in longer.frames {
    it = frame.listeners[seat]
    (minute > end or it.strain == night.frames[minute].listeners[seat].strain)
      and (minute < end or (it.live is none and frame.post?.seat != some(seat)))
  }
}

// A backup's time is every minute from their waking until they go, with the journey, and no other.
// For one who never goes, `went_at` is past the last frame.
pub proof fn no_backup_time_is_lost(
  night: Night,
  seat: Int,
  woken_at: Int,
  went_at: Int,
  end: Int,
) {
  require 4 <= seat < 6, 0 <= woken_at < night.frames.size, 0 <= end < night.frames.size
  require was_asleep(night.frames, woken_at, seat),
    night.frames[woken_at].listeners[seat].presence != :asleep
  require woken_at <= went_at <= night.frames.size
  require went_at == 0 or night.frames[went_at - 1].listeners[seat].presence != :gone
  require went_at == night.frames.size or night.frames[went_at].listeners[seat].presence == :gone

  claim minutes_awake(night, seat, end) == max(min(end, went_at) - woken_at, 0)

  if end > 0 {
    no_backup_time_is_lost(night, seat, woken_at, went_at, end - 1)
    if end > went_at {
      nobody_is_called_back(night, seat, went_at, end - 1)
    } else {
      nobody_is_called_back(night, seat, end - 1, went_at - 1)
    }

    nobody_goes_back_to_sleep(night, seat, if end > woken_at { end - 1 } else { woken_at - 1 })
  }
}
