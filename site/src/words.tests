import ./figures { verdict_for }
import ./rules/model
import ./rules/moves { Rush, rush_callers, rush_plan }
import ./rules/night { Night }
import ./rules/report { Report }

// A rush ends at any time from 06:00 on, and meets or misses either aim.
test "the verdict on a rush at closing time is the model's" (rush: Rush) {
  set_time_limit(120s)
  (callers, plan) = (rush_callers(rush), rush_plan(rush))
  expect verdict(Report(Night(callers, plan))) == verdict_for(model.run(callers, plan.decisions))
}

// The minute since opening that a reader would take a time to mean.
fn minute_meant_by(time: Str) -> Int? {
  hours = try time[..2].to_int()
  minutes = try time[3..5].to_int()
  days = if time.cut('+').1 is some(rest) {
    try rest.cut(' ').0.replace(",", "").to_int()
  } else {
    0
  }

  days * 1440 + (hours * 60 + minutes + 120) % 1440
}

type MinuteOfDay = Int where 0 <= it < 1440

test "no time can be taken for another" (days: u32, minute: MinuteOfDay) {
  since_opening = Int(days) * 1440 + minute
  expect minute_meant_by(clock(since_opening)) == some(since_opening)
}

test clock {
  0    => "22:00"
  120  => "00:00"
  1439 => "21:59"
  1440 => "22:00 +1 day"
  2879 => "21:59 +1 day"
  2880 => "22:00 +2 days"
}

test duration {
  0   => "0 min"
  59  => "59 min"
  60  => "1 h 0 min"
  571 => "9 h 31 min"
}
