import ./figures { verdict_for }
import ./rules/model
import ./rules/moves { Rush, rush_callers, rush_plan }
import ./rules/night { Night }
import ./rules/report { Report }

// A rush ends at any time from 06:00 on, and meets or misses either aim.
test "the verdict on a rush at closing time is the model's" (rush: Rush) {
  set_time_limit(120s)
  (callers, plan) = (rush_callers(rush), rush_plan(rush))
  expect verdict(Report(Night(callers, plan))) == verdict_for(model.run(callers, plan.decisions))
}

test duration {
  0   => "0 min"
  59  => "59 min"
  60  => "1 h 0 min"
  571 => "9 h 31 min"
}
