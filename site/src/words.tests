import ./figures { verdict_for }
import ./rules/model
import ./rules/moves { Rush, rush_callers, rush_plan }
import ./rules/night { Night }
import ./rules/report { Report }

// A rush ends at any time from 06:00 on, and meets or misses either aim.
test "the verdict on a rush at closing time is the model's" (rush: Rush) {
  set_time_limit(120s)
  (callers, plan) = (rush_callers(rush), rush_plan(rush))
  expect verdict(Report(Night(callers, plan))) == verdict_for(model.run(callers, plan.decisions))
}
