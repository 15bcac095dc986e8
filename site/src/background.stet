// Runs the hundred nights in a worker, which keeps the page responsive.
import worker
import ./rules/hundred { Hundred }
import ./rules/scenario { AnyNight }

// If a worker can't be loaded, the page does the work itself.
pub fn run_hundred(take any_night: AnyNight) -> Hundred {
  (await worker.run(() => Hundred(any_night))) else Hundred(any_night)
}
