// Turns a value for each minute into the unbroken runs that a timeline draws.

pub data Run<T> { value: T, start: Int, minutes: Int }

pub fn runs_of<T: Equal + Copy>(values: [T]) -> List<Run<T>> {
  var runs = List<Run<T>>()
  for minute, value in values {
    if minute > 0 and values[minute - 1] == value {
      runs[runs.size - 1].minutes += 1
    } else {
      runs.push(Run { value, start: minute, minutes: 1 })
    }
  }

  runs
}

expect runs_of([7, 7, 2, 7]).map(run => (run.value, run.start, run.minutes))
  == [(7, 0, 2), (2, 2, 1), (7, 3, 1)]

test "the runs spell out the values again" (values: List<Bool>) {
  expect runs_of(values).flat_map(run => List.filled(run.minutes, run.value)) == values
}
