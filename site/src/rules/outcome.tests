test "an aim is met at exactly its figure" {
  met = Outcome { longest_wait: 10, heaviest_hour: 60, overtime: 0 }
  missed = Outcome { longest_wait: 11, heaviest_hour: 61, overtime: 0 }
  expect met.is_prompt() and met.is_light()
  expect not missed.is_prompt() and not missed.is_light()
}

test "a night that ends after 07:30 can meet both aims, but isn't good" {
  on_time = Outcome { longest_wait: 10, heaviest_hour: 60, overtime: 90 }
  late = Outcome { ..on_time, overtime: 91 }
  expect not on_time.ends_late() and on_time.is_good()
  expect late.ends_late() and late.meets_aims() and not late.is_good()
}
