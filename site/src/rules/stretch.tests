import ./listener { Strain }

fn steady(minutes: Int, strain: Strain) -> List<Strain> { List.filled(minutes, strain) }

test "a long load outweighs a short spike" {
  strains = steady(10, 1000) + steady(90, 0) + steady(30, 409) + steady(30, 600) + steady(50, 0)
  expect heaviest_stretch(strains) == Stretch { start: 100, average: 50, peak: 60 }
}

test "the last hour can be the heaviest, and the earliest wins a tie" {
  expect heaviest_start(steady(100, 5) + steady(1, 6)) == 41
  expect heaviest_start(steady(200, 5)) == 0
}

test "strain that never rose has no heaviest hour, but a tenth of a point has one" {
  expect heaviest_stretch(steady(200, 0)) == Stretch { start: none, average: 0, peak: 0 }
  expect heaviest_stretch(steady(199, 0) + steady(1, 1))
    == Stretch { start: 140, average: 0, peak: 0 }
}
