test "villages only count together while they're connected together" {
  connected = [Days.between(1, 5), Days.between(5, 9), Days.between(7, 20), Days.between(0, 20)]
  coverage = Coverage.of([0, 1, 2], connected)
  expect coverage.first_day_with(1) == 1
  expect coverage.first_day_with(2) == 7
  expect coverage.first_day_with(3) is none

  peaks = coverage.peaks()
  expect peaks.through(0) == 0
  expect peaks.through(6) == 1
  expect peaks.through(7) == 2
  expect peaks.through(30) == 2
  expect peaks.ever() == 2
}
