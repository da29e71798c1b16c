// So few days that generated runs often touch and overlap.
type NearDay = Int where -2 <= it <= 9

fn days_of(runs: [(NearDay, NearDay)]) -> Days {
  var days = Days.empty()
  for (start, end) in runs { days = days.union(Days.between(start, end)) }
  days
}

fn in_runs(runs: [(NearDay, NearDay)], day: Int) -> Bool {
  runs.any(((start, end)) => start <= day < end)
}

fn expect_days(days: Days, should_have: fn(Int) -> Bool) {
  var expected = List<Int>(), actual = List<Int>()
  for day in -2..=9 {
    if should_have(day) { expected.push(day) }
  }

  for span in days.spans() {
    for day in span.start..span.end { actual.push(day) }
  }

  expect actual == expected
  expect days.count_missing(-2, 10) == 12 - expected.size
  expect days.count_missing(2, 5) == 3 - expected.count(day => 2 <= day < 5)
  expect days.first() == expected.first()
  expect days.last() == expected.last()
  for limit in -3..=10 {
    expect days.last_through(limit) == expected.last_where(day => day <= limit)
  }

  expect days.is_empty() == expected.is_empty()
}

test "sets agree with a day-by-day count" (a: [(NearDay, NearDay)], b: [(NearDay, NearDay)]) {
  (left, right) = (days_of(a), days_of(b))
  expect_days(left.union(right), day => in_runs(a, day) or in_runs(b, day))
  expect_days(left.intersection(right), day => in_runs(a, day) and in_runs(b, day))
  expect_days(left.without(right), day => in_runs(a, day) and not in_runs(b, day))
}

test "runs that touch become one" {
  expect days_of([(1, 3), (3, 5)]).spans() == [Span { start: 1, end: 5 }]
}
