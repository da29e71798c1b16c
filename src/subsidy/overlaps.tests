fn span(start: Day, end: Day) -> Span { Span { start, end } }

test "spans that only touch, or have no days, don't overlap" {
  expect overlaps_in([]).is_empty()
  expect overlaps_in([span(2, 2), span(0, 5), span(5, 9), span(-3, 0), span(6, 6)])
    .all(each => each is none)
}

test "an overlap names the first span with its first day, and not the first that it meets" {
  overlap = try overlaps_in([span(7, 9), span(2, 4), span(2, 5), span(0, 8)])[3]
  expect overlap.days.spans() == [span(2, 5), span(7, 8)] and overlap.first_span == 1
}

test "overlaps match a search of each day" (drawn: List<(u8, u8)>) {
  longest = each(4, 40)
  spans = drawn.map(((start, length)) => {
    first = Int(start) % 64 - 32
    span(first, first + Int(length) % longest)
  })

  overlaps = overlaps_in(spans)
  expect overlaps.size == spans.size
  for at, own in spans {
    var days = Days.empty(), first_span: Size? = none
    for day in own.start..own.end {
      earlier = spans[..at].find_where(other => other.start <= day < other.end) else continue
      days = days.union(Days.between(day, day + 1))
      if first_span is none { first_span = earlier }
    }

    expect overlaps[at] == first_span.map(first => Overlap { days, first_span: first })
  }
}
