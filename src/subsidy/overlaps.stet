// Finds the days that each span in a list shares with those before it. That takes about n log n
// steps for n spans, however long they are and however they overlap.
import ./days { Day, Days, Span }

// `first_span` is the position of the first span that has the first of these days.
pub data Overlap { days: Days, first_span: Size }

// Has an item for each span, which is none if no span before it has any of its days.
pub fn overlaps_in(spans: [Span]) -> List<Overlap?> {
  claim result.size == spans.size and every at, each in result { is_overlap_of(each, spans, at) }

  var stretches = stretches_between(spans), overlaps = List<Overlap?>()
  for at in 0..spans.size { overlaps.push(cover(edit stretches, spans, at)) }

  overlaps
}

pub spec fn is_overlap_of(overlap: Overlap?, spans: [Span], at: Int) -> Bool {
  (every day: Int {
    (overlap is some(found) and found.days.has(day))
      == (has_day(spans, at, day) and is_covered(spans, at, day))
  })
    and if overlap is some(found) {
      found.days.first() is some(day) and is_first_with(spans, found.first_span, day)
    }
}

pub spec fn has_day(spans: [Span], at: Int, day: Int) -> Bool {
  0 <= at < spans.size and spans[at].start <= day < spans[at].end
}

// Whether any of the first `count` spans has the day.
pub spec fn is_covered(spans: [Span], count: Int, day: Int) -> Bool {
  any at in 0..count { has_day(spans, at, day) }
}

pub spec fn is_first_with(spans: [Span], at: Int, day: Int) -> Bool {
  has_day(spans, at, day) and not is_covered(spans, at, day)
}

// The days from one edge of a span up to a later edge, kept under the first of them. Until a span
// covers it, it ends at the very next edge. After that, all of its days are covered, and
// `first_span` is the first span that had its first day.
data Stretch { end: Day, first_span: Size? = none }

fn stretches_between(spans: [Span]) -> Map<Day, Stretch> {
  claim are_right(result, spans, 0)

  edges = (spans.map(span => span.start) + spans.map(span => span.end)).sorted()
  prove every day: Int { edges.has(day) == is_edge(spans, day) }
  var stretches = Map<Day, Stretch>()
  for at in 1..edges.size {
    invariant are_right(stretches, spans, 0)

    if edges[at - 1] < edges[at] { stretches[edges[at - 1]] = Stretch { end: edges[at] } }
  }

  stretches
}

// Covers the days of one span, and returns those that were covered already.
fn cover(edit stretches: Map<Day, Stretch>, spans: [Span], at: Size) -> Overlap? {
  proved require are_right(stretches, spans, at)
  claim are_right(stretches, spans, at + 1)
  claim is_overlap_of(result, spans, at)

  span = spans[at]
  var days = Days.empty(), first_span: Size? = none, start = span.start
  while start < span.end {
    invariant span.start <= start
    invariant every key: Day {
      if stretches.get(key) is some(each) {
        is_right(
          key,
          each,
          spans,
          if has_day(spans, at, key) and key < start { at + 1 } else { at },
        )
      }
    }

    invariant every day: Int {
      days.has(day) == (day < start and has_day(spans, at, day) and is_covered(spans, at, day))
    }

    invariant match first_span {
      none => days.is_empty()
      some(first) => days.first() is some(day) and is_first_with(spans, first, day)
    }

    stretch = stretches[start]
    prove is_right(start, stretch, spans, at)
    prove every day in start..stretch.end {
      is_covered(spans, at, day) == (stretch.first_span is not none)
    }

    if stretch.first_span is not none { days.append(start, min(stretch.end, span.end)) }
    if first_span is none { first_span = stretch.first_span }

    // Lengthening it lets later spans pass all of these stretches in one step.
    stretches[start] = Stretch {
      end: max(stretch.end, span.end),
      first_span: stretch.first_span else at,
    }

    start = stretch.end
  }

  Overlap { days, first_span: try first_span }
}

// The rest is the proof.

spec fn are_right(stretches: Map<Day, Stretch>, spans: [Span], count: Int) -> Bool {
  every start: Day {
    if stretches.get(start) is some(stretch) { is_right(start, stretch, spans, count) }
  }
}

// Whether a stretch is as it should be, once the first `count` spans have covered their days.
spec fn is_right(start: Int, stretch: Stretch, spans: [Span], count: Int) -> Bool {
  start < stretch.end and is_edge(spans, start) and match stretch.first_span {
    none => not is_covered(spans, count, start)
      and every day in start + 1..stretch.end { not is_edge(spans, day) }
    some(first) => is_first_with(spans, first, start)
      and every day in start..stretch.end { is_covered(spans, count, day) }
  }
}

spec fn is_edge(spans: [Span], day: Int) -> Bool {
  any span in spans { span.start == day or span.end == day }
}
