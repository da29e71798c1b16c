// Finds the days that each span in a list shares with those before it. That takes about n log n
// steps for n spans, however long they are and however they overlap.
import ./days { Day, Days, Span }

// `first_span` is the position of the first span that has the first of these days.
pub data Overlap { days: Days, first_span: Size }

// Has an item for each span, which is none if no span before it has any of its days.
pub fn overlaps_in(spans: [Span]) -> List<Overlap?> {
  var stretches = stretches_between(spans), overlaps = List<Overlap?>()
  for at in 0..spans.size { overlaps.push(cover(edit stretches, spans, at)) }
  overlaps
}

// The days from one edge of a span up to a later edge, kept under the first of them. Until a span
// covers it, it ends at the very next edge. After that, all of its days are covered, and
// `first_span` is the first span that had its first day.
data Stretch { end: Day, first_span: Size? = none }

fn stretches_between(spans: [Span]) -> Map<Day, Stretch> {
  edges = (spans.map(span => span.start) + spans.map(span => span.end)).sorted()
  var stretches = Map<Day, Stretch>()
  for at in 1..edges.size {
    if edges[at - 1] < edges[at] { stretches[edges[at - 1]] = Stretch { end: edges[at] } }
  }

  stretches
}

// Covers the days of one span, and returns those that were covered already.
fn cover(edit stretches: Map<Day, Stretch>, spans: [Span], at: Size) -> Overlap? {
  span = spans[at]
  var days = Days.empty(), first_span: Size? = none, start = span.start
  while start < span.end {
    stretch = stretches[start]
    if stretch.first_span is not none { days.append(start, min(stretch.end, span.end)) }
    if first_span is none { first_span = stretch.first_span }

    // Lengthening it lets later spans pass all of these stretches in one step.
    stretches[start] = Stretch {
      end: max(stretch.end, span.end),
      first_span: stretch.first_span else at,
    }

    start = stretch.end
  }

  Overlap { days, first_span: try first_span }
}
