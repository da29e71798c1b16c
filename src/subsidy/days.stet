// Sets of days, such as those on which a link worked. A set's size in memory depends on how often
// it starts and stops, and not on how many days it has.

// A day, counted from 1 January 1970.
pub type Day = Int

// A run of days, from `start` up to but not including `end`.
pub data Span { start: Day, end: Day }

// `edges` alternates between the first day of a run and the first day after it.
pub type Days { edges: List<Day> }
  claim @edges.size % 2 == 0
  claim is_rising(@edges)

spec fn is_rising(edges: [Int]) -> Bool {
  every later in 0..edges.size {
    every earlier in 0..later { edges[earlier] < edges[later] }
  }
}

spec fn is_inside(edges: [Int], day: Int) -> Bool { edges.count(edge => edge <= day) % 2 == 1 }

pub spec fn Days.has(self, day: Int) -> Bool { is_inside(@edges, day) }

pub fn Days.empty() -> Days {
  claim every day: Int { not result.has(day) }

  Days { edges: [] }
}

// The days from `start` up to but not including `end`.
pub fn Days.between(start: Day, end: Day) -> Days {
  claim every day: Int { result.has(day) == (start <= day < end) }

  if start < end { Days { edges: [start, end] } } else { Days.empty() }
}

pub fn Days.first(self) -> Day? {
  claim if result is some(first) { @has(first) }
  claim every day: Int {
    if @has(day) { result is some(first) and first <= day }
  }

  @edges.first()
}

pub fn Days.last(self) -> Day? { @edges.last().map(end => end - 1) }

// The last of its days up to and including `limit`.
pub fn Days.last_through(self, limit: Day) -> Day? {
  passed = @edges.partition_point(edge => edge <= limit)
  if passed % 2 == 1 { limit } else { @edges[..passed].last().map(end => end - 1) }
}

pub fn Days.is_empty(self) -> Bool {
  claim result == every day: Int { not @has(day) }

  @edges.is_empty()
}

// The runs of consecutive days, in order.
pub fn Days.spans(self) -> List<Span> {
  claim every span in result { span.start < span.end }
  claim every at in 1..result.size { result[at - 1].end < result[at].start }
  claim every day: Int {
    result.count(span => span.start <= day < span.end) == Int(@has(day))
  }

  var spans = List<Span>()
  for run in 0..@edges.size / 2 {
    invariant every day: Int {
      spans.count(span => span.start <= day < span.end) == Int(is_inside(@edges[..2 * run], day))
    }

    spans.push(Span { start: @edges[2 * run], end: @edges[2 * run + 1] })
  }

  spans
}

// How many of the days from `start` up to but not including `end` aren't in the set.
pub fn Days.count_missing(self, start: Day, end: Day) -> Int {
  claim result == range_list(start, end).count(day => not @has(day))

  spans = @spans()
  var missing = max(end - start, 0)
  for at, span in spans {
    invariant missing == range_list(start, end)
      .sum(day => 1 - spans[..at].count(each => each.start <= day < each.end))

    missing -= max(min(span.end, end) - max(span.start, start), 0)
    proof overlap_is_counted(span, start, end)
  }

  missing
}

// Adds a run that comes after all of the set's days. Unlike `union`, it doesn't pass over those.
pub fn Days.append(edit self, start: Day, end: Day) {
  proved require start < end and every day: Int {
    if @has(day) { day < start }
  }

  claim every day: Int { @has(day) == ((old self).has(day) or start <= day < end) }

  prove if @edges.last() is some(last) { @has(last - 1) and last <= start }
  if @edges.last() == start { _ = @edges.pop() } else { @edges.push(start) }
  @edges.push(end)
}

pub fn Days.union(self, other: Days) -> Days {
  claim every day: Int { result.has(day) == (@has(day) or other.has(day)) }

  combine(self, other, :either)
}

pub fn Days.intersection(self, other: Days) -> Days {
  claim every day: Int { result.has(day) == (@has(day) and other.has(day)) }

  combine(self, other, :both)
}

pub fn Days.without(self, other: Days) -> Days {
  claim every day: Int { result.has(day) == (@has(day) and not other.has(day)) }

  combine(self, other, :only_left)
}

type Operation = either | both | only_left

fn Operation.keeps(self, is_in_left: Bool, is_in_right: Bool) -> Bool {
  match self {
    :either => is_in_left or is_in_right
    :both => is_in_left and is_in_right
    :only_left => is_in_left and not is_in_right
  }
}

// Passes the edges of both sets in order. A day is in a set when an odd number have been passed.
fn combine(left: Days, right: Days, operation: Operation) -> Days {
  claim every day: Int {
    result.has(day) == operation.keeps(left.has(day), right.has(day))
  }

  var edges = List<Day>(), left_passed = 0, right_passed = 0
  while left_passed < left.edges.size or right_passed < right.edges.size {
    invariant (edges.size % 2 == 1) == operation.keeps(left_passed % 2 == 1, right_passed % 2 == 1)
    invariant are_below(edges, left.edges, left_passed)
      and are_below(edges, right.edges, right_passed)
    invariant are_below(left.edges[..left_passed], right.edges, right_passed)
    invariant are_below(right.edges[..right_passed], left.edges, left_passed)
    invariant every day: Int {
      is_inside(edges, day) == operation.keeps(
        is_inside(left.edges[..left_passed], day),
        is_inside(right.edges[..right_passed], day),
      )
    }

    spec (edges_before, left_before, right_before) =
      (edges, left.edges[..left_passed], right.edges[..right_passed])
    edge = earliest(left.edges.get(left_passed), right.edges.get(right_passed))
    if left.edges.get(left_passed) == edge { left_passed += 1 }
    if right.edges.get(right_passed) == edge { right_passed += 1 }
    is_kept = operation.keeps(left_passed % 2 == 1, right_passed % 2 == 1)
    if is_kept != (edges.size % 2 == 1) { edges.push(edge) }
    proof extend_with(edges_before, edges, edge)
    proof extend_with(left_before, left.edges[..left_passed], edge)
    proof extend_with(right_before, right.edges[..right_passed], edge)
  }

  Days { edges }
}

fn earliest(a: Day?, b: Day?) -> Day {
  if a is some(first) and b is some(second) { return min(first, second) }
  a else b else panic("one of the sets has an edge left")
}

// Whether all of `passed` come before the edge at `next`, if there is one.
spec fn are_below(passed: [Int], edges: [Int], next: Int) -> Bool {
  if 0 <= next < edges.size {
    every edge in passed { edge < edges[next] }
  } else {
    true
  }
}

// A new last edge leaves the days before it alone, and settles all of the rest.
proof fn extend_with(before: [Int], after: [Int], edge: Int) {
  require after == before or after == before + [edge]
  require every earlier in before { earlier < edge }
  claim every day: Int {
    is_inside(after, day) == if day < edge { is_inside(before, day) } else { after.size % 2 == 1 }
  }
}

proof fn overlap_is_counted(span: Span, start: Int, end: Int) {
  claim range_list(start, end).sum(day => Int(span.start <= day < span.end))
    == max(min(span.end, end) - max(span.start, start), 0)
}
