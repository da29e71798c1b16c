// How many of a district's villages were connected on each day.
import ./days { Day, Days }
import ./routes { Part, is_on }

// From `day` on, the count is higher by `step`.
data Change { day: Day, step: Int }

pub type Coverage { changes: List<Change> }
  claim every later in 0..@changes.size {
    every earlier in 0..later { @changes[earlier].day < @changes[later].day }
  }

spec fn total_by(changes: [Change], day: Int) -> Int {
  changes.sum(change => if change.day <= day { change.step } else { 0 })
}

pub spec fn Coverage.count_on(self, day: Int) -> Int { total_by(@changes, day) }

// `connected` has the days of every part of the network, and `villages` picks the district's.
pub fn Coverage.of(villages: [Part], connected: [Days]) -> Coverage {
  claim every day: Int {
    result.count_on(day) == villages.count(village => is_on(connected, village, day))
  }

  var coverage = Coverage { changes: [] }
  for village in villages { coverage.add(connected[village], 1) }

  coverage
}

// The first day on which at least `needed` villages were connected at once.
pub fn Coverage.first_day_with(self, needed: Int) -> Day? {
  require needed > 0
  claim if result is some(first) { @count_on(first) >= needed }
  claim every day: Int {
    if @count_on(day) >= needed { result is some(first) and first <= day }
  }

  var count = 0
  for at, change in @changes {
    invariant count == @changes[..at].sum(each => each.step) and count < needed

    count += change.step
    if count >= needed { return change.day }
  }

  none
}

// The most villages that had been connected at once, as time went on. `highest[n]` is for the
// coverage's first n changes.
pub type Peaks { pub readonly coverage: read Coverage, highest: List<Int> }
  claim @highest.size == @coverage.changes.size + 1
  claim every passed, peak in @highest { peak == peak_of(@coverage.changes[..passed]) }

pub fn Coverage.peaks(self) -> Peaks {
  claim identical(result.coverage, self)

  var count = 0
  var highest: List<Int> = [0]
  for at, change in @changes {
    invariant count == @changes[..at].sum(each => each.step) and highest.size == at + 1

    count += change.step
    highest.push(max(highest[at], count))
  }

  Peaks { coverage: self, highest }
}

// The most on any day up to and including `last`.
pub fn Peaks.through(self, last: Day) -> Int {
  claim result >= 0 and @coverage.has_peak_through(last, result)

  passed = @coverage.changes.partition_point(change => change.day <= last)
  proof peak_is_exact(@coverage, passed, last)
  @highest[passed]
}

pub fn Peaks.ever(self) -> Int {
  claim @coverage.has_peak(result)

  last = @coverage.changes.last() else return 0
  @through(last.day)
}

// Counts one more village on these days, or with a step of -1, one fewer.
pub fn Coverage.add(edit self, days: Days, step: Int) {
  claim every day: Int {
    @count_on(day) == (old self).count_on(day) + if days.has(day) { step } else { 0 }
  }

  spans = days.spans()
  for at, span in spans {
    invariant every day: Int {
      @count_on(day)
        == (old self).count_on(day) + step * spans[..at].count(each => each.start <= day < each.end)
    }

    @shift_from(span.start, step)
    @shift_from(span.end, -step)
  }
}

fn Coverage.shift_from(edit self, first: Day, step: Int) {
  claim every day: Int {
    @count_on(day) == (old self).count_on(day) + if first <= day { step } else { 0 }
  }

  at = @changes.partition_point(change => change.day < first)
  if at < @changes.size and @changes[at].day == first {
    @changes[at].step += step
  } else {
    @changes.insert(at, Change { day: first, step })
  }
}

// The rest is the proof.

pub spec fn Coverage.has_peak_through(self, last: Int, peak: Int) -> Bool {
  (peak == 0 or any day: Int { day <= last and @count_on(day) == peak }) and every day: Int {
    if day <= last { @count_on(day) <= peak }
  }
}

pub spec fn Coverage.has_peak(self, peak: Int) -> Bool {
  peak >= 0
    and (peak == 0 or any day: Int { @count_on(day) == peak })
    and every day: Int { @count_on(day) <= peak }
}

spec fn peak_of(changes: [Change]) -> Int {
  claim result >= 0

  if changes.size == 0 { return 0 }
  max(peak_of(changes[..changes.size - 1]), changes.sum(each => each.step))
}

proof fn peak_is_exact(coverage: Coverage, passed: Int, last: Int) {
  require 0 <= passed <= coverage.changes.size and last <= Int.max_value()
  require every at, change in coverage.changes { (change.day <= last) == (at < passed) }
  claim coverage.has_peak_through(last, peak_of(coverage.changes[..passed]))

  if passed > 0 {
    since = coverage.changes[passed - 1].day
    peak_is_exact(coverage, passed - 1, since - 1)
    prove every day: Int {
      if since <= day <= last {
        coverage.count_on(day) == coverage.changes[..passed].sum(each => each.step)
      }
    }

    prove coverage.count_on(last) == coverage.changes[..passed].sum(each => each.step)
  }
}
