// Traces each fault to the villages downstream that it helped to cut off. This explains a loss, and
// no amount depends on it.
//
// It goes back through time, and looks at a fault only on the days when it might reach something
// new. On a mesh, thousands of faults reach the same villages on a day, so they share one search.
import bitset { BitSet }
import ./days { Day, Days }
import ./faults { Fault }
import ./network { Network }
import ./part_set { PartSet }
import ./routes { Part, Pending, is_earlier }
import ./upstream { Upstream }

// A search of all days at once costs about as much as this many of one day, and can't be shared.
const default_max_searches = 16

// Returns which of the `villages` each fault cut off. `cut_off` has the days on which each part had
// a route on paper, but none that worked. A fault that needs more than `max_searches` of its own,
// such as a hub whose branches got other routes one by one, has its remaining days traced at once.
pub fn trace_faults(
  network: Network,
  faults: [Fault],
  cut_off: [Days],
  villages: [Part],
  max_searches: Int = default_max_searches,
) -> List<PartSet> {
  var traces = faults.map(fault => Trace {
    part: fault.part,
    lost: fault.days.intersection(cut_off[fault.part]),
  })

  var turns = Heap<Turn>()
  for fault, each in traces {
    if each.lost.last() is some(day) { turns.push(Turn { fault, day }, is_later) }
  }

  var search = Search.new(network, cut_off, villages)
  while turns.pop(is_later) is some(turn) {
    if traces[turn.fault].follow(turn.day, edit search, max_searches) is some(day) {
      turns.push(Turn { ..turn, day }, is_later)
    }
  }

  traces.map(each => each.villages)
}

// A fault, and the latest day on which it has yet to be traced.
data Turn { fault: Size, day: Day }

fn is_later(a: Turn, b: Turn) -> Bool { a.day > b.day }

// `lost` has the fault's days on which its part was cut off, and `villages` those found so far.
data Trace { part: Part, lost: Days, villages: PartSet = PartSet.of([]), searches: Int = 0 }

// Adds the villages of that day, and returns the next day back that might add more.
fn Trace.follow(edit self, day: Day, edit search: Search, max_searches: Int) -> Day? {
  search.turn_to(day)
  if not search.known.has(@part) {
    if @searches == max_searches {
      remaining = @lost.intersection(Days.between(Int.min_value(), day + 1))
      @villages = @villages.union(search.over_days(@part, remaining))
      return none
    }

    @searches += 1
    search.on_day(@part, day)
  }

  reach = search.known[@part]
  @villages = @villages.union(reach.villages)
  @lost.last_through(try reach.wider_until)
}

// The villages that a part leads to on one day. What's upstream then always was, so on an earlier
// day it can only lead further through a neighboring part that's no longer cut off. `wider_until`
// is the last day on which any of those was.
data Reach { villages: PartSet, wider_until: Day? }

type Search {
  neighbors: [List<Part>],
  cut_off: [Days],
  upstream: Upstream,
  villages: BitSet,
  matters: List<Bool>,     // whether each part might lead to one of those
  is_visited: List<Bool>,  // all false between searches
  day: Day? = none,
  known: Map<Part, Frozen<Reach>> = Map(),  // on that day
}

fn Search.new(network: Network, cut_off: [Days], villages: [Part]) -> Search {
  upstream = Upstream.of(network)
  matters = leading_to(villages, network, upstream, cut_off)
  Search {
    neighbors: network.layout.neighbors,
    cut_off,
    upstream,
    villages: BitSet.of(villages),
    matters,
    is_visited: List.filled(cut_off.size, false),
  }
}

// Whether a fault on each part might ever be traced to one of these villages.
fn leading_to(
  villages: [Part],
  network: Network,
  upstream: Upstream,
  cut_off: [Days],
) -> List<Bool> {
  var leads = List.filled(cut_off.size, false)
  var pending = villages.filter(village => not cut_off[village].is_empty())
  while pending.pop() is some(to) {
    if replace(edit leads[to], true) { continue }
    for from in network.layout.neighbors[to] {
      if cut_off[from].last() is some(day) and not upstream.is_upstream(to, of: from, day: day) {
        pending.push(from)
      }
    }
  }

  leads
}

fn Search.turn_to(edit self, day: Day) {
  if replace(edit @day, day) != day { @known = Map() }
}

// A peer is a part that leads back to the start, and so has the same reach.
data Visit { part: Part, is_peer: Bool }

// Follows the parts that were cut off on that day, but never a step upstream. It adds the start and
// its peers to `known`.
fn Search.on_day(edit self, start: Part, day: Day) {
  var visits: List<Visit> = [Visit { part: start, is_peer: true }], done = 0
  var wider_until: Day? = none
  @is_visited[start] = true
  while done < visits.size {
    from = visits[done]
    done += 1
    for to in @neighbors[from.part] {
      if @is_visited[to] or not @matters[to] { continue }
      if @upstream.is_upstream(to, of: from.part, day: day) { continue }
      last_cut_off = @cut_off[to].last_through(day) else continue
      if last_cut_off < day {
        wider_until = max(wider_until else last_cut_off, last_cut_off)
        continue
      }

      @is_visited[to] = true
      is_peer = from.is_peer and not @upstream.is_upstream(from.part, of: to, day: day)
      visits.push(Visit { part: to, is_peer })
    }
  }

  villages = @villages_among(visits.map(each => each.part))
  reach = Frozen.of(Reach { villages, wider_until })
  for each in visits {
    @is_visited[each.part] = false
    if each.is_peer { @known[each.part] = reach }
  }
}

// The same for many days at once. Each part passes on the days when it was reached.
fn Search.over_days(self, start: Part, days: Days) -> PartSet {
  var reached = Map<Part, Days>(), pending = Heap<Pending>()
  reached[start] = days
  pending.push(Pending { part: start, since: Int.min_value() }, is_earlier)
  while pending.pop(is_earlier) is some(next) {
    from = next.part
    for to in @neighbors[from] {
      if not @matters[to] { continue }
      open = @upstream.days_not_upstream(to, of: from, days: reached[from])
      var fresh = open.intersection(@cut_off[to])
      if reached.get(to) is some(known) { fresh = fresh.without(known) }
      since = fresh.first() else continue
      edit all_days = reached.get_or_insert(to, Days.empty())
      all_days = all_days.union(fresh)
      pending.push(Pending { part: to, since }, is_earlier)
    }
  }

  @villages_among(reached.keys())
}

fn Search.villages_among(self, parts: [Part]) -> PartSet {
  PartSet.of(parts.filter(part => @villages.has(part)))
}
