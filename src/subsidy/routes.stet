// Finds the days on which each part of a network had a working route to an exchange.
//
// Sites and links are both just parts here, and a link is a neighbor of the sites at its ends.
import ./days { Day, Days }

// A part's position in a Layout.
pub type Part = Size

pub data Layout { neighbors: List<List<Part>>, exchanges: List<Part> }

// Days on which a part has become connected.
pub data Gain { part: Part, days: Days }

pub spec data Route { parts: List<Int> }

// A route starts at an exchange, steps from neighbor to neighbor, and works all along on that day.
pub spec fn is_route(layout: Layout, working: [Days], route: [Int], day: Int) -> Bool {
  route.size > 0
    and (any exchange in layout.exchanges { exchange == route[0] })
    and (every part in route { is_on(working, part, day) })
    and every step in 1..route.size { leads_to(layout, route[step - 1], route[step]) }
}

pub spec fn has_route(layout: Layout, working: [Days], part: Int, day: Int) -> Bool {
  any route: Route {
    is_route(layout, working, route.parts, day) and route.parts.last() == part
  }
}

pub spec fn leads_to(layout: Layout, from: Int, to: Int) -> Bool {
  0 <= from < layout.neighbors.size and any next in layout.neighbors[from] { next == to }
}

pub spec fn is_on(days_by_part: [Days], part: Int, day: Int) -> Bool {
  0 <= part < days_by_part.size and days_by_part[part].has(day)
}

pub spec fn are_exact(connected: [Days], layout: Layout, working: [Days]) -> Bool {
  connected.size == working.size and every part: Int, day: Int {
    is_on(connected, part, day) == has_route(layout, working, part, day)
  }
}

pub spec fn times_gained(gains: [Gain], part: Int, day: Int) -> Int {
  gains.count(gain => gain.part == part and gain.days.has(day))
}

// Whether the gains are just the days that were added, with none of them given twice.
pub spec fn are_added(gains: [Gain], before: [Days], after: [Days]) -> Bool {
  every part: Int, day: Int {
    Int(is_on(after, part, day)) == Int(is_on(before, part, day)) + times_gained(gains, part, day)
  }
}

// Returns each part's connected days, given the days on which each part itself worked.
pub fn connected_days(layout: Layout, working: [Days]) -> List<Days> {
  claim result.size == working.size
  claim every part: Int, day: Int {
    is_on(result, part, day) == has_route(layout, working, part, day)
  }

  var connected = List.filled(working.size, Days.empty())
  for at, exchange in layout.exchanges {
    invariant every part in 0..working.size {
      connected[part]
        == if any done in layout.exchanges[..at] { done == part } {
          working[part]
        } else {
          Days.empty()
        }
    }

    connected[exchange] = working[exchange]
  }

  proof exchanges_have_routes(layout, working)
  _ = spread(layout, working, edit connected, layout.exchanges)
  proof no_route_is_missed(layout, working, connected)
  connected
}

// Brings `connected` up to date after a link or a village has been given more working days than it
// had `before`.
pub fn reconnect(
  layout: Layout,
  working: [Days],
  edit connected: List<Days>,
  part: Part,
  before: ProofOnly<List<Days>>,
) -> List<Gain> {
  proved require are_exact(connected, layout, before)
  proved require working.size == before.size and includes(working, before)
  proved require every other in 0..working.size { other == part or working[other] == before[other] }
  proved require not layout.exchanges.has(part)
  proved require every from: Int, to: Int {
    leads_to(layout, from, to) == leads_to(layout, to, from)
  }

  claim are_exact(connected, layout, working)
  claim are_added(result, old connected, connected)

  proof routes_remain(layout, before, working)
  proof routes_are_passed_on(layout, before, connected)
  proof exchanges_have_routes(layout, before)
  var offered = Days.empty()
  for at, neighbor in layout.neighbors[part] {
    invariant every day: Int {
      offered.has(day) == any done in layout.neighbors[part][..at] { is_on(connected, done, day) }
    }

    offered = offered.union(connected[neighbor])
  }

  prove every from: Int, day: Int {
    if leads_to(layout, from, part) and is_on(connected, from, day) { offered.has(day) }
  }

  prove every from in layout.neighbors[part] {
    every day: Int {
      if is_on(connected, from, day) and is_on(working, part, day) {
        has_route(layout, working, part, day)
      }
    }
  } by {
    route_extends(layout, working, from, part)
  }

  gained = offered.intersection(working[part]).without(connected[part])
  if gained.is_empty() {
    prove every from: Int { is_passed_on(layout, working, connected, from) }
    proof no_route_is_missed(layout, working, connected)
    return []
  }

  connected[part] = connected[part].union(gained)
  prove are_routed(layout, working, connected)
  prove every from: Int {
    from == part or is_passed_on(layout, working, connected, from)
  }

  var gains = spread(layout, working, edit connected, [part])
  proof no_route_is_missed(layout, working, connected)
  gains.push(Gain { part, days: gained })
  gains
}

// Passes the days of `sources` on to everything that they lead to.
fn spread(
  layout: Layout,
  working: [Days],
  edit connected: List<Days>,
  sources: [Part],
) -> List<Gain> {
  spec was_right = are_routed(layout, working, old connected) and every part: Int {
    is_passed_on(layout, working, old connected, part) or any source in sources { source == part }
  }

  claim connected.size == old connected.size
  claim includes(connected, old connected)
  claim are_added(result, old connected, connected)
  claim if was_right { are_routed(layout, working, connected) }
  claim if was_right {
    every part: Int { is_passed_on(layout, working, connected, part) }
  }

  var gains = List<Gain>(), pending = Heap<Pending>()
  for at, part in sources {
    invariant every source in sources[..at] { is_pending(pending.items(), source) }

    pending.push(Pending { part, since: Int.min_value() }, is_earlier)
  }

  while pending.pop(is_earlier) is some(next) {
    // Every day given so far has a route, and a part with days left to pass on is still pending.
    invariant if was_right { are_routed(layout, working, connected) }
    invariant if was_right {
      every part: Int {
        is_passed_on(layout, working, connected, part) or is_pending(pending.items(), part)
      }
    }

    from = next.part
    for at, to in layout.neighbors[from] {
      invariant are_added(gains, old connected, connected)
      invariant if was_right { are_routed(layout, working, connected) }
      invariant if was_right {
        every part: Int {
          part == from
            or is_passed_on(layout, working, connected, part)
            or is_pending(pending.items(), part)
        }
      }

      invariant every done in layout.neighbors[from][..at] {
        is_offered(working, connected, from, done)
      }

      gained = connected[from].intersection(working[to]).without(connected[to])
      since = gained.first() else continue
      proof route_extends(layout, working, from, to)
      connected[to] = connected[to].union(gained)
      gains.push(Gain { part: to, days: gained })
      pending.push(Pending { part: to, since }, is_earlier)
    }
  }

  gains
}

// A part whose neighbors haven't been offered its new days, the first of which is `since`.
pub data Pending { part: Part, since: Day }

// Any order gives the same answer. Taking the earliest days first means that a mesh is crossed a
// few times, and not again for each slightly older route that turns up.
pub fn is_earlier(a: Pending, b: Pending) -> Bool { a.since < b.since }

// The rest is the proof. No day is given to a part without a route, and since the search only stops
// when every part has passed its days on, no route is missed.

spec fn are_routed(layout: Layout, working: [Days], connected: [Days]) -> Bool {
  every part: Int, day: Int {
    if is_on(connected, part, day) { has_route(layout, working, part, day) }
  }
}

pub spec fn includes(more: [Days], fewer: [Days]) -> Bool {
  every part: Int, day: Int {
    if is_on(fewer, part, day) { is_on(more, part, day) }
  }
}

spec fn is_offered(working: [Days], connected: [Days], from: Int, to: Int) -> Bool {
  every day: Int {
    if is_on(connected, from, day) and is_on(working, to, day) { is_on(connected, to, day) }
  }
}

spec fn is_passed_on(layout: Layout, working: [Days], connected: [Days], from: Int) -> Bool {
  every to: Int {
    if leads_to(layout, from, to) { is_offered(working, connected, from, to) }
  }
}

spec fn is_pending(pending: [Pending], part: Int) -> Bool {
  any entry in pending { entry.part == part }
}

proof fn exchanges_have_routes(layout: Layout, working: [Days]) {
  claim every exchange in layout.exchanges {
    every day: Int {
      if is_on(working, exchange, day) { has_route(layout, working, exchange, day) }
    }
  } by {
    if is_on(working, exchange, day) {
      route_counts(layout, working, Route { parts: [exchange] }, exchange, day)
    }
  }
}

proof fn route_extends(layout: Layout, working: [Days], from: Int, to: Int) {
  require leads_to(layout, from, to)
  claim every day: Int {
    if has_route(layout, working, from, day) and is_on(working, to, day) {
      has_route(layout, working, to, day)
    }
  }

  prove every route: Route, day: Int {
    if is_route(layout, working, route.parts, day)
        and route.parts.last() == from
        and is_on(working, to, day) {
      has_route(layout, working, to, day)
    }
  } by {
    route_counts(layout, working, Route { parts: route.parts + [to] }, to, day)
  }
}

pub proof fn route_counts(layout: Layout, working: [Days], route: Route, part: Int, day: Int) {
  require is_route(layout, working, route.parts, day) and route.parts.last() == part
  claim has_route(layout, working, part, day)
}

proof fn no_route_is_missed(layout: Layout, working: [Days], connected: [Days]) {
  require every part: Int { is_passed_on(layout, working, connected, part) }
  require every exchange in layout.exchanges {
    every day: Int {
      if is_on(working, exchange, day) { is_on(connected, exchange, day) }
    }
  }

  claim every part: Int, day: Int {
    if has_route(layout, working, part, day) { is_on(connected, part, day) }
  }

  prove every route: Route, day: Int {
    if is_route(layout, working, route.parts, day) {
      is_on(connected, route.parts[route.parts.size - 1], day)
    }
  }
}

proof fn routes_remain(layout: Layout, fewer: [Days], more: [Days]) {
  require includes(more, fewer)
  claim every part: Int, day: Int {
    if has_route(layout, fewer, part, day) { has_route(layout, more, part, day) }
  }
}

proof fn routes_are_passed_on(layout: Layout, working: [Days], connected: [Days]) {
  require are_exact(connected, layout, working)
  claim every from: Int { is_passed_on(layout, working, connected, from) }

  prove every from: Int, to: Int {
    if leads_to(layout, from, to) { is_offered(working, connected, from, to) }
  } by {
    route_extends(layout, working, from, to)
  }
}
