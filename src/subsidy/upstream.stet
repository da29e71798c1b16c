// Finds what was upstream of each part, and until when. A ring has no one direction, so a part is
// upstream of another only on the days when all of the other's routes pass it, on paper.
//
// Fiber is only ever added to the map. So the parts are visited in the order that they got a route,
// each fed by the first neighbor to have one, which is upstream until a ring is closed around it.
import graph { UnionFind }
import ./days { Day, Days }
import ./network { Network }
import ./routes { Part }

// `feeds` has an item for each part. An exchange has none, and nor has a part with no route.
pub type Upstream { feeds: List<Feed?> }

// `bypassed` is the first day on which the part had a route that avoids its `feeder`.
data Feed { feeder: Part, bypassed: Day? }

// Whether a part is upstream of one of its neighbors on that day.
pub fn Upstream.is_upstream(self, part: Part, of: Part, day: Day) -> Bool {
  @until(part, of) is some(until) and day < until
}

// Those of the `days` on which it isn't.
pub fn Upstream.days_not_upstream(self, part: Part, of: Part, days: Days) -> Days {
  until = @until(part, of) else return days
  days.intersection(Days.between(until, Int.max_value()))
}

// A part is upstream of its neighbor before this day, and never from then on. Most never are, and
// returning none for them saves a search from waiting for a day that it doesn't need.
fn Upstream.until(self, part: Part, of: Part) -> Day? {
  feed = try @feeds[of]
  if feed.feeder != part { return none }
  feed.bypassed else Int.max_value()
}

pub fn Upstream.of(network: Network) -> Upstream {
  var tree = Tree { stop_of: List.filled(network.ids.size, none) }
  for exchange in network.layout.exchanges { tree.add(exchange, none, Int.min_value()) }

  while tree.pending.pop(is_earlier) is some(next) {
    part = tree.stops[next.stop].part
    tree.stops[next.stop].is_visited = true
    for neighbor in network.layout.neighbors[part] {
      if tree.stop_of[neighbor] is some(other) {
        if tree.stops[other].is_visited and tree.stops[next.stop].feeder != neighbor {
          tree.close_ring(next.stop, other, next.day)
        }
      } else if network.accepted[neighbor].first() is some(accepted) {
        tree.add(neighbor, part, max(next.day, accepted))
      }
    }
  }

  Upstream { feeds: tree.feeds() }
}

// Stops are numbered as they're found, so a later stop never has an earlier-visited feeder. A stop
// is merged in `rings` once its `bypass` is set. So the root of its set, which is the smallest, is
// the stop whose feeder is the nearest part upstream.
type Tree {
  stops: List<Stop> = [],
  stop_of: List<Size?>,
  pending: Heap<Pending> = Heap(),
  rings: UnionFind = UnionFind(),
}

data Stop { part: Part, feeder: Part?, is_visited: Bool = false, bypass: Bypass = :not_yet }

// Two stops with one feeder, and a ring between them, get a route around it on the same day.
type Bypass = not_yet | since(Day) | same_as(Size)

// A stop, and the day on which it gets a route.
data Pending { stop: Size, day: Day }

fn is_earlier(a: Pending, b: Pending) -> Bool { a.day < b.day }

fn Tree.add(edit self, part: Part, feeder: Part?, day: Day) {
  @stop_of[part] = @stops.size
  @pending.push(Pending { stop: @stops.size, day }, is_earlier)
  @stops.push(Stop { part, feeder })
}

// Climbs from both ends of a new connection until they meet, and bypasses each feeder on the way.
fn Tree.close_ring(edit self, one_end: Size, other_end: Size, day: Day) {
  loop {
    (one, other) = (@rings.find(one_end), @rings.find(other_end))
    if one == other { return }
    (earlier, later) = (min(one, other), max(one, other))
    if @stops[later].feeder is some(feeder) and @stops[earlier].feeder != feeder {
      @stops[later].bypass = :since(day)
      _ = @rings.union(later, @stop_of[feeder] else panic("a feeder is a stop"))
    } else {
      @stops[later].bypass = :same_as(earlier)
      _ = @rings.union(later, earlier)
    }
  }
}

fn Tree.feeds(self) -> List<Feed?> {
  var feeds = List<Feed?>.filled(@stop_of.size, none)
  for stop in @stops {
    feeder = stop.feeder else continue
    bypassed: Day? = match stop.bypass {
      :not_yet => none
      :since(day) => day
      :same_as(earlier) =>
        (feeds[@stops[earlier].part] else panic("it has that feeder too")).bypassed
    }

    feeds[stop.part] = Feed { feeder, bypassed }
  }

  feeds
}
