// Traces each fault to the villages downstream that it helped to cut off. This explains a loss, and
// no amount depends on it.
import ./days { Days }
import ./faults { Fault }
import ./network { Network }
import ./routes { Part }
import ./upstream { Upstream }

// Returns the villages for each fault, in the map's order. `cut_off` has the days on which each
// part had a route on paper, but none that worked.
pub fn trace_faults(network: Network, faults: [Fault], cut_off: [Days]) -> List<List<Part>> {
  upstream = Upstream.of(network)
  faults.map(fault => {
    parts = downstream(network, fault, upstream, cut_off)
    parts.filter(part => network.kinds[part] is :village(_)).sorted()
  })
}

// Follows the fault's days through parts that were cut off on them, but never a step upstream.
fn downstream(network: Network, fault: Fault, upstream: Upstream, cut_off: [Days]) -> List<Part> {
  var reached = Map<Part, Days>(), pending = Deque<(Part, Days)>()
  pending.push_back((fault.part, fault.days))
  while pending.pop_front() is some((part, days)) {
    var fresh = days.intersection(cut_off[part])
    if reached.get(part) is some(known) { fresh = fresh.without(known) }
    if fresh.is_empty() { continue }
    edit all_days = reached.get_or_insert(part, Days.empty())
    all_days = all_days.union(fresh)
    for neighbor in network.layout.neighbors[part] {
      pending.push_back((neighbor, upstream.open_days(part, neighbor, fresh)))
    }
  }

  reached.keys()
}
