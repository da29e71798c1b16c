// Traces each fault to the villages downstream that it helped to cut off. This explains a loss, and
// no amount depends on it.
import graph { Dominators, Graph }
import ./days { Days }
import ./faults { Fault }
import ./network { Network }
import ./routes { Part }

// Returns the villages for each fault, in the map's order. `cut_off` has the days on which each
// part had a route on paper, but none that worked.
pub fn trace_faults(network: Network, faults: [Fault], cut_off: [Days]) -> List<List<Part>> {
  dominators = dominators_of(network)
  faults.map(fault => {
    parts = downstream(network, fault, dominators.immediate_dominator(fault.part), cut_off)
    parts.filter(part => network.kinds[part] is :village(_)).sorted()
  })
}

// A ring has no one direction, so "upstream" has to be defined by dominators: a part's dominator is
// the nearest part that all of its routes pass through. The extra node stands for any exchange.
fn dominators_of(network: Network) -> Dominators {
  any_exchange = network.ids.size
  accepted = Graph.filled_by(any_exchange + 1, (edges, from) => {
    neighbors = if from == any_exchange {
      network.layout.exchanges
    } else {
      network.layout.neighbors[from]
    }

    for part in neighbors {
      if not network.accepted[part].is_empty() { edges.add(part) }
    }
  })

  accepted.dominators(any_exchange)
}

// Follows the fault's days through parts that were cut off on them, but never back to `upstream`.
fn downstream(network: Network, fault: Fault, upstream: Part?, cut_off: [Days]) -> List<Part> {
  var reached = Map<Part, Days>(), pending = Deque<(Part, Days)>()
  pending.push_back((fault.part, fault.days))
  while pending.pop_front() is some((part, days)) {
    if part == upstream { continue }
    var fresh = days.intersection(cut_off[part])
    if reached.get(part) is some(known) { fresh = fresh.without(known) }
    if fresh.is_empty() { continue }
    edit all_days = reached.get_or_insert(part, Days.empty())
    all_days = all_days.union(fresh)
    for neighbor in network.layout.neighbors[part] { pending.push_back((neighbor, fresh)) }
  }

  reached.keys()
}
