// Traces each fault to the villages downstream that it helped to cut off. This explains a loss, and
// no amount depends on it.
import bitset { BitSet }
import ./days { Days }
import ./faults { Fault }
import ./network { Network }
import ./part_set { PartSet }
import ./routes { Part, Pending, is_earlier }
import ./upstream { Upstream }

// Returns which of the `villages` each fault cut off, in the map's order. `cut_off` has the days on
// which each part had a route on paper, but none that worked.
pub fn trace_faults(
  network: Network,
  faults: [Fault],
  cut_off: [Days],
  villages: [Part],
) -> List<PartSet> {
  upstream = Upstream.of(network)
  matters = leading_to(villages, network, upstream, cut_off)
  is_wanted = BitSet.of(villages)
  faults.map(fault => {
    parts = downstream(network, fault, upstream, cut_off, matters)
    PartSet.of(parts.filter(part => is_wanted.has(part)))
  })
}

// The parts from which a fault might ever be traced to one of these villages.
fn leading_to(villages: [Part], network: Network, upstream: Upstream, cut_off: [Days]) -> BitSet {
  var pending = villages.filter(village => not cut_off[village].is_empty())
  var found = BitSet.of(pending)
  while pending.pop() is some(to) {
    for from in network.layout.neighbors[to] {
      if upstream.open_days(from, to, cut_off[from]).is_empty() { continue }
      if found.add(from) { pending.push(from) }
    }
  }

  found
}

// Follows the fault's days through parts that were cut off on them, but never a step upstream.
fn downstream(
  network: Network,
  fault: Fault,
  upstream: Upstream,
  cut_off: [Days],
  matters: BitSet,
) -> List<Part> {
  var reached = Map<Part, Days>(), pending = Heap<Pending>()
  lost = fault.days.intersection(cut_off[fault.part])
  first_lost = lost.first() else return []
  reached[fault.part] = lost
  pending.push(Pending { part: fault.part, since: first_lost }, is_earlier)
  while pending.pop(is_earlier) is some(next) {
    from = next.part
    for to in network.layout.neighbors[from] {
      if not matters.has(to) { continue }
      var fresh = upstream.open_days(from, to, reached[from]).intersection(cut_off[to])
      if reached.get(to) is some(known) { fresh = fresh.without(known) }
      since = fresh.first() else continue
      edit all_days = reached.get_or_insert(to, Days.empty())
      all_days = all_days.union(fresh)
      pending.push(Pending { part: to, since }, is_earlier)
    }
  }

  reached.keys()
}
