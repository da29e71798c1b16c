// The history of a network under one set of faults.
import ./coverage { Coverage }
import ./days { Days }
import ./faults { Fault, against_milestones, are_faults_of, are_seen_in, is_faulty, working_days }
import ./network { Network }
import ./records { Case }
import ./routes { Route, are_exact, connected_days, has_route, is_on, is_route, route_counts }
import ./rules { Trail, View, is_connected, is_working_route, works }

// `working` and `connected` have an item for each part, and `coverage` one for each district.
pub data Timeline { working: List<Days>, connected: List<Days>, coverage: List<Coverage> }

pub fn Timeline.of(network: Network, faults: [Fault]) -> Timeline {
  claim result.working.size == network.ids.size and result.connected.size == network.ids.size
  claim every part: Int, day: Int {
    is_on(result.working, part, day)
      == (is_on(network.accepted, part, day) and not is_faulty(faults, part, day))
  }

  claim every part: Int, day: Int {
    is_on(result.connected, part, day) == has_route(network.layout, result.working, part, day)
  }

  claim result.coverage.size == network.districts.size
  claim every at, district in network.districts {
    every day: Int {
      result.coverage[at].count_on(day)
        == district.villages.count(village => is_on(result.connected, village, day))
    }
  }

  working = working_days(network.accepted, faults)
  connected = connected_days(network.layout, working)
  coverage = network.districts.map(district => Coverage.of(district.villages, connected))
  Timeline { working, connected, coverage }
}

// What the map says, what truly happened, and what counts towards milestones.
pub data Timelines { on_paper: Timeline, actual: Timeline, credited: Timeline }

pub fn Timelines.of(network: Network, faults: [Fault], case: ProofOnly<Case>) -> Timelines {
  proved require network.is_of(case.map, case.as_of) and are_faults_of(faults, case, network)
  claim result.on_paper.shows(:on_paper, case, network)
  claim result.actual.shows(:actual, case, network)
  claim result.credited.shows(:for_milestones, case, network)

  Timelines {
    on_paper: Timeline.in_view(network, [], case, proof_only(:on_paper)),
    actual: Timeline.in_view(network, faults, case, proof_only(:actual)),
    credited: Timeline.in_view(
      network,
      against_milestones(faults),
      case,
      proof_only(:for_milestones),
    ),
  }
}

pub fn Timeline.in_view(
  network: Network,
  faults: [Fault],
  case: ProofOnly<Case>,
  view: ProofOnly<View>,
) -> Timeline {
  proved require network.is_of(case.map, case.as_of) and are_seen_in(faults, view, case, network)
  claim result.shows(view, case, network)

  timeline = Timeline.of(network, faults)
  proof routes_agree(case, view, network, timeline.working)
  timeline
}

// The rest is the proof that a timeline, which numbers its parts, agrees with the case's records.

pub spec fn Timeline.is_exact(self, network: Network) -> Bool {
  are_exact(@connected, network.layout, @working) and are_counts_of(@coverage, network, @connected)
}

pub spec fn Timeline.shows(self, view: View, case: Case, network: Network) -> Bool {
  @is_exact(network)
    and work_as_in(@working, view, case, network)
    and are_connected_as_in(@connected, view, case, network)
    and count_as_in(@coverage, view, case)
}

pub spec fn are_connected_as_in(
  connected: [Days],
  view: View,
  case: Case,
  network: Network,
) -> Bool {
  every id: Text, day: Int {
    is_on(connected, network.number_of(id), day) == is_connected(case, view, id, day)
  }
}

pub spec fn count_as_in(coverage: [Coverage], view: View, case: Case) -> Bool {
  coverage.size == case.map.districts.size and every at, district in case.map.districts {
    every day: Int {
      coverage[at].count_on(day) == rules.connected_count(case, view, district, day)
    }
  }
}

pub spec fn are_counts_of(coverage: [Coverage], network: Network, connected: [Days]) -> Bool {
  coverage.size == network.districts.size and every at, district in network.districts {
    every day: Int {
      coverage[at].count_on(day)
        == district.villages.count(village => is_on(connected, village, day))
    }
  }
}

pub spec fn work_as_in(working: [Days], view: View, case: Case, network: Network) -> Bool {
  working.size == network.ids.size and every id: Text, day: Int {
    is_on(working, network.number_of(id), day) == works(case, view, id, day)
  }
}

// A route through the network's numbered parts is a route on the map, and the other way round.
pub proof fn routes_agree(case: Case, view: View, network: Network, working: [Days]) {
  require network.is_of(case.map, case.as_of) and work_as_in(working, view, case, network)
  claim every id: Text, day: Int {
    has_route(network.layout, working, network.number_of(id), day)
      == is_connected(case, view, id, day)
  }

  prove every id: Text, day: Int, route: Route {
    if is_route(network.layout, working, route.parts, day)
        and route.parts.last() == network.number_of(id) {
      is_connected(case, view, id, day)
    }
  } by {
    route_is_on_map(case, view, network, working, route, id, day)
  }

  prove every id: Text, day: Int, trail: Trail {
    if is_working_route(case, view, trail.ids, day) and trail.ids[trail.ids.size - 1] == id {
      has_route(network.layout, working, network.number_of(id), day)
    }
  } by {
    trail_is_in_network(case, view, network, working, trail, id, day)
  }
}

proof fn route_is_on_map(
  case: Case,
  view: View,
  network: Network,
  working: [Days],
  route: Route,
  id: Str,
  day: Int,
) {
  require network.is_of(case.map, case.as_of) and work_as_in(working, view, case, network)
  require is_route(network.layout, working, route.parts, day)
    and route.parts.last() == network.number_of(id)
  claim is_connected(case, view, id, day)

  trail = Trail { ids: route.parts.map(part => network.ids[part]) }
  prove every at, part in route.parts { network.number_of(trail.ids[at]) == part }
  trail_counts(case, view, trail, id, day)
}

proof fn trail_counts(case: Case, view: View, trail: Trail, id: Str, day: Int) {
  require is_working_route(case, view, trail.ids, day) and trail.ids[trail.ids.size - 1] == id
  claim is_connected(case, view, id, day)
}

proof fn trail_is_in_network(
  case: Case,
  view: View,
  network: Network,
  working: [Days],
  trail: Trail,
  id: Str,
  day: Int,
) {
  require network.is_of(case.map, case.as_of) and work_as_in(working, view, case, network)
  require is_working_route(case, view, trail.ids, day) and trail.ids[trail.ids.size - 1] == id
  claim has_route(network.layout, working, network.number_of(id), day)

  route = Route { parts: trail.ids.map(each => network.number_of(each)) }
  route_counts(network.layout, working, route, network.number_of(id), day)
}
