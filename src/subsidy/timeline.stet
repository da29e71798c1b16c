// The history of a network under one set of faults.
import ./coverage { Coverage }
import ./days { Days }
import ./faults { Fault, is_faulty, working_days }
import ./network { Network }
import ./routes { connected_days, has_route, is_on }

// `working` and `connected` have an item for each part, and `coverage` one for each district.
pub data Timeline { working: List<Days>, connected: List<Days>, coverage: List<Coverage> }

pub fn Timeline.of(network: Network, faults: [Fault]) -> Timeline {
  claim every part: Int, day: Int {
    is_on(result.working, part, day)
      == (is_on(network.accepted, part, day) and not is_faulty(faults, part, day))
  }

  claim every part: Int, day: Int {
    is_on(result.connected, part, day) == has_route(network.layout, result.working, part, day)
  }

  claim result.coverage.size == network.districts.size
  claim every at, district in network.districts {
    every day: Int {
      result.coverage[at].count_on(day)
        == district.villages.count(village => is_on(result.connected, village, day))
    }
  }

  working = working_days(network.accepted, faults)
  connected = connected_days(network.layout, working)
  coverage = network.districts.map(district => Coverage.of(district.villages, connected))
  Timeline { working, connected, coverage }
}
