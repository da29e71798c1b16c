// The history of a network under one set of faults.
import ./coverage { Coverage }
import ./days { Days }
import ./faults { Fault, working_days }
import ./network { Network }
import ./routes { connected_days }

// `working` and `connected` have an item for each part, and `coverage` one for each district.
pub data Timeline { working: List<Days>, connected: List<Days>, coverage: List<Coverage> }

pub fn Timeline.of(network: Network, faults: [Fault]) -> Timeline {
  working = working_days(network.accepted, faults)
  connected = connected_days(network.layout, working)
  coverage = network.districts.map(district => Coverage.of(district.villages, connected))
  Timeline { working, connected, coverage }
}
