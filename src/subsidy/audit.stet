// The library's entry point: `recalculate` turns a Case into a Report. It uses no files or clock.
import ./network { Network }
import ./records { Case }
import ./report { Report, VillageResult, periods_of }
import ./routes

// Fails with a Problem if the records contradict each other.
pub fn recalculate(case: Case) -> Report uses nothing {
  network = Network.of(case.map, case.as_of)
  connected = routes.connected_days(network.layout, network.accepted)
  villages = network.districts.flat_map(district => district.villages.map(village => {
    VillageResult {
      id: network.ids[village],
      district: district.name,
      connected: periods_of(connected[village]),
    }
  }))

  Report { as_of: case.as_of, villages }
}
