// The library's entry point: `recalculate` turns a Case into a Report. It uses no files or clock.
import ./faults { faults_of, working_days }
import ./network { Network }
import ./records { Case }
import ./report { FindingResult, Report, VillageResult, periods_of }
import ./routes

// Fails with a Problem if the records contradict each other.
pub fn recalculate(case: Case) -> Report uses nothing {
  network = Network.of(case.map, case.as_of)
  faults = faults_of(case.findings, network, case.terms.repair_days, case.as_of)
  connected = routes.connected_days(network.layout, working_days(network.accepted, faults))
  findings = faults.map(fault => FindingResult {
    id: fault.id,
    rejects: network.ids[fault.part],
    status: fault.status,
    repair_by: fault.repair_by,
  })

  villages = network.districts.flat_map(district => district.villages.map(village => {
    VillageResult {
      id: network.ids[village],
      district: district.name,
      connected: periods_of(connected[village]),
    }
  }))

  Report { as_of: case.as_of, findings, villages }
}
