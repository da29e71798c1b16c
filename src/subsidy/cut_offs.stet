// Lists who was cut off: when each village was, and which villages each finding cut off.
import ./days { Days }
import ./faults { Fault, are_faults_of }
import ./network { Network }
import ./promises
import ./records { Case }
import ./report { FindingResult, VillageResult, periods_of }
import ./routes { Part, is_on }
import ./rules
import ./tracing { trace_faults }

// The days on which each part had a route on paper, but none that worked.
pub fn cut_off_days(on_paper: [Days], actual: [Days]) -> List<Days> {
  claim every part: Int, day: Int {
    is_on(result, part, day) == (is_on(on_paper, part, day) and not is_on(actual, part, day))
  }

  List.filled_by(on_paper.size, part => on_paper[part].without(actual[part]))
}

// Only the `villages` are traced. Each finding lists all of those that it cut off, or else just the
// first `max_villages`.
pub fn finding_results(
  network: Network,
  faults: [Fault],
  cut_off: [Days],
  villages: [Part],
  max_villages: Size?,
  case: ProofOnly<Case>,
) -> List<FindingResult> {
  proved require are_faults_of(faults, case, network)
  claim promises.are_findings_right(result, case)

  traced = trace_faults(network, faults, cut_off, villages)
  List.filled_by(faults.size, at => {
    count = traced[at].count()
    listed = traced[at].lowest(max_villages else count)
    FindingResult {
      id: faults[at].id,
      rejects: network.ids[faults[at].part],
      status: faults[at].status,
      repair_by: faults[at].repair_by,
      cut_off: listed.map(village => network.ids[village]),
      more_cut_off: if listed.size < count { count - listed.size } else { none },
    }
  })
}

pub fn village_results(
  network: Network,
  connected: [Days],
  cut_off: [Days],
  case: ProofOnly<Case>,
) -> List<VillageResult> {
  proved require network.has_districts(case.map.districts)
  proved require every id: Text, day: Int {
    is_on(connected, network.number_of(id), day) == rules.is_connected(case, :actual, id, day)
      and is_on(cut_off, network.number_of(id), day) == rules.is_cut_off(case, id, day)
  }

  claim promises.are_villages_right(result, case.map.districts, case)

  var results = List<VillageResult>()
  for at, district in network.districts {
    listed = district.villages.map(village => VillageResult {
      id: network.ids[village],
      district: district.name,
      connected: periods_of(connected[village]),
      cut_off: periods_of(cut_off[village]),
    })

    prove promises.is_district_right(listed, case.map.districts[at], case)
    results.append(listed)
  }

  results
}
