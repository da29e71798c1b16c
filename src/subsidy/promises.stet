// What each part of a report has to say about a case, by the rules in rules.stet. `recalculate`
// claims all of these.
import ./records { Case, District }
import ./report { FindingResult, Period, VillageResult }
import ./rules { is_connected, is_cut_off }

pub spec fn covers(periods: [Period], day: Int) -> Bool {
  any period in periods {
    period.from.day_number() <= day <= period.through.day_number()
  }
}

// Every village on the map is listed, in order, with just the days on which it had a route.
pub spec fn are_villages_right(
  results: [VillageResult],
  districts: [District],
  case: Case,
) -> Bool {
  last = districts.last() else return results.size == 0
  start = results.size - last.villages.size
  start >= 0
    and are_villages_right(results[..start], districts[..districts.size - 1], case)
    and is_district_right(results[start..], last, case)
}

pub spec fn is_district_right(results: [VillageResult], district: District, case: Case) -> Bool {
  results.size == district.villages.size and every at, village in district.villages {
    results[at].id == village.id
      and results[at].district == district.name
      and is_village_right(results[at], case)
  }
}

pub spec fn is_village_right(village: VillageResult, case: Case) -> Bool {
  every day: Int {
    covers(village.connected, day) == is_connected(case, :actual, village.id, day)
      and covers(village.cut_off, day) == is_cut_off(case, village.id, day)
  }
}

pub spec fn are_findings_right(results: [FindingResult], case: Case) -> Bool {
  results.size == case.findings.size and every at, finding in case.findings {
    results[at].id == finding.id
      and results[at].rejects == finding.rejects
      and results[at].status == rules.status(case, finding)
      and results[at].repair_by.day_number() == rules.deadline(case, finding)
  }
}
