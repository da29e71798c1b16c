// Works out how much of the milestone clawback each outstanding repair would restore, if it were
// made on the report's date. Upkeep for days that are already lost can't be restored.
import ./days { Days }
import ./faults { Fault, against_milestones, are_faults_of, working_days }
import ./milestones { Milestone, are_milestones_of }
import ./money { Rupees }
import ./network { Network }
import ./records { Case }
import ./report { RepairResult }
import ./routes { Part, includes }
import ./timeline { Timeline }
import ./trial { Trial, are_repairable }
import ./rules

pub data Quotes { repairs: List<RepairResult>, all_together: Rupees }

// `credited` is the timeline that counts towards milestones, with no further repairs.
pub fn quote(
  network: Network,
  faults: [Fault],
  milestones: [Milestone],
  take credited: Timeline,
  case: Case,
) -> Quotes {
  proved require network.is_of(case.map, case.as_of) and are_faults_of(faults, case, network)
  proved require are_milestones_of(milestones, case)
    and credited.shows(:for_milestones, case, network)

  by_part = outstanding_by_part(faults)
  parts = by_part.keys()
  repaired = days_once_repaired(network, faults, case)
  var trial = Trial.new(network, milestones, credited, repaired, proof_only(case))
  owed_now = trial.owed()
  owed_after_one = parts.map(part => trial.owed_after([part]))
  owed_after_all = trial.owed_after(parts)
  owed_after_others = trial.owed_after_others(parts)
  results = List.filled_by(parts.size, at => RepairResult {
    repair: network.ids[parts[at]],
    findings: by_part[parts[at]].map(fault => fault.id),
    repair_by: by_part[parts[at]].map(fault => fault.repair_by).min()
      else panic("a repair has at least one fault"),
    restores_alone: owed_now - owed_after_one[at],
    restores_if_last: owed_after_others[at] - owed_after_all,
  })

  Quotes { repairs: results, all_together: owed_now - owed_after_all }
}

// One repair settles all of a part's outstanding findings.
fn outstanding_by_part(faults: [Fault]) -> Map<Part, List<Fault>> {
  claim every part: Part {
    result.has(part) == any fault in faults { fault.status.is_outstanding and fault.part == part }
  }

  var by_part = Map<Part, List<Fault>>()
  for fault in faults {
    if fault.status.is_outstanding { by_part.get_or_insert(fault.part, []).push(fault) }
  }

  by_part
}

// The days that would count towards milestones if every outstanding repair were made.
fn days_once_repaired(network: Network, faults: [Fault], case: Case) -> List<Days> {
  proved require network.is_of(case.map, case.as_of) and are_faults_of(faults, case, network)
  claim result.size == network.ids.size
  claim every id: Text, day: Int {
    if rules.works(case, :for_milestones, id, day) {
      routes.is_on(result, network.number_of(id), day)
    }
  }

  remaining = against_milestones(faults.map(fault => fault.repaired_today(case.as_of)))
  working_days(network.accepted, remaining)
}
