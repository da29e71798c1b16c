// What audit findings mean: which days a link or a village's connection lost, and whether that
// counts against milestones.
import time { Date }
import ./days { Days }
import ./network { Network, days_since, earliest_date }
import ./problems { Problem }
import ./promises
import ./records { Case, Finding, NetworkMap }
import ./routes { Part, is_on }
import ./rules

pub table Status   | is_outstanding: Bool | delays_milestones: Bool {
  not_found_yet    | false                | false
  repaired_in_time | false                | false
  repaired_late    | false                | true
  awaiting_repair  | true                 | true  // A repair would still be in time.
  overdue          | true                 | true
}

// `days` are those on which the part didn't work, and `repair_by` is the last day that's in time.
pub data Fault { id: Text, part: Part, days: Days, repair_by: Date, status: Status }

pub fn faults_of(case: Case, network: Network) -> List<Fault> {
  claim if succeeds { are_faults_of(result, case, network) }

  problems.refuse_reused_ids("finding", case.findings.map(finding => finding.id[..]))
  case.findings.map(finding => fault_of(finding, case, network))
}

pub spec fn are_faults_of(faults: [Fault], case: Case, network: Network) -> Bool {
  faults.size == case.findings.size
    and every at, finding in case.findings { faults[at].is_of(finding, case, network) }
}

// Whether it has the finding's part, deadline, status and days.
pub spec fn Fault.is_of(self, finding: Finding, case: Case, network: Network) -> Bool {
  @id == finding.id
    and @part == network.number_of(finding.rejects)
    and @part < network.kinds.size
    and network.kinds[@part] is :link | :village(_)
    and @repair_by.day_number() == rules.deadline(case, finding)
    and @status == rules.status(case, finding)
    and every day: Int {
      @days.has(day)
        == (rules.is_broken(case, finding, day) and rules.is_in_calendar(case.as_of, day))
    }
}

fn fault_of(finding: Finding, case: Case, network: Network) -> Fault {
  claim if succeeds { result.is_of(finding, case, network) }

  part = network.rejectable_called(finding.rejects)
    else fail Problem.unknown("finding {finding.id}", "link or village", finding.rejects)
  repair_by =
    finding.found.plus_days(case.terms.repair_days) else fail Problem.period_too_long(finding.id)
  status = status_of(finding, repair_by, case.as_of)
  Fault { id: finding.id, part, days: days_broken(finding, case.as_of), repair_by, status }
}

// If an audit rejects accepted work, it can't have been mended before that acceptance. Work that
// was rejected first can. The report's date makes no difference.
pub fn refuse_misdated_repairs(findings: [Finding], network: Network, map: ProofOnly<NetworkMap>) {
  proved require network.has_dates_of(map)
  claim succeeds == promises.has_no_misdated_repair(findings, map)
  claim if fails {
    fails :repaired_before_acceptance(id, rejects, repaired, accepted)
      and promises.is_first_misdated(id, rejects, repaired, accepted, findings, map)
  }

  for finding in findings {
    if finding.repaired is some(repaired)
        and network.acceptance_date(finding.rejects) is some(accepted)
        and repaired < accepted <= finding.found {
      fail Problem.repaired_before_acceptance(finding.id, finding.rejects, repaired, accepted)
    }
  }
}

fn status_of(finding: Finding, repair_by: Date, as_of: Date) -> Status {
  if finding.found > as_of { return :not_found_yet }
  if finding.repaired is some(repaired) and repaired <= as_of {
    return if repaired <= repair_by { :repaired_in_time } else { :repaired_late }
  }

  if as_of <= repair_by { :awaiting_repair } else { :overdue }
}

// The part works again on the day of its repair.
fn days_broken(finding: Finding, as_of: Date) -> Days {
  if finding.found > as_of { return Days.empty() }
  broken = days_since(finding.failed_from else earliest_date, as_of)
  broken.without(days_since(finding.repaired, as_of))
}

// What this fault would be if it were repaired on the report's date, unless it has been already.
pub fn Fault.repaired_today(self, as_of: Date) -> Fault {
  status: Status = match @status {
    :awaiting_repair => :repaired_in_time
    :overdue => :repaired_late
    :not_found_yet | :repaired_in_time | :repaired_late => return self
  }

  Fault { ..self, status, days: @days.without(days_since(as_of, as_of)) }
}

// For milestones, a fault that was repaired in time never happened.
pub fn against_milestones(faults: [Fault]) -> List<Fault> {
  claim every part: Int, day: Int {
    is_faulty(result, part, day) == any fault in faults {
      fault.status.delays_milestones and fault.part == part and fault.days.has(day)
    }
  }

  faults.filter(fault => fault.status.delays_milestones)
}

// Whether these faults take away just the days that the findings do in this view.
pub spec fn are_seen_in(faults: [Fault], view: rules.View, case: Case, network: Network) -> Bool {
  every id: Text, day: Int {
    if rules.is_in_calendar(case.as_of, day) {
      is_faulty(faults, network.number_of(id), day) == any finding in case.findings {
        finding.rejects == id and rules.disables(case, view, finding, day)
      }
    }
  }
}

// The days on which each part was accepted, and none of these faults affected it.
pub fn working_days(accepted: [Days], faults: [Fault]) -> List<Days> {
  claim result.size == accepted.size
  claim every part: Int, day: Int {
    is_on(result, part, day) == (is_on(accepted, part, day) and not is_faulty(faults, part, day))
  }

  var working = copy accepted
  for fault in faults {
    working[fault.part] = working[fault.part].without(fault.days)
  }

  working
}

pub spec fn is_faulty(faults: [Fault], part: Int, day: Int) -> Bool {
  any fault in faults { fault.part == part and fault.days.has(day) }
}
