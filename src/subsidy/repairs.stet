// Works out how much of the milestone clawback each outstanding repair would restore, if it were
// made on the report's date. It leaves out upkeep.
import time { Date }
import ./coverage { Coverage }
import ./days { Days }
import ./faults { Fault, against_milestones, are_faults_of, are_seen_in, working_days }
import ./milestones { Milestone, are_milestones_of, clawbacks_agree, total_clawback }
import ./money { Rupees }
import ./network { Network }
import ./promises
import ./records { Case, Finding }
import ./report { RepairResult }
import ./routes { Part, includes }
import ./rules { clawback_after, needs_repair, works }
import ./timeline { Timeline, count_as_in, work_as_in }
import ./trial { Trial, are_repairable, is_among, is_owed, with_repairs }

// What counts towards milestones once every outstanding repair is made, and what's then still owed
// on them. `ids` are the links and villages to repair. Every `restorable` comes from one of these.
pub data Repaired { coverage: List<Coverage>, clawback: Rupees, ids: ProofOnly<List<Text>> }

pub spec fn Repaired.is_of(self, case: Case) -> Bool {
  (every id: Text { @ids.has(id) == needs_repair(case, id) })
    and count_as_in(@coverage, :after_repairs(@ids), case)
    and @clawback.units == clawback_after(case, @ids)
}

fn Repaired.new(
  take coverage: List<Coverage>,
  milestones: [Milestone],
  ids: ProofOnly<List<Text>>,
  case: ProofOnly<Case>,
) -> Repaired {
  proved require every id: Text { ids.has(id) == needs_repair(case, id) }
  proved require are_milestones_of(milestones, case)
    and count_as_in(coverage, :after_repairs(ids), case)
  claim result.is_of(case) and result.ids == ids

  proof clawbacks_agree(milestones, coverage, :after_repairs(ids), case)
  clawback = total_clawback(milestones, coverage)
  Repaired { coverage, clawback, ids }
}

// Speed needs two ways to find that coverage, and both are proved to follow the rules.
//
// This one is for a statement, and searches the map afresh. `quote` makes the repairs one by one
// on the Trial that it has anyway, which saves a report that search. But with 1,000 repairs along
// one chain, that would take a statement hundreds of times as long.
pub fn after_all_repairs(
  network: Network,
  faults: [Fault],
  milestones: [Milestone],
  case: Case,
) -> Repaired {
  proved require network.is_of(case.map, case.as_of) and are_faults_of(faults, case, network)
  proved require are_milestones_of(milestones, case)
  claim result.is_of(case) and result.ids == awaiting_repair(case)

  spec ids = awaiting_repair(case)
  remaining = faults_once_repaired(faults, case, proof_only(network), proof_only(ids))
  timeline = Timeline.in_view(network, remaining, proof_only(case), proof_only(:after_repairs(ids)))
  Repaired.new(take timeline.coverage, milestones, proof_only(ids), proof_only(case))
}

// What each open finding rejects.
pub spec fn awaiting_repair(case: Case) -> [Text] {
  claim every id: Text { result.has(id) == needs_repair(case, id) }

  case.findings.filter(each => rules.is_outstanding(case, each)).map(each => Text(each.rejects))
}

pub data Quotes { repairs: List<RepairResult>, all_made: Repaired }

// `credited` is the timeline that counts towards milestones, with no further repairs.
pub fn quote(
  network: Network,
  faults: [Fault],
  milestones: [Milestone],
  take credited: Timeline,
  case: Case,
) -> Quotes {
  proved require network.is_of(case.map, case.as_of) and are_faults_of(faults, case, network)
  proved require are_milestones_of(milestones, case)
    and credited.shows(:for_milestones, case, network)
  claim result.all_made.is_of(case)
  claim result.all_made.ids == result.repairs.map(each => each.repair)
  claim every restorable: Rupees {
    if restorable.units
        == rules.total_clawback(case, :for_milestones) - result.all_made.clawback.units {
      promises.are_repairs_right(result.repairs, restorable, case)
    }
  }

  by_part = outstanding_by_part(faults)
  parts = by_part.keys()
  spec ids = ids_of(parts, network)
  proof outstanding_parts(parts, faults, case, network)
  prove every later in 0..ids.size {
    every earlier in 0..later { ids[earlier] != ids[later] }
  }

  remaining = faults_once_repaired(faults, case, proof_only(network), proof_only(ids))
  repaired = working_days(network.accepted, remaining)
  owed = owed_after_repairs(network, milestones, credited, repaired, parts, proof_only(case))
  proof open_findings_agree(faults, case.findings, case, network)
  results = List.filled_by(
    parts.size,
    at => repair_result(
      network.ids[parts[at]],
      by_part[parts[at]],
      alone: owed.now - owed.after_one[at],
      if_last: owed.after_others[at] - owed.all_made.clawback,
      case: case,
    ),
  )

  prove results.map(each => each.repair) == ids
  Quotes { repairs: results, all_made: owed.all_made }
}

// The milestone clawback with no repairs and with all of them, and for each repair, with it alone
// and with all but it.
data Owed { now: Rupees, all_made: Repaired, after_one: List<Rupees>, after_others: List<Rupees> }

fn owed_after_repairs(
  network: Network,
  milestones: [Milestone],
  take credited: Timeline,
  repaired: [Days],
  parts: [Part],
  case: ProofOnly<Case>,
) -> Owed {
  spec ids = ids_of(parts, network)
  proved require network.is_of(case.map, case.as_of) and are_milestones_of(milestones, case)
  proved require credited.shows(:for_milestones, case, network) and are_repairable(parts, network)
  proved require work_as_in(repaired, :after_repairs(ids), case, network)
  proved require every id: Text { ids.has(id) == needs_repair(case, id) }
  claim result.now.units == rules.total_clawback(case, :for_milestones)
  claim result.all_made.is_of(case) and result.all_made.ids == ids
  claim result.after_one.size == parts.size and result.after_others.size == parts.size
  claim every at, id in ids { result.after_one[at].units == clawback_after(case, [id]) }
  claim every at in 0..ids.size {
    result.after_others[at].units == clawback_after(case, ids.without(at))
  }

  spec working = credited.working
  proof repairs_add_days(working, repaired, ids, case, network)
  var trial = Trial.new(network, milestones, credited, repaired, case)
  now = trial.owed()
  var after_one = List<Rupees>()
  for at, part in parts {
    invariant trial.working == working and after_one.size == at

    owed = trial.owed_after([part])
    proof owed_by_the_rules(owed, working, repaired, [part], parts, case, network)
    after_one.push(owed)
  }

  // `after_all_repairs` says why this isn't a call of it.
  coverage = trial.coverage_after(parts)
  proof trial_has_the_days(working, repaired, parts, parts, case, network)
  all_made = Repaired.new(coverage, milestones, proof_only(ids), case)
  after_others = trial.owed_after_others(parts)
  prove every at in 0..ids.size {
    after_others[at].units == clawback_after(case, ids.without(at))
  } by {
    owed_by_the_rules(after_others[at], working, repaired, parts.without(at), parts, case, network)
    prove ids_of(parts.without(at), network) == ids.without(at)
  }

  Owed { now, all_made, after_one, after_others }
}

// One repair settles all of a part's outstanding findings.
fn outstanding_by_part(faults: [Fault]) -> Map<Part, List<Fault>> {
  claim every part: Part {
    result.has(part) == any fault in faults { fault.status.is_outstanding and fault.part == part }
  }

  claim every part, its_faults in result { its_faults == open_on(part, faults) }

  var by_part = Map<Part, List<Fault>>()
  for at, fault in faults {
    invariant every part: Part { (by_part.get(part) else []) == open_on(part, faults[..at]) }

    if fault.status.is_outstanding { by_part.get_or_insert(fault.part, []).push(fault) }
  }

  by_part
}

fn repair_result(
  id: Str,
  faults: [Fault],
  alone: Rupees,
  if_last: Rupees,
  case: Case,
) -> RepairResult {
  proved require have_ids_and_deadlines(faults, rules.open_findings(case.findings, id, case), case)
  claim promises.are_open_findings_right(result, case)
  claim result.repair == id
    and result.restores_alone == alone
    and result.restores_if_last == if_last

  RepairResult {
    repair: id,
    findings: faults.map(fault => fault.id),
    repair_by: earliest_deadline(faults),
    restores_alone: alone,
    restores_if_last: if_last,
  }
}

fn earliest_deadline(faults: [Fault]) -> Date {
  claim any fault in faults { fault.repair_by == result }
  claim every fault in faults { result.day_number() <= fault.repair_by.day_number() }

  faults.map(fault => fault.repair_by).min() else panic("a repair has at least one fault")
}

// The faults that would count against milestones if every outstanding repair were made.
fn faults_once_repaired(
  faults: [Fault],
  case: Case,
  network: ProofOnly<Network>,
  ids: ProofOnly<List<Text>>,
) -> List<Fault> {
  proved require network.is_of(case.map, case.as_of) and are_faults_of(faults, case, network)
  proved require every id: Text { ids.has(id) == needs_repair(case, id) }
  claim are_seen_in(result, :after_repairs(ids), case, network)

  repaired = faults.map(fault => fault.repaired_today(case.as_of))
  prove every at, finding in case.findings {
    repaired[at].part == network.number_of(finding.rejects) and every day: Int {
      if rules.is_in_calendar(case.as_of, day) {
        (repaired[at].status.delays_milestones and repaired[at].days.has(day))
          == rules.disables(case, :after_repairs(ids), finding, day)
      }
    }
  }

  against_milestones(repaired)
}

// The rest is the proof, which puts a trial's answers in terms of the case's own ids.

spec fn ids_of(parts: [Part], network: Network) -> [Text] {
  parts.map(part => network.ids.get(part) else "")
}

spec fn open_on(part: Int, faults: [Fault]) -> [Fault] {
  faults.filter(fault => fault.status.is_outstanding and fault.part == part)
}

spec fn have_ids_and_deadlines(faults: [Fault], findings: [Finding], case: Case) -> Bool {
  faults.size == findings.size and every at, finding in findings {
    faults[at].id == finding.id
      and faults[at].repair_by.day_number() == rules.deadline(case, finding)
  }
}

proof fn open_findings_agree(faults: [Fault], findings: [Finding], case: Case, network: Network) {
  require faults.size == findings.size
  require every at, finding in findings { faults[at].is_of(finding, case, network) }
  claim every part, id in network.ids {
    have_ids_and_deadlines(open_on(part, faults), rules.open_findings(findings, id, case), case)
  }

  if faults.size > 0 {
    last = faults.size - 1
    open_findings_agree(faults[..last], findings[..last], case, network)
    prove faults[last].status.is_outstanding == rules.is_outstanding(case, findings[last])
  }
}

proof fn outstanding_parts(parts: [Part], faults: [Fault], case: Case, network: Network) {
  require are_faults_of(faults, case, network)
  require every part: Part {
    parts.has(part) == any fault in faults { fault.status.is_outstanding and fault.part == part }
  }

  claim are_repairable(parts, network)
  claim every id: Text { ids_of(parts, network).has(id) == needs_repair(case, id) }
}

proof fn repairs_add_days(
  working: [Days],
  repaired: [Days],
  ids: [Text],
  case: Case,
  network: Network,
) {
  require work_as_in(working, :for_milestones, case, network)
  require work_as_in(repaired, :after_repairs(ids), case, network)
  claim includes(repaired, working)

  prove every part, id in network.ids {
    network.number_of(id) == part and every day: Int {
      if works(case, :for_milestones, id, day) { works(case, :after_repairs(ids), id, day) }
    }
  }
}

proof fn owed_by_the_rules(
  amount: Rupees,
  working: [Days],
  repaired: [Days],
  made: [Part],
  all: [Part],
  case: Case,
  network: Network,
) {
  spec ids = ids_of(made, network)

  require are_repairable(all, network) and every part in made { all.has(part) }
  require work_as_in(working, :for_milestones, case, network)
  require work_as_in(repaired, :after_repairs(ids_of(all, network)), case, network)
  require is_owed(amount, with_repairs(working, repaired, made), case, network)

  claim amount.units == clawback_after(case, ids)

  trial_has_the_days(working, repaired, made, all, case, network)
}

// A repair changes the days of its own part alone, so it doesn't matter that `repaired` was worked
// out with all of them made.
proof fn trial_has_the_days(
  working: [Days],
  repaired: [Days],
  made: [Part],
  all: [Part],
  case: Case,
  network: Network,
) {
  spec ids = ids_of(made, network)

  require are_repairable(all, network) and every part in made { all.has(part) }
  require work_as_in(working, :for_milestones, case, network)
  require work_as_in(repaired, :after_repairs(ids_of(all, network)), case, network)

  claim work_as_in(with_repairs(working, repaired, made), :after_repairs(ids), case, network)

  prove every id: Text { is_among(made, network.number_of(id)) == ids.has(id) }
  prove every id in ids { ids_of(all, network).has(id) }
}
