// One builder's part of a report, which can be sent to that builder.
import json { Json }
import time { Date }
import ./assessment { assess }
import ./checked { Checked }
import ./cut_offs { cut_off_days, finding_results }
import ./faults { Status }
import ./network { Network }
import ./promises
import ./records { Case, Transfer }
import ./repairs { after_all_repairs, awaiting_repair }
import ./repeats { possible_repeats }
import ./report {
  Account, DuplicateResult, FindingResult, MilestoneResult, PossibleRepeat, UpkeepResult,
}
import ./routes { Part }
import ./timeline { Timelines }

// It has no repairs, since their amounts span builders. Its lists are in the case's order.
pub data Statement {
  as_of: Date,
  account: Account,
  milestones: List<MilestoneResult>,
  upkeep: List<UpkeepResult>,  // just the payments with a day that was lost
  duplicates: List<DuplicateResult>,
  recoveries: List<Transfer>,  // those made by `as_of`, as with refunds
  refunds: List<Transfer>,
  findings: List<StatementFinding>,                // those that cut off any of its villages
  possible_repeats: List<PossibleRepeat>? = none,  // if there are any
}

pub Statement is Json

pub data StatementFinding {
  id: Text,
  rejects: Text?,  // none if it's another builder's village
  status: Status,
  repair_by: Date,
  cut_off: List<Text>,  // just this builder's villages
}

// Returns none if no district names that builder. It doesn't start from a Report, since the single
// repairs and other builders' villages can take far longer than all that it needs.
pub fn statement_for(case: Case, builder: Str) -> Statement? uses nothing {
  claim if succeeds and result is some(statement) {
    statement.account.name == builder
      and promises.is_account_right(statement.account, awaiting_repair(case), case)
  }

  checked = Checked.of(case)
  Checked { network, faults, milestones, .. } = checked
  Timelines { on_paper, actual, credited } = Timelines.of(network, faults, proof_only(case))
  repaired = after_all_repairs(network, faults, milestones, case)
  assessment = assess(case, checked, on_paper, actual, credited.coverage, repaired)
  accounts = try assessment.accounts
  account = try accounts.builders.first_where(each => each.name == builder)

  cut_off = cut_off_days(on_paper.connected, actual.connected)
  villages = villages_of(builder, case, network)
  findings = finding_results(network, faults, cut_off, villages, none, proof_only(case))
  districts = Set.of(account.districts.map(each => each.name))
  var is_own = Map<Text, Bool>()
  for district in case.map.districts {
    for village in district.villages { is_own[village.id] = district.builder == builder }
  }

  recoveries = made_by(case.as_of, builder, case.payments.recoveries)
  refunds = made_by(case.as_of, builder, case.payments.refunds)
  Statement {
    as_of: case.as_of,
    account,
    milestones: assessment.milestones.filter(each => districts.has(each.district)),
    upkeep: assessment.upkeep.filter(each => is_own[each.village]),
    duplicates: assessment.duplicates.filter(each => is_own[each.village]),
    recoveries,
    refunds,
    findings: findings.filter_map(finding => own_part(finding, is_own)),
    possible_repeats: possible_repeats(recoveries, refunds, case.as_of),
  }
}

fn villages_of(builder: Str, case: Case, network: Network) -> List<Part> {
  var villages = List<Part>()
  for at, district in case.map.districts {
    if district.builder == builder { villages.extend(network.districts[at].villages) }
  }

  villages
}

fn made_by(as_of: Date, builder: Str, transfers: [Transfer]) -> List<Transfer> {
  transfers.filter(each => each.builder == builder and each.paid_on <= as_of)
}

// `is_own` has every village on the map, and no link.
fn own_part(finding: FindingResult, is_own: Map<Text, Bool>) -> StatementFinding? {
  if finding.cut_off.is_empty() { return none }
  StatementFinding {
    id: finding.id,
    rejects: if is_own.get(finding.rejects) == false { none } else { finding.rejects },
    status: finding.status,
    repair_by: finding.repair_by,
    cut_off: finding.cut_off,
  }
}
