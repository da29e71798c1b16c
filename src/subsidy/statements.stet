// One builder's part of a report, which can be sent to that builder.
import json { Json }
import time { Date }
import ./audit { report_on }
import ./faults { Status }
import ./records { Case, Transfer }
import ./repeats { possible_repeats }
import ./report {
  Account, DuplicateResult, FindingResult, MilestoneResult, PossibleRepeat, Report, UpkeepResult,
}

// It has no repairs, since their amounts span builders. Its lists are in the case's order.
pub data Statement {
  as_of: Date,
  account: Account,
  milestones: List<MilestoneResult>,
  upkeep: List<UpkeepResult>,  // just the payments with a day that was lost
  duplicates: List<DuplicateResult>,
  recoveries: List<Transfer>,  // those made by `as_of`, as with refunds
  refunds: List<Transfer>,
  findings: List<StatementFinding>,                // those that cut off any of its villages
  possible_repeats: List<PossibleRepeat>? = none,  // if there are any
}

pub Statement is Json

pub data StatementFinding {
  id: Text,
  rejects: Text?,  // none if it's another builder's village
  status: Status,
  repair_by: Date,
  cut_off: List<Text>,  // just this builder's villages
}

// Returns none if no district names that builder.
pub fn statement_for(case: Case, builder: Str) -> Statement? uses nothing {
  report = report_on(case, :for_statement(builder))
  accounts = try report.accounts
  account = try accounts.builders.first_where(each => each.name == builder)
  districts = Set.of(account.districts.map(each => each.name))
  var is_own = Map<Text, Bool>()
  for district in case.map.districts {
    for village in district.villages { is_own[village.id] = district.builder == builder }
  }

  recoveries = made_by(case.as_of, builder, case.payments.recoveries)
  refunds = made_by(case.as_of, builder, case.payments.refunds)
  Statement {
    as_of: report.as_of,
    account,
    milestones: report.milestones.filter(each => districts.has(each.district)),
    upkeep: report.upkeep.filter(each => is_own[each.village]),
    duplicates: report.duplicates.filter(each => is_own[each.village]),
    recoveries,
    refunds,
    findings: report.findings.filter_map(finding => own_part(finding, is_own)),
    possible_repeats: possible_repeats(recoveries, refunds, case.as_of),
  }
}

fn made_by(as_of: Date, builder: Str, transfers: [Transfer]) -> List<Transfer> {
  transfers.filter(each => each.builder == builder and each.paid_on <= as_of)
}

// `is_own` has every village on the map, and no link.
fn own_part(finding: FindingResult, is_own: Map<Text, Bool>) -> StatementFinding? {
  if finding.cut_off.is_empty() { return none }
  StatementFinding {
    id: finding.id,
    rejects: if is_own.get(finding.rejects) == false { none } else { finding.rejects },
    status: finding.status,
    repair_by: finding.repair_by,
    cut_off: finding.cut_off,
  }
}
