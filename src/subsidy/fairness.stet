// Harms that must never happen to a builder. These compare whole reports, so they would also show a
// mistake in rules.stet.
import ./audit { recalculate }
import ./promises
import ./records { Case, Finding }
import ./rules { View, is_connected, is_met, total_clawback, total_upkeep_lost, works }

// However many times the same faults are reported, and in whatever order, the same amount is owed.
pub proof fn a_fault_is_charged_once(case: Case, other: Case) {
  require differ_only_in_findings(case, other)
  require are_among(case.findings, other.findings) and are_among(other.findings, case.findings)
  claim if recalculate(case) returns report and recalculate(other) returns again {
    report.totals.owed == again.totals.owed
  }

  same_days_cost_the_same(case, :for_milestones, other, :for_milestones)
  more_days_never_cost(case, :actual, other, :actual)
  more_days_never_cost(other, :actual, case, :actual)
}

// Whether each of the findings is one of `others`, perhaps under another id.
spec fn are_among(findings: [Finding], others: [Finding]) -> Bool {
  every finding in findings {
    any other in others {
      other.rejects == finding.rejects
        and other.found == finding.found
        and other.failed_from == finding.failed_from
        and other.repaired == finding.repaired
    }
  }
}

// A finding that was repaired within the allowed period moves no milestone's date and costs it
// nothing, whatever other faults there are. `without` is the case without those findings.
pub proof fn a_repair_in_time_keeps_the_date(case: Case, without: Case) {
  require differ_only_in_findings(case, without)
  require without.findings == case.findings.filter(finding => not was_mended_in_time(finding, case))
  claim if recalculate(case) returns report and recalculate(without) returns expected {
    report.milestones.size == expected.milestones.size
      and every at, milestone in report.milestones {
        milestone.reached == expected.milestones[at].reached
          and milestone.clawback == expected.milestones[at].clawback
      }
  }

  same_days_cost_the_same(case, :for_milestones, without, :for_milestones)
}

// With no other faults, that date is the original one.
pub proof fn repairs_in_time_keep_the_original_dates(case: Case) {
  require every finding in case.findings { was_mended_in_time(finding, case) }
  claim if recalculate(case) returns report {
    every milestone in report.milestones { milestone.reached == milestone.originally_reached }
  }

  same_days_cost_the_same(case, :for_milestones, case, :on_paper)
}

spec fn was_mended_in_time(finding: Finding, case: Case) -> Bool {
  finding.repaired is some(repaired)
    and repaired <= case.as_of
    and repaired.day_number() - finding.found.day_number() <= case.terms.repair_days
}

// Once the officers enter a repair, the clawback falls by just what the report said, and the
// builder loses no more upkeep.
pub proof fn a_repair_restores_its_quote(case: Case, later: Case, ids: [Text]) {
  require has_repairs_entered(later, case, ids)
  claim if recalculate(case) returns before and recalculate(later) returns after {
    restored = before.totals.milestone_clawback.units - after.totals.milestone_clawback.units
    all = before.repairs.map(each => each.repair)
    (every at, each in before.repairs {
      (if ids == [each.repair] { restored == each.restores_alone.units })
        and if ids == all.without(at) {
          restored + each.restores_if_last.units == before.totals.restorable.units
        }
    })
      and (if ids == all { restored == before.totals.restorable.units })
      and restored >= 0
      and after.totals.upkeep_lost <= before.totals.upkeep_lost
  }

  prove work_alike(case, :after_repairs(ids), later, :for_milestones)

  same_days_cost_the_same(case, :after_repairs(ids), later, :for_milestones)
  more_days_never_cost(case, :for_milestones, case, :after_repairs(ids))
  prove works_no_less(case, :actual, later, :actual)
  more_days_never_cost(case, :actual, later, :actual)
}

// Whether `later` is the case with its date entered as the repair of these links' and villages'
// open findings.
spec fn has_repairs_entered(later: Case, case: Case, ids: [Text]) -> Bool {
  differ_only_in_findings(case, later)
    and later.findings.size == case.findings.size
    and every at, finding in case.findings {
      entered = later.findings[at]
      is_repaired = ids.has(finding.rejects) and rules.is_outstanding(case, finding)
      entered.rejects == finding.rejects
        and entered.found == finding.found
        and entered.failed_from == finding.failed_from
        and entered.repaired == if is_repaired { some(case.as_of) } else { finding.repaired }
    }
}

// The report's date is never too early for an outstanding repair, whichever of the open findings
// it's entered on.
pub proof fn a_repair_today_is_never_misdated(case: Case, entered: [Finding]) {
  require entered.size == case.findings.size and every at, finding in case.findings {
    entered[at].rejects == finding.rejects
      and entered[at].found == finding.found
      and (entered[at].repaired == finding.repaired
        or (rules.is_outstanding(case, finding) and entered[at].repaired == case.as_of))
  }

  claim if recalculate(case) succeeds { promises.has_no_misdated_repair(entered, case.map) }
}

// No repair is quoted as a cost, or as restoring more than the findings took.
pub proof fn quotes_are_within_the_clawback(case: Case) {
  claim if recalculate(case) returns report {
    totals = report.totals
    0 <= totals.restorable.units <= totals.owed.units - totals.owed_without_findings.units
      and every each in report.repairs {
        0 <= each.restores_alone <= totals.restorable
          and 0 <= each.restores_if_last <= totals.restorable
      }
  }

  more_days_never_cost(case, :actual, case, :on_paper)
  if recalculate(case) returns report {
    ids = report.repairs.map(each => each.repair)
    more_repairs_never_cost(case, ids, ids)
    prove every at, each in report.repairs {
      0 <= each.restores_alone <= report.totals.restorable
        and 0 <= each.restores_if_last <= report.totals.restorable
    } by {
      more_repairs_never_cost(case, [each.repair], ids)
      more_repairs_never_cost(case, ids.without(at), ids)
    }
  }
}

// The rest is the proof.

spec fn differ_only_in_findings(case: Case, other: Case) -> Bool {
  other.as_of == case.as_of
    and other.map == case.map
    and other.terms == case.terms
    and other.payments == case.payments
}

spec fn works_no_less(case: Case, view: View, other: Case, other_view: View) -> Bool {
  differ_only_in_findings(case, other) and every id: Text, day: Int {
    if works(case, view, id, day) { works(other, other_view, id, day) }
  }
}

spec fn work_alike(case: Case, view: View, other: Case, other_view: View) -> Bool {
  works_no_less(case, view, other, other_view) and works_no_less(other, other_view, case, view)
}

proof fn more_repairs_never_cost(case: Case, fewer: [Text], more: [Text]) {
  require every id in fewer { more.has(id) }
  claim total_clawback(case, :on_paper)
    <= rules.clawback_after(case, more)
    <= rules.clawback_after(case, fewer)
    <= total_clawback(case, :for_milestones)

  more_days_never_cost(case, :for_milestones, case, :after_repairs(fewer))
  more_days_never_cost(case, :after_repairs(fewer), case, :after_repairs(more))
  more_days_never_cost(case, :after_repairs(more), case, :on_paper)
}

proof fn same_days_cost_the_same(case: Case, view: View, other: Case, other_view: View) {
  require work_alike(case, view, other, other_view)
  claim total_clawback(other, other_view) == total_clawback(case, view)
  claim every terms in case.terms.milestones {
    rules.clawback(other, other_view, terms) == rules.clawback(case, view, terms)
      and every day: Int {
        is_met(other, other_view, terms, day) == is_met(case, view, terms, day)
      }
  }

  more_days_never_cost(case, view, other, other_view)
  more_days_never_cost(other, other_view, case, view)
}

proof fn more_days_never_cost(case: Case, view: View, other: Case, other_view: View) {
  require works_no_less(case, view, other, other_view)
  claim every terms in case.terms.milestones {
    rules.clawback(other, other_view, terms) <= rules.clawback(case, view, terms)
      and every day: Int {
        if is_met(case, view, terms, day) { is_met(other, other_view, terms, day) }
      }
  }

  claim total_clawback(other, other_view) <= total_clawback(case, view)
  claim total_upkeep_lost(other, other_view) <= total_upkeep_lost(case, view)

  routes_remain(case, view, other, other_view)
  prove every district in case.map.districts {
    every day: Int {
      rules.connected_count(case, view, district, day)
        <= rules.connected_count(other, other_view, district, day)
    }
  }

  prove every payment in case.payments.upkeep {
    rules.upkeep_lost(other, other_view, payment) <= rules.upkeep_lost(case, view, payment)
  }
}

proof fn routes_remain(case: Case, view: View, other: Case, other_view: View) {
  require works_no_less(case, view, other, other_view)
  claim every id: Text, day: Int {
    if is_connected(case, view, id, day) { is_connected(other, other_view, id, day) }
  }
}
