// Harms that must never happen to a builder. These compare whole reports, so they would also show a
// mistake in rules.stet.
import ./audit { recalculate }
import ./promises
import ./records { Case, Finding, UpkeepPayment }
import ./rules { View, is_connected, is_met, total_clawback, total_upkeep_lost, works }
import ./upkeep { no_payment_owes_more_than_it_paid }

// However many times the same faults are reported, and in whatever order, the same amount is owed.
pub proof fn a_fault_is_charged_once(case: Case, other: Case) {
  require differ_only_in_findings(case, other)
  require are_among(case.findings, other.findings) and are_among(other.findings, case.findings)
  claim if recalculate(case) returns report and recalculate(other) returns again {
    report.totals.owed == again.totals.owed
  }

  same_days_cost_the_same(case, :for_milestones, other, :for_milestones)
  more_days_never_cost(case, :actual, other, :actual)
  more_days_never_cost(other, :actual, case, :actual)
}

// Whether each of the findings is one of `others`, perhaps under another id.
spec fn are_among(findings: [Finding], others: [Finding]) -> Bool {
  every finding in findings {
    any other in others {
      other.rejects == finding.rejects
        and other.found == finding.found
        and other.failed_from == finding.failed_from
        and other.repaired == finding.repaired
    }
  }
}

// A finding that was repaired within the allowed period moves no milestone's date and costs it
// nothing, whatever other faults there are. `without` is the case without those findings.
pub proof fn a_repair_in_time_keeps_the_date(case: Case, without: Case) {
  require differ_only_in_findings(case, without)
  require without.findings == case.findings.filter(finding => not was_mended_in_time(finding, case))
  claim if recalculate(case) returns report and recalculate(without) returns expected {
    report.milestones.size == expected.milestones.size
      and every at, milestone in report.milestones {
        milestone.reached == expected.milestones[at].reached
          and milestone.clawback == expected.milestones[at].clawback
      }
  }

  same_days_cost_the_same(case, :for_milestones, without, :for_milestones)
}

// With no other faults, that date is the original one.
pub proof fn repairs_in_time_keep_the_original_dates(case: Case) {
  require every finding in case.findings { was_mended_in_time(finding, case) }
  claim if recalculate(case) returns report {
    every milestone in report.milestones { milestone.reached == milestone.originally_reached }
  }

  same_days_cost_the_same(case, :for_milestones, case, :on_paper)
}

spec fn was_mended_in_time(finding: Finding, case: Case) -> Bool {
  finding.repaired is some(repaired)
    and repaired <= case.as_of
    and repaired.day_number() - finding.found.day_number() <= case.terms.repair_days
}

// Once the officers enter a repair, the clawback falls by just what the report said, and the
// builder owes no more upkeep.
pub proof fn a_repair_restores_its_quote(case: Case, later: Case, ids: [Text]) {
  require has_repairs_entered(later, case, ids)
  claim if recalculate(case) returns before and recalculate(later) returns after {
    restored = before.totals.milestone_clawback.units - after.totals.milestone_clawback.units
    all = before.repairs.map(each => each.repair)
    (every at, each in before.repairs {
      (if ids == [each.repair] { restored == each.restores_alone.units })
        and if ids == all.without(at) {
          restored + each.restores_if_last.units == before.totals.restorable.units
        }
    })
      and (if ids == all { restored == before.totals.restorable.units })
      and restored >= 0
      and after.totals.upkeep_lost <= before.totals.upkeep_lost
      and after.totals.upkeep_duplicated == before.totals.upkeep_duplicated
  }

  same_days_cost_the_same(case, :after_repairs(ids), later, :for_milestones)
  more_days_never_cost(case, :for_milestones, case, :after_repairs(ids))
  more_days_never_cost(case, :actual, later, :actual)
  if recalculate(case) returns before and recalculate(later) returns after {
    all = before.repairs.map(each => each.repair)
    prove after.totals.milestone_clawback.units == rules.clawback_after(case, ids)
    same_repairs_cost_the_same(case, ids, all)
    prove every at, each in before.repairs {
      (if ids == [each.repair] {
        each.restores_alone.units
          == total_clawback(case, :for_milestones) - rules.clawback_after(case, ids)
      })
        and if ids == all.without(at) {
          each.restores_if_last.units
            == rules.clawback_after(case, ids) - rules.clawback_after(case, all)
        }
    }
  }
}

// Whether `later` is the case with its date entered as the repair of these links' and villages'
// open findings.
spec fn has_repairs_entered(later: Case, case: Case, ids: [Text]) -> Bool {
  differ_only_in_findings(case, later)
    and later.findings.size == case.findings.size
    and every at, finding in case.findings {
      entered = later.findings[at]
      is_repaired = ids.has(finding.rejects) and rules.is_outstanding(case, finding)
      entered.rejects == finding.rejects
        and entered.found == finding.found
        and entered.failed_from == finding.failed_from
        and entered.repaired == if is_repaired { some(case.as_of) } else { finding.repaired }
    }
}

// The report's date is never too early for an outstanding repair, whichever of the open findings
// it's entered on.
pub proof fn a_repair_today_is_never_misdated(case: Case, entered: [Finding]) {
  require entered.size == case.findings.size and every at, finding in case.findings {
    entered[at].rejects == finding.rejects
      and entered[at].found == finding.found
      and (entered[at].repaired == finding.repaired
        or (rules.is_outstanding(case, finding) and entered[at].repaired == case.as_of))
  }

  claim if recalculate(case) succeeds { promises.has_no_misdated_repair(entered, case.map) }
}

// No repair is quoted as a cost, or as restoring more than the findings took.
pub proof fn quotes_are_within_the_clawback(case: Case) {
  claim if recalculate(case) returns report {
    totals = report.totals
    0 <= totals.restorable.units <= totals.owed.units - totals.owed_without_findings.units
      and every each in report.repairs {
        0 <= each.restores_alone <= totals.restorable
          and 0 <= each.restores_if_last <= totals.restorable
      }
  }

  more_days_never_cost(case, :actual, case, :on_paper)
  if recalculate(case) returns report {
    ids = report.repairs.map(each => each.repair)
    more_repairs_never_cost(case, ids, ids)
    prove every at, each in report.repairs {
      0 <= each.restores_alone <= report.totals.restorable
        and 0 <= each.restores_if_last <= report.totals.restorable
    } by {
      more_repairs_never_cost(case, [each.repair], ids)
      more_repairs_never_cost(case, ids.without(at), ids)
    }
  }
}

// No rupee of a payment is clawed back both as lost and as duplicated.
pub proof fn a_payment_is_clawed_back_once(case: Case) {
  claim if recalculate(case) returns report {
    every duplicate in report.duplicates {
      every loss in report.upkeep {
        if loss.payment == duplicate.payment {
          loss.lost.units + duplicate.duplicated.units <= duplicate.paid.units
        }
      }
    }
  }

  if recalculate(case) returns report {
    ids_tell_upkeep_apart(case.payments)
    paid_again = case.payments.upkeep.filter(each => rules.days_duplicated(case, each) > 0)
    with_losses = case.payments.upkeep.filter(each => rules.days_lost(case, :actual, each) > 0)
    prove every at, duplicate in report.duplicates {
      every other, loss in report.upkeep {
        if loss.payment == duplicate.payment {
          with_losses[other] == paid_again[at]
            and loss.lost.units + duplicate.duplicated.units <= duplicate.paid.units
        }
      }
    } by {
      no_payment_owes_more_than_it_paid(case, :actual, paid_again[at])
    }
  }
}

// The days for which a payment came first are never counted among its duplicated ones.
pub proof fn the_first_payment_for_a_day_is_no_duplicate(case: Case, at: Size) {
  require at < case.payments.upkeep.size

  spec payment = case.payments.upkeep[at]
  spec period = range_list(payment.from.day_number(), payment.through.day_number() + 1)
  claim if recalculate(case) returns report {
    every each in report.duplicates {
      if each.payment == payment.id {
        each.days_duplicated
          <= period.count(day => not comes_first(case.payments.upkeep, at, payment, day))
      }
    }
  }

  if recalculate(case) succeeds {
    ids_tell_upkeep_apart(case.payments)

    // It holds for each day, and so for their number, which is all that a report shows.
    prove every day: Int {
      if comes_first(case.payments.upkeep, at, payment, day) {
        not rules.is_duplicated(payment, day, case.payments.upkeep)
      }
    }

    prove rules.days_duplicated(case, payment)
      <= period.count(day => not comes_first(case.payments.upkeep, at, payment, day))
  }
}

// Whether nothing else for its village and that day was paid sooner, or that same date and entered
// above it.
spec fn comes_first(payments: [UpkeepPayment], at: Int, payment: UpkeepPayment, day: Int) -> Bool {
  every other_at, other in payments {
    if other.village == payment.village
        and other.amount > 0
        and other.from.day_number() <= day <= other.through.day_number() {
      payment.paid_on < other.paid_on or (payment.paid_on == other.paid_on and at <= other_at)
    }
  }
}

// If no day has been paid for twice, nothing is duplicated, and each payment loses all of its days
// without a route.
pub proof fn upkeep_that_is_paid_once_is_only_lost(case: Case) {
  spec payments = case.payments.upkeep

  require every at, one in payments {
    every other_at, other in payments { at == other_at or not share_a_day(one, other, case) }
  }

  claim if recalculate(case) returns report {
    report.duplicates.is_empty()
      and report.totals.owed.units
        == report.totals.milestone_clawback.units + report.totals.upkeep_lost.units
  }

  claim every payment in payments {
    if payment.paid_on <= case.as_of {
      rules.days_lost(case, :actual, payment) == days_without_a_route(case, :actual, payment)
        and rules.days_lost(case, :on_paper, payment)
          == days_without_a_route(case, :on_paper, payment)
    }
  }

  prove every payment in payments {
    every day: Int {
      payment.paid_on > case.as_of or not rules.is_duplicated(payment, day, payments)
    }
  }

  prove payments.filter(payment => rules.days_duplicated(case, payment) > 0).size == 0
  prove rules.total_upkeep_duplicated(case) == 0
}

spec fn share_a_day(one: UpkeepPayment, other: UpkeepPayment, case: Case) -> Bool {
  one.village == other.village
    and one.from <= other.through
    and other.from <= one.through
    and one.amount > 0
    and other.amount > 0
    and one.paid_on <= case.as_of
    and other.paid_on <= case.as_of
}

spec fn days_without_a_route(case: Case, view: View, payment: UpkeepPayment) -> Int {
  last = min(payment.through.day_number(), case.as_of.day_number())
  range_list(payment.from.day_number(), last + 1)
    .count(day => not is_connected(case, view, payment.village, day))
}

// The rest is the proof.

proof fn ids_tell_upkeep_apart(payments: records.Payments) {
  require promises.are_entered_once(payments)
  claim every at, one in payments.upkeep {
    every other_at, other in payments.upkeep {
      if one.id == other.id { at == other_at }
    }
  }

  claim every at, each in payments.upkeep { rules.position_of(each, payments.upkeep) == at }
}

spec fn differ_only_in_findings(case: Case, other: Case) -> Bool {
  other.as_of == case.as_of
    and other.map == case.map
    and other.terms == case.terms
    and other.payments == case.payments
}

spec fn works_no_less(case: Case, view: View, other: Case, other_view: View) -> Bool {
  differ_only_in_findings(case, other) and every id: Text, day: Int {
    if works(case, view, id, day) { works(other, other_view, id, day) }
  }
}

spec fn work_alike(case: Case, view: View, other: Case, other_view: View) -> Bool {
  works_no_less(case, view, other, other_view) and works_no_less(other, other_view, case, view)
}

proof fn more_repairs_never_cost(case: Case, fewer: [Text], more: [Text]) {
  require every id in fewer { more.has(id) }
  claim total_clawback(case, :on_paper)
    <= rules.clawback_after(case, more)
    <= rules.clawback_after(case, fewer)
    <= total_clawback(case, :for_milestones)

  more_days_never_cost(case, :for_milestones, case, :after_repairs(fewer))
  more_days_never_cost(case, :after_repairs(fewer), case, :after_repairs(more))
  more_days_never_cost(case, :after_repairs(more), case, :on_paper)
}

proof fn same_repairs_cost_the_same(case: Case, ids: [Text], others: [Text]) {
  claim if ids == others {
    rules.clawback_after(case, ids) == rules.clawback_after(case, others)
  }
}

proof fn same_days_cost_the_same(case: Case, view: View, other: Case, other_view: View) {
  require work_alike(case, view, other, other_view)
  claim total_clawback(other, other_view) == total_clawback(case, view)
  claim every terms in case.terms.milestones {
    rules.clawback(other, other_view, terms) == rules.clawback(case, view, terms)
      and every day: Int {
        is_met(other, other_view, terms, day) == is_met(case, view, terms, day)
      }
  }

  more_days_never_cost(case, view, other, other_view)
  more_days_never_cost(other, other_view, case, view)
}

proof fn more_days_never_cost(case: Case, view: View, other: Case, other_view: View) {
  require works_no_less(case, view, other, other_view)
  claim every terms in case.terms.milestones {
    rules.clawback(other, other_view, terms) <= rules.clawback(case, view, terms)
      and every day: Int {
        if is_met(case, view, terms, day) { is_met(other, other_view, terms, day) }
      }
  }

  claim total_clawback(other, other_view) <= total_clawback(case, view)
  claim total_upkeep_lost(other, other_view) <= total_upkeep_lost(case, view)

  routes_remain(case, view, other, other_view)
  prove every district in case.map.districts {
    every day: Int {
      rules.connected_count(case, view, district, day)
        <= rules.connected_count(other, other_view, district, day)
    }
  }

  prove every payment in case.payments.upkeep {
    rules.upkeep_lost(other, other_view, payment) <= rules.upkeep_lost(case, view, payment)
  }
}

proof fn routes_remain(case: Case, view: View, other: Case, other_view: View) {
  require works_no_less(case, view, other, other_view)
  claim every id: Text, day: Int {
    if is_connected(case, view, id, day) { is_connected(other, other_view, id, day) }
  }
}
