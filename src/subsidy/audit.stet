// The library's entry point: `recalculate` turns a Case into a Report. It uses no files or clock.
import ./assessment { assess }
import ./checked { Checked }
import ./cut_offs { cut_off_days, finding_results, village_results }
import ./payments
import ./promises
import ./records { Case }
import ./repairs
import ./repeats { possible_repeats }
import ./report { Report }
import ./timeline { Timelines }

// Fails with a Problem if the records contradict each other. With `max_villages`, each finding
// lists only that many, and counts the rest.
//
// The claims tie each part of the report to the case. fairness.stet and settlement.stet compare
// reports by them, and wouldn't see them through a wrapper, so they belong on this function.
pub fn recalculate(case: Case, max_villages: Size? = none) -> Report uses nothing {
  claim if succeeds { 0 <= result.totals.owed <= result.totals.paid }
  claim if succeeds { promises.are_entered_once(case.payments) }
  claim if succeeds { promises.has_no_misdated_repair(case.findings, case.map) }
  claim if succeeds { promises.are_builders_in_order(case) }
  claim if succeeds {
    promises.are_villages_right(result.villages, case.map.districts, case)
  }

  claim if succeeds { promises.are_findings_right(result.findings, case) }
  claim if succeeds { promises.are_milestones_right(result.milestones, case) }
  claim if succeeds {
    promises.is_upkeep_right(result.upkeep, case.payments.upkeep, :actual, case)
  }

  claim if succeeds {
    promises.are_duplicates_right(result.duplicates, case.payments.upkeep, case)
  }

  claim if succeeds { promises.are_totals_right(result.totals, case) }
  claim if succeeds {
    promises.are_repairs_right(result.repairs, result.totals.restorable, case)
  }

  claim if succeeds {
    promises.are_later_payments_right(result.later_payments, case.payments, case.as_of)
      and result.as_of == case.as_of
  }

  claim if succeeds {
    promises.are_accounts_right(result.accounts, result.repairs.map(each => each.repair), case)
  }

  claim if succeeds and result.accounts is some(accounts) {
    promises.do_accounts_add_up(accounts.builders, result.totals)
  }

  claim if succeeds {
    promises.are_possible_repeats_right(
      result.possible_repeats, case.payments.recoveries, case.payments.refunds, case.as_of,
    )
  }

  checked = Checked.of(case)
  Checked { network, faults, milestones, .. } = checked
  Timelines { on_paper, actual, credited } = Timelines.of(network, faults, proof_only(case))
  coverage = copy credited.coverage  // The quotes use the timeline up.
  quotes = repairs.quote(network, faults, milestones, credited, case)
  assessment = assess(case, checked, on_paper, actual, coverage, quotes.all_made)
  cut_off = cut_off_days(on_paper.connected, actual.connected)
  villages = network.districts.flat_map(district => district.villages)
  Report {
    as_of: case.as_of,
    totals: assessment.totals,
    milestones: assessment.milestones,
    upkeep: assessment.upkeep,
    duplicates: assessment.duplicates,
    repairs: quotes.repairs,
    findings: finding_results(network, faults, cut_off, villages, max_villages, proof_only(case)),
    villages: village_results(network, actual.connected, cut_off, proof_only(case)),
    later_payments: payments.made_after(case.payments, case.as_of),
    accounts: assessment.accounts,
    possible_repeats: possible_repeats(case.payments.recoveries, case.payments.refunds, case.as_of),
  }
}
