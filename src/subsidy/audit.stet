// The library's entry point: `recalculate` turns a Case into a Report. It uses no files or clock.
import ./assessment { assess }
import ./checked { Checked }
import ./days { Days }
import ./faults { Fault, are_faults_of }
import ./network { Network }
import ./part_set { PartSet }
import ./payments
import ./promises
import ./records { Case }
import ./repairs
import ./repeats { possible_repeats }
import ./report { FindingResult, Report, VillageResult, periods_of }
import ./routes { Part, is_on }
import ./rules
import ./timeline { Timelines }
import ./tracing { trace_faults }

// Fails with a Problem if the records contradict each other. The claims tie each part of the report
// to the case, and fairness.stet and settlement.stet compare reports.
pub fn recalculate(case: Case) -> Report uses nothing {
  claim if succeeds { 0 <= result.totals.owed <= result.totals.paid }
  claim if succeeds { promises.are_entered_once(case.payments) }
  claim if succeeds { promises.has_no_misdated_repair(case.findings, case.map) }
  claim if succeeds { promises.are_builders_in_order(case) }
  claim if succeeds {
    promises.are_villages_right(result.villages, case.map.districts, case)
  }

  claim if succeeds { promises.are_findings_right(result.findings, case) }
  claim if succeeds { promises.are_milestones_right(result.milestones, case) }
  claim if succeeds {
    promises.is_upkeep_right(result.upkeep, case.payments.upkeep, :actual, case)
  }

  claim if succeeds {
    promises.are_duplicates_right(result.duplicates, case.payments.upkeep, case)
  }

  claim if succeeds { promises.are_totals_right(result.totals, case) }
  claim if succeeds {
    promises.are_repairs_right(result.repairs, result.totals.restorable, case)
  }

  claim if succeeds {
    promises.are_later_payments_right(result.later_payments, case.payments, case.as_of)
      and result.as_of == case.as_of
  }

  claim if succeeds {
    promises.are_accounts_right(result.accounts, result.repairs.map(each => each.repair), case)
  }

  claim if succeeds and result.accounts is some(accounts) {
    promises.do_accounts_add_up(accounts.builders, result.totals)
  }

  claim if succeeds {
    promises.are_possible_repeats_right(
      result.possible_repeats, case.payments.recoveries, case.payments.refunds, case.as_of,
    )
  }

  report_on(case, :full)
}

// How much a report lists. The villages and the single repairs can take far longer than the rest,
// and no other date or amount depends on them.
pub type Detail =
  | full
  | abridged(max_villages: Size)  // just the first villages under each finding
  | for_statement(builder: Text)  // no `repairs` or `villages`, and just its own under each finding

// Its claims are `recalculate`'s, for each part that the `detail` doesn't leave out.
pub fn report_on(case: Case, detail: Detail) -> Report uses nothing {
  claim if succeeds { 0 <= result.totals.owed <= result.totals.paid }
  claim if succeeds { promises.are_entered_once(case.payments) }
  claim if succeeds { promises.has_no_misdated_repair(case.findings, case.map) }
  claim if succeeds { promises.are_builders_in_order(case) }
  claim if succeeds and detail is not :for_statement(_) {
    promises.are_villages_right(result.villages, case.map.districts, case)
  }

  claim if succeeds { promises.are_findings_right(result.findings, case) }
  claim if succeeds { promises.are_milestones_right(result.milestones, case) }
  claim if succeeds {
    promises.is_upkeep_right(result.upkeep, case.payments.upkeep, :actual, case)
  }

  claim if succeeds {
    promises.are_duplicates_right(result.duplicates, case.payments.upkeep, case)
  }

  claim if succeeds { promises.are_totals_right(result.totals, case) }
  claim if succeeds and detail is not :for_statement(_) {
    promises.are_repairs_right(result.repairs, result.totals.restorable, case)
  }

  claim if succeeds {
    promises.are_later_payments_right(result.later_payments, case.payments, case.as_of)
      and result.as_of == case.as_of
  }

  claim if succeeds and detail is not :for_statement(_) {
    promises.are_accounts_right(result.accounts, result.repairs.map(each => each.repair), case)
  }

  claim if succeeds and result.accounts is some(accounts) {
    promises.do_accounts_add_up(accounts.builders, result.totals)
  }

  claim if succeeds {
    promises.are_possible_repeats_right(
      result.possible_repeats, case.payments.recoveries, case.payments.refunds, case.as_of,
    )
  }

  checked = Checked.of(case)
  Checked { network, faults, milestones, .. } = checked
  Timelines { on_paper, actual, credited } = Timelines.of(network, faults, proof_only(case))
  coverage = copy credited.coverage  // The quotes use the timeline up.
  quotes = if detail is :for_statement(_) {
    repairs.Quotes {
      repairs: [],
      all_made: repairs.after_all_repairs(network, faults, milestones, case),
    }
  } else {
    repairs.quote(network, faults, milestones, credited, case)
  }

  assessment = assess(case, checked, on_paper, actual, coverage, quotes.all_made)
  cut_off = cut_off_days(on_paper.connected, actual.connected)
  traced = trace_faults(network, faults, cut_off, villages_to_trace(detail, case, network))
  Report {
    as_of: case.as_of,
    totals: assessment.totals,
    milestones: assessment.milestones,
    upkeep: assessment.upkeep,
    duplicates: assessment.duplicates,
    repairs: quotes.repairs,
    findings: finding_results(network, faults, traced, detail, proof_only(case)),
    villages: if detail is :for_statement(_) {
      []
    } else {
      village_results(network, actual.connected, cut_off, proof_only(case))
    },
    later_payments: payments.made_after(case.payments, case.as_of),
    accounts: assessment.accounts,
    possible_repeats: possible_repeats(case.payments.recoveries, case.payments.refunds, case.as_of),
  }
}

fn cut_off_days(on_paper: [Days], actual: [Days]) -> List<Days> {
  claim every part: Int, day: Int {
    is_on(result, part, day) == (is_on(on_paper, part, day) and not is_on(actual, part, day))
  }

  List.filled_by(on_paper.size, part => on_paper[part].without(actual[part]))
}

fn villages_to_trace(detail: Detail, case: Case, network: Network) -> List<Part> {
  var villages = List<Part>()
  for at, district in case.map.districts {
    if detail is :for_statement(builder) and district.builder != builder { continue }
    villages.extend(network.districts[at].villages)
  }

  villages
}

fn finding_results(
  network: Network,
  faults: [Fault],
  traced: [PartSet],
  detail: Detail,
  case: ProofOnly<Case>,
) -> List<FindingResult> {
  proved require are_faults_of(faults, case, network)
  claim promises.are_findings_right(result, case)

  List.filled_by(faults.size, at => {
    count = traced[at].count()
    listed = traced[at].lowest(if detail is :abridged(most) { most } else { count })
    FindingResult {
      id: faults[at].id,
      rejects: network.ids[faults[at].part],
      status: faults[at].status,
      repair_by: faults[at].repair_by,
      cut_off: listed.map(village => network.ids[village]),
      more_cut_off: if listed.size < count { count - listed.size } else { none },
    }
  })
}

fn village_results(
  network: Network,
  connected: [Days],
  cut_off: [Days],
  case: ProofOnly<Case>,
) -> List<VillageResult> {
  proved require network.has_districts(case.map.districts)
  proved require every id: Text, day: Int {
    is_on(connected, network.number_of(id), day) == rules.is_connected(case, :actual, id, day)
      and is_on(cut_off, network.number_of(id), day) == rules.is_cut_off(case, id, day)
  }

  claim promises.are_villages_right(result, case.map.districts, case)

  var results = List<VillageResult>()
  for at, district in network.districts {
    listed = district.villages.map(village => VillageResult {
      id: network.ids[village],
      district: district.name,
      connected: periods_of(connected[village]),
      cut_off: periods_of(cut_off[village]),
    })

    prove promises.is_district_right(listed, case.map.districts[at], case)
    results.append(listed)
  }

  results
}
