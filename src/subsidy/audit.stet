// The library's entry point: `recalculate` turns a Case into a Report. It uses no files or clock.
import time { Date }
import ./accounts { accounts_of }
import ./builders
import ./coverage { Coverage, Peaks }
import ./days { Days }
import ./faults { Fault, are_faults_of, faults_of, refuse_misdated_repairs }
import ./milestones { Milestone, are_milestones_of, clawbacks_agree, milestones_of, total_clawback }
import ./network { Network }
import ./part_set { PartSet }
import ./payments
import ./promises
import ./records { Case }
import ./repairs
import ./repeats { possible_repeats }
import ./report {
  Accounts, FindingResult, MilestoneResult, Report, Totals, UpkeepResult, VillageResult, periods_of,
}
import ./routes { Part, is_on }
import ./rules { View }
import ./shares { district_shares }
import ./timeline { Timelines, are_connected_as_in, count_as_in }
import ./tracing { trace_faults }
import ./upkeep {
  Upkeep, duplicate_results, has_duplicates_of, is_upkeep_of, loss_on,
  no_payment_owes_more_than_it_paid, upkeep_of,
}

// Fails with a Problem if the records contradict each other. The claims tie each part of the report
// to the case, and fairness.stet and settlement.stet compare reports.
pub fn recalculate(case: Case) -> Report uses nothing {
  claim if succeeds { 0 <= result.totals.owed <= result.totals.paid }
  claim if succeeds { promises.are_entered_once(case.payments) }
  claim if succeeds { promises.has_no_misdated_repair(case.findings, case.map) }
  claim if succeeds { promises.are_builders_in_order(case) }
  claim if succeeds {
    promises.are_villages_right(result.villages, case.map.districts, case)
  }

  claim if succeeds { promises.are_findings_right(result.findings, case) }
  claim if succeeds { promises.are_milestones_right(result.milestones, case) }
  claim if succeeds {
    promises.is_upkeep_right(result.upkeep, case.payments.upkeep, :actual, case)
  }

  claim if succeeds {
    promises.are_duplicates_right(result.duplicates, case.payments.upkeep, case)
  }

  claim if succeeds { promises.are_totals_right(result.totals, case) }
  claim if succeeds {
    promises.are_repairs_right(result.repairs, result.totals.restorable, case)
  }

  claim if succeeds {
    promises.are_later_payments_right(result.later_payments, case.payments, case.as_of)
      and result.as_of == case.as_of
  }

  claim if succeeds {
    promises.are_accounts_right(result.accounts, result.repairs.map(each => each.repair), case)
  }

  claim if succeeds and result.accounts is some(accounts) {
    promises.do_accounts_add_up(accounts.builders, result.totals)
  }

  claim if succeeds {
    promises.are_possible_repeats_right(
      result.possible_repeats, case.payments.recoveries, case.payments.refunds, case.as_of,
    )
  }

  report_on(case, :full)
}

// How much a report lists. The villages and the single repairs can take far longer than the rest,
// and no other date or amount depends on them.
pub type Detail =
  | full
  | abridged(max_villages: Size)  // just the first villages under each finding
  | for_statement(builder: Text)  // no `repairs` or `villages`, and just its own under each finding

// Its claims are `recalculate`'s, for each part that the `detail` doesn't leave out.
pub fn report_on(case: Case, detail: Detail) -> Report uses nothing {
  claim if succeeds { 0 <= result.totals.owed <= result.totals.paid }
  claim if succeeds { promises.are_entered_once(case.payments) }
  claim if succeeds { promises.has_no_misdated_repair(case.findings, case.map) }
  claim if succeeds { promises.are_builders_in_order(case) }
  claim if succeeds and detail is not :for_statement(_) {
    promises.are_villages_right(result.villages, case.map.districts, case)
  }

  claim if succeeds { promises.are_findings_right(result.findings, case) }
  claim if succeeds { promises.are_milestones_right(result.milestones, case) }
  claim if succeeds {
    promises.is_upkeep_right(result.upkeep, case.payments.upkeep, :actual, case)
  }

  claim if succeeds {
    promises.are_duplicates_right(result.duplicates, case.payments.upkeep, case)
  }

  claim if succeeds { promises.are_totals_right(result.totals, case) }
  claim if succeeds and detail is not :for_statement(_) {
    promises.are_repairs_right(result.repairs, result.totals.restorable, case)
  }

  claim if succeeds {
    promises.are_later_payments_right(result.later_payments, case.payments, case.as_of)
      and result.as_of == case.as_of
  }

  claim if succeeds and detail is not :for_statement(_) {
    promises.are_accounts_right(result.accounts, result.repairs.map(each => each.repair), case)
  }

  claim if succeeds and result.accounts is some(accounts) {
    promises.do_accounts_add_up(accounts.builders, result.totals)
  }

  claim if succeeds {
    promises.are_possible_repeats_right(
      result.possible_repeats, case.payments.recoveries, case.payments.refunds, case.as_of,
    )
  }

  payments.validate(case.payments)
  network = Network.of(case.map, case.as_of)
  faults = faults_of(case, network)
  milestones = milestones_of(case, network)
  upkeep = upkeep_of(case.payments.upkeep, network, case.as_of)
  builders.validate(case)
  refuse_misdated_repairs(case.findings, network, proof_only(case.map))
  Timelines { on_paper, actual, credited } = Timelines.of(network, faults, proof_only(case))

  coverage = copy credited.coverage  // The quotes use the timeline up.
  results = milestone_results(milestones, on_paper.coverage, coverage, proof_only(case))
  quotes = if detail is :for_statement(_) {
    repairs.quote_total(network, faults, milestones, coverage, case)
  } else {
    repairs.quote(network, faults, milestones, credited, case)
  }

  losses = upkeep_losses(upkeep, actual.connected, case, proof_only(network), proof_only(:actual))
  duplicates = duplicate_results(upkeep, proof_only(case))
  milestone_clawback = results.sum(each => each.clawback)
  upkeep_lost = losses.sum(each => each.lost)
  upkeep_duplicated = duplicates.sum(each => each.duplicated)
  proof clawbacks_agree(milestones, on_paper.coverage, :on_paper, case)
  proof upkeep_owed_was_paid(case.payments.upkeep, case)
  prove 0 <= milestone_clawback.units <= results.sum(each => each.paid.units)
  totals = Totals {
    paid: results.sum(each => each.paid) + upkeep.sum(each => each.payment.amount),
    milestone_clawback,
    upkeep_lost,
    upkeep_duplicated,
    owed: milestone_clawback + upkeep_lost + upkeep_duplicated,
    owed_without_findings: total_clawback(milestones, on_paper.coverage)
      + upkeep_losses(upkeep, on_paper.connected, case, proof_only(network), proof_only(:on_paper))
        .sum(each => each.lost)
      + upkeep_duplicated,
    restorable: quotes.all_together,
  }

  accounts: Accounts? = if case.map.districts.any(district => district.builder is not none) {
    shares = district_shares(
      network,
      milestones,
      coverage,
      quotes.coverage,
      upkeep,
      losses,
      duplicates,
      quotes.ids,
      proof_only(case),
    )
    accounts_of(case, shares, quotes.ids, proof_only(totals))
  } else {
    none
  }

  cut_off = cut_off_days(on_paper.connected, actual.connected)
  traced = trace_faults(network, faults, cut_off, villages_to_trace(detail, case, network))
  Report {
    as_of: case.as_of,
    totals,
    milestones: results,
    upkeep: losses,
    duplicates,
    repairs: quotes.repairs,
    findings: finding_results(network, faults, traced, detail, proof_only(case)),
    villages: if detail is :for_statement(_) {
      []
    } else {
      village_results(network, actual.connected, cut_off, proof_only(case))
    },
    later_payments: payments.made_after(case.payments, case.as_of),
    accounts,
    possible_repeats: possible_repeats(case.payments.recoveries, case.payments.refunds, case.as_of),
  }
}

fn milestone_results(
  milestones: [Milestone],
  on_paper: [Coverage],
  credited: [Coverage],
  case: ProofOnly<Case>,
) -> List<MilestoneResult> {
  proved require are_milestones_of(milestones, case)
  proved require count_as_in(on_paper, :on_paper, case)
    and count_as_in(credited, :for_milestones, case)
  claim promises.are_milestones_right(result, case)
  claim result.sum(each => each.clawback.units) == rules.total_clawback(case, :for_milestones)
  claim result.sum(each => each.paid.units) == milestones.sum(each => each.paid.units)
  claim every each in result { 0 <= each.clawback <= each.paid }

  peaks = credited.map(each => each.peaks())
  milestones.map(each => retest(each, on_paper, credited, peaks[each.district], case))
}

fn retest(
  milestone: Milestone,
  on_paper: [Coverage],
  credited: [Coverage],
  peaks: Peaks,
  case: ProofOnly<Case>,
) -> MilestoneResult {
  proved require milestone.is_of(milestone.terms, case)
  proved require milestone.paid.units
    == rules.paid_for(case.payments.milestones, case.as_of, milestone.terms.id)
  proved require count_as_in(on_paper, :on_paper, case)
    and count_as_in(credited, :for_milestones, case)
  proved require identical(peaks.coverage, credited[milestone.district])
  claim promises.is_milestone_right(result, milestone.terms, case)
  claim 0 <= result.clawback <= result.paid

  coverage = credited[milestone.district]
  outcome = milestone.outcome(coverage)
  MilestoneResult {
    id: milestone.terms.id,
    district: milestone.terms.district,
    due: milestone.terms.due,
    villages_needed: milestone.needed,
    connected_by_due: peaks.through(milestone.terms.due.day_number()),
    originally_reached: milestone.reached(on_paper[milestone.district]),
    reached: milestone.reached(coverage),
    outcome,
    paid: milestone.paid,
    earned: milestone.earned(outcome),
    clawback: milestone.clawback(outcome),
  }
}

fn upkeep_losses(
  upkeep: [Upkeep],
  connected: [Days],
  case: Case,
  network: ProofOnly<Network>,
  view: ProofOnly<View>,
) -> List<UpkeepResult> {
  proved require is_upkeep_of(upkeep, case.payments.upkeep, network, case.as_of)
  proved require has_duplicates_of(upkeep, case.payments.upkeep)
  proved require are_connected_as_in(connected, view, case, network)
  claim 0 <= result.sum(each => each.lost) <= upkeep.sum(each => each.payment.amount)
  claim promises.is_upkeep_right(result, case.payments.upkeep, view, case)
  claim result.sum(each => each.lost.units) == rules.total_upkeep_lost(case, view)

  spec made = upkeep.map(each => each.payment)
  var results = List<UpkeepResult>()
  for at, each in upkeep {
    invariant 0 <= results.sum(done => done.lost) <= upkeep[..at].sum(done => done.payment.amount)
    invariant promises.is_upkeep_right(results, made[..at], view, case)
    invariant results.sum(done => done.lost.units)
      == made[..at].sum(done => rules.upkeep_lost(case, view, done))

    loss = loss_on(each.payment, each.duplicate, connected[each.village], case.as_of)
    prove made[at] == each.payment and each.payment.paid_on <= case.as_of
    prove loss.days == rules.days_lost(case, view, each.payment)
    prove loss.amount.units == rules.upkeep_lost(case, view, each.payment)
    if loss.days == 0 { continue }
    results.push(UpkeepResult {
      payment: each.payment.id,
      village: each.payment.village,
      paid: each.payment.amount,
      days_lost: loss.days,
      lost: loss.amount,
    })
  }

  proof later_payments_lose_nothing(case.payments.upkeep, view, case)
  results
}

proof fn later_payments_lose_nothing(payments: [records.UpkeepPayment], view: View, case: Case) {
  spec made = payments.filter(payment => payment.paid_on <= case.as_of)
  claim made.filter(each => rules.days_lost(case, view, each) > 0)
    == payments.filter(each => rules.days_lost(case, view, each) > 0)
  claim made.sum(each => rules.upkeep_lost(case, view, each))
    == payments.sum(each => rules.upkeep_lost(case, view, each))
}

proof fn upkeep_owed_was_paid(payments: [records.UpkeepPayment], case: Case) {
  claim 0
    <= payments.sum(each => rules.upkeep_duplicated(case, each))
    <= rules.paid_for_upkeep(payments, case.as_of)
      - payments.sum(each => rules.upkeep_lost(case, :actual, each))

  if payments.last() is some(last) {
    upkeep_owed_was_paid(payments[..payments.size - 1], case)
    no_payment_owes_more_than_it_paid(case, :actual, last)
  }
}

fn cut_off_days(on_paper: [Days], actual: [Days]) -> List<Days> {
  claim every part: Int, day: Int {
    is_on(result, part, day) == (is_on(on_paper, part, day) and not is_on(actual, part, day))
  }

  List.filled_by(on_paper.size, part => on_paper[part].without(actual[part]))
}

fn villages_to_trace(detail: Detail, case: Case, network: Network) -> List<Part> {
  var villages = List<Part>()
  for at, district in case.map.districts {
    if detail is :for_statement(builder) and district.builder != builder { continue }
    villages.extend(network.districts[at].villages)
  }

  villages
}

fn finding_results(
  network: Network,
  faults: [Fault],
  traced: [PartSet],
  detail: Detail,
  case: ProofOnly<Case>,
) -> List<FindingResult> {
  proved require are_faults_of(faults, case, network)
  claim promises.are_findings_right(result, case)

  List.filled_by(faults.size, at => {
    count = traced[at].count()
    listed = traced[at].lowest(if detail is :abridged(most) { most } else { count })
    FindingResult {
      id: faults[at].id,
      rejects: network.ids[faults[at].part],
      status: faults[at].status,
      repair_by: faults[at].repair_by,
      cut_off: listed.map(village => network.ids[village]),
      more_cut_off: if listed.size < count { count - listed.size } else { none },
    }
  })
}

fn village_results(
  network: Network,
  connected: [Days],
  cut_off: [Days],
  case: ProofOnly<Case>,
) -> List<VillageResult> {
  proved require network.has_districts(case.map.districts)
  proved require every id: Text, day: Int {
    is_on(connected, network.number_of(id), day) == rules.is_connected(case, :actual, id, day)
      and is_on(cut_off, network.number_of(id), day) == rules.is_cut_off(case, id, day)
  }

  claim promises.are_villages_right(result, case.map.districts, case)

  var results = List<VillageResult>()
  for at, district in network.districts {
    listed = district.villages.map(village => VillageResult {
      id: network.ids[village],
      district: district.name,
      connected: periods_of(connected[village]),
      cut_off: periods_of(cut_off[village]),
    })

    prove promises.is_district_right(listed, case.map.districts[at], case)
    results.append(listed)
  }

  results
}
