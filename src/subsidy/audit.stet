// The library's entry point: `recalculate` turns a Case into a Report. It uses no files or clock.
import time { Date }
import ./coverage { Coverage }
import ./days { Days }
import ./faults { Fault, are_faults_of, faults_of }
import ./milestones { Milestone, are_milestones_of, milestones_of, targets_agree, total_owed_with }
import ./money { Rupees }
import ./network { Network }
import ./payments
import ./promises
import ./records { Case }
import ./repairs
import ./report {
  FindingResult, MilestoneResult, Report, Totals, UpkeepResult, VillageResult, periods_of,
}
import ./routes { Part, is_on }
import ./rules
import ./timeline { Timelines, count_as_in }
import ./tracing { trace_faults }
import ./upkeep { Upkeep, loss_on, upkeep_of }

// Fails with a Problem if the records contradict each other.
pub fn recalculate(case: Case) -> Report uses nothing {
  claim if succeeds { 0 <= result.totals.owed <= result.totals.paid }
  claim if succeeds {
    promises.are_villages_right(result.villages, case.map.districts, case)
  }

  claim if succeeds { promises.are_findings_right(result.findings, case) }
  claim if succeeds { promises.are_milestones_right(result.milestones, case) }
  claim if succeeds {
    result.totals.milestone_clawback.units == rules.total_clawback(case, :for_milestones)
  }

  payments.validate(case.payments)
  network = Network.of(case.map, case.as_of)
  faults = faults_of(case, network)
  milestones = milestones_of(case, network)
  upkeep = upkeep_of(case.payments.upkeep, network, case.as_of)

  Timelines { on_paper, actual, credited } = Timelines.of(network, faults, proof_only(case))

  results = milestone_results(milestones, on_paper.coverage, credited.coverage, proof_only(case))
  quotes = repairs.quote(network, faults, milestones, credited, case.as_of)
  losses = upkeep_losses(upkeep, actual.connected, case.as_of)
  milestone_clawback = results.sum(each => each.clawback)
  upkeep_lost = losses.sum(each => each.lost)
  totals = Totals {
    paid: results.sum(each => each.paid) + upkeep.sum(each => each.payment.amount),
    milestone_clawback,
    upkeep_lost,
    owed: milestone_clawback + upkeep_lost,
    owed_without_findings: total_clawback(milestones, on_paper.coverage)
      + upkeep_losses(upkeep, on_paper.connected, case.as_of).sum(each => each.lost),
    restorable: quotes.all_together,
  }

  cut_off = cut_off_days(on_paper.connected, actual.connected)
  Report {
    as_of: case.as_of,
    totals,
    milestones: results,
    upkeep: losses,
    repairs: quotes.repairs,
    findings: finding_results(network, faults, cut_off, proof_only(case)),
    villages: village_results(network, actual.connected, cut_off, proof_only(case)),
    later_payments: payments.made_after(case.payments, case.as_of),
  }
}

fn milestone_results(
  milestones: [Milestone],
  on_paper: [Coverage],
  credited: [Coverage],
  case: ProofOnly<Case>,
) -> List<MilestoneResult> {
  proved require are_milestones_of(milestones, case)
  proved require count_as_in(on_paper, :on_paper, case)
    and count_as_in(credited, :for_milestones, case)
  claim promises.are_milestones_right(result, case)
  claim result.sum(each => each.clawback.units) == rules.total_clawback(case, :for_milestones)
  claim every each in result { 0 <= each.clawback <= each.paid }

  milestones.map(each => retest(each, on_paper, credited, case))
}

fn retest(
  milestone: Milestone,
  on_paper: [Coverage],
  credited: [Coverage],
  case: ProofOnly<Case>,
) -> MilestoneResult {
  proved require milestone.is_of(milestone.terms, case)
  proved require milestone.paid.units
    == rules.paid_for(case.payments.milestones, case.as_of, milestone.terms.id)
  proved require count_as_in(on_paper, :on_paper, case)
    and count_as_in(credited, :for_milestones, case)
  claim promises.is_milestone_right(result, milestone.terms, case)
  claim 0 <= result.clawback <= result.paid

  proof targets_agree(milestone, on_paper, :on_paper, case)
  proof targets_agree(milestone, credited, :for_milestones, case)
  coverage = credited[milestone.district]
  outcome = milestone.outcome(coverage)
  MilestoneResult {
    id: milestone.terms.id,
    district: milestone.terms.district,
    due: milestone.terms.due,
    villages_needed: milestone.needed,
    connected_by_due: coverage.peak_through(milestone.terms.due.day_number()),
    originally_reached: milestone.reached(on_paper[milestone.district]),
    reached: milestone.reached(coverage),
    outcome,
    paid: milestone.paid,
    earned: milestone.earned(outcome),
    clawback: milestone.clawback(outcome),
  }
}

fn total_clawback(milestones: [Milestone], by_district: [Coverage]) -> Rupees {
  claim result.units == total_owed_with(milestones, by_district)

  milestones.sum(each => each.clawback_with(by_district[each.district]))
}

fn upkeep_losses(upkeep: [Upkeep], connected: [Days], as_of: Date) -> List<UpkeepResult> {
  claim 0 <= result.sum(each => each.lost) <= upkeep.sum(each => each.payment.amount)

  upkeep.filter_map(each => {
    loss = loss_on(each.payment, connected[each.village], as_of)
    if loss.days == 0 { return none }
    UpkeepResult {
      payment: each.payment.id,
      village: each.payment.village,
      paid: each.payment.amount,
      days_lost: loss.days,
      lost: loss.amount,
    }
  })
}

fn cut_off_days(on_paper: [Days], actual: [Days]) -> List<Days> {
  claim every part: Int, day: Int {
    is_on(result, part, day) == (is_on(on_paper, part, day) and not is_on(actual, part, day))
  }

  List.filled_by(on_paper.size, part => on_paper[part].without(actual[part]))
}

fn finding_results(
  network: Network,
  faults: [Fault],
  cut_off: [Days],
  case: ProofOnly<Case>,
) -> List<FindingResult> {
  proved require are_faults_of(faults, case, network)
  claim promises.are_findings_right(result, case)

  traced = trace_faults(network, faults, cut_off)
  List.filled_by(faults.size, at => FindingResult {
    id: faults[at].id,
    rejects: network.ids[faults[at].part],
    status: faults[at].status,
    repair_by: faults[at].repair_by,
    cut_off: traced[at].map(village => network.ids[village]),
  })
}

fn village_results(
  network: Network,
  connected: [Days],
  cut_off: [Days],
  case: ProofOnly<Case>,
) -> List<VillageResult> {
  proved require network.has_districts(case.map.districts)
  proved require every id: Text, day: Int {
    is_on(connected, network.number_of(id), day) == rules.is_connected(case, :actual, id, day)
      and is_on(cut_off, network.number_of(id), day) == rules.is_cut_off(case, id, day)
  }

  claim promises.are_villages_right(result, case.map.districts, case)

  var results = List<VillageResult>()
  for at, district in network.districts {
    invariant promises.are_villages_right(results, case.map.districts[..at], case)

    listed = district.villages.map(village => VillageResult {
      id: network.ids[village],
      district: district.name,
      connected: periods_of(connected[village]),
      cut_off: periods_of(cut_off[village]),
    })

    prove promises.is_district_right(listed, case.map.districts[at], case)
    results.append(listed)
  }

  results
}
