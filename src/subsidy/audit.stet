// The library's entry point: `recalculate` turns a Case into a Report. It uses no files or clock.
import time { Date }
import ./coverage { Coverage }
import ./days { Days }
import ./faults { Fault, faults_of }
import ./milestones { Milestone, milestones_of }
import ./money { Rupees }
import ./network { Network }
import ./payments
import ./records { Case }
import ./repairs
import ./report {
  FindingResult, MilestoneResult, Report, Totals, UpkeepResult, VillageResult, periods_of,
}
import ./routes { Part }
import ./timeline { Timeline }
import ./tracing { trace_faults }
import ./upkeep { Upkeep, loss_on, upkeep_of }

// Fails with a Problem if the records contradict each other.
pub fn recalculate(case: Case) -> Report uses nothing {
  claim if succeeds { 0 <= result.totals.owed <= result.totals.paid }

  payments.validate(case.payments)
  network = Network.of(case.map, case.as_of)
  faults = faults_of(case.findings, network, case.terms.repair_days, case.as_of)
  milestones = milestones_of(case.terms.milestones, case.payments.milestones, network, case.as_of)
  upkeep = upkeep_of(case.payments.upkeep, network, case.as_of)

  // What the map says, what truly happened, and what counts towards milestones, in which a fault
  // that was repaired in time never happened.
  on_paper = Timeline.of(network, [])
  actual = Timeline.of(network, faults)
  credited = Timeline.of(network, faults.filter(fault => fault.status.delays_milestones))

  results = milestones.map(
    each => retest(each, on_paper.coverage[each.district], credited.coverage[each.district])
  )
  quotes = repairs.quote(network, faults, milestones, credited, case.as_of)
  losses = upkeep_losses(upkeep, actual.connected, case.as_of)
  milestone_clawback = results.sum(each => each.clawback)
  upkeep_lost = losses.sum(each => each.lost)
  totals = Totals {
    paid: results.sum(each => each.paid) + upkeep.sum(each => each.payment.amount),
    milestone_clawback,
    upkeep_lost,
    owed: milestone_clawback + upkeep_lost,
    owed_without_findings: total_clawback(milestones, on_paper.coverage)
      + upkeep_losses(upkeep, on_paper.connected, case.as_of).sum(each => each.lost),
    restorable: quotes.all_together,
  }

  cut_off = List.filled_by(
    network.ids.size,
    part => on_paper.connected[part].without(actual.connected[part]),
  )
  traced = trace_faults(network, faults, cut_off)
  Report {
    as_of: case.as_of,
    totals,
    milestones: results,
    upkeep: losses,
    repairs: quotes.repairs,
    findings: List.filled_by(faults.size, at => finding_result(network, faults[at], traced[at])),
    villages: village_results(network, actual.connected, cut_off),
    later_payments: payments.made_after(case.payments, case.as_of),
  }
}

fn retest(milestone: Milestone, original: Coverage, credited: Coverage) -> MilestoneResult {
  claim 0 <= result.clawback <= result.paid

  outcome = milestone.outcome(credited)
  MilestoneResult {
    id: milestone.terms.id,
    district: milestone.terms.district,
    due: milestone.terms.due,
    villages_needed: milestone.needed,
    connected_by_due: credited.peak_through(milestone.terms.due.day_number()),
    originally_reached: milestone.reached(original),
    reached: milestone.reached(credited),
    outcome,
    paid: milestone.paid,
    earned: milestone.earned(outcome),
    clawback: milestone.clawback(outcome),
  }
}

fn total_clawback(milestones: [Milestone], by_district: [Coverage]) -> Rupees {
  milestones.sum(each => each.clawback(each.outcome(by_district[each.district])))
}

fn upkeep_losses(upkeep: [Upkeep], connected: [Days], as_of: Date) -> List<UpkeepResult> {
  claim 0 <= result.sum(each => each.lost) <= upkeep.sum(each => each.payment.amount)

  upkeep.filter_map(each => {
    loss = loss_on(each.payment, connected[each.village], as_of)
    if loss.days == 0 { return none }
    UpkeepResult {
      payment: each.payment.id,
      village: each.payment.village,
      paid: each.payment.amount,
      days_lost: loss.days,
      lost: loss.amount,
    }
  })
}

fn finding_result(network: Network, fault: Fault, cut_off: [Part]) -> FindingResult {
  FindingResult {
    id: fault.id,
    rejects: network.ids[fault.part],
    status: fault.status,
    repair_by: fault.repair_by,
    cut_off: cut_off.map(village => network.ids[village]),
  }
}

fn village_results(network: Network, connected: [Days], cut_off: [Days]) -> List<VillageResult> {
  network.districts.flat_map(district => district.villages.map(village => {
    VillageResult {
      id: network.ids[village],
      district: district.name,
      connected: periods_of(connected[village]),
      cut_off: periods_of(cut_off[village]),
    }
  }))
}
