// What each part of a report has to say about a case, by the rules in rules.stet. `recalculate`
// claims all of these.
import time { Date }
import ./money { Rupees }
import ./records { Case, District, Finding, MilestoneTerms, NetworkMap, Transfer, UpkeepPayment }
import ./report {
  Account, Accounts, DuplicateResult, FindingResult, MilestoneResult, Period, PossibleRepeat,
  RepairResult, Share, Totals, UpkeepResult, VillageResult,
}
import ./rules {
  View, clawback_after, connected_count, is_connected, is_cut_off, is_enough, is_met,
}

pub spec fn covers(periods: [Period], day: Int) -> Bool {
  any period in periods {
    period.from.day_number() <= day <= period.through.day_number()
  }
}

// Each period has a day, and there's a gap before the next one starts.
pub spec fn are_apart(periods: [Period]) -> Bool {
  (every period in periods { period.from.day_number() <= period.through.day_number() })
    and every at in 1..periods.size {
      periods[at - 1].through.day_number() + 1 < periods[at].from.day_number()
    }
}

// Every village on the map is listed, in order, with just the days on which it had a route.
pub spec fn are_villages_right(
  results: [VillageResult],
  districts: [District],
  case: Case,
) -> Bool {
  last = districts.last() else return results.size == 0
  start = results.size - last.villages.size
  start >= 0
    and are_villages_right(results[..start], districts[..districts.size - 1], case)
    and is_district_right(results[start..], last, case)
}

pub spec fn is_district_right(results: [VillageResult], district: District, case: Case) -> Bool {
  results.size == district.villages.size and every at, village in district.villages {
    results[at].id == village.id
      and results[at].district == district.name
      and is_village_right(results[at], case)
  }
}

pub spec fn is_village_right(village: VillageResult, case: Case) -> Bool {
  are_apart(village.connected) and are_apart(village.cut_off) and every day: Int {
    covers(village.connected, day) == is_connected(case, :actual, village.id, day)
      and covers(village.cut_off, day) == is_cut_off(case, village.id, day)
  }
}

pub spec fn are_findings_right(results: [FindingResult], case: Case) -> Bool {
  results.size == case.findings.size and every at, finding in case.findings {
    results[at].id == finding.id
      and results[at].rejects == finding.rejects
      and results[at].status == rules.status(case, finding)
      and results[at].repair_by.day_number() == rules.deadline(case, finding)
  }
}

pub spec fn are_milestones_right(results: [MilestoneResult], case: Case) -> Bool {
  results.size == case.terms.milestones.size
    and every at, terms in case.terms.milestones { is_milestone_right(results[at], terms, case) }
}

pub spec fn is_milestone_right(
  milestone: MilestoneResult,
  terms: MilestoneTerms,
  case: Case,
) -> Bool {
  milestone.id == terms.id
    and milestone.district == terms.district
    and milestone.due == terms.due
    and is_first_met(milestone.originally_reached, case, :on_paper, terms)
    and is_first_met(milestone.reached, case, :for_milestones, terms)
    and milestone.outcome == rules.outcome(case, :for_milestones, terms)
    and milestone.paid.units == rules.paid_for(case.payments.milestones, case.as_of, terms.id)
    and milestone.earned.units == rules.earned(case, :for_milestones, terms)
    and milestone.clawback.units == rules.clawback(case, :for_milestones, terms)
    and any district in case.map.districts {
      district.name == terms.district and are_counts_right(milestone, terms, district, case)
    }
}

// Whether this is the first day on which the target was met, or none if it never was.
pub spec fn is_first_met(reached: Date?, case: Case, view: View, terms: MilestoneTerms) -> Bool {
  (if reached is some(first) { is_met(case, view, terms, first.day_number()) }) and every day: Int {
    if is_met(case, view, terms, day) { reached is some(first) and first.day_number() <= day }
  }
}

// The fewest villages that meet the target, and the most that counted at once by the due date.
pub spec fn are_counts_right(
  milestone: MilestoneResult,
  terms: MilestoneTerms,
  district: District,
  case: Case,
) -> Bool {
  is_enough(milestone.villages_needed, terms.target, district)
    and not is_enough(milestone.villages_needed - 1, terms.target, district)
    and (milestone.connected_by_due == 0 or any day: Int {
      day <= terms.due.day_number()
        and connected_count(case, :for_milestones, district, day) == milestone.connected_by_due
    })
    and every day: Int {
      if day <= terms.due.day_number() {
        connected_count(case, :for_milestones, district, day) <= milestone.connected_by_due
      }
    }
}

// Just the payments that lost a day are listed, in order.
pub spec fn is_upkeep_right(
  results: [UpkeepResult],
  payments: [UpkeepPayment],
  view: View,
  case: Case,
) -> Bool {
  with_losses = payments.filter(payment => rules.days_lost(case, view, payment) > 0)
  results.size == with_losses.size
    and every at, payment in with_losses { is_loss_right(results[at], payment, view, case) }
}

pub spec fn is_loss_right(
  loss: UpkeepResult,
  payment: UpkeepPayment,
  view: View,
  case: Case,
) -> Bool {
  loss.payment == payment.id
    and loss.village == payment.village
    and loss.paid == payment.amount
    and loss.days_lost == rules.days_lost(case, view, payment)
    and loss.lost.units == rules.upkeep_lost(case, view, payment)
}

// Just the payments with a duplicated day are listed, in order.
pub spec fn are_duplicates_right(
  results: [DuplicateResult],
  payments: [UpkeepPayment],
  case: Case,
) -> Bool {
  paid_again = payments.filter(payment => rules.days_duplicated(case, payment) > 0)
  results.size == paid_again.size
    and every at, payment in paid_again { is_duplicate_right(results[at], payment, case) }
}

pub spec fn is_duplicate_right(
  duplicate: DuplicateResult,
  payment: UpkeepPayment,
  case: Case,
) -> Bool {
  duplicate.payment == payment.id
    and duplicate.village == payment.village
    and duplicate.paid == payment.amount
    and duplicate.days_duplicated == rules.days_duplicated(case, payment)
    and duplicate.duplicated.units == rules.upkeep_duplicated(case, payment)
    and rules.was_first_paid_by(payment, duplicate.first_paid_by, case.payments.upkeep)
}

pub spec fn are_totals_right(totals: Totals, case: Case) -> Bool {
  totals.paid.units
      == rules.paid_for_milestones(case.payments.milestones, case.as_of)
        + rules.paid_for_upkeep(case.payments.upkeep, case.as_of)
    and totals.milestone_clawback.units == rules.total_clawback(case, :for_milestones)
    and totals.upkeep_lost.units == rules.total_upkeep_lost(case, :actual)
    and totals.upkeep_duplicated.units == rules.total_upkeep_duplicated(case)
    and totals.owed.units
      == totals.milestone_clawback.units + totals.upkeep_lost.units + totals.upkeep_duplicated.units
    and totals.owed_without_findings.units
      == rules.total_clawback(case, :on_paper)
        + rules.total_upkeep_lost(case, :on_paper)
        + totals.upkeep_duplicated.units
}

// A payment that was entered twice would be clawed back twice, with every sum still right.
pub spec fn are_entered_once(payments: records.Payments) -> Bool {
  ids = payments.milestones.map(each => each.id)
    + payments.upkeep.map(each => each.id)
    + payments.recoveries.map(each => each.id)
    + payments.refunds.map(each => each.id)
  every later in 0..ids.size {
    every earlier in 0..later { ids[earlier] != ids[later] }
  }
}

// Such a repair would cancel its finding, with every sum still right.
pub spec fn has_no_misdated_repair(findings: [Finding], map: NetworkMap) -> Bool {
  every finding in findings { not rules.is_misdated(map, finding) }
}

// Whether a refusal gives the ids and dates of the first finding with a misdated repair.
pub spec fn is_first_misdated(
  id: Str,
  rejects: Str,
  repaired: Date,
  accepted: Date,
  findings: [Finding],
  map: NetworkMap,
) -> Bool {
  any at, finding in findings {
    rules.is_misdated(map, finding)
      and has_no_misdated_repair(findings[..at], map)
      and finding.id == id
      and finding.rejects == rejects
      and finding.repaired == repaired
      and rules.was_accepted_on(map, rejects, accepted)
  }
}

pub spec fn are_later_payments_right(ids: [Text], payments: records.Payments, as_of: Date) -> Bool {
  ids
    == payments.milestones.filter(each => each.paid_on > as_of).map(each => each.id)
      + payments.upkeep.filter(each => each.paid_on > as_of).map(each => each.id)
      + payments.recoveries.filter(each => each.paid_on > as_of).map(each => each.id)
      + payments.refunds.filter(each => each.paid_on > as_of).map(each => each.id)
}

// Each link or village with an outstanding finding is listed once, with what its repair restores.
pub spec fn are_repairs_right(repairs: [RepairResult], restorable: Rupees, case: Case) -> Bool {
  ids = repairs.map(each => each.repair)
  owed_now = rules.total_clawback(case, :for_milestones)
  (every id: Text { ids.has(id) == rules.needs_repair(case, id) })
    and (every later in 0..ids.size {
      every earlier in 0..later { ids[earlier] != ids[later] }
    })
    and restorable.units == owed_now - clawback_after(case, ids)
    and (every each in repairs { are_open_findings_right(each, case) })
    and every at, each in repairs {
      each.restores_alone.units == owed_now - clawback_after(case, [each.repair])
        and each.restores_if_last.units
          == clawback_after(case, ids.without(at)) - clawback_after(case, ids)
    }
}

// A repair names its open findings in order, and has the earliest of their deadlines.
pub spec fn are_open_findings_right(repair: RepairResult, case: Case) -> Bool {
  open = rules.open_findings(case.findings, repair.repair, case)
  repair.findings == open.map(each => each.id)
    and (any each in open { repair.repair_by.day_number() == rules.deadline(case, each) })
    and every each in open { repair.repair_by.day_number() <= rules.deadline(case, each) }
}

// Every district names a builder or none does, every recovery and refund names one of them, and
// nobody has ever been refunded more than was recovered.
pub spec fn are_builders_in_order(case: Case) -> Bool {
  districts = case.map.districts
  are_all_or_none_named(districts)
    and (every each in case.payments.recoveries { rules.is_builder(districts, each.builder) })
    and (every each in case.payments.refunds { rules.is_builder(districts, each.builder) })
    and every builder: Text, day: Int { not rules.is_overdrawn(case.payments, builder, day) }
}

pub spec fn are_all_or_none_named(districts: [District]) -> Bool {
  (every each in districts { each.builder is none })
    or every each in districts { each.builder is not none }
}

pub spec fn is_first_overdrawn(payments: records.Payments, builder: Str, first: Date) -> Bool {
  rules.is_overdrawn(payments, builder, first.day_number()) and every day: Int {
    if rules.is_overdrawn(payments, builder, day) { first.day_number() <= day }
  }
}

// Those among the recoveries come first, and then those among the refunds. There's no empty list.
pub spec fn are_possible_repeats_right(
  repeats: List<PossibleRepeat>?,
  recoveries: [Transfer],
  refunds: [Transfer],
  as_of: Date,
) -> Bool {
  all = repeats
    else return are_repeats_among([], recoveries, as_of) and are_repeats_among([], refunds, as_of)
  all.size > 0 and any middle in 0..=all.size {
    are_repeats_among(all[..middle], recoveries, as_of)
      and are_repeats_among(all[middle..], refunds, as_of)
  }
}

// Just the possible repeats are listed, in order, each with the first entry that it matches.
pub spec fn are_repeats_among(
  repeats: [PossibleRepeat],
  transfers: [Transfer],
  as_of: Date,
) -> Bool {
  last = transfers.last() else return repeats.size == 0
  earlier = transfers[..transfers.size - 1]
  if not rules.is_possible_repeat(last, earlier, as_of) {
    return are_repeats_among(repeats, earlier, as_of)
  }

  repeats.last() is some(repeat)
    and repeat.payment == last.id
    and earlier.first_where(other => rules.are_alike(other, last)) is some(first)
    and repeat.same_as == first.id
    and are_repeats_among(repeats[..repeats.size - 1], earlier, as_of)
}

// `repairs` are the links and villages that await one.
pub spec fn is_share_right(share: Share, district: District, repairs: [Text], case: Case) -> Bool {
  share.name == district.name
    and share.paid.units
      == rules.milestones_paid_in(district, case) + rules.upkeep_paid_in(district, case)
    and share.milestone_clawback.units == rules.clawback_in(district, case, :for_milestones)
    and share.upkeep_lost.units == rules.upkeep_lost_in(district, case)
    and share.upkeep_duplicated.units == rules.upkeep_duplicated_in(district, case)
    and share.owed.units
      == share.milestone_clawback.units + share.upkeep_lost.units + share.upkeep_duplicated.units
    and share.restorable.units
      == share.milestone_clawback.units - rules.clawback_in(district, case, :after_repairs(repairs))
}

pub spec fn are_shares_right(
  shares: [Share],
  districts: [District],
  repairs: [Text],
  case: Case,
) -> Bool {
  shares.size == districts.size
    and every at, district in districts { is_share_right(shares[at], district, repairs, case) }
}

// A case with builders has an account for each, and one without has none.
pub spec fn are_accounts_right(accounts: Accounts?, repairs: [Text], case: Case) -> Bool {
  all = accounts else return every each in case.map.districts { each.builder is none }
  all.builders.size > 0
    and all.builders.map(each => each.name) == rules.builder_names(case.map.districts)
    and (every each in all.builders { is_account_right(each, repairs, case) })
    and all.to_recover.units == all.builders.sum(each => each.to_recover.units)
    and all.to_refund.units == all.builders.sum(each => each.to_refund.units)
}

pub spec fn is_account_right(account: Account, repairs: [Text], case: Case) -> Bool {
  today = case.as_of.day_number()
  balance = account.owed.units - account.recovered.units + account.refunded.units
  are_shares_right(
    account.districts,
    rules.districts_of(account.name, case.map.districts),
    repairs,
    case,
  )
    and is_sum_of_its_districts(account)
    and account.recovered.units == rules.transferred(case.payments.recoveries, account.name, today)
    and account.refunded.units == rules.transferred(case.payments.refunds, account.name, today)
    and account.to_recover.units == max(balance, 0)
    and account.to_refund.units == max(-balance, 0)
}

pub spec fn is_sum_of_its_districts(account: Account) -> Bool {
  shares = account.districts
  account.paid.units == shares.sum(each => each.paid.units)
    and account.milestone_clawback.units == shares.sum(each => each.milestone_clawback.units)
    and account.upkeep_lost.units == shares.sum(each => each.upkeep_lost.units)
    and account.upkeep_duplicated.units == shares.sum(each => each.upkeep_duplicated.units)
    and account.owed.units == shares.sum(each => each.owed.units)
    and account.restorable.units == shares.sum(each => each.restorable.units)
}

pub spec fn do_accounts_add_up(builders: [Account], totals: Totals) -> Bool {
  totals.paid.units == builders.sum(each => each.paid.units)
    and totals.milestone_clawback.units == builders.sum(each => each.milestone_clawback.units)
    and totals.upkeep_lost.units == builders.sum(each => each.upkeep_lost.units)
    and totals.upkeep_duplicated.units == builders.sum(each => each.upkeep_duplicated.units)
    and totals.owed.units == builders.sum(each => each.owed.units)
    and totals.restorable.units == builders.sum(each => each.restorable.units)
}

pub spec fn do_shares_add_up(shares: [Share], totals: Totals) -> Bool {
  totals.paid.units == shares.sum(each => each.paid.units)
    and totals.milestone_clawback.units == shares.sum(each => each.milestone_clawback.units)
    and totals.upkeep_lost.units == shares.sum(each => each.upkeep_lost.units)
    and totals.upkeep_duplicated.units == shares.sum(each => each.upkeep_duplicated.units)
    and totals.owed.units == shares.sum(each => each.owed.units)
    and totals.restorable.units == shares.sum(each => each.restorable.units)
}
