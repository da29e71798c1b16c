// The rules of SPEC.md, README.md and NOTES.md, in terms of the officers' own records. The claims
// on `recalculate` say that its report follows them. They never run, and they call none of the
// library's logic, so that one slip can't change both. Days are numbered from 1 January 1970, and
// amounts are in paise.
import time { Date }
import ./faults { Status }
import ./milestones { Outcome }
import ./records {
  Case, District, Finding, Link, MilestoneTerms, NetworkMap, Target, UpkeepPayment,
}

// Whether a day is from `first` through the report's date. Without a first day, no day is.
pub spec fn is_since(first: Date?, as_of: Date, day: Int) -> Bool {
  first is some(date) and date.day_number() <= day <= as_of.day_number()
}

// From 1 January of the year 0 through the report's date.
pub spec fn is_in_calendar(as_of: Date, day: Int) -> Bool { -719_528 <= day <= as_of.day_number() }

// Exchanges and junctions need no acceptance.
pub spec fn is_accepted(map: NetworkMap, as_of: Date, id: Str, day: Int) -> Bool {
  ((is_listed(map.exchanges, id) or is_listed(map.junctions, id)) and is_in_calendar(as_of, day))
    or (any district in map.districts { has_accepted_village(district.villages, as_of, id, day) })
    or any link in map.links { link.id == id and is_since(link.accepted, as_of, day) }
}

pub spec fn is_listed(ids: [records.Id], id: Str) -> Bool {
  any each in ids { each == id }
}

pub spec fn has_accepted_village(
  villages: [records.Village],
  as_of: Date,
  id: Str,
  day: Int,
) -> Bool {
  any village in villages { village.id == id and is_since(village.accepted, as_of, day) }
}

// Whether one of the two is this link, and the other is a site at either of its ends.
pub spec fn joins(link: Link, from: Str, to: Str) -> Bool {
  (link.id == from and (link.ends[0] == to or link.ends[1] == to))
    or (link.id == to and (link.ends[0] == from or link.ends[1] == from))
}

pub spec fn are_joined(links: [Link], from: Str, to: Str) -> Bool {
  any link in links { joins(link, from, to) }
}

// Which findings count: none, all, or those that weren't repaired in time. `after_repairs` is
// `for_milestones` once these links and villages have been repaired on the report's date.
pub spec type View = on_paper | actual | for_milestones | after_repairs(List<Text>)

// The last day on which a repair is in time.
pub spec fn deadline(case: Case, finding: Finding) -> Int {
  finding.found.day_number() + case.terms.repair_days
}

pub spec fn is_found(case: Case, finding: Finding) -> Bool {
  finding.found.day_number() <= case.as_of.day_number()
}

pub spec fn is_repaired_by(finding: Finding, day: Int) -> Bool {
  finding.repaired is some(repaired) and repaired.day_number() <= day
}

pub spec fn is_repaired_in_time(case: Case, finding: Finding) -> Bool {
  is_repaired_by(finding, min(deadline(case, finding), case.as_of.day_number()))
}

// Whether the map has a link or a village with this id and this acceptance date.
pub spec fn was_accepted_on(map: NetworkMap, id: Str, date: Date) -> Bool {
  (any link in map.links { link.id == id and link.accepted == date })
    or any district in map.districts { has_village_accepted_on(district.villages, id, date) }
}

pub spec fn has_village_accepted_on(villages: [records.Village], id: Str, date: Date) -> Bool {
  any village in villages { village.id == id and village.accepted == date }
}

// The audit says that accepted work failed, and the repair that it was mended before it was
// accepted. Both can't be true, whatever the report's date is.
pub spec fn is_misdated(map: NetworkMap, finding: Finding) -> Bool {
  finding.repaired is some(repaired) and any accepted: Date {
    was_accepted_on(map, finding.rejects, accepted) and repaired < accepted <= finding.found
  }
}

pub spec fn is_outstanding(case: Case, finding: Finding) -> Bool {
  is_found(case, finding) and not is_repaired_by(finding, case.as_of.day_number())
}

pub spec fn status(case: Case, finding: Finding) -> Status {
  if not is_found(case, finding) { return :not_found_yet }
  if is_repaired_in_time(case, finding) { return :repaired_in_time }
  if not is_outstanding(case, finding) { return :repaired_late }
  if case.as_of.day_number() <= deadline(case, finding) { :awaiting_repair } else { :overdue }
}

pub spec fn is_broken(case: Case, finding: Finding, day: Int) -> Bool {
  is_found(case, finding)
    and not (finding.failed_from is some(failed) and day < failed.day_number())
    and not is_repaired_by(finding, day)
}

// Whether the finding keeps its link or village from counting on that day.
pub spec fn disables(case: Case, view: View, finding: Finding, day: Int) -> Bool {
  match view {
    :on_paper => false
    :actual => is_broken(case, finding, day)
    :for_milestones => is_broken(case, finding, day) and not is_repaired_in_time(case, finding)
    :after_repairs(ids) => if is_outstanding(case, finding) and ids.has(finding.rejects) {
      is_broken(case, finding, day)
        and day < case.as_of.day_number()
        and deadline(case, finding) < case.as_of.day_number()
    } else {
      is_broken(case, finding, day) and not is_repaired_in_time(case, finding)
    }
  }
}

pub spec fn works(case: Case, view: View, id: Str, day: Int) -> Bool {
  is_accepted(case.map, case.as_of, id, day) and not any finding in case.findings {
    finding.rejects == id and disables(case, view, finding, day)
  }
}

// The ids of some sites and links.
pub spec data Trail { ids: List<Text> }

// A route starts at an exchange, goes from site to link to site, and works all along on that day.
pub spec fn is_working_route(case: Case, view: View, ids: [Text], day: Int) -> Bool {
  ids.size > 0
    and is_listed(case.map.exchanges, ids[0])
    and (every id in ids { works(case, view, id, day) })
    and every step in 1..ids.size { are_joined(case.map.links, ids[step - 1], ids[step]) }
}

pub spec fn is_connected(case: Case, view: View, id: Str, day: Int) -> Bool {
  opaque
  any trail: Trail {
    is_working_route(case, view, trail.ids, day) and trail.ids[trail.ids.size - 1] == id
  }
}

pub spec fn is_cut_off(case: Case, id: Str, day: Int) -> Bool {
  is_connected(case, :on_paper, id, day) and not is_connected(case, :actual, id, day)
}

pub spec fn connected_count(case: Case, view: View, district: District, day: Int) -> Int {
  district.villages.count(village => is_connected(case, view, village.id, day))
}

// A percentage's units are hundredths of a percent.
pub spec fn is_enough(count: Int, target: Target, district: District) -> Bool {
  match target {
    :villages(needed) => count >= needed
    :percent(percent) => count * 10_000 >= district.villages.size * percent.units
  }
}

pub spec fn is_met(case: Case, view: View, terms: MilestoneTerms, day: Int) -> Bool {
  any district in case.map.districts {
    district.name == terms.district
      and is_enough(connected_count(case, view, district, day), terms.target, district)
  }
}

pub spec fn outcome(case: Case, view: View, terms: MilestoneTerms) -> Outcome {
  if any day: Int {
    day <= terms.due.day_number() and is_met(case, view, terms, day)
  } {
    return :on_time
  }

  if any day: Int { is_met(case, view, terms, day) } { :late } else { :not_reached }
}

pub spec fn earned(case: Case, view: View, terms: MilestoneTerms) -> Int {
  match outcome(case, view, terms) {
    :on_time => terms.amount.units
    :late => terms.late_amount.units
    :not_reached => 0
  }
}

pub spec fn paid_for(payments: [records.MilestonePayment], as_of: Date, milestone: Str) -> Int {
  payments.sum(payment => if payment.milestone == milestone and payment.paid_on <= as_of {
    payment.amount.units
  } else {
    0
  })
}

// It depends on the outcome alone, however many faults led to it.
pub spec fn clawback(case: Case, view: View, terms: MilestoneTerms) -> Int {
  max(paid_for(case.payments.milestones, case.as_of, terms.id) - earned(case, view, terms), 0)
}

pub spec fn total_clawback(case: Case, view: View) -> Int {
  case.terms.milestones.sum(terms => clawback(case, view, terms))
}

pub spec fn pays_for(payment: UpkeepPayment, village: Str, day: Int) -> Bool {
  payment.village == village
    and payment.amount > 0
    and payment.from.day_number() <= day <= payment.through.day_number()
}

// No two payments have the same id.
pub spec fn position_of(payment: UpkeepPayment, payments: [UpkeepPayment]) -> Int {
  payments.find_where(each => each.id == payment.id) else payments.size
}

pub spec fn is_earlier(
  one: UpkeepPayment,
  other: UpkeepPayment,
  payments: [UpkeepPayment],
) -> Bool {
  if one.paid_on.day_number() == other.paid_on.day_number() {
    position_of(one, payments) < position_of(other, payments)
  } else {
    one.paid_on.day_number() < other.paid_on.day_number()
  }
}

pub spec fn is_duplicated(payment: UpkeepPayment, day: Int, payments: [UpkeepPayment]) -> Bool {
  pays_for(payment, payment.village, day) and any other in payments {
    pays_for(other, payment.village, day) and is_earlier(other, payment, payments)
  }
}

// Whether this is the id of the earliest payment that covers the payment's first duplicated day.
pub spec fn was_first_paid_by(payment: UpkeepPayment, id: Str, payments: [UpkeepPayment]) -> Bool {
  any day: Int {
    is_duplicated(payment, day, payments)
      and (every other: Int {
        if is_duplicated(payment, other, payments) { day <= other }
      })
      and any first in payments {
        first.id == id
          and pays_for(first, payment.village, day)
          and not is_duplicated(first, day, payments)
      }
  }
}

// Days that haven't come yet count too. A later payment has none.
pub spec fn days_duplicated(case: Case, payment: UpkeepPayment) -> Int {
  if payment.paid_on > case.as_of { return 0 }
  range_list(payment.from.day_number(), payment.through.day_number() + 1)
    .count(day => is_duplicated(payment, day, case.payments.upkeep))
}

pub spec fn upkeep_duplicated(case: Case, payment: UpkeepPayment) -> Int {
  payment.amount.units * days_duplicated(case, payment)
    / (payment.through.day_number() - payment.from.day_number() + 1)
}

pub spec fn total_upkeep_duplicated(case: Case) -> Int {
  case.payments.upkeep.sum(payment => upkeep_duplicated(case, payment))
}

// The days of its period, so far, on which the village had no route, apart from those that it owes
// as duplicated. A later payment has none.
pub spec fn days_lost(case: Case, view: View, payment: UpkeepPayment) -> Int {
  if payment.paid_on > case.as_of { return 0 }
  range_list(
    payment.from.day_number(),
    min(payment.through.day_number(), case.as_of.day_number()) + 1,
  )
    .count(
      day => not is_connected(case, view, payment.village, day)
        and not is_duplicated(payment, day, case.payments.upkeep)
    )
}

pub spec fn upkeep_lost(case: Case, view: View, payment: UpkeepPayment) -> Int {
  payment.amount.units * days_lost(case, view, payment)
    / (payment.through.day_number() - payment.from.day_number() + 1)
}

pub spec fn total_upkeep_lost(case: Case, view: View) -> Int {
  case.payments.upkeep.sum(payment => upkeep_lost(case, view, payment))
}

pub spec fn paid_for_milestones(payments: [records.MilestonePayment], as_of: Date) -> Int {
  payments.sum(each => if each.paid_on <= as_of { each.amount.units } else { 0 })
}

pub spec fn paid_for_upkeep(payments: [UpkeepPayment], as_of: Date) -> Int {
  payments.sum(each => if each.paid_on <= as_of { each.amount.units } else { 0 })
}

pub spec fn needs_repair(case: Case, id: Str) -> Bool {
  any finding in case.findings { finding.rejects == id and is_outstanding(case, finding) }
}

pub spec fn open_findings(findings: [Finding], id: Str, case: Case) -> [Finding] {
  findings.filter(finding => finding.rejects == id and is_outstanding(case, finding))
}

pub spec fn clawback_after(case: Case, repaired: [Text]) -> Int {
  total_clawback(case, :after_repairs(repaired))
}

pub spec fn is_builder(districts: [District], name: Str) -> Bool {
  any district in districts { district.builder == name }
}

// The total of a builder's recoveries or refunds at the end of a day.
pub spec fn transferred(transfers: [records.Transfer], builder: Str, day: Int) -> Int {
  transfers.sum(each => if each.builder == builder and each.paid_on.day_number() <= day {
    each.amount.units
  } else {
    0
  })
}

pub spec fn are_alike(one: records.Transfer, other: records.Transfer) -> Bool {
  one.builder == other.builder and one.paid_on == other.paid_on and one.amount == other.amount
}

// `earlier` are those of its own kind that come before it in the case.
pub spec fn is_possible_repeat(
  transfer: records.Transfer,
  earlier: [records.Transfer],
  as_of: Date,
) -> Bool {
  transfer.amount > 0
    and transfer.paid_on <= as_of
    and any other in earlier { are_alike(other, transfer) }
}

pub spec fn is_overdrawn(payments: records.Payments, builder: Str, day: Int) -> Bool {
  transferred(payments.refunds, builder, day) > transferred(payments.recoveries, builder, day)
}

pub spec fn has_village(district: District, id: Str) -> Bool {
  any village in district.villages { village.id == id }
}

// A district answers for its milestones and for its villages' upkeep, wherever the fault lay.
pub spec fn milestones_paid_in(district: District, case: Case) -> Int {
  case.terms.milestones.sum(terms => if terms.district == district.name {
    paid_for(case.payments.milestones, case.as_of, terms.id)
  } else {
    0
  })
}

pub spec fn clawback_in(district: District, case: Case, view: View) -> Int {
  case.terms.milestones.sum(terms => if terms.district == district.name {
    clawback(case, view, terms)
  } else {
    0
  })
}

pub spec fn upkeep_paid_in(district: District, case: Case) -> Int {
  case.payments.upkeep.sum(
    each => if has_village(district, each.village) and each.paid_on <= case.as_of {
      each.amount.units
    } else {
      0
    }
  )
}

pub spec fn upkeep_lost_in(district: District, case: Case) -> Int {
  case.payments.upkeep.sum(each => if has_village(district, each.village) {
    upkeep_lost(case, :actual, each)
  } else {
    0
  })
}

pub spec fn upkeep_duplicated_in(district: District, case: Case) -> Int {
  case.payments.upkeep.sum(each => if has_village(district, each.village) {
    upkeep_duplicated(case, each)
  } else {
    0
  })
}

// In the order of their first districts.
pub spec fn builder_names(districts: [District]) -> [Text] {
  claim every name: Text { result.has(name) == is_builder(districts, name) }

  last = districts.last() else return []
  earlier = builder_names(districts[..districts.size - 1])
  if last.builder is some(name) and not earlier.has(name) {
    earlier + [Text(name)]
  } else {
    earlier
  }
}

pub spec fn districts_of(builder: Str, districts: [District]) -> [District] {
  districts.filter(district => district.builder == builder)
}
