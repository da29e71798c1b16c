// A slow model of the rules, which searches the map afresh for each day. It calls none of the
// library's logic. Its amounts are in paise.
import time { Date }
import ./money { Rupees }
import ./records { Case, District, Finding, Id, MilestoneTerms, Transfer, UpkeepPayment }
import ./report { DuplicateResult, PossibleRepeat }

pub type View = on_paper | actual | for_milestones

fn has_happened(date: Date?, by: Date) -> Bool { date is some(day) and day <= by }

// Before these days, no link carried anything and no upkeep was due.
pub fn calendar(case: Case) -> List<Date> {
  starts =
    case.map.links.filter_map(link => link.accepted) + case.payments.upkeep.map(each => each.from)
  (starts.min() else case.as_of).through(case.as_of)
}

// The day of the finding, and the days that are allowed after it.
pub fn repair_period(case: Case, finding: Finding) -> List<Date> {
  var period: List<Date> = [finding.found]
  for at in 0..case.terms.repair_days { period.push(day_after(period[at])) }
  period
}

fn day_after(date: Date) -> Date {
  Date.of(date.year, date.month, date.day + 1)
    else Date.of(date.year, date.month + 1, 1)
    else Date { year: date.year + 1, month: 1, day: 1 }
}

pub fn is_outstanding(case: Case, finding: Finding) -> Bool {
  finding.found <= case.as_of and not has_happened(finding.repaired, case.as_of)
}

pub fn is_broken(case: Case, finding: Finding, day: Date) -> Bool {
  finding.found <= case.as_of
    and (finding.failed_from is none or has_happened(finding.failed_from, day))
    and not has_happened(finding.repaired, day)
}

fn is_excused(case: Case, finding: Finding, view: View) -> Bool {
  match view {
    :on_paper => true
    :actual => false
    :for_milestones => finding.repaired is some(repaired)
      and repaired <= case.as_of
      and time.days_between(finding.found, repaired) <= case.terms.repair_days
  }
}

fn works(case: Case, id: Str, accepted: Date?, day: Date, view: View) -> Bool {
  has_happened(accepted, day) and not case.findings.any(finding => {
    finding.rejects == id and is_broken(case, finding, day) and not is_excused(case, finding, view)
  })
}

pub fn connected_on(case: Case, day: Date, view: View) -> Set<Id> {
  var usable = Set.of(case.map.junctions), connected = Set.of(case.map.exchanges)
  for district in case.map.districts {
    for village in district.villages {
      if works(case, village.id, village.accepted, day, view) { usable.add(village.id) }
    }
  }

  links = case.map.links.filter(link => works(case, link.id, link.accepted, day, view))
  loop {
    size_before = connected.size
    for link in links {
      for side in 0..2 {
        far_end = link.ends[1 - side]
        if connected.has(link.ends[side]) and usable.has(far_end) { connected.add(far_end) }
      }
    }

    if connected.size == size_before { return connected }
  }
}

// The sites that were connected on each day.
pub type History = List<(Date, Set<Id>)>

pub fn history(case: Case, view: View) -> History {
  calendar(case).map(day => (day, connected_on(case, day, view)))
}

pub data Retest { reached: Date?, connected_by_due: Int, clawback: Int }

pub fn retest(case: Case, terms: MilestoneTerms, days: History) -> Retest {
  district = case.map.districts.first_where(each => each.name == terms.district)
    else panic("no such district")
  var reached: Date? = none, connected_by_due = 0
  for (day, sites) in days {
    count = district.villages.count(village => sites.has(village.id))
    is_met = match terms.target {
      :villages(needed) => count >= needed
      :percent(percent) => count * 10_000 >= percent.units * district.villages.size
    }

    if is_met and reached is none { reached = day }
    if day <= terms.due and count > connected_by_due { connected_by_due = count }
  }

  paid = case.payments.milestones
    .filter(payment => payment.milestone == terms.id and payment.paid_on <= case.as_of)
    .sum(payment => Int(payment.amount.units))
  earned = match reached {
    none => 0
    some(day) => if day <= terms.due { terms.amount.units } else { terms.late_amount.units }
  }

  Retest { reached, connected_by_due, clawback: if paid > earned { paid - earned } else { 0 } }
}

pub fn milestone_clawback(case: Case, view: View) -> Int {
  days = history(case, view)
  case.terms.milestones.sum(terms => retest(case, terms, days).clawback)
}

// The payments that have been made for a village's day, earliest first.
fn payers_of(case: Case, village: Str, day: Date) -> List<Id> {
  case.payments.upkeep
    .filter(each => each.village == village and each.from <= day <= each.through)
    .filter(each => each.amount > 0 and each.paid_on <= case.as_of)
    .sorted_by(each => each.paid_on)
    .map(each => each.id)
}

fn duplicated_days(case: Case, payment: UpkeepPayment) -> List<Date> {
  payment.from.through(payment.through).filter(day => {
    payers_of(case, payment.village, day).find(payment.id) is some(place) and place > 0
  })
}

pub fn duplicate(case: Case, payment: UpkeepPayment) -> DuplicateResult? {
  days = duplicated_days(case, payment)
  first_day = try days.first()
  period = payment.from.through(payment.through)
  DuplicateResult {
    payment: payment.id,
    village: payment.village,
    paid: payment.amount,
    days_duplicated: days.size,
    duplicated: Rupees.units(payment.amount.units * days.size / period.size),
    first_paid_by: payers_of(case, payment.village, first_day)[0],
  }
}

pub fn upkeep_duplicated(case: Case) -> Int {
  case.payments.upkeep
    .filter_map(payment => duplicate(case, payment))
    .sum(each => each.duplicated.units)
}

pub fn upkeep_lost(case: Case, payment: UpkeepPayment, days: History) -> Int {
  if payment.paid_on > case.as_of { return 0 }
  period = payment.from.through(payment.through)
  duplicated = duplicated_days(case, payment)
  dark_days = days.count(((day, sites)) => {
    period.has(day) and not duplicated.has(day) and not sites.has(payment.village)
  })

  payment.amount.units * dark_days / period.size
}

// The case, with today's date entered as the repair of each outstanding finding on these parts.
pub fn after_repairs(case: Case, parts: [Text]) -> Case {
  findings = case.findings.map(finding => {
    is_repaired = parts.has(finding.rejects) and is_outstanding(case, finding)
    Finding { ..finding, repaired: if is_repaired { case.as_of } else { finding.repaired } }
  })

  Case { ..case, findings }
}

// The case, with just the milestones and the upkeep of these districts left in it.
pub fn with_money_of(case: Case, districts: [District]) -> Case {
  var own = copy case
  own.terms.milestones.retain(terms => districts.any(each => each.name == terms.district))
  own.payments.milestones.retain(
    payment => own.terms.milestones.any(terms => terms.id == payment.milestone)
  )
  own.payments.upkeep.retain(payment => {
    districts.any(district => district.villages.any(village => village.id == payment.village))
  })

  own
}

pub data Share { paid: Int, clawback: Int, upkeep_lost: Int, duplicated: Int, restorable: Int }

// The districts' share is the totals of that case.
pub fn share(case: Case, districts: [District]) -> Share {
  own = with_money_of(case, districts)
  payments = own.payments.milestones.map(each => (each.paid_on, Int(each.amount.units)))
    + own.payments.upkeep.map(each => (each.paid_on, Int(each.amount.units)))
  days = history(own, :actual)
  clawback = milestone_clawback(own, :for_milestones)
  repaired = after_repairs(own, own.findings.map(finding => copy finding.rejects))
  Share {
    paid: payments.sum(((paid_on, amount)) => if paid_on <= case.as_of { amount } else { 0 }),
    clawback,
    upkeep_lost: own.payments.upkeep.sum(payment => upkeep_lost(own, payment, days)),
    duplicated: upkeep_duplicated(own),
    restorable: clawback - milestone_clawback(repaired, :for_milestones),
  }
}

// The sites that were connected on a day, and the working links that they lead to.
fn parts_connected_on(case: Case, day: Date, view: View) -> Set<Id> {
  sites = connected_on(case, day, view)
  links = case.map.links.filter(link => {
    works(case, link.id, link.accepted, day, view) and link.ends.any(end => sites.has(end))
  })

  sites.union(Set.of(links.map(link => link.id)))
}

// The sites and links that can be reached from `starts` without leaving `allowed`.
fn reachable(case: Case, starts: [Id], allowed: Set<Id>) -> Set<Id> {
  var reached = Set.of(starts.filter(id => allowed.has(id)))
  loop {
    size_before = reached.size
    for link in case.map.links {
      for end in link.ends {
        if reached.has(end) and allowed.has(link.id) { reached.add(link.id) }
        if reached.has(link.id) and allowed.has(end) { reached.add(end) }
      }
    }

    if reached.size == size_before { return reached }
  }
}

// The other sites and links that all of a part's routes pass, of those with a route `on_paper`.
fn upstream_of(case: Case, part: Id, on_paper: Set<Id>) -> Set<Id> {
  on_paper.filter(other => {
    the_rest = on_paper.difference(Set.of([other]))
    other != part and not reachable(case, case.map.exchanges, the_rest).has(part)
  })
}

// The sites and links that had a route on paper, and those that were cut off, on some days.
data State { on_paper: Set<Id>, cut_off: Set<Id>, days: List<Date> }

// A run of days on which nothing changed is only searched once.
fn states(case: Case) -> List<State> {
  var all = List<State>()
  for day in calendar(case) {
    on_paper = parts_connected_on(case, day, :on_paper)
    cut_off = on_paper.difference(parts_connected_on(case, day, :actual))
    if edit all.last() is some(last) and last.on_paper == on_paper and last.cut_off == cut_off {
      last.days.push(day)
    } else {
      all.push(State { on_paper, cut_off, days: [day] })
    }
  }

  all
}

// The villages that each finding lists.
pub fn traced_villages(case: Case) -> List<List<Text>> {
  all_states = states(case)
  villages = case.map.districts.flat_map(district => district.villages)
  case.findings.map(finding => {
    var listed = Set<Id>()
    for state in all_states {
      if state.days.any(day => is_broken(case, finding, day)) {
        upstream = upstream_of(case, finding.rejects, state.on_paper)
        listed.add_all(reachable(case, [finding.rejects], state.cut_off.difference(upstream)))
      }
    }

    villages.filter(village => listed.has(village.id)).map(village => Text(village.id))
  })
}

fn are_different(ids: [Id]) -> Bool { Set.of(ids).size == ids.size }

pub fn acceptance(case: Case, id: Str) -> Date? {
  villages = case.map.districts.flat_map(district => district.villages)
  if villages.first_where(each => each.id == id) is some(village) { return village.accepted }
  link = try case.map.links.first_where(each => each.id == id)
  link.accepted
}

// What it rejects had been accepted by the day of the finding, but not by the day of the repair.
pub fn is_misdated(case: Case, finding: Finding) -> Bool {
  accepted = acceptance(case, finding.rejects)
  repaired = finding.repaired else return false
  has_happened(accepted, finding.found) and not has_happened(accepted, repaired)
}

// In the order of their first districts.
pub fn builders(case: Case) -> List<Id> {
  var names = List<Id>()
  for name in case.map.districts.filter_map(district => district.builder) {
    names.push_unique(name)
  }

  names
}

pub fn total_by(day: Date, builder: Str, transfers: [Transfer]) -> Int {
  transfers
    .filter(each => each.builder == builder and each.paid_on <= day)
    .sum(each => Int(each.amount.units))
}

// Each possible repeat, with its builder.
pub fn possible_repeats(case: Case) -> List<(Id, PossibleRepeat)> {
  var repeats = List<(Id, PossibleRepeat)>()
  for transfers in [case.payments.recoveries, case.payments.refunds] {
    for entry in transfers.filter(each => each.amount > 0 and each.paid_on <= case.as_of) {
      alike = transfers.filter(other => other == Transfer { ..entry, id: other.id })
      if alike[0] != entry {
        repeats.push((entry.builder, PossibleRepeat { payment: entry.id, same_as: alike[0].id }))
      }
    }
  }

  repeats
}

// The first builder that was ever refunded more than had been recovered, and its first such day.
pub fn overdraft(case: Case) -> (Id, Date)? {
  (recoveries, refunds) = (case.payments.recoveries, case.payments.refunds)
  dates = (recoveries + refunds).map(each => each.paid_on)
  days = (try dates.min()).through(try dates.max())
  for builder in builders(case) {
    for day in days {
      if total_by(day, builder, refunds) > total_by(day, builder, recoveries) {
        return (builder, day)
      }
    }
  }

  none
}

fn are_builders_valid(case: Case) -> Bool {
  names = builders(case)
  (names.is_empty() or case.map.districts.all(district => district.builder is not none))
    and (case.payments.recoveries + case.payments.refunds).all(each => names.has(each.builder))
    and overdraft(case) is none
}

// Whether no id is repeated or unknown, no repair is misdated, every target could be met, and the
// builders and their refunds are in order.
pub fn is_valid(case: Case) -> Bool {
  villages = case.map.districts.flat_map(district => district.villages.map(village => village.id))
  sites = case.map.exchanges + case.map.junctions + villages
  links = case.map.links.map(link => link.id)
  milestones = case.terms.milestones.map(terms => terms.id)
  are_different(sites + links)
    and are_different(case.map.districts.map(district => district.name))
    and are_different(milestones)
    and are_different(case.findings.map(finding => finding.id))
    and are_different(
      case.payments.milestones.map(each => each.id)
        + case.payments.upkeep.map(each => each.id)
        + (case.payments.recoveries + case.payments.refunds).map(each => each.id)
    )
    and are_builders_valid(case)
    and case.map.links.all(
      link => link.ends[0] != link.ends[1] and link.ends.all(end => sites.has(end))
    )
    and case.findings.all(finding => villages.has(finding.rejects) or links.has(finding.rejects))
    and not case.findings.any(finding => is_misdated(case, finding))
    and case.payments.milestones.all(payment => milestones.has(payment.milestone))
    and case.payments.upkeep.all(payment => villages.has(payment.village))
    and case.terms.milestones.all(terms => case.map.districts.any(district => {
      least = if terms.target is :villages(count) { count } else { 1 }
      district.name == terms.district and district.villages.size >= least
    }))
}
