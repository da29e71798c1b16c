// Divides a report's totals among the districts. A milestone is its district's, and an upkeep
// payment is its village's district's, wherever the fault lay.
import ./coverage { Coverage }
import ./milestones { Milestone, are_milestones_of, clawbacks_agree }
import ./money { Rupees }
import ./network { Network, is_village_of }
import ./promises
import ./records { Case, District, UpkeepPayment }
import ./report { DuplicateResult, Share, UpkeepResult }
import ./rules { View, has_village }
import ./timeline { count_as_in }
import ./upkeep { Upkeep, is_upkeep_of }

// `credited` is each district's coverage for milestones, and `repaired` is the same once every
// outstanding repair is made.
pub fn district_shares(
  network: Network,
  milestones: [Milestone],
  credited: [Coverage],
  repaired: [Coverage],
  upkeep: [Upkeep],
  losses: [UpkeepResult],
  duplicates: [DuplicateResult],
  repairs: ProofOnly<List<Text>>,
  case: ProofOnly<Case>,
) -> List<Share> {
  proved require network.has_districts(case.map.districts) and are_milestones_of(milestones, case)
  proved require count_as_in(credited, :for_milestones, case)
  proved require count_as_in(repaired, :after_repairs(repairs), case)
  proved require is_upkeep_of(upkeep, case.payments.upkeep, network, case.as_of)
  proved require promises.is_upkeep_right(losses, case.payments.upkeep, :actual, case)
  proved require promises.are_duplicates_right(duplicates, case.payments.upkeep, case)
  claim promises.are_shares_right(result, case.map.districts, repairs, case)
  claim result.sum(each => each.paid.units)
    == milestones.sum(each => each.paid.units) + upkeep.sum(each => each.payment.amount.units)
  claim result.sum(each => each.milestone_clawback.units)
    == rules.total_clawback(case, :for_milestones)
  claim result.sum(each => each.upkeep_lost.units) == losses.sum(each => each.lost.units)
  claim result.sum(each => each.upkeep_duplicated.units)
    == duplicates.sum(each => each.duplicated.units)
  claim result.sum(each => each.owed.units)
    == rules.total_clawback(case, :for_milestones)
      + losses.sum(each => each.lost.units)
      + duplicates.sum(each => each.duplicated.units)
  claim result.sum(each => each.restorable.units)
    == rules.total_clawback(case, :for_milestones) - rules.clawback_after(case, repairs)

  for_milestones = milestones_paid(network, milestones, case)
  for_upkeep = upkeep_by_district(
    network,
    upkeep.map(each => VillageAmount {
      village: each.payment.village,
      amount: each.payment.amount,
    }),
    proof_only(:paid),
    case,
  )
  clawback = clawbacks(milestones, credited, case, proof_only(:for_milestones))
  once_repaired = clawbacks(milestones, repaired, case, proof_only(:after_repairs(repairs)))
  lost = upkeep_by_district(
    network,
    losses.map(each => VillageAmount { village: each.village, amount: each.lost }),
    proof_only(:lost),
    case,
  )
  duplicated = upkeep_by_district(
    network,
    duplicates.map(each => VillageAmount { village: each.village, amount: each.duplicated }),
    proof_only(:duplicated),
    case,
  )
  List.filled_by(network.districts.size, at => Share {
    name: network.districts[at].name,
    paid: for_milestones[at] + for_upkeep[at],
    milestone_clawback: clawback[at],
    upkeep_lost: lost[at],
    upkeep_duplicated: duplicated[at],
    owed: clawback[at] + lost[at] + duplicated[at],
    restorable: clawback[at] - once_repaired[at],
  })
}

fn milestones_paid(
  network: Network,
  milestones: [Milestone],
  case: ProofOnly<Case>,
) -> List<Rupees> {
  proved require network.has_districts(case.map.districts) and are_milestones_of(milestones, case)
  claim result.size == case.map.districts.size and every at, district in case.map.districts {
    result[at].units == rules.milestones_paid_in(district, case)
  }

  claim result.sum(each => each.units) == milestones.sum(each => each.paid.units)

  by_district(network.districts.size, milestones.map(each => Item {
    district: each.district,
    amount: each.paid,
  }))
}

fn clawbacks(
  milestones: [Milestone],
  coverage: [Coverage],
  case: ProofOnly<Case>,
  view: ProofOnly<View>,
) -> List<Rupees> {
  proved require are_milestones_of(milestones, case) and count_as_in(coverage, view, case)
  claim result.size == case.map.districts.size and every at, district in case.map.districts {
    result[at].units == rules.clawback_in(district, case, view)
  }

  claim result.sum(each => each.units) == rules.total_clawback(case, view)

  proof clawbacks_agree(milestones, coverage, view, case)
  items = milestones.map(each => Item {
    district: each.district,
    amount: each.clawback_with(coverage[each.district]),
  })

  by_district(coverage.size, items)
}

// An amount of upkeep, and the village that it was for.
data VillageAmount { village: Str, amount: Rupees }

// `kind` says which of the payments' amounts the items are.
fn upkeep_by_district(
  network: Network,
  items: [VillageAmount],
  kind: ProofOnly<UpkeepKind>,
  case: ProofOnly<Case>,
) -> List<Rupees> {
  proved require network.has_districts(case.map.districts) and are_amounts_of(items, kind, case)
  claim result.size == case.map.districts.size and every at, district in case.map.districts {
    result[at].units == upkeep_in(district, kind, case)
  }

  claim result.sum(each => each.units) == items.sum(each => each.amount.units)

  var totals = List.filled(network.districts.size, Rupees(0))
  for done, each in items {
    invariant totals.sum(total => total.units) == items[..done].sum(item => item.amount.units)
    invariant totals.size == case.map.districts.size and every at, district in case.map.districts {
      totals[at].units == total_for(district, items[..done])
    }

    totals[district_of(each.village, network, case)] += each.amount
  }

  prove every district in case.map.districts {
    total_for(district, items) == upkeep_in(district, kind, case)
  } by {
    unlisted_payments_add_nothing(items, district, kind, case)
  }

  totals
}

fn district_of(village: Str, network: Network, case: ProofOnly<Case>) -> Size {
  proved require network.has_districts(case.map.districts)
  claim every at, district in case.map.districts {
    has_village(district, village) == (at == result)
  }

  network.district_of(village)
}

data Item { district: Size, amount: Rupees }

fn by_district(district_count: Size, items: [Item]) -> List<Rupees> {
  claim result.size == district_count
  claim every district in 0..district_count { result[district].units == total_in(district, items) }
  claim result.sum(each => each.units) == items.sum(each => each.amount.units)

  var totals = List.filled(district_count, Rupees(0))
  for item in items { totals[item.district] += item.amount }
  totals
}

// The rest is the proof.

spec fn total_in(district: Int, items: [Item]) -> Int {
  items.sum(each => if each.district == district { each.amount.units } else { 0 })
}

spec fn total_for(district: District, items: [VillageAmount]) -> Int {
  items.sum(each => if has_village(district, each.village) { each.amount.units } else { 0 })
}

spec type UpkeepKind = paid | lost | duplicated

spec fn is_listed(payment: UpkeepPayment, kind: UpkeepKind, case: Case) -> Bool {
  match kind {
    :paid => payment.paid_on <= case.as_of
    :lost => rules.days_lost(case, :actual, payment) > 0
    :duplicated => rules.days_duplicated(case, payment) > 0
  }
}

spec fn amount_of(payment: UpkeepPayment, kind: UpkeepKind, case: Case) -> Int {
  match kind {
    :paid => if payment.paid_on <= case.as_of { payment.amount.units } else { 0 }
    :lost => rules.upkeep_lost(case, :actual, payment)
    :duplicated => rules.upkeep_duplicated(case, payment)
  }
}

spec fn amount_in(district: District, payment: UpkeepPayment, kind: UpkeepKind, case: Case) -> Int {
  if has_village(district, payment.village) { amount_of(payment, kind, case) } else { 0 }
}

spec fn upkeep_in(district: District, kind: UpkeepKind, case: Case) -> Int {
  match kind {
    :paid => rules.upkeep_paid_in(district, case)
    :lost => rules.upkeep_lost_in(district, case)
    :duplicated => rules.upkeep_duplicated_in(district, case)
  }
}

spec fn are_amounts_of(items: [VillageAmount], kind: UpkeepKind, case: Case) -> Bool {
  listed = case.payments.upkeep.filter(each => is_listed(each, kind, case))
  items.size == listed.size and every at, payment in listed {
    items[at].village == payment.village
      and items[at].amount.units == amount_of(payment, kind, case)
  }
}

proof fn unlisted_payments_add_nothing(
  items: [VillageAmount],
  district: District,
  kind: UpkeepKind,
  case: Case,
) {
  require are_amounts_of(items, kind, case)
  claim total_for(district, items) == upkeep_in(district, kind, case)

  payments = case.payments.upkeep
  listed = payments.filter(each => is_listed(each, kind, case))
  prove total_for(district, items) == listed.sum(each => amount_in(district, each, kind, case))
  prove total_for(district, items) == payments.sum(each => amount_in(district, each, kind, case))
  prove upkeep_in(district, kind, case)
      == payments.sum(each => amount_in(district, each, kind, case)) by {
    cases kind
  }
}
