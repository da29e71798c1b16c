// Divides a report's totals among the districts. A milestone is its district's, and an upkeep
// payment is its village's district's, wherever the fault lay.
import ./coverage { Coverage }
import ./milestones { Milestone, are_milestones_of, clawbacks_agree }
import ./money { Rupees }
import ./network { Network, is_village_of }
import ./promises
import ./records { Case, District, UpkeepPayment }
import ./report { DuplicateResult, Share, UpkeepResult }
import ./rules { View, has_village }
import ./timeline { count_as_in }
import ./upkeep { Upkeep, is_upkeep_of }

// `credited` is each district's coverage for milestones, and `repaired` is the same once every
// outstanding repair is made.
pub fn district_shares(
  network: Network,
  milestones: [Milestone],
  credited: [Coverage],
  repaired: [Coverage],
  upkeep: [Upkeep],
  losses: [UpkeepResult],
  duplicates: [DuplicateResult],
  repairs: ProofOnly<List<Text>>,
  case: ProofOnly<Case>,
) -> List<Share> {
  proved require network.has_districts(case.map.districts) and are_milestones_of(milestones, case)
  proved require count_as_in(credited, :for_milestones, case)
  proved require count_as_in(repaired, :after_repairs(repairs), case)
  proved require is_upkeep_of(upkeep, case.payments.upkeep, network, case.as_of)
  proved require promises.is_upkeep_right(losses, case.payments.upkeep, :actual, case)
  proved require promises.are_duplicates_right(duplicates, case.payments.upkeep, case)
  claim promises.are_shares_right(result, case.map.districts, repairs, case)
  claim result.sum(each => each.paid.units)
    == milestones.sum(each => each.paid.units) + upkeep.sum(each => each.payment.amount.units)
  claim result.sum(each => each.milestone_clawback.units)
    == rules.total_clawback(case, :for_milestones)
  claim result.sum(each => each.upkeep_lost.units) == losses.sum(each => each.lost.units)
  claim result.sum(each => each.upkeep_duplicated.units)
    == duplicates.sum(each => each.duplicated.units)
  claim result.sum(each => each.owed.units)
    == rules.total_clawback(case, :for_milestones)
      + losses.sum(each => each.lost.units)
      + duplicates.sum(each => each.duplicated.units)
  claim result.sum(each => each.restorable.units)
    == rules.total_clawback(case, :for_milestones) - rules.clawback_after(case, repairs)

  for_milestones = milestones_paid(network, milestones, case)
  for_upkeep = upkeep_paid(network, upkeep, case)
  clawback = clawbacks(milestones, credited, case, proof_only(:for_milestones))
  once_repaired = clawbacks(milestones, repaired, case, proof_only(:after_repairs(repairs)))
  lost = upkeep_lost(network, losses, case)
  duplicated = upkeep_duplicated(network, duplicates, case)
  List.filled_by(network.districts.size, at => Share {
    name: network.districts[at].name,
    paid: for_milestones[at] + for_upkeep[at],
    milestone_clawback: clawback[at],
    upkeep_lost: lost[at],
    upkeep_duplicated: duplicated[at],
    owed: clawback[at] + lost[at] + duplicated[at],
    restorable: clawback[at] - once_repaired[at],
  })
}

fn milestones_paid(
  network: Network,
  milestones: [Milestone],
  case: ProofOnly<Case>,
) -> List<Rupees> {
  proved require network.has_districts(case.map.districts) and are_milestones_of(milestones, case)
  claim result.size == case.map.districts.size and every at, district in case.map.districts {
    result[at].units == rules.milestones_paid_in(district, case)
  }

  claim result.sum(each => each.units) == milestones.sum(each => each.paid.units)

  by_district(network.districts.size, milestones.map(each => Item {
    district: each.district,
    amount: each.paid,
  }))
}

fn clawbacks(
  milestones: [Milestone],
  coverage: [Coverage],
  case: ProofOnly<Case>,
  view: ProofOnly<View>,
) -> List<Rupees> {
  proved require are_milestones_of(milestones, case) and count_as_in(coverage, view, case)
  claim result.size == case.map.districts.size and every at, district in case.map.districts {
    result[at].units == rules.clawback_in(district, case, view)
  }

  claim result.sum(each => each.units) == rules.total_clawback(case, view)

  proof clawbacks_agree(milestones, coverage, view, case)
  items = milestones.map(each => Item {
    district: each.district,
    amount: each.clawback_with(coverage[each.district]),
  })

  by_district(coverage.size, items)
}

fn upkeep_paid(network: Network, upkeep: [Upkeep], case: ProofOnly<Case>) -> List<Rupees> {
  proved require network.has_districts(case.map.districts)
  proved require is_upkeep_of(upkeep, case.payments.upkeep, network, case.as_of)
  claim result.size == case.map.districts.size and every at, district in case.map.districts {
    result[at].units == rules.upkeep_paid_in(district, case)
  }

  claim result.sum(each => each.units) == upkeep.sum(each => each.payment.amount.units)

  items = upkeep.map(each => Item {
    district: district_of(each.payment.village, network, case),
    amount: each.payment.amount,
  })

  spec made = case.payments.upkeep.filter(payment => payment.paid_on <= case.as_of)
  prove every n, payment in made { upkeep[n].payment == payment }
  prove every at, district in case.map.districts {
    total_in(at, items) == rules.upkeep_paid_in(district, case)
  } by {
    prove total_in(at, items)
      == made.sum(each => if has_village(district, each.village) { each.amount.units } else { 0 })
    filter_sum(
      case.payments.upkeep,
      each => each.paid_on <= case.as_of,
      each => if has_village(district, each.village) { each.amount.units } else { 0 },
    )
  }

  by_district(network.districts.size, items)
}

fn upkeep_lost(network: Network, losses: [UpkeepResult], case: ProofOnly<Case>) -> List<Rupees> {
  proved require network.has_districts(case.map.districts)
  proved require promises.is_upkeep_right(losses, case.payments.upkeep, :actual, case)
  claim result.size == case.map.districts.size and every at, district in case.map.districts {
    result[at].units == rules.upkeep_lost_in(district, case)
  }

  claim result.sum(each => each.units) == losses.sum(each => each.lost.units)

  items = losses.map(each => Item {
    district: district_of(each.village, network, case),
    amount: each.lost,
  })

  prove every at, district in case.map.districts {
    total_in(at, items) == rules.upkeep_lost_in(district, case)
  } by {
    only_lost_days_cost(case.payments.upkeep, district, case)
  }

  by_district(network.districts.size, items)
}

fn upkeep_duplicated(
  network: Network,
  duplicates: [DuplicateResult],
  case: ProofOnly<Case>,
) -> List<Rupees> {
  proved require network.has_districts(case.map.districts)
  proved require promises.are_duplicates_right(duplicates, case.payments.upkeep, case)
  claim result.size == case.map.districts.size and every at, district in case.map.districts {
    result[at].units == rules.upkeep_duplicated_in(district, case)
  }

  claim result.sum(each => each.units) == duplicates.sum(each => each.duplicated.units)

  items = duplicates.map(each => Item {
    district: district_of(each.village, network, case),
    amount: each.duplicated,
  })

  prove every at, district in case.map.districts {
    total_in(at, items) == rules.upkeep_duplicated_in(district, case)
  } by {
    only_duplicated_days_cost(case.payments.upkeep, district, case)
  }

  by_district(network.districts.size, items)
}

fn district_of(village: Str, network: Network, case: ProofOnly<Case>) -> Size {
  proved require network.has_districts(case.map.districts)
  claim every at, district in case.map.districts {
    has_village(district, village) == (at == result)
  }

  network.district_of(village)
}

data Item { district: Size, amount: Rupees }

fn by_district(district_count: Size, items: [Item]) -> List<Rupees> {
  claim result.size == district_count
  claim every district in 0..district_count { result[district].units == total_in(district, items) }
  claim result.sum(each => each.units) == items.sum(each => each.amount.units)

  var totals = List.filled(district_count, Rupees(0))
  for item in items { totals[item.district] += item.amount }
  totals
}

spec fn total_in(district: Int, items: [Item]) -> Int {
  items.sum(each => if each.district == district { each.amount.units } else { 0 })
}

proof fn only_lost_days_cost(payments: [UpkeepPayment], district: District, case: Case) {
  spec with_losses = payments.filter(each => rules.days_lost(case, :actual, each) > 0)
  claim with_losses.sum(each => if has_village(district, each.village) {
    rules.upkeep_lost(case, :actual, each)
  } else {
    0
  })
    == payments.sum(each => if has_village(district, each.village) {
      rules.upkeep_lost(case, :actual, each)
    } else {
      0
    })
}

proof fn only_duplicated_days_cost(payments: [UpkeepPayment], district: District, case: Case) {
  spec paid_again = payments.filter(each => rules.days_duplicated(case, each) > 0)
  claim paid_again.sum(each => if has_village(district, each.village) {
    rules.upkeep_duplicated(case, each)
  } else {
    0
  })
    == payments.sum(each => if has_village(district, each.village) {
      rules.upkeep_duplicated(case, each)
    } else {
      0
    })
}
