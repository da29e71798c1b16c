import ./audit { recalculate }
import ./model
import ./random_cases { case_with_builders, random_case }
import ./records { Finding }
import ./report { Report }
import ./samples { demo_with_builders, demo_with_recoveries, on, refusal, transfer }

fn accounts(case: Case) -> Accounts {
  recalculate(case).accounts else panic("the case has builders")
}

// What's to recover from each builder and to refund to it, and then the two sums.
fn balances(case: Case) -> List<(Rupees, Rupees)> {
  all = accounts(case)
  all.builders.map(each => (each.to_recover, each.to_refund)) + [(all.to_recover, all.to_refund)]
}

test "each builder owes its own districts' share" {
  [north, south] = accounts(demo_with_builders()).builders else panic("there are two")
  expect north.name == "North" and north.paid == 3_209_100 and north.owed == 3_209_100
  expect north.milestone_clawback == 3_200_000 and north.upkeep_lost == 9_100
  expect north.restorable == 2_700_000
  expect south.name == "South" and south.paid == 1_818_200 and south.owed == 6_100
  expect south.restorable == 0
  expect south.districts
    == [Share { name: "River", paid: 1_818_200, upkeep_lost: 6_100, owed: 6_100 }]
  expect balances(demo_with_builders()) == [(3_209_100, 0), (6_100, 0), (3_215_200, 0)]
}

test "a recovery settles an account from its own date, and leaves the totals alone" {
  case = demo_with_recoveries()
  expect balances(case) == [(0, 0), (6_100, 0), (6_100, 0)]
  report = recalculate(case)
  expect report.later_payments == ["R2"]
  expect report.totals.paid == 5_027_300 and report.totals.owed == 3_215_200
}

fn demo_with_repair() -> Case {
  var case = Case { ..demo_with_recoveries(), as_of: on("10-31") }
  case.findings[0].repaired = on("10-10")
  case
}

test "a repair after a recovery leads to a refund, which offsets nobody else's debt" {
  north = accounts(demo_with_repair()).builders[0]
  expect north.owed == 2_009_100 and north.restorable == 1_500_000
  expect balances(demo_with_repair()) == [(0, 1_200_000), (1_100, 0), (1_100, 1_200_000)]
}

test "after a refund, a second audit demands only what's new" {
  var case = demo_with_repair()
  case.payments.refunds = [transfer("B1", "North", "10-20", 1_200_000)]
  expect balances(case)[0] == (0, 0)

  case.findings.push(Finding { id: "F5", rejects: "L2", found: on("10-25") })
  expect accounts(case).builders[0].owed == 2_309_100
  expect balances(case) == [(300_000, 0), (1_100, 0), (301_100, 0)]
}

test "a builder answers for a fault in another's district, and gains from its repair" {
  var case = demo_with_builders()
  case.map.links[8].ends = ["Barwa", "Imli"]
  [north, south] = accounts(case).builders else panic("there are two")
  expect south.owed == 1_809_100 and south.restorable == 1_800_000
  expect north == accounts(demo_with_builders()).builders[0]
}

test "a builder of two districts has one account, and gets back what was over-recovered" {
  var case = demo_with_builders()
  case.map.districts[1].builder = "North"
  case.payments.recoveries = [transfer("R1", "North", "09-30", 6_000_000)]
  expect accounts(case).builders[0].districts.map(each => "{each.name} {each.owed}")
    == ["Hill 3209100.00", "River 6100.00"]
  expect balances(case) == [(0, 2_784_800), (0, 2_784_800)]
}

test "what's refunded by mistake is to recover again" {
  var case = demo_with_recoveries()
  case.payments.refunds = [transfer("B1", "North", "09-15", 3_209_100)]
  expect balances(case)[0] == (3_209_100, 0)
}

test "recoveries are refused only once they're too large to add up, with those still to come" {
  most = Rupees.units(Int.max_value())
  var case = demo_with_builders()
  case.payments.recoveries = [transfer("R1", "North", "09-15", most - 6_100)]
  expect balances(case)[2] == (6_100, most - 3_215_200)

  case.payments.recoveries.push(transfer("R2", "South", "09-30", 6_100))
  case.payments.recoveries.push(transfer("R3", "North", "10-01", most))
  expect balances(case)[2] == (0, most - 3_215_200)
  expect refusal(Case { ..case, as_of: on("10-01") }) == :recoveries_too_large("North")

  case.payments.recoveries = [transfer("R1", "North", "09-15", most - 6_099.99)]
  expect refusal(case) == :recoveries_too_large("South")
}

test "each district's and each builder's amounts match the model" (seed: u32) {
  set_time_limit(120s)
  case = case_with_builders(seed)
  builders = accounts(case).builders
  expect builders.map(each => each.name) == model.builders(case).map(name => Text(name))
  for account in builders {
    districts = case.map.districts.filter(district => district.builder == account.name)
    expect account.districts == districts.map(each => share_in_model(each.name, case, [each]))

    whole = share_in_model(account.name, case, districts)
    expect account.paid == whole.paid and account.milestone_clawback == whole.milestone_clawback
    expect account.upkeep_lost == whole.upkeep_lost and account.owed == whole.owed
    expect account.upkeep_duplicated == whole.upkeep_duplicated
    expect account.restorable == whole.restorable

    recovered = model.total_by(case.as_of, account.name, case.payments.recoveries)
    refunded = model.total_by(case.as_of, account.name, case.payments.refunds)
    expect account.recovered.units == recovered and account.refunded.units == refunded
    expect account.to_recover.units - account.to_refund.units
      == whole.owed.units - recovered + refunded
    expect min(account.to_recover, account.to_refund) == 0
  }
}

fn share_in_model(name: Str, case: Case, districts: [District]) -> Share {
  share = model.share(case, districts)
  Share {
    name,
    paid: Rupees.units(share.paid),
    milestone_clawback: Rupees.units(share.clawback),
    upkeep_lost: Rupees.units(share.upkeep_lost),
    upkeep_duplicated: Rupees.units(share.duplicated),
    owed: Rupees.units(share.clawback + share.upkeep_lost + share.duplicated),
    restorable: Rupees.units(share.restorable),
  }
}

test "the shares add up to the totals, and nobody is asked for more than they were paid" (
  seed: u32,
) {
  report = recalculate(case_with_builders(seed))
  (totals, all) = (report.totals, try report.accounts)
  expect all.builders.sum(each => each.paid) == totals.paid
  expect all.builders.sum(each => each.milestone_clawback) == totals.milestone_clawback
  expect all.builders.sum(each => each.upkeep_lost) == totals.upkeep_lost
  expect all.builders.sum(each => each.upkeep_duplicated) == totals.upkeep_duplicated
  expect all.builders.sum(each => each.owed) == totals.owed
  expect all.builders.sum(each => each.restorable) == totals.restorable
  expect all.builders.sum(each => each.to_recover) == all.to_recover
  expect all.builders.sum(each => each.to_refund) == all.to_refund
  expect all.builders.all(each => each.to_recover <= each.owed <= each.paid)
}

// The case, with all that its report says to recover and to refund entered on the report's date.
fn settled(take case: Case) -> Case {
  for each in accounts(case).builders {
    id = "{each.name} {case.payments.refunds.size}"
    entry = Transfer {
      id: "R {id}",
      builder: each.name,
      paid_on: case.as_of,
      amount: each.to_recover,
    }

    case.payments.recoveries.push(entry)
    case.payments.refunds.push(Transfer { ..entry, id: "B {id}", amount: each.to_refund })
  }

  case
}

test "entering what the report asks for settles every account, and repairs then refund their quote" (
  seed: u32,
) {
  var case = case_with_builders(seed)
  case.payments.refunds.retain(refund => refund.paid_on <= case.as_of)
  case = settled(case)
  expect balances(case).all(each => each == (0, 0))

  repaired = model.after_repairs(case, case.findings.map(finding => copy finding.rejects))
  before = accounts(case).builders
  for at, after in accounts(repaired).builders {
    expect after.to_recover == 0
    expect after.to_refund == before[at].restorable + before[at].upkeep_lost - after.upkeep_lost
  }

  expect balances(settled(repaired)).all(each => each == (0, 0))
}

test "builders, recoveries and refunds add to a report, and change nothing in it" (seed: u32) {
  case = case_with_builders(seed)
  without = recalculate(random_case(seed))
  later =
    (case.payments.recoveries + case.payments.refunds).filter(each => each.paid_on > case.as_of)
  repeats = model.possible_repeats(case).map(each => each.1)
  expect without.accounts is none
  expect recalculate(case) == Report {
    ..without,
    later_payments: without.later_payments + later.map(each => Text(each.id)),
    accounts: accounts(case),
    possible_repeats: if repeats.is_empty() { none } else { repeats },
  }
}

test "the random cases reach the accounts that matter" {
  all = List.filled_by(200, seed => accounts(case_with_builders(u32(seed))))
  builders = all.flat_map(each => each.builders)
  expect all.count(each => each.to_recover > 0 and each.to_refund > 0) >= 10
  expect builders.count(each => each.districts.size > 1 and each.restorable > 0) >= 10
  expect builders.count(each => each.refunded > 0) >= 20
}
