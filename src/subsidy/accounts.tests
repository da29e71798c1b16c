import ./audit { recalculate }
import ./records { Finding }
import ./samples { demo_with_builders, demo_with_recoveries, on, refusal, transfer }

fn accounts(case: Case) -> Accounts {
  recalculate(case).accounts else panic("the case has builders")
}

// What's to recover from each builder and to refund to it, and then the two sums.
fn balances(case: Case) -> List<(Rupees, Rupees)> {
  all = accounts(case)
  all.builders.map(each => (each.to_recover, each.to_refund)) + [(all.to_recover, all.to_refund)]
}

test "each builder owes its own districts' share" {
  [north, south] = accounts(demo_with_builders()).builders else panic("there are two")
  expect north.name == "North" and north.paid == 3_209_100 and north.owed == 3_209_100
  expect north.milestone_clawback == 3_200_000 and north.upkeep_lost == 9_100
  expect north.restorable == 2_700_000
  expect south.name == "South" and south.paid == 1_818_200 and south.owed == 6_100
  expect south.restorable == 0
  expect south.districts
    == [Share { name: "River", paid: 1_818_200, upkeep_lost: 6_100, owed: 6_100 }]
  expect balances(demo_with_builders()) == [(3_209_100, 0), (6_100, 0), (3_215_200, 0)]
}

test "a recovery settles an account from its own date, and leaves the totals alone" {
  case = demo_with_recoveries()
  expect balances(case) == [(0, 0), (6_100, 0), (6_100, 0)]
  report = recalculate(case)
  expect report.later_payments == ["R2"]
  expect report.totals.paid == 5_027_300 and report.totals.owed == 3_215_200
}

fn demo_with_repair() -> Case {
  var case = Case { ..demo_with_recoveries(), as_of: on("10-31") }
  case.findings[0].repaired = on("10-10")
  case
}

test "a repair after a recovery leads to a refund, which offsets nobody else's debt" {
  north = accounts(demo_with_repair()).builders[0]
  expect north.owed == 2_009_100 and north.restorable == 1_500_000
  expect balances(demo_with_repair()) == [(0, 1_200_000), (1_100, 0), (1_100, 1_200_000)]
}

test "after a refund, a second audit demands only what's new" {
  var case = demo_with_repair()
  case.payments.refunds = [transfer("B1", "North", "10-20", 1_200_000)]
  expect balances(case)[0] == (0, 0)

  case.findings.push(Finding { id: "F5", rejects: "L2", found: on("10-25") })
  expect accounts(case).builders[0].owed == 2_309_100
  expect balances(case) == [(300_000, 0), (1_100, 0), (301_100, 0)]
}

test "a builder answers for a fault in another's district, and gains from its repair" {
  var case = demo_with_builders()
  case.map.links[8].ends = ["Barwa", "Imli"]
  [north, south] = accounts(case).builders else panic("there are two")
  expect south.owed == 1_809_100 and south.restorable == 1_800_000
  expect north == accounts(demo_with_builders()).builders[0]
}

test "a builder of two districts has one account, and gets back what was over-recovered" {
  var case = demo_with_builders()
  case.map.districts[1].builder = "North"
  case.payments.recoveries = [transfer("R1", "North", "09-30", 6_000_000)]
  expect accounts(case).builders[0].districts.map(each => "{each.name} {each.owed}")
    == ["Hill 3209100.00", "River 6100.00"]
  expect balances(case) == [(0, 2_784_800), (0, 2_784_800)]
}

test "what's refunded by mistake is to recover again" {
  var case = demo_with_recoveries()
  case.payments.refunds = [transfer("B1", "North", "09-15", 3_209_100)]
  expect balances(case)[0] == (3_209_100, 0)
}

test "recoveries are refused only once they're too large to add up, with those still to come" {
  most = Rupees.units(Int.max_value())
  var case = demo_with_builders()
  case.payments.recoveries = [transfer("R1", "North", "09-15", most - 6_100)]
  expect balances(case)[2] == (6_100, most - 3_215_200)

  case.payments.recoveries.push(transfer("R2", "South", "09-30", 6_100))
  case.payments.recoveries.push(transfer("R3", "North", "10-01", most))
  expect balances(case)[2] == (0, most - 3_215_200)
  expect refusal(Case { ..case, as_of: on("10-01") }) == :recoveries_too_large("North")

  case.payments.recoveries = [transfer("R1", "North", "09-15", most - 6_099.99)]
  expect refusal(case) == :recoveries_too_large("South")
}
