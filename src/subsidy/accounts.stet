// Sets what each builder's districts owe against what has been recovered from it and refunded.
import time { Date }
import ./money { Rupees }
import ./problems { Problem }
import ./records { Case, District, Id, Transfer }
import ./report { Account, Accounts, Share }

// `shares` has an item for each district.
pub fn accounts_of(case: Case, shares: [Share]) -> Accounts {
  recovered = totals_by_builder(case.payments.recoveries, case.as_of)
  refunded = totals_by_builder(case.payments.refunds, case.as_of)
  builders = shares_by_builder(case.map.districts, shares).map((name, districts) => {
    account_of(name, districts, recovered.get(name) else 0, refunded.get(name) else 0)
  })

  refuse_too_large(builders)
  Accounts {
    builders,
    to_recover: builders.sum(each => each.to_recover),
    to_refund: builders.sum(each => each.to_refund),
  }
}

fn shares_by_builder(districts: [District], shares: [Share]) -> Map<Id, List<Share>> {
  var by_builder = Map<Id, List<Share>>()
  for at, district in districts {
    if district.builder is some(name) { by_builder.get_or_insert(name, []).push(shares[at]) }
  }

  by_builder
}

fn totals_by_builder(transfers: [Transfer], as_of: Date) -> Map<Id, Rupees> {
  var totals = Map<Id, Rupees>()
  for each in transfers {
    if each.paid_on > as_of { continue }
    edit total = totals.get_or_insert(each.builder, 0)
    total = add(total, each.amount, each.builder)
  }

  totals
}

fn account_of(name: Str, districts: [Share], recovered: Rupees, refunded: Rupees) -> Account {
  owed = districts.sum(each => each.owed)
  balance = owed - (recovered - refunded)
  Account {
    name,
    paid: districts.sum(each => each.paid),
    milestone_clawback: districts.sum(each => each.milestone_clawback),
    upkeep_lost: districts.sum(each => each.upkeep_lost),
    owed,
    restorable: districts.sum(each => each.restorable),
    districts,
    recovered,
    refunded,
    to_recover: max(balance, 0),
    to_refund: max(-balance, 0),
  }
}

// This counts what's still to recover too, since neither settling the accounts nor entering a
// repair can then raise the total. So a case that was accepted before those still is after them.
fn refuse_too_large(accounts: [Account]) {
  var total = Rupees(0)
  for each in accounts {
    total = add(total, add(each.recovered, each.to_recover, each.name), each.name)
  }
}

fn add(total: Rupees, amount: Rupees, builder: Str) -> Rupees {
  total.checked_add(amount) else fail Problem.recoveries_too_large(builder)
}
