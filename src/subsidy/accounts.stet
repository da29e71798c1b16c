// Sets what each builder's districts owe against what has been recovered from it and refunded.
import time { Date }
import ./money { Rupees }
import ./problems { Problem }
import ./promises { are_shares_right, do_shares_add_up }
import ./records { Case, District, Id, Transfer }
import ./report { Account, Accounts, Share, Totals }
import ./rules { builder_names, districts_of }

// `shares` has an item for each district.
pub fn accounts_of(
  case: Case,
  shares: [Share],
  repairs: ProofOnly<List<Text>>,
  totals: ProofOnly<Totals>,
) -> Accounts {
  proved require case.map.districts.size > 0
    and every each in case.map.districts { each.builder is not none }
  proved require are_shares_right(shares, case.map.districts, repairs, case)
  proved require do_shares_add_up(shares, totals)
  claim if succeeds { promises.are_accounts_right(result, repairs, case) }
  claim if succeeds { promises.do_accounts_add_up(result.builders, totals) }

  recovered = totals_by_builder(case.payments.recoveries, case.as_of)
  refunded = totals_by_builder(case.payments.refunds, case.as_of)
  by_builder = shares_by_builder(case.map.districts, shares)
  builders = by_builder.map((name, districts) => {
    account_of(name, districts, recovered.get(name) else 0, refunded.get(name) else 0)
  })

  prove every each in builders { promises.is_account_right(each, repairs, case) } by {
    own_shares_are_right(each.name, case.map.districts, shares, repairs, case)
  }

  proof sums_carry_over(builders, by_builder.values(), shares, totals)
  refuse_too_large(builders)
  Accounts {
    builders,
    to_recover: builders.sum(each => each.to_recover),
    to_refund: builders.sum(each => each.to_refund),
  }
}

fn shares_by_builder(districts: [District], shares: [Share]) -> Map<Id, List<Share>> {
  proved require shares.size == districts.size
    and every each in districts { each.builder is not none }
  claim result.keys() == builder_names(districts)
  claim every name, group in result { group == own_shares(name, districts, shares) }
  claim have_the_same_sums(result.values(), shares)

  var by_builder = Map<Id, List<Share>>()
  for at, district in districts {
    invariant have_the_same_sums(by_builder.values(), shares[..at])
    invariant by_builder.keys() == builder_names(districts[..at])
    invariant every name: Id {
      (by_builder.get(name) else []) == own_shares(name, districts[..at], shares)
    }

    spec before = by_builder.values()
    if district.builder is some(name) { by_builder.get_or_insert(name, []).push(shares[at]) }
    prove every column: Column {
      total_of_groups(by_builder.values(), column)
        == total_of_groups(before, column) + amount_in(shares[at], column)
    }
  }

  by_builder
}

fn totals_by_builder(transfers: [Transfer], as_of: Date) -> Map<Id, Rupees> {
  claim if succeeds {
    every name: Id {
      (result.get(name) else 0).units == rules.transferred(transfers, name, as_of.day_number())
    }
  }

  var totals = Map<Id, Rupees>()
  for each in transfers {
    if each.paid_on > as_of { continue }
    edit total = totals.get_or_insert(each.builder, 0)
    total = add(total, each.amount, each.builder)
  }

  totals
}

fn account_of(name: Str, districts: [Share], recovered: Rupees, refunded: Rupees) -> Account {
  spec net = result.owed.units - recovered.units + refunded.units
  claim result.name == name
    and result.districts == districts
    and promises.is_sum_of_its_districts(result)
  claim result.recovered == recovered and result.refunded == refunded
  claim result.to_recover.units == max(net, 0) and result.to_refund.units == max(-net, 0)

  owed = districts.sum(each => each.owed)
  balance = owed - (recovered - refunded)
  Account {
    name,
    paid: districts.sum(each => each.paid),
    milestone_clawback: districts.sum(each => each.milestone_clawback),
    upkeep_lost: districts.sum(each => each.upkeep_lost),
    upkeep_duplicated: districts.sum(each => each.upkeep_duplicated),
    owed,
    restorable: districts.sum(each => each.restorable),
    districts,
    recovered,
    refunded,
    to_recover: max(balance, 0),
    to_refund: max(-balance, 0),
  }
}

// This counts what's still to recover too, since neither settling the accounts nor entering a
// repair can then raise the total. So a case that was accepted before those still is after them.
fn refuse_too_large(accounts: [Account]) {
  var total = Rupees(0)
  for each in accounts {
    total = add(total, add(each.recovered, each.to_recover, each.name), each.name)
  }
}

fn add(total: Rupees, amount: Rupees, builder: Str) -> Rupees {
  total.checked_add(amount) else fail Problem.recoveries_too_large(builder)
}

// The rest is the proof.

spec fn own_shares(builder: Str, districts: [District], shares: [Share]) -> [Share] {
  last = districts.last() else return []
  earlier = own_shares(builder, districts[..districts.size - 1], shares)
  if last.builder == builder and shares.get(districts.size - 1) is some(share) {
    earlier + [share]
  } else {
    earlier
  }
}

proof fn own_shares_are_right(
  builder: Str,
  districts: [District],
  shares: [Share],
  repairs: [Text],
  case: Case,
) {
  require districts.size <= shares.size
  require every at, district in districts {
    promises.is_share_right(shares[at], district, repairs, case)
  }

  claim are_shares_right(
    own_shares(builder, districts, shares),
    districts_of(builder, districts),
    repairs,
    case,
  )

  if districts.size > 0 {
    own_shares_are_right(builder, districts[..districts.size - 1], shares, repairs, case)
  }
}

// The amounts of a share, each of which adds up in the same way.
spec type Column = paid | milestone_clawback | upkeep_lost | upkeep_duplicated | owed | restorable

spec fn amount_in(share: Share, column: Column) -> Int {
  match column {
    :paid => share.paid.units
    :milestone_clawback => share.milestone_clawback.units
    :upkeep_lost => share.upkeep_lost.units
    :upkeep_duplicated => share.upkeep_duplicated.units
    :owed => share.owed.units
    :restorable => share.restorable.units
  }
}

spec fn total_of(shares: [Share], column: Column) -> Int {
  shares.sum(each => amount_in(each, column))
}

spec fn total_of_groups(groups: [List<Share>], column: Column) -> Int {
  groups.sum(group => total_of(group, column))
}

spec fn have_the_same_sums(groups: [List<Share>], shares: [Share]) -> Bool {
  every column: Column { total_of_groups(groups, column) == total_of(shares, column) }
}

proof fn sums_carry_over(
  accounts: [Account],
  groups: [List<Share>],
  shares: [Share],
  totals: Totals,
) {
  require have_the_same_sums(groups, shares) and do_shares_add_up(shares, totals)
  require accounts.size == groups.size and every at, account in accounts {
    account.districts == groups[at] and promises.is_sum_of_its_districts(account)
  }

  claim promises.do_accounts_add_up(accounts, totals)

  // promises.stet names each amount by its field, so this pairs the fields with the columns.
  column_carries_over(accounts, groups, :paid, each => each.paid.units)
  column_carries_over(accounts, groups, :milestone_clawback, each => each.milestone_clawback.units)
  column_carries_over(accounts, groups, :upkeep_lost, each => each.upkeep_lost.units)
  column_carries_over(accounts, groups, :upkeep_duplicated, each => each.upkeep_duplicated.units)
  column_carries_over(accounts, groups, :owed, each => each.owed.units)
  column_carries_over(accounts, groups, :restorable, each => each.restorable.units)
}

proof fn column_carries_over(
  accounts: [Account],
  groups: [List<Share>],
  column: Column,
  amount: fn(Account) -> Int,
) {
  require accounts.size == groups.size
  require every at, account in accounts { amount(account) == total_of(groups[at], column) }
  claim accounts.sum(amount) == total_of_groups(groups, column)
}
