// Checks who built each district, and the money that was taken back from builders or returned.
import time { Date }
import ./money { Rupees }
import ./problems { Problem }
import ./promises
import ./records { Case, District, Id, Payments, Transfer }
import ./rules

// The report's date makes no difference.
pub fn validate(case: Case) {
  claim succeeds == promises.are_builders_in_order(case)
  claim if fails :refunded_too_much(builder, day) {
    promises.is_first_overdrawn(case.payments, builder, day)
  }

  names = names_in(case.map.districts)
  refuse_unknown("recovery", case.payments.recoveries, names)
  refuse_unknown("refund", case.payments.refunds, names)
  refuse_overdrafts(case.payments, names)
}

// A district that was left out would be in the totals, but in nobody's account.
fn names_in(districts: [District]) -> Set<Id> {
  claim succeeds == promises.are_all_or_none_named(districts)
  claim if succeeds {
    every name: Id { result.has(name) == rules.is_builder(districts, name) }
  }

  names = Set.of(districts.filter_map(district => district.builder))
  if names.size > 0 and districts.first_where(each => each.builder is none) is some(district) {
    fail Problem.no_builder(district.name)
  }

  names
}

fn refuse_unknown(kind: Str, transfers: [Transfer], names: Set<Id>) {
  claim succeeds == every each in transfers { names.has(each.builder) }

  for each in transfers {
    if not names.has(each.builder) {
      fail Problem.unknown("{kind} {each.id}", "builder", each.builder)
    }
  }
}

fn refuse_overdrafts(payments: Payments, names: Set<Id>) {
  proved require every each in payments.refunds { names.has(each.builder) }
  claim succeeds == every builder: Text, day: Int { not rules.is_overdrawn(payments, builder, day) }
  claim if fails {
    fails :refunded_too_much(builder, day) and promises.is_first_overdrawn(payments, builder, day)
  }

  recoveries = payments.recoveries.group_by(each => each.builder)
  refunds = payments.refunds.group_by(each => each.builder)
  for name in names {
    proof own_transfers(payments.recoveries, recoveries, name)
    proof own_transfers(payments.refunds, refunds, name)
    if first_overdrawn_day(recoveries.get(name) else [], refunds.get(name) else []) is some(day) {
      fail Problem.refunded_too_much(name, day)
    }
  }
}

// A recovery, or with a negative amount a refund.
data Change { day: Date, amount: Rupees }

// The first day at whose end the refunds so far exceed the recoveries so far.
fn first_overdrawn_day(recoveries: [Transfer], refunds: [Transfer]) -> Date? {
  claim if result is some(first) {
    total_by(refunds, first.day_number()) > total_by(recoveries, first.day_number())
  }

  claim every day: Int {
    if total_by(refunds, day) > total_by(recoveries, day) {
      result is some(first) and first.day_number() <= day
    }
  }

  var changes = recoveries.map(each => Change { day: each.paid_on, amount: each.amount })
    + refunds.map(each => Change { day: each.paid_on, amount: -Rupees(each.amount) })
  spec unsorted = changes
  changes.sort_by(change => change.day.day_number())
  prove every day: Int {
    held_on(changes, day) == total_by(recoveries, day) - total_by(refunds, day)
  } by {
    // That's so before the sort, which changes no sum.
    prove held_on(unsorted, day) == total_by(recoveries, day) - total_by(refunds, day)
    permutation_sum(changes, unsorted, each => if each.day.day_number() <= day {
      each.amount.units
    } else {
      0
    })
  }

  var paise_held = i128(0)  // Nothing has limited these amounts' sum to what Rupees can hold.
  for at, change in changes {
    invariant paise_held == changes[..at].sum(each => each.amount.units)
    invariant every day: Int {
      if at == changes.size or day < changes[at].day.day_number() { held_on(changes, day) >= 0 }
    }

    paise_held += change.amount.units
    prove every day: Int {
      if change.day.day_number() <= day
          and (at + 1 == changes.size or day < changes[at + 1].day.day_number()) {
        held_on(changes, day) == paise_held
      }
    } by {
      held_after(changes, at + 1, day)
    }

    ends_its_day = at + 1 == changes.size or changes[at + 1].day != change.day
    if ends_its_day and paise_held < 0 { return change.day }
  }

  none
}

// The rest is the proof.

spec fn total_by(transfers: [Transfer], day: Int) -> Int {
  transfers.sum(each => if each.paid_on.day_number() <= day { each.amount.units } else { 0 })
}

spec fn held_on(changes: [Change], day: Int) -> Int {
  changes.sum(each => if each.day.day_number() <= day { each.amount.units } else { 0 })
}

proof fn held_after(changes: [Change], count: Int, day: Int) {
  require 0 <= count <= changes.size
  require every at, each in changes { (each.day.day_number() <= day) == (at < count) }
  claim held_on(changes, day) == changes[..count].sum(each => each.amount.units)
}

proof fn own_transfers(transfers: [Transfer], groups: Map<Id, List<Transfer>>, name: Id) {
  require (groups.get(name) else []) == transfers.filter(each => each.builder == name)
  claim every day: Int {
    total_by(groups.get(name) else [], day) == rules.transferred(transfers, name, day)
  }
}
