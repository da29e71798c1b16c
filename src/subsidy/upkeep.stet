// Upkeep is earned a day at a time, and only while the village truly has a route.
import time { Date }
import ./days { Days }
import ./duplicates { Duplicate, duplicates_in, have_their_own_ids, period_of }
import ./money { Amount, Rupees }
import ./network { Network }
import ./problems { Problem }
import ./records { Case, UpkeepPayment }
import ./report { DuplicateResult }
import ./routes { Part }
import ./rules

// A payment that has been made, the village that it was for, and any days that it paid for again.
pub data Upkeep { payment: UpkeepPayment, village: Part, duplicate: Duplicate? }

pub data Loss { days: Int, amount: Rupees }

pub fn upkeep_of(payments: [UpkeepPayment], network: Network, as_of: Date) -> List<Upkeep> {
  proved require have_their_own_ids(payments)
  claim if succeeds { is_upkeep_of(result, payments, network, as_of) }
  claim if succeeds {
    result.sum(each => each.payment.amount.units) == rules.paid_for_upkeep(payments, as_of)
  }

  duplicates = duplicates_in(payments)
  var made = List<Upkeep>()
  for at, payment in payments {
    invariant is_upkeep_of(made, payments[..at], network, as_of)
    invariant made.sum(each => each.payment.amount.units)
      == rules.paid_for_upkeep(payments[..at], as_of)

    village = network.village_called(payment.village)
      else fail Problem.unknown("payment {payment.id}", "village", payment.village)
    if payment.paid_on <= as_of {
      made.push(Upkeep { payment, village, duplicate: duplicates[at] })
    }
  }

  made
}

pub spec fn is_upkeep_of(
  upkeep: [Upkeep],
  payments: [UpkeepPayment],
  network: Network,
  as_of: Date,
) -> Bool {
  upkeep.map(each => each.payment) == payments.filter(payment => payment.paid_on <= as_of)
    and every each in upkeep { each.village == network.number_of(each.payment.village) }
}

// Days that were paid for in advance aren't judged until they've come. A duplicated day is owed
// already, so losing it too would claw the same money back twice.
pub fn loss_on(
  payment: UpkeepPayment,
  duplicate: Duplicate?,
  connected: Days,
  as_of: Date,
) -> Loss {
  spec first = payment.from.day_number()
  spec last = payment.through.day_number()
  spec judged = range_list(first, min(last, as_of.day_number()) + 1)

  claim result.days == judged.count(day => not connected.has(day))
  claim result.amount.units == payment.amount.units * result.days / (last - first + 1)
  claim 0 <= result.amount <= payment.amount
  claim if every day in judged { connected.has(day) } { result.amount == 0 }

  period = period_of(payment)
  end = min(period.end, as_of.day_number() + 1)
  days = match duplicate {
    none => connected.count_missing(period.start, end)
    some(paid_twice) => connected.union(paid_twice.days).count_missing(period.start, end)
  }

  Loss { days, amount: share_for(days, payment) }
}

pub fn duplicate_results(upkeep: [Upkeep]) -> List<DuplicateResult> {
  var results = List<DuplicateResult>()
  for each in upkeep {
    if each.duplicate is some(duplicate) { results.push(duplicate_result(each.payment, duplicate)) }
  }

  results
}

fn duplicate_result(payment: UpkeepPayment, duplicate: Duplicate) -> DuplicateResult {
  period = period_of(payment)
  days = period.end - period.start - duplicate.days.count_missing(period.start, period.end)
  DuplicateResult {
    payment: payment.id,
    village: payment.village,
    paid: payment.amount,
    days_duplicated: days,
    duplicated: share_for(days, payment),
    first_paid_by: duplicate.first_paid_by,
  }
}

// A share is rounded down to the paisa, in the builder's favor.
fn share_for(days: Int, payment: UpkeepPayment) -> Rupees {
  period = period_of(payment)
  Rupees(payment.amount).mul_div(days, period.end - period.start, :down)
    else panic("a share of an amount is no more than the amount")
}
