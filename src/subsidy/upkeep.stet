// Upkeep is earned a day at a time, and only while the village truly has a route.
import time { Date }
import ./days { Days }
import ./duplicates {
  Duplicate, duplicates_in, have_their_own_ids, includes, is_duplicate_of, period_of,
}
import ./money { Amount, Rupees }
import ./network { Network }
import ./problems { Problem }
import ./promises
import ./records { Case, UpkeepPayment }
import ./report { DuplicateResult, UpkeepResult }
import ./routes { Part }
import ./rules { View }
import ./timeline { are_connected_as_in }

// A payment that has been made, the village that it was for, and any days that it paid for again.
pub data Upkeep { payment: UpkeepPayment, village: Part, duplicate: Duplicate? }

data Loss { days: Int, amount: Rupees }

pub fn upkeep_of(payments: [UpkeepPayment], network: Network, as_of: Date) -> List<Upkeep> {
  proved require have_their_own_ids(payments)
  claim if succeeds { is_upkeep_of(result, payments, network, as_of) }
  claim if succeeds { has_duplicates_of(result, payments) }
  claim if succeeds {
    result.sum(each => each.payment.amount.units) == rules.paid_for_upkeep(payments, as_of)
  }

  duplicates = duplicates_in(payments)
  var made = List<Upkeep>()
  for at, payment in payments {
    invariant is_upkeep_of(made, payments[..at], network, as_of)
    invariant has_duplicates_of(made, payments)
    invariant made.sum(each => each.payment.amount.units)
      == rules.paid_for_upkeep(payments[..at], as_of)

    village = network.village_called(payment.village)
      else fail Problem.unknown("payment {payment.id}", "village", payment.village)
    if payment.paid_on <= as_of {
      made.push(Upkeep { payment, village, duplicate: duplicates[at] })
    }
  }

  made
}

pub spec fn is_upkeep_of(
  upkeep: [Upkeep],
  payments: [UpkeepPayment],
  network: Network,
  as_of: Date,
) -> Bool {
  upkeep.map(each => each.payment) == payments.filter(payment => payment.paid_on <= as_of)
    and every each in upkeep { each.village == network.number_of(each.payment.village) }
}

pub spec fn has_duplicates_of(upkeep: [Upkeep], payments: [UpkeepPayment]) -> Bool {
  every each in upkeep { is_duplicate_of(each.duplicate, each.payment, payments) }
}

pub fn upkeep_losses(
  upkeep: [Upkeep],
  connected: [Days],
  case: Case,
  network: ProofOnly<Network>,
  view: ProofOnly<View>,
) -> List<UpkeepResult> {
  proved require is_upkeep_of(upkeep, case.payments.upkeep, network, case.as_of)
  proved require has_duplicates_of(upkeep, case.payments.upkeep)
  proved require are_connected_as_in(connected, view, case, network)
  claim 0 <= result.sum(each => each.lost) <= upkeep.sum(each => each.payment.amount)
  claim promises.is_upkeep_right(result, case.payments.upkeep, view, case)
  claim result.sum(each => each.lost.units) == rules.total_upkeep_lost(case, view)

  spec made = upkeep.map(each => each.payment)
  var results = List<UpkeepResult>()
  for at, each in upkeep {
    invariant 0 <= results.sum(done => done.lost) <= upkeep[..at].sum(done => done.payment.amount)
    invariant promises.is_upkeep_right(results, made[..at], view, case)
    invariant results.sum(done => done.lost.units)
      == made[..at].sum(done => rules.upkeep_lost(case, view, done))

    loss = loss_on(each.payment, each.duplicate, connected[each.village], case.as_of)
    prove made[at] == each.payment and each.payment.paid_on <= case.as_of
    prove loss.days == rules.days_lost(case, view, each.payment)
    prove loss.amount.units == rules.upkeep_lost(case, view, each.payment)
    if loss.days == 0 { continue }
    results.push(UpkeepResult {
      payment: each.payment.id,
      village: each.payment.village,
      paid: each.payment.amount,
      days_lost: loss.days,
      lost: loss.amount,
    })
  }

  proof later_payments_lose_nothing(case.payments.upkeep, view, case)
  results
}

// Days that were paid for in advance aren't judged until they've come. A duplicated day is owed
// already, so losing it too would claw the same money back twice.
fn loss_on(payment: UpkeepPayment, duplicate: Duplicate?, connected: Days, as_of: Date) -> Loss {
  spec first = payment.from.day_number()
  spec last = payment.through.day_number()
  spec judged = range_list(first, min(last, as_of.day_number()) + 1)

  claim result.days == judged.count(day => not connected.has(day) and not includes(duplicate, day))
  claim result.amount.units == payment.amount.units * result.days / (last - first + 1)
  claim 0 <= result.amount <= payment.amount
  claim if every day in judged { connected.has(day) } { result.amount == 0 }

  period = period_of(payment)
  end = min(period.end, as_of.day_number() + 1)
  days = match duplicate {
    none => connected.count_missing(period.start, end)
    some(paid_twice) => connected.union(paid_twice.days).count_missing(period.start, end)
  }

  Loss { days, amount: amount_for_days(days, payment) }
}

pub fn duplicate_results(upkeep: [Upkeep], case: ProofOnly<Case>) -> List<DuplicateResult> {
  spec made = upkeep.map(each => each.payment)
  proved require made == case.payments.upkeep.filter(payment => payment.paid_on <= case.as_of)
  proved require has_duplicates_of(upkeep, case.payments.upkeep)
  claim promises.are_duplicates_right(result, case.payments.upkeep, case)
  claim result.sum(each => each.duplicated.units) == rules.total_upkeep_duplicated(case)

  var results = List<DuplicateResult>()
  for at, each in upkeep {
    invariant promises.are_duplicates_right(results, made[..at], case)
    invariant results.sum(done => done.duplicated.units)
      == made[..at].sum(done => rules.upkeep_duplicated(case, done))

    prove made[at] == each.payment and each.payment.paid_on <= case.as_of
    proof a_duplicate_has_a_day(each.payment, each.duplicate, case)
    if each.duplicate is some(duplicate) {
      results.push(duplicate_result(each.payment, duplicate, case))
    }
  }

  proof later_payments_duplicate_nothing(case.payments.upkeep, case)
  results
}

fn duplicate_result(
  payment: UpkeepPayment,
  duplicate: Duplicate,
  case: ProofOnly<Case>,
) -> DuplicateResult {
  proved require payment.paid_on <= case.as_of
    and is_duplicate_of(duplicate, payment, case.payments.upkeep)
  claim promises.is_duplicate_right(result, payment, case)

  period = period_of(payment)
  days = period.end - period.start - duplicate.days.count_missing(period.start, period.end)
  prove days == rules.days_duplicated(case, payment)
  DuplicateResult {
    payment: payment.id,
    village: payment.village,
    paid: payment.amount,
    days_duplicated: days,
    duplicated: amount_for_days(days, payment),
    first_paid_by: duplicate.first_paid_by,
  }
}

// A share is rounded down to the paisa, in the builder's favor.
fn amount_for_days(days: Int, payment: UpkeepPayment) -> Rupees {
  period = period_of(payment)
  Rupees(payment.amount).mul_div(days, period.end - period.start, :down)
    else panic("a share of an amount is no more than the amount")
}

// The rest is the proof.

pub proof fn upkeep_owed_was_paid(payments: [UpkeepPayment], case: Case) {
  claim 0
    <= payments.sum(each => rules.upkeep_duplicated(case, each))
    <= rules.paid_for_upkeep(payments, case.as_of)
      - payments.sum(each => rules.upkeep_lost(case, :actual, each))

  if payments.last() is some(last) {
    upkeep_owed_was_paid(payments[..payments.size - 1], case)
    no_payment_owes_more_than_it_paid(case, :actual, last)
  }
}

// No rupee of a payment is clawed back twice, as lost and as duplicated.
pub proof fn no_payment_owes_more_than_it_paid(case: Case, view: View, payment: UpkeepPayment) {
  spec lost = rules.upkeep_lost(case, view, payment)
  spec duplicated = rules.upkeep_duplicated(case, payment)
  claim 0 <= lost and 0 <= duplicated
  claim lost + duplicated <= if payment.paid_on <= case.as_of { payment.amount.units } else { 0 }

  start = payment.from.day_number()
  end = payment.through.day_number() + 1
  no_day_is_owed_twice(case, view, payment, start, min(end - 1, case.as_of.day_number()) + 1, end)
  two_shares_fit(
    payment.amount.units,
    rules.days_lost(case, view, payment),
    rules.days_duplicated(case, payment),
    end - start,
  )
}

proof fn no_day_is_owed_twice(
  case: Case,
  view: View,
  payment: UpkeepPayment,
  start: Int,
  judged_end: Int,
  end: Int,
) {
  require start <= end and judged_end <= end
  decreases end - start
  claim range_list(start, judged_end).count(
    day => not rules.is_connected(case, view, payment.village, day)
      and not rules.is_duplicated(payment, day, case.payments.upkeep)
  ) + range_list(start, end).count(day => rules.is_duplicated(payment, day, case.payments.upkeep))
    <= end - start

  if start < end {
    no_day_is_owed_twice(case, view, payment, start, min(judged_end, end - 1), end - 1)
  }
}

proof fn two_shares_fit(amount: Int, days: Int, other_days: Int, period: Int) {
  require amount >= 0
    and days >= 0
    and other_days >= 0
    and days + other_days <= period
    and period > 0
  claim amount * days / period + amount * other_days / period <= amount
}

proof fn a_duplicate_has_a_day(payment: UpkeepPayment, duplicate: Duplicate?, case: Case) {
  require payment.paid_on <= case.as_of
    and is_duplicate_of(duplicate, payment, case.payments.upkeep)
  claim (rules.days_duplicated(case, payment) == 0) == (duplicate is none)

  period = range_list(payment.from.day_number(), payment.through.day_number() + 1)
  count_range(period, day => rules.is_duplicated(payment, day, case.payments.upkeep))
  prove every day: Int {
    if rules.is_duplicated(payment, day, case.payments.upkeep) {
      period[day - payment.from.day_number()] == day
    }
  }
}

proof fn later_payments_lose_nothing(payments: [UpkeepPayment], view: View, case: Case) {
  spec made = payments.filter(payment => payment.paid_on <= case.as_of)
  claim made.filter(each => rules.days_lost(case, view, each) > 0)
    == payments.filter(each => rules.days_lost(case, view, each) > 0)
  claim made.sum(each => rules.upkeep_lost(case, view, each))
    == payments.sum(each => rules.upkeep_lost(case, view, each))
}

proof fn later_payments_duplicate_nothing(payments: [UpkeepPayment], case: Case) {
  spec made = payments.filter(payment => payment.paid_on <= case.as_of)
  claim made.filter(each => rules.days_duplicated(case, each) > 0)
    == payments.filter(each => rules.days_duplicated(case, each) > 0)
  claim made.sum(each => rules.upkeep_duplicated(case, each))
    == payments.sum(each => rules.upkeep_duplicated(case, each))
}
