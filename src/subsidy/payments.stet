// Checks that apply to payments of every kind.
import time { Date }
import ./duplicates { have_their_own_ids }
import ./money { Rupees }
import ./problems { Problem, refuse_reused_ids }
import ./promises
import ./records { Payments }

// A milestone or upkeep payment. Recoveries and refunds only move that money again.
data Subsidy { id: Str, amount: Rupees }

fn subsidies_in(payments: Payments) -> List<Subsidy> {
  payments.milestones.map(each => Subsidy { id: each.id, amount: each.amount })
    + payments.upkeep.map(each => Subsidy { id: each.id, amount: each.amount })
}

// A payment that was entered twice would be clawed back twice, so ids can't repeat. Every sum that
// was paid or is owed is part of the total that's checked here, so none of them can overflow.
pub fn validate(payments: Payments) {
  claim if succeeds { promises.are_entered_once(payments) }
  claim if succeeds { have_their_own_ids(payments.upkeep) }

  subsidies = subsidies_in(payments)
  refuse_reused_ids(
    "payment",
    subsidies.map(each => each.id)
      + payments.recoveries.map(each => each.id[..])
      + payments.refunds.map(each => each.id[..]),
  )
  var total = Rupees(0)
  for each in subsidies {
    total = total.checked_add(each.amount) else fail Problem.total_too_large(each.id)
  }
}

// The ids of the payments that a report on `as_of` leaves out.
pub fn made_after(payments: Payments, as_of: Date) -> List<Text> {
  claim promises.are_later_payments_right(result, payments, as_of)

  payments.milestones.filter(each => each.paid_on > as_of).map(each => Text(each.id))
    + payments.upkeep.filter(each => each.paid_on > as_of).map(each => Text(each.id))
    + payments.recoveries.filter(each => each.paid_on > as_of).map(each => Text(each.id))
    + payments.refunds.filter(each => each.paid_on > as_of).map(each => Text(each.id))
}
