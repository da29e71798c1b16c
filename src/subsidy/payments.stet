// Decides which payments a recalculation covers.
import time { Date }
import ./money { Rupees }
import ./problems { Problem, refuse_repeats }
import ./records { Payments }

// A payment that was entered twice would be clawed back twice, so ids can't repeat. Every sum in a
// report is part of the total that's checked here, so none of them can overflow.
pub fn validate(payments: Payments) {
  refuse_repeats("payment", payments.milestones.map(payment => payment.id[..]))
  var total = Rupees(0)
  for payment in payments.milestones {
    total = total.checked_add(payment.amount) else fail Problem.total_too_large(payment.id)
  }
}

// The ids of the payments that a report on `as_of` leaves out.
pub fn made_after(payments: Payments, as_of: Date) -> List<Text> {
  payments.milestones.filter(payment => payment.paid_on > as_of).map(payment => payment.id)
}
