// Finds the days of each upkeep payment that an earlier payment for its village covers.
import ./days { Days, Span }
import ./overlaps { overlaps_in }
import ./records { Id, UpkeepPayment }

// `first_paid_by` is the earliest payment that covers the first of these days.
pub data Duplicate { days: Days, first_paid_by: Id }

// Has an item for each payment, which is none if it has no duplicated day. The report's date isn't
// needed, since a payment made after it is never earlier than one made by then.
pub fn duplicates_in(payments: [UpkeepPayment]) -> List<Duplicate?> {
  var duplicates = List<Duplicate?>.filled(payments.size, none)
  for _, positions in positions_by_village(payments) {
    if positions.size == 1 { continue }
    order = positions.sorted_by(at => (payments[at].paid_on.day_number(), at))
    overlaps = overlaps_in(order.map(at => period_of(payments[at])))
    for rank, at in order {
      duplicates[at] = overlaps[rank].map(overlap => Duplicate {
        days: overlap.days,
        first_paid_by: payments[order[overlap.first_span]].id,
      })
    }
  }

  duplicates
}

// A payment of zero covers no days, so it's left out.
fn positions_by_village(payments: [UpkeepPayment]) -> Map<Id, List<Size>> {
  var positions = Map<Id, List<Size>>()
  for at, payment in payments {
    if payment.amount > 0 { positions.get_or_insert(payment.village, []).push(at) }
  }

  positions
}

pub fn period_of(payment: UpkeepPayment) -> Span {
  Span { start: payment.from.day_number(), end: payment.through.day_number() + 1 }
}
