// Finds the days of each upkeep payment that an earlier payment for its village covers.
import ./days { Days, Span }
import ./overlaps { Overlap, has_day, is_covered, is_overlap_of, overlaps_in }
import ./records { Id, UpkeepPayment }
import ./rules { is_duplicated, is_earlier }

// `first_paid_by` is the earliest payment that covers the first of these days.
pub data Duplicate { days: Days, first_paid_by: Id }

// Has an item for each payment, which is none if it has no duplicated day. The report's date isn't
// needed, since a payment made after it is never earlier than one made by then.
pub fn duplicates_in(payments: [UpkeepPayment]) -> List<Duplicate?> {
  proved require have_their_own_ids(payments)
  claim result.size == payments.size
    and every at, payment in payments { is_duplicate_of(result[at], payment, payments) }

  var duplicates = List<Duplicate?>.filled(payments.size, none)
  by_village = positions_by_village(payments)
  for village, positions in by_village {
    invariant duplicates.size == payments.size and every at, payment in payments {
      if payment.amount > 0 and _rest.has(payment.village) {
        duplicates[at] is none
      } else {
        is_duplicate_of(duplicates[at], payment, payments)
      }
    }

    prove are_positions_of(positions, village, payments)
    if positions.size == 1 { continue }
    order = positions.sorted_by(at => (payments[at].paid_on.day_number(), at))
    prove are_positions_of(order, village, payments)
    spec before = duplicates
    found = duplicates_among(order, payments, proof_only(village))
    for rank, at in order {
      invariant duplicates.size == payments.size and every other, payment in payments {
        if order[..rank].has(other) {
          is_duplicate_of(duplicates[other], payment, payments)
        } else {
          duplicates[other] == before[other]
        }
      }

      duplicates[at] = found[rank]
    }
  }

  duplicates
}

pub spec fn have_their_own_ids(payments: [UpkeepPayment]) -> Bool {
  every at, payment in payments { rules.position_of(payment, payments) == at }
}

pub spec fn is_duplicate_of(
  duplicate: Duplicate?,
  payment: UpkeepPayment,
  payments: [UpkeepPayment],
) -> Bool {
  (every day: Int {
    includes(duplicate, day) == is_duplicated(payment, day, payments)
  })
    and if duplicate is some(found) {
      rules.was_first_paid_by(payment, found.first_paid_by, payments)
    }
}

pub spec fn includes(duplicate: Duplicate?, day: Int) -> Bool {
  duplicate is some(found) and found.days.has(day)
}

// `order` has the positions of one village's payments, earliest first.
fn duplicates_among(
  order: [Size],
  payments: [UpkeepPayment],
  village: ProofOnly<Id>,
) -> List<Duplicate?> {
  proved require are_positions_of(order, village, payments) and is_in_order(order, payments)
  claim result.size == order.size
    and every rank, at in order { is_duplicate_of(result[rank], payments[at], payments) }

  periods = order.map(at => period_of(payments[at]))
  prove every rank, at in order {
    every day: Int {
      is_duplicated(payments[at], day, payments)
        == (has_day(periods, rank, day) and is_covered(periods, rank, day))
    }
  }

  overlaps_in(periods).map(each => each.map(overlap => Duplicate {
    days: overlap.days,
    first_paid_by: payments[order[overlap.first_span]].id,
  }))
}

// A payment of zero covers no days, so it's left out.
fn positions_by_village(payments: [UpkeepPayment]) -> Map<Id, List<Size>> {
  claim every village, positions in result { are_positions_of(positions, village, payments) }
  claim every payment in payments {
    if payment.amount > 0 { result.has(payment.village) }
  }

  var positions = Map<Id, List<Size>>()
  for at, payment in payments {
    invariant every village: Id {
      are_positions_of(positions.get(village) else [], village, payments[..at])
    }

    if payment.amount > 0 { positions.get_or_insert(payment.village, []).push(at) }
  }

  positions
}

pub fn period_of(payment: UpkeepPayment) -> Span {
  Span { start: payment.from.day_number(), end: payment.through.day_number() + 1 }
}

// The rest is the proof.

// Whether these are the positions of the village's payments above zero, once each.
spec fn are_positions_of(positions: [Size], village: Str, payments: [UpkeepPayment]) -> Bool {
  (every at in positions {
    at < payments.size and payments[at].village == village and payments[at].amount > 0
  })
    and (every at, payment in payments {
      if payment.village == village and payment.amount > 0 {
        any each in positions { each == at }
      }
    })
    and every later in 0..positions.size {
      every earlier in 0..later { positions[earlier] != positions[later] }
    }
}

spec fn is_in_order(order: [Size], payments: [UpkeepPayment]) -> Bool {
  every later in 0..order.size {
    every earlier in 0..later {
      payments.get(order[earlier]) is some(one)
        and payments.get(order[later]) is some(other)
        and is_earlier(one, other, payments)
    }
  }
}
