// Finds the recoveries and refunds that may have been entered twice. A case can't say whether the
// money really came twice, so no amount depends on this.
import time { Date }
import ./money { Rupees }
import ./promises { are_possible_repeats_right, are_repeats_among }
import ./records { Transfer }
import ./report { PossibleRepeat }
import ./rules { are_alike }

// Returns none if there aren't any.
pub fn possible_repeats(
  recoveries: [Transfer],
  refunds: [Transfer],
  as_of: Date,
) -> List<PossibleRepeat>? {
  claim are_possible_repeats_right(result, recoveries, refunds, as_of)

  (recovered, refunded) = (repeats_among(recoveries, as_of), repeats_among(refunds, as_of))
  if recovered.is_empty() and refunded.is_empty() { return none }
  spec all = recovered + refunded
  prove all[..recovered.size] == recovered and all[recovered.size..] == refunded
  recovered + refunded
}

data Details { builder: Text, paid_on: Date, amount: Rupees }

fn details_of(transfer: Transfer) -> Details {
  Details { builder: transfer.builder, paid_on: transfer.paid_on, amount: transfer.amount }
}

fn repeats_among(transfers: [Transfer], as_of: Date) -> List<PossibleRepeat> {
  claim are_repeats_among(result, transfers, as_of)

  var first_with = Map<Details, Size>(), repeats = List<PossibleRepeat>()
  for at, each in transfers {
    invariant are_repeats_among(repeats, transfers[..at], as_of)
    invariant every details, first in first_with {
      first < at and details_of(transfers[first]) == details
    }

    invariant every done in 0..at {
      first_with.get(details_of(transfers[done])) is some(first) and first <= done
    }

    first = first_with.get_or_insert(details_of(each), at)
    prove are_alike(transfers[first], each)
      and every other in transfers[..first] { not are_alike(other, each) }
    if first < at and each.amount > 0 and each.paid_on <= as_of {
      repeats.push(PossibleRepeat { payment: each.id, same_as: transfers[first].id })
    }
  }

  repeats
}
