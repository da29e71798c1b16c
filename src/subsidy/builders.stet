// Checks who built each district, and the money that was taken back from builders or returned.
import time { Date }
import ./money { Rupees }
import ./problems { Problem }
import ./records { Case, District, Id, Transfer }

// The report's date makes no difference.
pub fn validate(case: Case) {
  names = names_in(case.map.districts)
  refuse_unknown("recovery", case.payments.recoveries, names)
  refuse_unknown("refund", case.payments.refunds, names)

  recoveries = case.payments.recoveries.group_by(each => each.builder)
  refunds = case.payments.refunds.group_by(each => each.builder)
  for name in names {
    if first_overdrawn_day(recoveries.get(name) else [], refunds.get(name) else []) is some(day) {
      fail Problem.refunded_too_much(name, day)
    }
  }
}

// A district that was left out would be in the totals, but in nobody's account.
fn names_in(districts: [District]) -> Set<Id> {
  names = Set.of(districts.filter_map(district => district.builder))
  if names.size > 0 and districts.first_where(each => each.builder is none) is some(district) {
    fail Problem.no_builder(district.name)
  }

  names
}

fn refuse_unknown(kind: Str, transfers: [Transfer], names: Set<Id>) {
  for each in transfers {
    if not names.has(each.builder) {
      fail Problem.unknown("{kind} {each.id}", "builder", each.builder)
    }
  }
}

// A recovery, or with a negative amount a refund.
data Change { day: Date, amount: Rupees }

// The first day at whose end the refunds so far exceed the recoveries so far.
fn first_overdrawn_day(recoveries: [Transfer], refunds: [Transfer]) -> Date? {
  var changes = recoveries.map(each => Change { day: each.paid_on, amount: each.amount })
    + refunds.map(each => Change { day: each.paid_on, amount: -Rupees(each.amount) })
  changes.sort_by(change => change.day.day_number())

  var paise_held = i128(0)  // Nothing has limited these amounts' sum to what Rupees can hold.
  for at, change in changes {
    paise_held += change.amount.units
    ends_its_day = at + 1 == changes.size or changes[at + 1].day != change.day
    if ends_its_day and paise_held < 0 { return change.day }
  }

  none
}
