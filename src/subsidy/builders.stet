// Checks who built each district, and the money that was taken back from builders or returned.
import ./problems { Problem }
import ./records { Case, District, Id, Transfer }

// The report's date makes no difference.
pub fn validate(case: Case) {
  names = names_in(case.map.districts)
  refuse_unknown("recovery", case.payments.recoveries, names)
  refuse_unknown("refund", case.payments.refunds, names)
}

// A district that was left out would be in the totals, but in nobody's account.
fn names_in(districts: [District]) -> Set<Id> {
  names = Set.of(districts.filter_map(district => district.builder))
  if names.size > 0 and districts.first_where(each => each.builder is none) is some(district) {
    fail Problem.no_builder(district.name)
  }

  names
}

fn refuse_unknown(kind: Str, transfers: [Transfer], names: Set<Id>) {
  for each in transfers {
    if not names.has(each.builder) {
      fail Problem.unknown("{kind} {each.id}", "builder", each.builder)
    }
  }
}
