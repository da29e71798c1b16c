// The claims are about the cases that are accepted, so these check which ones are.
import ./model
import ./random_cases { random_case, uncorrected_case }
import ./records { Case, Finding, Id, UpkeepPayment }
import ./samples { finding, link, on, refusal, sample_case, transfer }

// Each place where a case gives an id, or refers to one.
type Field =
  | exchange
  | junction
  | district
  | village
  | link
  | first_end
  | second_end
  | milestone
  | milestone_district
  | payment
  | payment_milestone
  | upkeep
  | upkeep_village
  | recovery
  | recovery_builder
  | refund
  | refund_builder
  | builder
  | finding
  | rejects

// It has spare records that nothing refers to, and payments and findings dated after `as_of`.
fn full_case() -> Case {
  var case = sample_case()
  case.map.exchanges.push("Y")
  case.map.junctions = ["J", "K"]
  case.map.districts.push(records.District {
    name: "East",
    villages: [records.Village { id: "F" }],
  })

  case.map.links.insert(0, link("xj", "X", "J"))
  case.terms.milestones.push(records.MilestoneTerms { ..case.terms.milestones[0], id: "unpaid" })
  case.payments.upkeep = ["U1", "U2"].map(id => UpkeepPayment {
    id,
    village: "A",
    paid_on: on("07-01"),
    from: on("04-01"),
    through: on("06-30"),
    amount: 90,
  })

  for edit district in case.map.districts { district.builder = district.name }
  case.payments.recoveries = [
    transfer("R1", "North", "08-01", 5),
    transfer("R2", "South", "08-01", 5),
  ]
  case.payments.refunds = [transfer("B1", "South", "09-01", 0), transfer("B2", "South", "09-01", 5)]
  case.findings = [finding("ab"), finding("C")]
  case
}

fn with_id(take case: Case, field: Field, id: Id) -> Case {
  match field {
    :exchange => case.map.exchanges[1] = id
    :junction => case.map.junctions[1] = id
    :district => case.map.districts[2].name = id
    :village => case.map.districts[2].villages[0].id = id
    :link => case.map.links[0].id = id
    :first_end => case.map.links[1].ends[0] = id
    :second_end => case.map.links[1].ends[1] = id
    :milestone => case.terms.milestones[2].id = id
    :milestone_district => case.terms.milestones[0].district = id
    :payment => case.payments.milestones[0].id = id
    :payment_milestone => case.payments.milestones[0].milestone = id
    :upkeep => case.payments.upkeep[0].id = id
    :upkeep_village => case.payments.upkeep[0].village = id
    :recovery => case.payments.recoveries[0].id = id
    :recovery_builder => case.payments.recoveries[0].builder = id
    :refund => case.payments.refunds[0].id = id
    :refund_builder => case.payments.refunds[0].builder = id
    :builder => case.map.districts[0].builder = id
    :finding => case.findings[0].id = id
    :rejects => case.findings[0].rejects = id
  }

  case
}

const ids: List<Id> = [
  "X", "J", "North", "South", "A", "E", "xa", "xj", "ex", "north", "south", "P-south", "U2", "F-C",
  "R2", "B2", "a", "new",
]

test "with any id in any field, a case is refused just if the model says it's invalid" {
  var case = full_case()
  case.as_of = on(each("12-31", "03-31"))
  for field in Field.all {
    changed = ids.map(id => with_id(case, field, id))
    accepted = changed.map(each => refusal(each) is none)
    expect accepted == changed.map(each => model.is_valid(each))
    expect accepted.has(true) and accepted.has(false)
  }
}

test "a random case is valid, and is accepted" (seed: u32) {
  case = random_case(seed)
  expect model.is_valid(case) and refusal(case) is none
}

test "with any repair dates, a case is refused just if the model says it's invalid" (seed: u32) {
  case = uncorrected_case(seed)
  expect (refusal(case) is none) == model.is_valid(case)
}

// Four days are enough for every order of an acceptance, a finding, its repair and the report.
test "with a finding's dates in any order, a case is refused just if the model says it's invalid" {
  days = on("06-01").through(on("06-04"))
  optional_days = days.map(day => some(day)) + [none]
  var case = Case { ..sample_case(), as_of: each(days) }
  rejects = each("ab", "E")
  accepted = each(optional_days)
  if rejects == "ab" {
    case.map.links[1].accepted = accepted
  } else {
    case.map.districts[1].villages[1].accepted = accepted
  }

  for found in days {
    for repaired in optional_days {
      for failed_from in [none, some(on("05-01")), some(min(found, repaired else found))] {
        case.findings = [Finding { id: "F", rejects, found, failed_from, repaired }]
        expect (refusal(case) is none) == model.is_valid(case)
        if model.is_valid(case) { expect refusal(model.after_repairs(case, [rejects])) is none }
      }
    }
  }
}
