import ./audit { recalculate }
import ./model
import ./random_cases { case_with_any_refunds, case_with_builders }
import ./samples { date, demo_with_builders, demo_with_recoveries, refusal, transfer }

test "if one district names a builder, all have to" {
  var case = demo_with_builders()
  case.as_of = date(each("2026-09-30", "2025-01-01"))
  at = each(0, 1)
  case.map.districts[at].builder = none
  expect refusal(case) == :no_builder(["Hill", "River"][at])
}

test "a recovery or a refund has to name a builder exactly, even if it's dated later" {
  var case = demo_with_builders()
  paid_on = each("09-15", "12-01")
  case.payments.refunds = [transfer("B1", "North ", paid_on, 0)]
  expect refusal(case) == :unknown("refund B1", "builder", "North ")

  case.payments.recoveries = [transfer("R1", "north", paid_on, 1)]
  expect refusal(case) == :unknown("recovery R1", "builder", "north")
}

test "there can't be a recovery without builders" {
  var case = demo_with_recoveries()
  for edit district in case.map.districts { district.builder = none }
  expect refusal(case) == :unknown("recovery R1", "builder", "North")
}

test "a recovery or a refund can't share its id with a payment of any kind" {
  var case = demo_with_recoveries()
  case.payments.refunds = [transfer("B1", "North", "10-20", 1)]
  id = each("P1", "U1", "R2", "B1")
  added = transfer(id, "North", "12-01", 1)
  if each(true, false) {
    case.payments.recoveries.push(added)
  } else {
    case.payments.refunds.push(added)
  }

  expect refusal(case) == :repeated("payment", id)
}

test "later recoveries and then later refunds are listed after the other later payments" {
  var case = demo_with_recoveries()
  case.payments.refunds = [transfer("B1", "North", "10-01", 1), transfer("B2", "North", "09-30", 1)]
  case.payments.milestones[2].paid_on = date("2026-12-02")
  case.payments.upkeep[1].paid_on = date("2026-12-01")
  expect recalculate(case).later_payments == ["P3", "U2", "R2", "B1"]
}

test "a builder's problem is named before a misdated repair" {
  var case = demo_with_builders()
  case.findings[0].repaired = date("2025-09-01")
  case.map.districts[1].builder = none
  expect refusal(case) == :no_builder("River")
}

test "a refund can be on the day of its recovery, but no sooner and no larger" {
  var case = demo_with_recoveries()
  case.as_of = date(each("2026-09-30", "2025-01-01", "2027-01-01"))
  case.payments.refunds = [transfer("B1", "North", "09-15", 3_209_100)]
  expect refusal(case) is none

  case.payments.refunds = [transfer("B1", "North", "09-14", 1)]
  expect refusal(case) == :refunded_too_much("North", date("2026-09-14"))

  case.payments.refunds = [transfer("B1", "North", "12-01", 3_209_100.01)]
  expect refusal(case) == :refunded_too_much("North", date("2026-12-01"))
}

test "neither a later recovery nor another builder's covers a refund" {
  var case = demo_with_recoveries()
  case.payments.refunds = [transfer("B1", "South", "10-04", 1), transfer("B2", "South", "10-01", 1)]
  expect refusal(case) == :refunded_too_much("South", date("2026-10-01"))
}

test "with any refunds, the refusal is the model's" (seed: u32) {
  case = case_with_any_refunds(seed)
  expect refusal(case)
    == model.overdraft(case).map(((builder, day)) => Problem.refunded_too_much(builder, day))
}

test "a random case with builders is valid, and is accepted" (seed: u32) {
  case = case_with_builders(seed)
  expect model.is_valid(case) and refusal(case) is none
}
