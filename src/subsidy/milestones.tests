import ./audit { recalculate }
import ./records { Case, Finding, MilestonePayment }
import ./report { MilestoneResult }
import ./samples { finding, on, sample_case }

fn north_after(findings: [Finding]) -> MilestoneResult {
  recalculate(Case { ..sample_case(), findings: copy findings }).milestones[0]
}

test "without findings nothing is owed" {
  north = north_after([])
  expect north.outcome == :on_time and north.reached == on("01-01")
  expect north.paid == 1000 and north.earned == 1000 and north.clawback == 0
}

test "several faults take a payment back only once" {
  north = north_after([finding("xa"), finding("ab"), finding("B"), finding("C")])
  expect north.outcome == :not_reached and north.reached is none
  expect north.originally_reached == on("01-01")
  expect north.clawback == 1000
}

test "a repair in time keeps the original date, and one a day later doesn't" {
  in_time = north_after([finding("ab", repaired: on("07-01"))])
  expect in_time.reached == on("01-01") and in_time.clawback == 0

  late = north_after([finding("ab", repaired: on("07-02"))])
  expect late.outcome == :late and late.reached == on("07-02")
  expect late.connected_by_due == 1 and late.earned == 600 and late.clawback == 400
}

test "a repair in time doesn't excuse another fault on the route" {
  north = north_after([finding("xa", repaired: on("06-10")), finding("bc", repaired: on("08-01"))])
  expect north.reached == on("08-01") and north.connected_by_due == 2
}

test "a later outage doesn't undo a milestone that was truly met" {
  expect north_after([finding("xa", failed_from: on("01-02"))]).clawback == 0
  expect north_after([finding("xa", failed_from: on("01-01"))]).clawback == 1000
}

test "the due date itself is in time" {
  var case = sample_case()
  case.map.links[2].accepted = on("03-31")
  expect recalculate(case).milestones[0].outcome == :on_time

  case.map.links[2].accepted = on("04-01")
  report = recalculate(case)
  expect report.milestones[0].outcome == :late
  expect report.totals.owed == 400 and report.totals.owed_without_findings == 400
}

test "a percentage is rounded up to whole villages" {
  (percent, needed) = each((Percent(0.01), 1), (66.66, 2), (66.67, 3), (100, 3))
  var case = sample_case()
  case.terms.milestones[0].target = :percent(percent)
  expect recalculate(case).milestones[0].villages_needed == needed
}

test "installments add up, and the builder keeps what was earned" {
  var case = Case { ..sample_case(), findings: [finding("ab", repaired: on("09-01"))] }
  case.payments.milestones[0].amount = 500
  expect recalculate(case).milestones[0].clawback == 0

  second = MilestonePayment { id: "second", milestone: "north", paid_on: on("10-01"), amount: 250 }
  case.payments.milestones.push(second)
  expect recalculate(case).milestones[0].clawback == 150

  case.as_of = on("09-30")
  expect recalculate(case).milestones[0].paid == 500
  expect recalculate(case).later_payments == ["second"]
}

test "terms that don't fit the map are refused" {
  var case = sample_case()
  case.terms.milestones[0].target = :villages(4)
  expect recalculate(case) fails :too_few_villages("north", 3)

  case.terms.milestones[0].district = "East"
  expect recalculate(case) fails :unknown("milestone north", "district", "East")

  case.terms.milestones[0].id = "south"
  expect recalculate(case) fails :repeated("milestone", "south")
}

test "payments that can't be right are refused" {
  var case = sample_case()
  case.payments.milestones[1].milestone = "east"
  expect recalculate(case) fails :unknown("payment P-south", "milestone", "east")

  case.payments.milestones[0].amount = money.Rupees.units(Int.max_value())
  expect recalculate(case) fails :total_too_large("P-south")

  case.payments.milestones[1].id = "P-north"
  expect recalculate(case) fails :repeated("payment", "P-north")
}
