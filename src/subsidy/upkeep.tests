import ./audit { recalculate }
import ./records { Case, Finding }
import ./samples { date, finding, on, sample_case }

fn for_june(amount: Amount) -> UpkeepPayment {
  UpkeepPayment {
    id: "U",
    village: "C",
    paid_on: on("06-01"),
    from: on("06-01"),
    through: on("06-30"),
    amount,
  }
}

fn case_with(payment: UpkeepPayment, findings: [Finding]) -> Case {
  var case = Case { ..sample_case(), findings: copy findings }
  case.payments.upkeep = [payment]
  case
}

test "a village that stayed connected loses nothing" {
  report = recalculate(case_with(for_june(300), [finding("xd")]))
  expect report.upkeep == [] and report.totals.paid == 2300 and report.totals.owed == 0
}

test "a repair in time saves the milestone, but not the upkeep" {
  report = recalculate(case_with(for_june(300), [finding("ab", repaired: on("06-11"))]))
  expect report.upkeep[0].days_lost == 10 and report.upkeep[0].lost == 100
  expect report.totals.milestone_clawback == 0 and report.totals.upkeep_lost == 100
  expect report.totals.owed == 100 and report.totals.owed_without_findings == 0
}

test "a day that two faults cover is lost once" {
  report = recalculate(case_with(for_june(300), [
    finding("xa", repaired: on("06-11")),
    finding("bc", failed_from: on("06-01"), repaired: on("06-16")),
  ]))
  expect report.totals.upkeep_lost == 150
}

test "a loss is rounded down, however large the payment is" {
  findings = [finding("C", repaired: on("06-21"))]
  expect recalculate(case_with(for_june(100), findings)).upkeep[0].lost == 66.66
  large = recalculate(case_with(for_june(90_000_000_000_000_000), findings))
  expect large.upkeep[0].lost == 60_000_000_000_000_000
}

test "a financial year with a leap day has 366 shares" {
  year = UpkeepPayment { ..for_june(366), from: date("2027-04-01"), through: date("2028-03-31") }
  outage = Finding {
    ..finding("C"),
    found: date("2028-03-01"),
    failed_from: date("2027-12-31"),
    repaired: date("2028-03-02"),
  }

  report = recalculate(Case { ..case_with(year, [outage]), as_of: date("2028-04-01") })
  expect report.upkeep[0].days_lost == 1 + 31 + 29 + 1 and report.upkeep[0].lost == 62
}

test "days that haven't come yet aren't lost" {
  var case = case_with(for_june(300), [finding("C")])
  case.as_of = on("06-05")
  expect recalculate(case).totals.upkeep_lost == 50

  case.payments.upkeep[0].from = on("06-20")
  expect recalculate(case).upkeep == []

  case.payments.upkeep[0].paid_on = on("06-06")
  expect recalculate(case).later_payments == ["U"]
}

test "upkeep for days before a village was accepted is lost without any finding" {
  var case = case_with(for_june(300), [])
  case.map.links[2].accepted = on("06-04")
  totals = recalculate(case).totals
  expect totals.upkeep_lost == 30 and totals.owed_without_findings == totals.owed
}

test "an upkeep payment needs a village, and an id of its own" {
  expect recalculate(case_with(UpkeepPayment { ..for_june(1), village: "ab" }, [])) fails :unknown(
    "payment U",
    "village",
    "ab",
  )
  expect recalculate(case_with(UpkeepPayment { ..for_june(1), id: "P-north" }, [])) fails :repeated(
    "payment",
    "P-north",
  )
  expect recalculate(case_with(for_june(Rupees.units(Int.max_value())), [])) fails :total_too_large(
    "U"
  )
}
