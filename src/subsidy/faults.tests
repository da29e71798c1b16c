import ./audit { recalculate }
import ./records { Case }
import ./samples { connected, date, demo, finding, on, refusal, sample_case }

fn with_findings(findings: [Finding]) -> Case { Case { ..sample_case(), findings: copy findings } }

test "a rejected link or connection cuts off what's beyond it until its repair" {
  report = recalculate(with_findings([finding(each("ab", "B"), repaired: on("07-01"))]))
  expect connected(report, "A") == "01-01..12-31"
  expect connected(report, "B") == "07-01..12-31"
  expect connected(report, "C") == "07-01..12-31"
}

test "a ring only fails while both of its sides are cut" {
  report = recalculate(with_findings([
    finding("xd", failed_from: on("03-01"), repaired: on("08-01")),
    finding("ex", failed_from: on("05-01")),
  ]))
  expect connected(report, "D") == "01-01..04-30 08-01..12-31"
  expect connected(report, "E") == "01-01..04-30 08-01..12-31"
}

test "a link with two findings needs both repaired" {
  second = Finding { ..finding("bc", repaired: on("09-01")), id: "again" }
  report = recalculate(with_findings([second, finding("bc", repaired: on("07-01"))]))
  expect connected(report, "C") == "09-01..12-31"
}

fn status(repaired: Date?, as_of: Str) -> Status {
  case = Case { ..with_findings([finding("ab", repaired: repaired)]), as_of: on(as_of) }
  recalculate(case).findings[0].status
}

test "the 30 days from a finding on 1 June end with 1 July" {
  expect status(on("07-01"), "12-31") == :repaired_in_time
  expect status(on("07-02"), "12-31") == :repaired_late
  expect status(on("05-01"), "12-31") == :repaired_in_time
  expect status(none, "07-01") == :awaiting_repair
  expect status(none, "07-02") == :overdue
}

test "findings and repairs after the report's date haven't happened" {
  expect status(on("06-20"), "06-19") == :awaiting_repair
  expect status(on("06-20"), "06-20") == :repaired_in_time
  expect status(none, "05-31") == :not_found_yet

  case = Case { ..with_findings([finding("ab")]), as_of: on("05-31") }
  expect connected(recalculate(case), "C") == "01-01..05-31"
}

test "a finding has to name a link or a village, once" {
  rejects = each("X", "nowhere")
  expect recalculate(with_findings([finding(rejects)])) fails :unknown(_, "link or village", _)
  expect recalculate(with_findings([finding("ab"), finding("ab")])) fails :repeated("finding", _)
}

test "a repair period can't run past the calendar" {
  var case = with_findings([finding("ab")])
  case.terms.repair_days = each(3_000_000, Int.max_value())
  expect recalculate(case) fails :period_too_long("F-ab")
}

test "a repair period counts a leap day, and runs over the end of a year" {
  (found, last_day) = each(
    ("2028-02-10", "2028-03-11"),
    ("2027-02-10", "2027-03-12"),
    ("2100-02-10", "2100-03-12"),
    ("2026-12-15", "2027-01-14"),
  )
  deadline = date(last_day)
  var case = with_findings([Finding { ..finding("ab"), found: date(found), repaired: deadline }])
  case.as_of = date("2101-01-01")
  expect recalculate(case).findings[0].repair_by == deadline
  expect recalculate(case).milestones[0].reached == on("01-01")

  case.findings[0].repaired = deadline.plus_days(1)
  expect recalculate(case).milestones[0].reached == deadline.plus_days(1)
}

// F1 rejects L3, which was accepted on 2026-02-10, and was found on 2026-08-20.
fn demo_with_f1(repaired: Str, found: Str = "2026-08-20") -> Case {
  var case = demo()
  case.findings[0] = Finding { ..case.findings[0], found: date(found), repaired: date(repaired) }
  case
}

fn misdated(id: Str, rejects: Str, repaired: Str, accepted: Str) -> Problem {
  :repaired_before_acceptance(id, rejects, date(repaired), date(accepted))
}

test "a repair can be on the day of the acceptance, but not before it, on any report's date" {
  var case = demo_with_f1(repaired: "2026-02-09")
  case.as_of = date(each("2026-09-30", "2026-08-01", "2026-02-09", "2025-01-01"))
  expect refusal(case) == misdated("F1", "L3", "2026-02-09", "2026-02-10")
  expect recalculate(demo_with_f1(repaired: "2026-02-10")).totals.owed == 2_006_100
}

test "a village's repair is checked too, and the first misdated finding is named" {
  var case = demo()
  case.findings[3].repaired = date("2025-06-01")
  expect refusal(case) == misdated("F4", "Imli", "2025-06-01", "2026-03-15")

  case.findings[1].repaired = date("2025-09-25")
  expect refusal(case) == misdated("F2", "L5", "2025-09-25", "2026-03-12")
}

test "an audit can uncover an outage that has since been mended" {
  report = recalculate(demo_with_f1(repaired: "2026-05-01"))
  expect report.findings[0].status == :repaired_in_time
  expect report.totals.milestone_clawback == 2_000_000 and report.totals.owed == 2_009_100
  expect report.upkeep[0].payment == "U1"
  expect report.upkeep[0].days_lost == 30 and report.upkeep[0].lost == 3_000
}

test "work can be rejected, mended and then accepted" {
  expect recalculate(demo_with_f1(repaired: "2026-02-01", found: "2026-02-09")).totals.owed
    == 2_006_100
  expect refusal(demo_with_f1(repaired: "2026-02-01", found: "2026-02-10"))
    == misdated("F1", "L3", "2026-02-01", "2026-02-10")
}

test "a link that was never accepted can have a repair of any date" {
  var case = demo_with_f1(repaired: "2025-09-01")
  case.map.links[2].accepted = none
  totals = recalculate(case).totals
  expect totals.owed == 3_215_200 and totals.owed_without_findings == 3_209_100
}

test "a repair closes only the finding that it's entered on" {
  var case = demo_with_f1(repaired: "2026-09-10")
  case.findings.push(Finding { id: "F5", rejects: "L3", found: date("2026-09-05") })
  report = recalculate(case)
  expect report.totals.owed == 3_215_200
  repair = try report.repairs.first_where(each => each.repair == "L3")
  expect repair.findings == ["F5"] and repair.restores_alone == 1_200_000
}

test "a case's other problems are named before a misdated repair" {
  var case = demo_with_f1(repaired: "2025-09-01")
  case.payments.upkeep[2].village = "nowhere"
  expect recalculate(case) fails :unknown("payment U3", "village", "nowhere")
}
