// Records that are accepted, but give an answer that an officer might not expect. README.md warns
// of these, so change it too if an answer here changes.
import subsidy { Case, District, Finding, Village, recalculate, statement_for }
import ./subsidy/samples { accounts_demo, connected, date, demo, on, refusal }
import ./summary { page_of, summary_of }

fn statement(case: Case, builder: Str) -> subsidy.Statement {
  statement_for(case, builder) else panic("the case has that builder")
}

fn findings_listed(case: Case, builder: Str) -> List<Text> {
  statement(case, builder).findings.map(each => each.id)
}

fn last_line(case: Case, builder: Str) -> Text {
  page_of(statement(case, builder)).lines().last() else panic("a statement has lines")
}

// With one space between words.
fn summary_lines(case: Case) -> List<Text> {
  summary_of(recalculate(case)).lines().map(line => line.words().list().join(" "))
}

test "a repair that never worked keeps a milestone until it loses its date" {
  var case = Case { ..demo(), as_of: date("2028-01-01") }
  case.findings[0].repaired = on("09-01")
  again = Finding { id: "F5", rejects: "L3", found: on("09-02"), failed_from: on("09-01") }
  case.findings.push(again)
  kept = recalculate(case)
  expect connected(kept, "Barwa") == ""
  expect kept.milestones[0].reached == on("02-15") and kept.milestones[0].clawback == 0
  expect kept.totals.owed == 2_015_200

  case.findings[0].repaired = none
  corrected = recalculate(case)
  expect corrected.milestones[0].reached is none and corrected.totals.owed == 3_215_200
}

test "adding a planned village moves its district's percentage targets" {
  var case = Case { ..demo(), findings: [] }
  case.map.districts[0].villages.push(Village { id: "Planned" })
  report = recalculate(case)
  (half, all) = (report.milestones[0], report.milestones[1])
  expect half.villages_needed == 3 and half.reached == on("03-10") and half.clawback == 300_000
  expect all.villages_needed == 5 and all.clawback == 2_000_000
  expect report.totals.owed == 2_300_000 and report.totals.owed_without_findings == 2_300_000
}

test "a paid milestone that isn't reached is owed before it's due" {
  var case = Case { ..demo(), findings: [] }
  case.map.districts[0].villages[3].accepted = none
  case.terms.milestones[1].due = date("2027-03-31")
  report = recalculate(case)
  expect report.milestones[1].clawback == 2_000_000
  expect report.totals.owed == 2_000_000 and report.totals.restorable == 0
}

test "a district takes its debts to a new builder, and the recoveries stay with the old one" {
  var case = accounts_demo()
  case.map.districts[0].builder = "East"
  expect (try refusal(case)).text() == "recovery R1: there is no builder called North"

  case.map.districts.push(District { name: "Empty", villages: [], builder: "North" })
  expect last_line(case, "East") == "East must pay 20,09,100.00 rupees."
  expect last_line(case, "North") == "North will be refunded 32,09,100.00 rupees."
  expect last_line(case, "South") == "South must pay 1,100.00 rupees."
}

test "accepting a link again after its repair loses the milestone's original date" {
  var case = accounts_demo()
  case.map.links[2].accepted = on("10-10")
  half = recalculate(case).milestones[0]
  expect half.reached == on("10-10") and half.clawback == 300_000
  expect findings_listed(case, "North") == ["F2"]
  expect last_line(case, "North") == "North will be refunded 9,00,000.00 rupees."
}

test "a finding with a later year is in the summary, but not on a statement" {
  var case = accounts_demo()
  case.findings[1].found = date("2027-07-15")
  expect summary_lines(case).has("F2 L5 not found yet none")
  expect findings_listed(case, "North") == ["F1"]
  expect last_line(case, "North") == "North will be refunded 32,00,000.00 rupees."
}

test "a finding that cut nobody off has a deadline in the summary, but isn't on a statement" {
  var case = accounts_demo()
  case.findings = [Finding { ..case.findings[2], rejects: "L8" }]
  expect recalculate(case).totals.owed == 0
  expect summary_lines(case).has("L8 F3 2026-09-13 (missed) 0.00 0.00")
  expect findings_listed(case, "South").is_empty()
  expect last_line(case, "South") == "South will be refunded 5,000.00 rupees."
}

test "a stray space in a name makes a second builder" {
  var case = accounts_demo()
  case.map.districts[1].builder = "North "
  case.payments.recoveries.truncate(1)
  expect (try recalculate(case).accounts).builders.map(each => each.name) == ["North", "North "]
}

test "a statement prints a link's id, even one that names another builder's village" {
  var case = accounts_demo()
  case.map.links[8] = subsidy.Link { ..case.map.links[8], id: "Amli-Imli", ends: ["Amli", "Imli"] }
  case.findings[3].rejects = "Amli-Imli"
  expect page_of(statement(case, "South")).contains("Amli-Imli")
}
