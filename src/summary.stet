// Lays a report out for a person to read.
import subsidy { Period, Report, Rupees }
import time { Date }
import unicode { Align }

const gross_owed = "Gross owed, before recoveries and refunds"

pub fn summary_of(report: Report) -> Text {
  sections = [
    totals(report),
    builders(report),
    milestones(report),
    upkeep(report),
    repairs(report),
    findings(report),
    villages(report),
    section(
      "Payments left out, since they were made later",
      ["Payment"],
      [],
      report.later_payments.map(id => [id]),
    ),
  ]

  sections.filter(text => not text.is_empty()).join("\n")
}

fn totals(report: Report) -> Text {
  var rows: List<List<Text>> = [
    ["Paid", in_lakhs(report.totals.paid)],
    ["Milestone clawback", in_lakhs(report.totals.milestone_clawback)],
    ["Upkeep lost", in_lakhs(report.totals.upkeep_lost)],
    [if report.accounts is none { "Owed" } else { gross_owed }, in_lakhs(report.totals.owed)],
    ["  even without the findings", in_lakhs(report.totals.owed_without_findings)],
    ["  restored by making all repairs", in_lakhs(report.totals.restorable)],
  ]

  if report.accounts is some(accounts) {
    rows.push(["Still to recover", in_lakhs(accounts.to_recover)])
    rows.push(["Still to refund", in_lakhs(accounts.to_refund)])
  }

  "As of {report.as_of}, in rupees\n" + unicode.format_table(rows, [:left, :right])
}

fn builders(report: Report) -> Text {
  accounts = report.accounts else return ""
  section(
    "Builders",
    [
      "Builder", "Paid", "Gross owed", "Recovered", "Refunded", "Still to recover",
      "Still to refund",
    ],
    [:left, :right, :right, :right, :right, :right, :right],
    accounts.builders.map(each => [
      each.name,
      in_lakhs(each.paid),
      in_lakhs(each.owed),
      in_lakhs(each.recovered),
      in_lakhs(each.refunded),
      in_lakhs(each.to_recover),
      in_lakhs(each.to_refund),
    ]),
  )
}

fn milestones(report: Report) -> Text {
  section(
    "Milestones",
    ["Milestone", "District", "Due", "Villages by then", "On paper", "Reached", "Paid", "Clawback"],
    [:left, :left, :left, :left, :left, :left, :right, :right],
    report.milestones.map(each => [
      each.id,
      each.district,
      "{each.due}",
      "{each.connected_by_due}, needs {each.villages_needed}",
      date_or_not_yet(each.originally_reached),
      date_or_not_yet(each.reached),
      in_lakhs(each.paid),
      in_lakhs(each.clawback),
    ]),
  )
}

fn upkeep(report: Report) -> Text {
  section(
    "Upkeep lost",
    ["Payment", "Village", "Days lost", "Paid", "Lost"],
    [:left, :left, :right, :right, :right],
    report.upkeep.map(each => [
      each.payment,
      each.village,
      "{each.days_lost}",
      in_lakhs(each.paid),
      in_lakhs(each.lost),
    ]),
  )
}

fn repairs(report: Report) -> Text {
  section(
    "Outstanding repairs, if made on {report.as_of} (the amounts overlap)",
    ["Repair", "Findings", "Deadline", "Restores alone", "After all others"],
    [:left, :left, :left, :right, :right],
    report.repairs.flat_map(each => rows_of([
      [each.repair],
      each.findings,
      [deadline(each.repair_by, report.as_of)],
      [in_lakhs(each.restores_alone)],
      [in_lakhs(each.restores_if_last)],
    ])),
  )
}

fn findings(report: Report) -> Text {
  section(
    "Findings",
    ["Finding", "Rejects", "Status", "Villages cut off"],
    [],
    report.findings.map(each => [
      each.id,
      each.rejects,
      each.status.name.replace("_", " "),
      if each.cut_off.is_empty() { "none" } else { each.cut_off.join(", ") },
    ]),
  )
}

fn villages(report: Report) -> Text {
  section(
    "Villages that were cut off",
    ["Village", "District", "Cut off", "Connected"],
    [],
    report.villages.filter(each => not each.cut_off.is_empty()).flat_map(each => rows_of([
      [each.id],
      [each.district],
      periods(each.cut_off),
      periods(each.connected),
    ])),
  )
}

// A section with no rows is left out.
fn section(title: Str, headings: List<Text>, alignments: [Align], rows: List<List<Text>>) -> Text {
  if rows.is_empty() { return "" }
  "{title}\n" + unicode.format_table([headings] + rows, alignments)
}

// Gives each of a column's values a row of its own. In one cell, they would widen the whole table.
fn rows_of(columns: List<List<Text>>) -> List<List<Text>> {
  row_count = columns.map(values => values.size).max() else 0
  List.filled_by(row_count, row => columns.map(values => Text(values.get(row) else "")))
}

fn deadline(last_day: Date, as_of: Date) -> Text {
  if last_day < as_of { "{last_day} (missed)" } else { "{last_day}" }
}

fn date_or_not_yet(date: Date?) -> Text {
  if date is some(day) { "{day}" } else { "not yet" }
}

fn periods(all: [Period]) -> List<Text> {
  if all.is_empty() { return ["never"] }
  all.map(period => "{period.from} to {period.through}")
}

// Groups digits the Indian way: the last three, and then in twos.
fn in_lakhs(amount: Rupees) -> Text {
  require amount >= 0

  var text = amount.text()
  var comma_at = text.size - "000.00".size
  while comma_at > 0 {
    text.insert(comma_at, ",")
    comma_at -= 2
  }

  text
}

expect in_lakhs(0) == "0.00"
expect in_lakhs(999.5) == "999.50"
expect in_lakhs(1_000) == "1,000.00"
expect in_lakhs(99_999) == "99,999.00"
expect in_lakhs(12_345_678.09) == "1,23,45,678.09"
