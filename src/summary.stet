// Lays a report or a builder's statement out for a person to read.
import printf
import subsidy {
  Account, DuplicateResult, FindingResult, MilestoneResult, Period, PossibleRepeat, Report, Rupees,
  Share, Statement, StatementFinding, Status, Transfer, UpkeepResult,
}
import time { Date }
import unicode { Align }

const upkeep_duplicated = "Upkeep duplicated"
const gross_owed = "Gross owed, before recoveries and refunds"

pub fn summary_of(report: Report) -> Text {
  sections = [
    totals(report),
    warnings(report.possible_repeats else []),
    builders(report),
    milestones(report.milestones),
    upkeep(report.upkeep),
    duplicates(report.duplicates),
    repairs(report),
    findings(report),
    villages(report),
    section(
      "Payments left out, since they were made later",
      ["Payment"],
      [],
      report.later_payments.map(id => [id]),
    ),
  ]

  sections.filter(text => not text.is_empty()).join("\n")
}

fn totals(report: Report) -> Text {
  sums = report.totals
  var amounts = opening_amounts(
    sums.paid,
    sums.milestone_clawback,
    sums.upkeep_lost,
    sums.upkeep_duplicated,
    has_duplicates: not report.duplicates.is_empty(),
  )
  amounts += [
    (if report.accounts is none { "Owed" } else { gross_owed }, sums.owed),
    ("  even without the findings", sums.owed_without_findings),
    ("  restored by making all repairs", sums.restorable),
  ]

  if report.accounts is some(accounts) {
    amounts += still_to_settle(accounts.to_recover, accounts.to_refund)
  }

  "As of {report.as_of}, in rupees\n" + table_of(amounts)
}

// An amount, after the name of its row or column.
type Labeled = (Str, Rupees)

// Every table of totals opens with what was paid, and then the parts of what's owed.
fn opening_amounts(
  paid: Rupees,
  clawback: Rupees,
  lost: Rupees,
  duplicated: Rupees,
  has_duplicates: Bool,
) -> List<Labeled> {
  var amounts: List<Labeled> = [
    ("Paid", paid),
    ("Milestone clawback", clawback),
    ("Upkeep lost", lost),
  ]
  if has_duplicates { amounts.push((upkeep_duplicated, duplicated)) }
  amounts
}

fn still_to_settle(to_recover: Rupees, to_refund: Rupees) -> List<Labeled> {
  [("Still to recover", to_recover), ("Still to refund", to_refund)]
}

fn table_of(amounts: [Labeled]) -> Text {
  rows: List<List<Text>> = amounts.map(((label, amount)) => [Text(label), in_lakhs(amount)])
  unicode.format_table(rows, [:left, :right])
}

fn warnings(repeats: [PossibleRepeat]) -> Text {
  lines = repeats.map(each => {
    repeat = printf.replace_control_chars("{each.payment} is a possible repeat of {each.same_as}")
    "Warning: {repeat}; both were counted and should be checked.\n"
  })

  lines.join("")
}

fn builders(report: Report) -> Text {
  accounts = report.accounts else return ""
  section(
    "Builders",
    [
      "Builder", "Paid", "Gross owed", "Recovered", "Refunded", "Still to recover",
      "Still to refund",
    ],
    [:left, :right, :right, :right, :right, :right, :right],
    accounts.builders.map(each => [
      each.name,
      in_lakhs(each.paid),
      in_lakhs(each.owed),
      in_lakhs(each.recovered),
      in_lakhs(each.refunded),
      in_lakhs(each.to_recover),
      in_lakhs(each.to_refund),
    ]),
  )
}

fn milestones(results: [MilestoneResult]) -> Text {
  section(
    "Milestones",
    ["Milestone", "District", "Due", "Villages by then", "On paper", "Reached", "Paid", "Clawback"],
    [:left, :left, :left, :left, :left, :left, :right, :right],
    results.map(each => [
      each.id,
      each.district,
      "{each.due}",
      "{each.connected_by_due}, needs {each.villages_needed}",
      date_or_not_yet(each.originally_reached),
      date_or_not_yet(each.reached),
      in_lakhs(each.paid),
      in_lakhs(each.clawback),
    ]),
  )
}

fn upkeep(losses: [UpkeepResult]) -> Text {
  section(
    "Upkeep lost",
    ["Payment", "Village", "Days lost", "Paid", "Lost"],
    [:left, :left, :right, :right, :right],
    losses.map(each => [
      each.payment,
      each.village,
      "{each.days_lost}",
      in_lakhs(each.paid),
      in_lakhs(each.lost),
    ]),
  )
}

fn duplicates(listed: [DuplicateResult]) -> Text {
  section(
    upkeep_duplicated,
    ["Payment", "Village", "Days duplicated", "Paid", "Duplicated", "First paid by"],
    [:left, :left, :right, :right, :right, :left],
    listed.map(each => [
      each.payment,
      each.village,
      "{each.days_duplicated}",
      in_lakhs(each.paid),
      in_lakhs(each.duplicated),
      each.first_paid_by,
    ]),
  )
}

fn repairs(report: Report) -> Text {
  last_days = Map.of(report.findings, finding => (finding.id, finding.repair_by))
  section(
    "Outstanding repairs, if made on {report.as_of} (the amounts overlap)",
    ["Repair", "Findings", "Deadline", "Restores alone", "After all others"],
    [:left, :left, :left, :right, :right],
    report.repairs.flat_map(each => rows_of([
      [each.repair],
      each.findings,
      each.findings.map(id => deadline(last_days[id], report.as_of)),
      [in_lakhs(each.restores_alone)],
      [in_lakhs(each.restores_if_last)],
    ])),
  )
}

fn findings(report: Report) -> Text {
  section(
    "Findings",
    ["Finding", "Rejects", "Status", "Villages cut off"],
    [],
    report.findings.map(each => [
      each.id,
      each.rejects,
      in_words(each.status),
      villages_under(each),
    ]),
  )
}

fn villages_under(finding: FindingResult) -> Text {
  named = finding.cut_off.join(", ")
  if finding.more_cut_off is some(count) { return "{named} and {grouped("{count}")} more" }
  if finding.cut_off.is_empty() { "none" } else { named }
}

fn villages(report: Report) -> Text {
  section(
    "Villages that were cut off",
    ["Village", "District", "Cut off", "Connected"],
    [],
    report.villages.filter(each => not each.cut_off.is_empty()).flat_map(each => rows_of([
      [each.id],
      [each.district],
      periods(each.cut_off),
      periods(each.connected),
    ])),
  )
}

pub fn page_of(statement: Statement) -> Text {
  has_duplicates = not statement.duplicates.is_empty()
  sections = [
    account_totals(statement.account, statement.as_of, has_duplicates),
    warnings(statement.possible_repeats else []),
    districts(statement.account.districts, has_duplicates),
    milestones(statement.milestones),
    upkeep(statement.upkeep),
    duplicates(statement.duplicates),
    transfers("Recoveries", "Recovery", statement.recoveries),
    transfers("Refunds", "Refund", statement.refunds),
    own_findings(statement.findings),
    conclusion(statement.account),
  ]

  sections.filter(text => not text.is_empty()).join("\n")
}

fn account_totals(account: Account, as_of: Date, has_duplicates: Bool) -> Text {
  var amounts = opening_amounts(
    account.paid, account.milestone_clawback, account.upkeep_lost, account.upkeep_duplicated,
    has_duplicates,
  )
  amounts += [
    (gross_owed, account.owed),
    ("  restorable by all repairs, in any district", account.restorable),
    ("Recovered", account.recovered),
    ("Refunded", account.refunded),
  ]
  amounts += still_to_settle(account.to_recover, account.to_refund)
  "Statement for {name_of(account)} as of {as_of}, in rupees\n" + table_of(amounts)
}

fn districts(shares: [Share], has_duplicates: Bool) -> Text {
  first = shares.first() else return ""
  labels = district_amounts(first, has_duplicates).map(((label, _)) => Text(label))
  section(
    "Districts",
    [Text("District")] + labels,
    [Align.left] + labels.map(_ => Align.right),
    shares.map(each => {
      [each.name] + district_amounts(each, has_duplicates).map(((_, amount)) => in_lakhs(amount))
    }),
  )
}

fn district_amounts(share: Share, has_duplicates: Bool) -> List<Labeled> {
  var amounts = opening_amounts(
    share.paid, share.milestone_clawback, share.upkeep_lost, share.upkeep_duplicated,
    has_duplicates,
  )
  amounts += [("Gross owed", share.owed), ("Restorable", share.restorable)]
  amounts
}

fn transfers(title: Str, kind: Str, made: [Transfer]) -> Text {
  section(title, [kind, "Date", "Amount"], [:left, :left, :right], made.map(each => [
    each.id,
    "{each.paid_on}",
    in_lakhs(each.amount),
  ]))
}

fn own_findings(listed: [StatementFinding]) -> Text {
  section(
    "Findings",
    ["Finding", "Rejects", "Status", "Deadline", "Villages cut off"],
    [],
    listed.map(each => [
      each.id,
      each.rejects else "another builder's village",
      in_words(each.status),
      "{each.repair_by}",
      each.cut_off.join(", "),
    ]),
  )
}

fn conclusion(account: Account) -> Text {
  name = name_of(account)
  if account.to_recover > 0 {
    return "{name} must pay {in_lakhs(account.to_recover)} rupees.\n"
  }

  if account.to_refund > 0 {
    return "{name} will be refunded {in_lakhs(account.to_refund)} rupees.\n"
  }

  "The account is settled. {name} has nothing to pay, and no refund is due.\n"
}

// A line break in a name mustn't add a line to the page. Tables see to that by themselves.
fn name_of(account: Account) -> Text { printf.replace_control_chars(account.name) }

// A section with no rows is left out.
fn section(title: Str, headings: List<Text>, alignments: [Align], rows: List<List<Text>>) -> Text {
  if rows.is_empty() { return "" }
  "{title}\n" + unicode.format_table([headings] + rows, alignments)
}

// Gives each of a column's values a row of its own. In one cell, they would widen the whole table.
fn rows_of(columns: List<List<Text>>) -> List<List<Text>> {
  row_count = columns.map(values => values.size).max() else 0
  List.filled_by(row_count, row => columns.map(values => Text(values.get(row) else "")))
}

fn deadline(last_day: Date, as_of: Date) -> Text {
  if last_day < as_of { "{last_day} (missed)" } else { "{last_day}" }
}

fn in_words(status: Status) -> Text { status.name.replace("_", " ") }

fn date_or_not_yet(date: Date?) -> Text {
  if date is some(day) { "{day}" } else { "not yet" }
}

fn periods(all: [Period]) -> List<Text> {
  if all.is_empty() { return ["never"] }
  all.map(period => "{period.from} to {period.through}")
}

fn in_lakhs(amount: Rupees) -> Text {
  require amount >= 0

  grouped(amount.text())
}

// Groups the digits before any point the Indian way: the last three, and then in twos.
fn grouped(take text: Text) -> Text {
  var comma_at = text.find_or_end('.') - 3
  while comma_at > 0 {
    text.insert(comma_at, ",")
    comma_at -= 2
  }

  text
}

expect in_lakhs(0) == "0.00"
expect in_lakhs(999.5) == "999.50"
expect in_lakhs(1_000) == "1,000.00"
expect in_lakhs(99_999) == "99,999.00"
expect in_lakhs(12_345_678.09) == "1,23,45,678.09"
expect grouped("999") == "999" and grouped("639980") == "6,39,980"
