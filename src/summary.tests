import ./subsidy/audit { recalculate }
import ./subsidy/model
import ./subsidy/random_cases { case_with_builders, case_with_repeats }
import ./subsidy/records { Case, Finding }
import ./subsidy/samples { demo_with_builders, finding, on, sample_case, transfer, upkeep_for }

fn outage(rejects: Str, from: Str, repaired: Str) -> Finding {
  Finding { ..finding(rejects, on(from), on(repaired)), id: "F-{rejects}-{from}" }
}

test "a village's periods go on lines of their own, and don't widen the other villages' rows" {
  findings = [outage("bc", "02-01", "02-03"), outage("bc", "03-01", "03-03"), finding("D")]
  summary = summary_of(recalculate(Case { ..sample_case(), findings }))
  expect summary.cut_text("Villages that were cut off\n").1 == """
    Village  District  Cut off                   Connected
    C        North     2026-02-01 to 2026-02-02  2026-01-01 to 2026-01-31
                       2026-03-01 to 2026-03-02  2026-02-03 to 2026-02-28
                                                 2026-03-03 to 2026-12-31
    D        South     2026-01-01 to 2026-12-31  never

    """
}

// Only a finding's villages can run on, since they end their line and so pad no other.
test "however many outages and open findings there are, each is listed and the lines stay short" (
  outages: List<(u8, Bool)>,
) {
  links = ["xa", "ab", "bc", "xd", "de", "ex"]
  findings = List.filled_by(outages.size, at => {
    (day, is_open) = outages[at]
    from = on("01-02").plus_days(Int(day)) else panic("it's in 2026")
    Finding {
      id: "F{at}.",
      rejects: links[Int(day) % links.size],
      found: from,
      failed_from: from,
      repaired: if is_open { none } else { from.plus_days(1) },
    }
  })

  report = recalculate(Case { ..sample_case(), findings })
  summary = summary_of(report)
  expect summary.lines().all(line => line.size <= 100)
  for each in report.findings {
    expect summary.count(each.id) == if each.status.is_outstanding { 2 } else { 1 }
  }

  listed = report.villages.filter(each => not each.cut_off.is_empty())
  for period in listed.flat_map(each => each.cut_off + each.connected) {
    expect summary.contains("{period.from} to {period.through}")
  }
}

test "a builder's name can't add a line to its statement" {
  var case = demo_with_builders()
  name = "North is settled.\nNobody"
  case.map.districts[0].builder = name
  page = page_of(try subsidy.statement_for(case, name))
  expect page.lines().count(line => line.contains("North")) == 2
  expect not page.lines().any(line => line.starts_with("Nobody"))
}

test "a duplicate that rounds down to nothing still has its amount and its table" {
  var case = demo_with_builders()
  case.payments.upkeep.push(upkeep_for("Ghatpur", "U4", 0.01, "06-30", "07-01", "08-01"))
  expect summary_of(recalculate(case)).count("\nUpkeep duplicated") == 2
  expect page_of(try subsidy.statement_for(case, "South")).count("\nUpkeep duplicated") == 2
}

fn expect_warnings(
  expected: [subsidy.PossibleRepeat],
  listed: List<subsidy.PossibleRepeat>?,
  page: Str,
) {
  expect (listed is none) == expected.is_empty() and (listed else []) == expected

  printed = page.lines().filter(line => line.starts_with("Warning"))
  expect printed.size == expected.size
  for at, each in expected {
    expect printed[at].contains(" {each.payment} is a possible repeat of {each.same_as};")
  }
}

test "just the possible repeats get a warning, in the summary and on their own statement" (
  seed: u32,
) {
  case = case_with_repeats(seed)
  repeats = model.possible_repeats(case)
  report = recalculate(case)
  expect_warnings(repeats.map(each => each.1), report.possible_repeats, summary_of(report))
  for builder in model.builders(case) {
    own = repeats.filter(each => each.0 == builder).map(each => each.1)
    statement = try subsidy.statement_for(case, builder)
    expect_warnings(own, statement.possible_repeats, page_of(statement))
  }
}

test "the random cases have repeats of both kinds, of several builders and of one entry" {
  all = List.filled_by(100, seed => model.possible_repeats(case_with_repeats(u32(seed))))
  expect all.count(repeats => repeats.is_empty()) >= 5
  expect all.count(repeats => Set.of(repeats.map(each => each.1.payment[0])).size == 2) >= 5
  expect all.count(repeats => Set.of(repeats.map(each => each.0)).size > 1) >= 5
  expect all.count(repeats => Set.of(repeats.map(each => each.1.same_as)).size < repeats.size) >= 5
}

test "an id can't add a line to a warning" {
  var case = demo_with_builders()
  case.payments.recoveries =
    ["R1\nNobody", "R2\nNobody"].map(id => transfer(id, "North", "09-15", 1))
  summary = summary_of(recalculate(case))
  expect summary.count("Nobody") == 2 and not summary.contains("\nNobody")
}

// The lines of the section whose title starts this way.
fn lines_under(title: Str, page: Str) -> List<Text> {
  found = page.split_text("\n\n").first_where(each => each.starts_with(title)) else return []
  found.lines().map(line => Text(line))
}

test "a finding is only ever shown with its own deadline, and a repair's amounts once" (seed: u32) {
  case = case_with_builders(seed)
  report = recalculate(case)
  repair_rows = lines_under("Outstanding repairs", summary_of(report))
  statement_rows = model.builders(case).flat_map(builder => {
    lines_under(
      "Findings",
      page_of(subsidy.statement_for(case, builder) else panic("it's a builder")),
    )
  })

  for finding in case.findings {
    last_day = try model.repair_period(case, finding).last()
    for row in statement_rows.filter(each => each.starts_with("{finding.id} ")) {
      expect row.contains(" {last_day} ")
    }

    rows = repair_rows
      .filter(row => row.contains(" {finding.id} "))
      .map(row => row.words().list().join(" "))
    if not model.is_outstanding(case, finding) {
      expect rows.is_empty()
      continue
    }

    var expected = "{finding.id} {last_day}"
    if case.as_of > last_day { expected += " (missed)" }
    if report.repairs.first_where(each => each.findings[0] == finding.id) is some(repair) {
      amounts = "{in_lakhs(repair.restores_alone)} {in_lakhs(repair.restores_if_last)}"
      expected = "{finding.rejects} {expected} {amounts}"
    }

    expect rows == [expected]
  }
}
