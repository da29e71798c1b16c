// These tests run the real main on a simulated machine.
import server/scenarios { CommandResult, run_command, write_file }
import ./subsidy/samples {
  accounts_demo, accounts_demo_source, copy_of_u2, date, demo, demo_source, demo_with_builders,
  demo_with_upkeep, finding, link, on, transfer,
}

const one_village = `{"as_of": "2026-12-31", "map": {"exchanges": ["X"],`
  + `"districts": [{"name": "North", "villages": [{"id": "A", "accepted": "2026-02-01"}]}],`
  + `"links": [{"id": "xa", "ends": ["X", "A"], "accepted": "2026-01-01"}]},`
  + `"terms": {"repair_days": 30, "milestones": []}, "payments": {}, "findings": []}`

const demo_statement: [u8] = embed "../demo/statement.txt"
const demo_summary: [u8] = embed "../demo/summary.txt"

fn with_tool(scene: fn()) {
  scenarios.run(main, autostart: false, files: [("case.json", one_village)], scene)
}

fn run_on(case: Case, options: Str = "") -> CommandResult {
  run_command(options, input: json.encode(case))
}

fn refused_with(message: Str) -> CommandResult {
  CommandResult { exit_code: 1, stderr: "subsidy: {message}\n" }
}

test "a case is read from a file or from standard input" with scenarios {
  with_tool(() => {
    expect run_command("case.json --json").stdout.contains(`"from": "2026-02-01"`)
    expect run_command("", input: one_village) == run_command("case.json")
    expect run_command("case.json --json --as-of 2026-01-31").stdout.contains(`"connected": []`)
  })
}

test "bad input is refused with its reason" with scenarios {
  with_tool(() => {
    expect run_command("x")
      == CommandResult { exit_code: 2, stderr: "subsidy: \"x\": no such file or folder\n" }
    expect run_command("", input: one_village.replace(`["X", "A"]`, `["X", "Z"]`))
      == refused_with("link xa: there is no site called Z")
    misspelled = run_command("", input: one_village.replace("accepted", "acepted"))
    expect misspelled.exit_code == 1 and misspelled.stderr.contains("Did you mean accepted?")
    bad_date = run_command("", input: one_village.replace("02-01", "02-30"))
    expect bad_date.exit_code == 1 and bad_date.stderr.contains("villages[0].accepted")
  })
}

test "a finding's dates have to be in order" with scenarios {
  with_tool(() => {
    (dates, message) = each(
      (`"found": "2026-03-01"`, "failed_from is after found"),
      (`"found": "2026-06-01", "repaired": "2026-03-01"`, "failed_from is after repaired"),
    )
    findings =
      `"findings": [{"id": "F", "rejects": "xa", "failed_from": "2026-03-02", ` + dates + "}]"
    run = run_command("", input: one_village.replace(`"findings": []`, findings))
    expect run.exit_code == 1 and run.stderr.contains(message)
  })
}

test "a repair with the wrong year is refused, and no report is printed" with scenarios {
  with_tool(() => {
    var case = demo()
    case.findings[0].failed_from = each(none, date("2025-08-01"))
    case.findings[0].repaired = date("2025-09-01")
    expect run_on(case, each("", "--json", "--as-of 2026-08-01")) == refused_with(
      "finding F1: L3 was repaired on 2025-09-01, before it was accepted on 2026-02-10"
    )
  })
}

test "the demo prints its summary" with scenarios {
  with_tool(() => {
    write_file("demo.json", demo_source)
    expect run_command("demo.json") == CommandResult { stdout: demo_summary.utf8_lossy() }
  })
}

test "amounts and targets that can't be right are refused" with scenarios {
  with_tool(() => {
    (good, bad, message) = each(
      ("9100", "-9100", "upkeep[0].amount"),
      ("9100", "9100.005", "upkeep[0].amount"),
      ("900000}", "1200001}", "late_amount is more than amount"),
      (`"percent": 50`, `"percent": 100.01`, "milestones[0].target"),
      (`"villages": 3`, `"villages": 0`, "milestones[2].target"),
      (`"repair_days": 60`, `"repair_days": -1`, "terms.repair_days"),
      ("2026-06-30", "2026-03-31", "from is after through"),
    )
    run = run_command("", input: demo_source.utf8_lossy().replace(good, bad))
    expect run.exit_code == 1 and run.stdout == "" and run.stderr.contains(message)
  })
}

// A new digit usually leaves the case valid, so the damage reaches past the JSON reader.
test "a damaged case is reported on or refused, and never panics" (
  position: u16,
  new_byte: u8?,
  is_digit: Bool,
) {
  var input = copy each(demo_source, accounts_demo_source)
  at = Int(position) % input.size
  if new_byte is some(byte) {
    input[at] = if is_digit { '0' + byte % 10 } else { byte }
  } else {
    input.truncate(at)
  }

  report = recalculate(Case.from_json(input)) catch _ { return }
  expect summary_of(report).starts_with("As of")
  if statement_for(Case.from_json(input), "North") is some(statement) {
    expect page_of(statement).starts_with("Statement for North")
  }
}

fn demo_with_r1() -> Case {
  var case = demo_with_builders()
  case.payments.recoveries = [like_r1("R1")]
  case
}

test "builders and recoveries that can't be right are refused" with scenarios {
  with_tool(() => {
    (good, bad, message) = each(
      (`"South"`, "null", "district River: it names no builder, though other districts do"),
      (`"South"`, `" "`, "districts[1].builder"),
      (`"North","paid_on"`, `"north","paid_on"`, "recovery R1: there is no builder called north"),
      (`"R1"`, `"U1"`, "more than one payment is called U1"),
      ("3209100.00", "-0.01", "recoveries[0].amount"),
    )
    run = run_command("", input: json.encode(demo_with_r1()).replace(good, bad))
    expect run.exit_code == 1 and run.stdout == "" and run.stderr.contains(message)
  })
}

test "the summary tells what's still to recover and to refund from the gross amount"
    with scenarios {
  with_tool(() => {
    summary = run_command("", input: accounts_demo_source.utf8_lossy()).stdout
    expect summary.cut_text("\nMilestones\n").0 == """
      As of 2026-10-10, in rupees
      Paid                                       50,27,300.00
      Milestone clawback                         20,00,000.00
      Upkeep lost                                   15,200.00
      Gross owed, before recoveries and refunds  20,15,200.00
        even without the findings                        0.00
        restored by making all repairs           15,00,000.00
      Still to recover                               1,100.00
      Still to refund                            12,00,000.00

      Builders
      Builder          Paid    Gross owed     Recovered  Refunded  Still to recover  Still to refund
      North    32,09,100.00  20,09,100.00  32,09,100.00      0.00              0.00     12,00,000.00
      South    18,18,200.00      6,100.00      5,000.00      0.00          1,100.00             0.00

      """
  })
}

test "the JSON report has accounts only if there are builders" with scenarios {
  with_tool(() => {
    expect not run_command("--json", input: demo_source.utf8_lossy()).stdout.contains("accounts")

    report = json.parse(run_command("--json", input: accounts_demo_source.utf8_lossy()).stdout)
    north = `"paid":3209100.00,"milestone_clawback":2000000.00,"upkeep_lost":9100.00,`
      + `"upkeep_duplicated":0.00,"owed":2009100.00,"restorable":1500000.00`
    south = `"paid":1818200.00,"milestone_clawback":0.00,"upkeep_lost":6100.00,`
      + `"upkeep_duplicated":0.00,"owed":6100.00,"restorable":0.00`
    expect report.at("accounts").json().words().list().join("")
      == `{"builders":[`
        + `{"name":"North",`
        + north
        + `,"districts":[{"name":"Hill",`
        + north
        + `}],`
        + `"recovered":3209100.00,"refunded":0.00,"to_recover":0.00,"to_refund":1200000.00},`
        + `{"name":"South",`
        + south
        + `,"districts":[{"name":"River",`
        + south
        + `}],`
        + `"recovered":5000.00,"refunded":0.00,"to_recover":1100.00,"to_refund":0.00}],`
        + `"to_recover":1100.00,"to_refund":1200000.00}`
  })
}

test "a refund that came too soon is refused, with its builder and its day" with scenarios {
  with_tool(() => {
    var case = accounts_demo()
    case.payments.refunds[0].paid_on = on("09-14")
    expect run_on(case, each("", "--as-of 2026-01-01")) == refused_with(
      "builder North: by the end of 2026-09-14, more had been refunded to it than recovered from it"
    )
  })
}

test "a builder's statement is printed in place of the report" with scenarios {
  with_tool(() => {
    write_file("demo.json", accounts_demo_source)
    expect run_command("demo.json --builder North --as-of 2026-10-20")
      == CommandResult { stdout: demo_statement.utf8_lossy() }

    statement =
      json.parse(run_command("demo.json --builder South --json --as-of 2026-10-04").stdout)
    expect statement.at("as_of").text() == "2026-10-04"
    expect statement.at("account").at("to_recover").json() == "6100.00"
  })
}

test "a statement ends with a demand, a refund or a settled account" with scenarios {
  with_tool(() => {
    (as_of, ending) = each(
      ("2026-09-14", "North must pay 32,09,100.00 rupees."),
      ("2026-09-15", "The account is settled. North has nothing to pay, and no refund is due."),
      ("2026-10-10", "North will be refunded 12,00,000.00 rupees."),
      ("2026-10-20", "The account is settled. North has nothing to pay, and no refund is due."),
    )
    run = run_command("--builder North --as-of {as_of}", input: accounts_demo_source.utf8_lossy())
    expect run.stdout.ends_with("\n\n{ending}\n")
  })
}

test "a printed statement has nothing of another builder's" with scenarios {
  with_tool(() => {
    var case = demo_with_r1()
    case.map.links[8].ends = ["Barwa", "Imli"]
    case.findings[0].rejects = each("L3", "Barwa")
    page = run_on(case, "--builder South").stdout
    expect ["river-all", "U3", "F1", "F3", "F4", "18,09,100.00"].all(word => page.contains(word))
    expect not ["North", "Hill", "hill-", "U1", "F2", "R1", "Barwa", "32,"].any(
      word => page.contains(word)
    )
  })
}

test "an unknown builder is a wrong option, unless the case is refused" with scenarios {
  with_tool(() => {
    (name, case) = each(("East", demo_with_builders()), ("North", demo()))
    expect run_on(case, "--builder {name}") == CommandResult {
      exit_code: 2,
      stderr: "subsidy: --builder: there is no builder called {name}\n",
    }

    var invalid = copy case
    invalid.payments.upkeep[1].id = "U1"
    expect run_on(invalid, "--builder {name}") == refused_with("more than one payment is called U1")
  })
}

test "the JSON report always has its duplicates and their amount" with scenarios {
  with_tool(() => {
    without = json.parse(run_command("--json", input: demo_source.utf8_lossy()).stdout)
    expect without.at("duplicates").json() == "[]"
    expect without.at("totals").at("upkeep_duplicated").json() == "0.00"

    report = json.parse(run_on(demo_with_upkeep([copy_of_u2("U4", "08-01")]), "--json").stdout)
    expect report.at("duplicates").json().words().list().join("")
      == `[{"payment":"U4","village":"Ghatpur","paid":9100.00,`
        + `"days_duplicated":91,"duplicated":9100.00,"first_paid_by":"U2"}]`
    expect report.at("totals").at("upkeep_duplicated").json() == "9100.00"
  })
}

const table_of_duplicates = """

  Upkeep duplicated
  Payment  Village  Days duplicated      Paid  Duplicated  First paid by
  U4       Ghatpur               91  9,100.00    9,100.00  U2


  """

test "the summary shows what's duplicated, and lists the payments" with scenarios {
  with_tool(() => {
    summary = run_on(demo_with_upkeep([copy_of_u2("U4", "08-01")])).stdout
    expect summary.contains(table_of_duplicates)
    expect summary.cut_text("\nMilestones\n").0 == """
      As of 2026-09-30, in rupees
      Paid                              50,36,400.00
      Milestone clawback                32,00,000.00
      Upkeep lost                          15,200.00
      Upkeep duplicated                     9,100.00
      Owed                              32,24,300.00
        even without the findings           9,100.00
        restored by making all repairs  27,00,000.00

      """
  })
}

test "a duplicate shows on its own builder's statement, and changes no other" with scenarios {
  with_tool(() => {
    var case = accounts_demo()
    case.payments.upkeep.push(copy_of_u2("U4", "08-01"))
    page = run_on(case, "--builder South").stdout
    expect page.contains(table_of_duplicates)
    expect page.ends_with("\n\nSouth must pay 10,200.00 rupees.\n")
    expect page.cut_text("\nMilestones\n").0 == """
      Statement for South as of 2026-10-10, in rupees
      Paid                                          18,27,300.00
      Milestone clawback                                    0.00
      Upkeep lost                                       6,100.00
      Upkeep duplicated                                 9,100.00
      Gross owed, before recoveries and refunds        15,200.00
        restorable by all repairs, in any district          0.00
      Recovered                                         5,000.00
      Refunded                                              0.00
      Still to recover                                 10,200.00
      Still to refund                                       0.00

      Districts
      District          Paid  Milestone clawback  Upkeep lost  Upkeep duplicated  Gross owed  Restorable
      River     18,27,300.00                0.00     6,100.00           9,100.00   15,200.00        0.00

      """

    options = each("--builder North", "--builder North --json")
    expect run_on(case, options) == run_on(accounts_demo(), options)
  })
}

fn like_r1(id: Str) -> subsidy.Transfer { transfer(id, "North", "09-15", 3_209_100) }

// demo/accounts.json, with these entries at the end of its recoveries.
fn with_recoveries(entries: [subsidy.Transfer]) -> Case {
  var case = accounts_demo()
  case.payments.recoveries.extend(entries)
  case
}

fn warning(payment: Str, same_as: Str) -> Text {
  "Warning: {payment} is a possible repeat of {same_as}; both were counted and should be checked.\n"
}

test "a recovery that's entered again is counted, with a warning under the totals" with scenarios {
  with_tool(() => {
    case = with_recoveries([like_r1("R3"), like_r1("R4")])
    options = each("", "--builder North")
    sections = run_on(case, options).stdout.split_text("\n\n").map(each => "{each}\n")
    expect sections[0].ends_with(" 76,18,200.00\n")
    expect sections[1] == warning("R3", "R1") + warning("R4", "R1")

    printed = json.parse(run_on(case, "--json {options}").stdout)
    expect printed.at("possible_repeats").json().words().list().join("")
      == `[{"payment":"R3","same_as":"R1"},{"payment":"R4","same_as":"R1"}]`

    before = run_on(case, "--as-of 2026-09-14 {options} {each("", "--json")}")
    expect before.exit_code == 0 and not before.stdout.contains("repeat")
  })
}

test "a possible repeat is still refunded, and changes no other builder's statement"
    with scenarios {
  with_tool(() => {
    case = with_recoveries([like_r1("R3"), like_r1("R4")])
    expect run_on(case, "--builder North").stdout
      .ends_with("\n\nNorth will be refunded 76,18,200.00 rupees.\n")

    options = each("--builder South", "--builder South --json")
    expect run_on(case, options) == run_on(accounts_demo(), options)
  })
}

test "a refund that's entered again gets a warning from its own date" with scenarios {
  with_tool(() => {
    var case = accounts_demo()
    case.payments.refunds.push(transfer("B2", "North", "10-20", 1_200_000))
    expect not run_on(case, each("", "--builder North")).stdout.contains("Warning")

    page = run_on(case, "--builder North --as-of 2026-10-20").stdout
    expect page.contains(warning("B2", "B1"))
    expect page.ends_with("\n\nNorth must pay 12,00,000.00 rupees.\n")
  })
}

test "another date, amount, builder or kind is no repeat, and nor is zero" with scenarios {
  with_tool(() => {
    var refunded_like_r1 = accounts_demo()
    refunded_like_r1.payments.refunds = [like_r1("B1")]
    case = each(
      with_recoveries([transfer("R3", "North", "09-16", 3_209_100)]),
      with_recoveries([transfer("R3", "North", "09-15", 3_209_099.99)]),
      with_recoveries([transfer("R3", "South", "09-15", 3_209_100)]),
      with_recoveries(["R3", "R4"].map(id => transfer(id, "North", "09-15", 0))),
      refunded_like_r1,
    )
    expect case != accounts_demo()

    run = run_on(case, "{each("", "--builder North")} {each("", "--json")}")
    expect run.exit_code == 0 and not run.stdout.contains("repeat")
  })
}

test "two findings on one link each have their own deadline, and share the amounts" with scenarios {
  with_tool(() => {
    var case = demo()
    case.findings.push(subsidy.Finding { ..finding("L3", failed_from: on("06-01")), id: "F5" })
    in_time = "L3      F1        2026-10-19             12,00,000.00      27,00,000.00"
    missed = "L3      F1        2026-10-19 (missed)     9,00,000.00      24,00,000.00"
    (as_of, row) = each(("2026-09-30", in_time), ("2026-10-19", in_time), ("2026-10-20", missed))
    expect run_on(case, "--as-of {as_of}").stdout
      .contains("\n{row}\n        F5        2026-07-31 (missed)\nL5 ")

    report = json.parse(run_on(case, "--json --as-of {as_of}").stdout)
    expect report.at("repairs").item(0).at("repair_by").text() == "2026-07-31"
  })
}

// The villages V1, V2 and so on are in a chain, whose first link is rejected.
fn cut_chain(count: Size) -> Case {
  var case = Case.from_json(one_village) catch _ { panic("it's valid") }
  accepted = on("01-01")
  villages = List.filled_by(count, n => subsidy.Village { id: "V{n + 1}", accepted })
  case.map.districts = [subsidy.District { name: "D", builder: "B", villages }]
  case.map.links =
    List.filled_by(count, n => link("L{n}", if n == 0 { "X" } else { "V{n}" }, "V{n + 1}"))
  case.findings = [finding("L0")]
  case
}

fn first_villages(count: Size) -> Text { List.filled_by(count, n => "V{n + 1}").join(", ") }

test "only the summary's findings stop at 20 villages, and they count the rest" with scenarios {
  with_tool(() => {
    (count, rest) = each((1, ""), (19, ""), (20, ""), (21, " and 1 more"), (150, " and 130 more"))
    case = cut_chain(count)
    summary = run_on(case).stdout
    expect summary.contains("  overdue  {first_villages(min(count, 20))}{rest}\n")
    expect summary.count("never\n") == count
    expect run_on(case, "--builder B").stdout.contains("  {first_villages(count)}\n")

    printed = json.parse(run_on(case, each("--json", "--json --builder B")).stdout)
    listed = printed.at("findings").item(0)
    expect listed.at("cut_off").decode<List<Text>>().join(", ") == first_villages(count)
    expect not listed.json().contains("more")
  })
}
