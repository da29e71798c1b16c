import ./audit { recalculate }
import ./model
import ./random_cases { case_with_builders }
import ./records { Finding }
import ./samples { demo_with_builders, demo_with_recoveries, on, sample_case, transfer }

fn statement(case: Case, builder: Str) -> Statement {
  statement_for(case, builder) else panic("the case has that builder")
}

// South's village Imli hangs off North's Barwa.
fn crossing_case() -> Case {
  var case = demo_with_builders()
  case.map.links[8].ends = ["Barwa", "Imli"]
  case
}

fn traced(case: Case, builder: Str) -> List<Text> {
  statement(case, builder).findings.map(each => "{each.id}: {each.cut_off.join(" ")}")
}

test "a statement has the builder's own records, and its own villages under a shared finding" {
  south = statement(crossing_case(), "South")
  expect south.account.owed == 1_809_100
  expect south.milestones.map(each => each.id) == ["river-all"]
  expect south.upkeep.map(each => each.payment) == ["U3"]
  expect traced(crossing_case(), "South") == ["F1: Imli", "F3: Ghatpur", "F4: Imli"]
  expect traced(crossing_case(), "North") == ["F1: Barwa Chandan Devli", "F2: Devli"]
  for word in ["North", "Hill", "hill-half", "hill-all", "U1", "F2", "Barwa"] {
    expect not json.encode(south).contains(word)
  }
}

test "a rejected village is named only to its own builder" {
  var case = crossing_case()
  case.findings = [Finding { id: "F", rejects: "Barwa", found: on("08-20") }]
  expect statement(case, "North").findings.map(each => each.rejects) == [some("Barwa")]
  expect statement(case, "South").findings.map(each => each.rejects) == [none]
}

test "a statement has the recoveries and refunds up to its date" {
  var case = demo_with_recoveries()
  case.payments.refunds = [transfer("B1", "North", "09-30", 1), transfer("B2", "North", "10-01", 1)]
  expect statement(case, "North").recoveries == [case.payments.recoveries[0]]
  expect statement(case, "North").refunds == [case.payments.refunds[0]]
  expect statement(case, "South").recoveries.is_empty()
  expect statement(case, "South").refunds.is_empty()
}

test "an unknown builder has no statement" {
  expect statement_for(demo_with_builders(), each("East", "north", "Hill", "")) is none
  expect statement_for(sample_case(), "North") is none
}

test "a statement's lists add up to its account, and have just its own villages" (seed: u32) {
  case = case_with_builders(seed)
  report = recalculate(case)
  for account in (try report.accounts).builders {
    page = statement(case, account.name)
    expect page.as_of == case.as_of and page.account == account
    expect page.milestones.sum(each => each.clawback) == account.milestone_clawback
    expect page.upkeep.sum(each => each.lost) == account.upkeep_lost
    expect page.duplicates.sum(each => each.duplicated) == account.upkeep_duplicated
    expect page.recoveries.sum(each => each.amount) == account.recovered
    expect page.refunds.sum(each => each.amount) == account.refunded

    own = case.map.districts.filter(district => district.builder == account.name)
    villages = own.flat_map(district => district.villages.map(village => Text(village.id)))
    expect page.duplicates == report.duplicates.filter(each => villages.has(each.village))
    expect page.findings.map(each => (each.id, each.status, each.repair_by, each.cut_off))
      == report.findings
        .map(
          each => (
            each.id,
            each.status,
            each.repair_by,
            each.cut_off.filter(id => villages.has(id)),
          )
        )
        .filter(each => not each.3.is_empty())

    text = json.encode(page)
    for other in case.map.districts.filter(district => district.builder != account.name) {
      expect not text.contains(other.name)
        and not other.villages.any(each => text.contains(each.id))
    }
  }
}

test "no money of another builder's changes a statement" (seed: u32) {
  case = case_with_builders(seed)
  for builder in model.builders(case) {
    var alone = copy case
    alone.payments.recoveries.retain(each => each.builder == builder)
    alone.payments.refunds.retain(each => each.builder == builder)
    expect statement(alone, builder) == statement(case, builder)

    alone = model.with_money_of(alone, case.map.districts.filter(each => each.builder == builder))
    expect statement(alone, builder) == statement(case, builder)
  }
}
