// Checks whole reports on random cases, against the model and against the rules in NOTES.md.
import time { Date }
import ./model
import ./random_cases { random_case }
import ./records { Finding }
import ./report { Period }

fn days_in(periods: [Period]) -> List<Date> {
  periods.flat_map(each => each.from.through(each.through))
}

fn days_with(history: model.History, village: Str) -> List<Date> {
  history.filter(((_, sites)) => sites.has(village)).map(((day, _)) => day)
}

test "connections, milestones and upkeep match the model" (seed: u32) {
  case = random_case(seed)
  report = recalculate(case)
  on_paper = model.history(case, :on_paper)
  actual = model.history(case, :actual)
  credited = model.history(case, :for_milestones)

  expect report.villages.size == case.map.districts.sum(district => district.villages.size)
  for village in report.villages {
    connected = days_with(actual, village.id)
    expect days_in(village.connected) == connected
    expect days_in(village.cut_off)
      == days_with(on_paper, village.id).filter(day => not connected.has(day))
  }

  for at, terms in case.terms.milestones {
    (found, expected) = (report.milestones[at], model.retest(case, terms, credited))
    expect found.originally_reached == model.retest(case, terms, on_paper).reached
    expect found.reached == expected.reached
    expect found.connected_by_due == expected.connected_by_due
    expect found.clawback.units == expected.clawback
  }

  for payment in case.payments.upkeep {
    lost = report.upkeep.filter(each => each.payment == payment.id).sum(each => each.lost)
    expect lost.units == model.upkeep_lost(case, payment, actual)
  }

  duplicated = model.upkeep_duplicated(case)
  expect report.totals.upkeep_duplicated.units == duplicated
  expect report.totals.owed.units
    == model.milestone_clawback(case, :for_milestones)
      + case.payments.upkeep.sum(payment => model.upkeep_lost(case, payment, actual))
      + duplicated
  expect report.totals.owed_without_findings.units
    == model.milestone_clawback(case, :on_paper)
      + case.payments.upkeep.sum(payment => model.upkeep_lost(case, payment, on_paper))
      + duplicated
}

test "a finding's deadline and status match the model" (seed: u32) {
  case = random_case(seed)
  report = recalculate(case)
  expect report.findings.size == case.findings.size
  for at, finding in case.findings {
    (found, period) = (report.findings[at], model.repair_period(case, finding))
    expect found.id == finding.id and found.rejects == finding.rejects
    expect found.repair_by == period.last()
    expect found.status.is_outstanding == model.is_outstanding(case, finding)
    expect (found.status is :not_found_yet) == (case.as_of < finding.found)
    if found.status.is_outstanding {
      expect (found.status is :awaiting_repair) == period.has(case.as_of)
    } else if finding.found <= case.as_of and finding.repaired is some(repaired) {
      expect (found.status is :repaired_in_time) == period.any(day => repaired <= day)
    }
  }
}

fn owed_after(case: Case, parts: [Text]) -> Int {
  model.milestone_clawback(model.after_repairs(case, parts), :for_milestones)
}

test "entering a repair restores what the report said it would" (seed: u32) {
  case = random_case(seed)
  report = recalculate(case)
  parts = report.repairs.map(each => each.repair)
  outstanding = case.findings.filter(finding => model.is_outstanding(case, finding))
  expect parts.sorted() == Set.of(outstanding.map(finding => copy finding.rejects)).keys().sorted()

  (owed_now, owed_at_end) = (owed_after(case, []), owed_after(case, parts))
  expect report.totals.restorable.units == owed_now - owed_at_end
  for each in report.repairs {
    others = parts.filter(part => part != each.repair)
    expect each.restores_alone.units == owed_now - owed_after(case, [each.repair])
    expect each.restores_if_last.units == owed_after(case, others) - owed_at_end
    expect recalculate(model.after_repairs(case, [each.repair])).totals.owed
      <= report.totals.owed - each.restores_alone
    expect each.restores_alone >= 0 and each.restores_if_last >= 0
  }
}

test "nobody owes more than they were paid, even if every fault is reported twice" (seed: u32) {
  case = random_case(seed)
  totals = recalculate(case).totals
  expect totals.restorable + totals.owed_without_findings <= totals.owed <= totals.paid

  again = case.findings.map(finding => Finding { ..finding, id: "{finding.id} again" })
  expect recalculate(Case { ..case, findings: again + case.findings }).totals == totals
}

test "when every repair is in time, every milestone keeps its original date" (seed: u32) {
  var case = random_case(seed)
  case.terms.repair_days = 366
  case = model.after_repairs(case, case.findings.map(finding => copy finding.rejects))
  expect recalculate(case).milestones.all(each => each.reached == each.originally_reached)
}

test "the order of the records changes no amount" (seed: u32) {
  var case = random_case(seed)
  totals = recalculate(case).totals
  case.map.links.reverse()
  case.map.districts.reverse()
  case.findings.reverse()
  case.terms.milestones.reverse()
  expect recalculate(case).totals == totals
}

test "each lost day is traced to a finding of that day, and no finding to an unharmed village" (
  seed: u32,
) {
  case = random_case(seed)
  report = recalculate(case)
  for village in report.villages {
    lost_days = days_in(village.cut_off)
    causes = case.findings.filter(finding => {
      report.findings.any(each => each.id == finding.id and each.cut_off.has(village.id))
    })

    expect lost_days.all(day => causes.any(finding => model.is_broken(case, finding, day)))
    expect causes.all(finding => lost_days.any(day => model.is_broken(case, finding, day)))
  }
}

test "the random cases reach the situations that matter" {
  reports = List.filled_by(200, seed => recalculate(random_case(u32(seed))))
  repairs = reports.flat_map(report => report.repairs)
  milestones = reports.flat_map(report => report.milestones)
  expect repairs.count(each => each.restores_alone < each.restores_if_last) >= 5
  expect repairs.count(each => each.restores_alone > each.restores_if_last) >= 2
  expect milestones.count(each => each.outcome is :late and each.clawback > 0) >= 20
  expect reports.count(report => report.villages.any(each => each.connected.size > 1)) >= 10
}

test "the random repair and upkeep periods cross months, years and leap days" {
  cases = List.filled_by(200, seed => random_case(u32(seed)))
  repair_periods =
    cases.flat_map(case => case.findings.map(each => model.repair_period(case, each)))
  upkeep_periods =
    cases.flat_map(case => case.payments.upkeep.map(each => each.from.through(each.through)))
  (month, day) = each((5, 1), (1, 1), (2, 29))
  for periods in [repair_periods, upkeep_periods] {
    expect periods.count(days => days[1..].any(date => (date.month, date.day) == (month, day)))
      >= 10
  }
}
