import time { Date }
import ./audit { recalculate }
import ./model
import ./money { Rupees }
import ./random_cases { random_case }
import ./records { Case }
import ./report { DuplicateResult, Totals }
import ./samples { copy_of_u2, date, demo_with_builders, demo_with_upkeep, on, upkeep_for }

fn listed(case: Case) -> List<Text> {
  recalculate(case).duplicates.map(each => {
    "{each.payment}: {each.days_duplicated} days, {each.duplicated}, after {each.first_paid_by}"
  })
}

test "a quarter that's paid again is a duplicate" {
  report = recalculate(demo_with_upkeep([copy_of_u2("U4", "08-01")]))
  expect report.duplicates == [
    DuplicateResult {
      payment: "U4",
      village: "Ghatpur",
      paid: 9_100,
      days_duplicated: 91,
      duplicated: 9_100,
      first_paid_by: "U2",
    },
  ]

  expect report.totals == Totals {
    paid: 5_036_400,
    milestone_clawback: 3_200_000,
    upkeep_lost: 15_200,
    upkeep_duplicated: 9_100,
    owed: 3_224_300,
    owed_without_findings: 9_100,
    restorable: 2_700_000,
  }
}

test "only the shared days are duplicated, and a tie goes by the case's order" {
  paid_on = each("09-05", "07-10")
  case = demo_with_upkeep([upkeep_for("Ghatpur", "U4", 10_000, "06-01", "08-31", paid_on)])
  expect listed(case) == ["U4: 30 days, 3260.86, after U2"]
  expect recalculate(case).totals.owed == 3_218_460.86
}

test "the payment that was made later is the duplicate, wherever it's entered" {
  case = demo_with_upkeep([upkeep_for("Ghatpur", "U4", 10_000, "06-01", "08-31", "06-01")])
  expect listed(case) == ["U2: 30 days, 3000.00, after U4"]
  expect recalculate(case).totals.owed == 3_218_200
}

test "a day that two earlier payments cover is duplicated once" {
  case = demo_with_upkeep([
    upkeep_for("Amli", "U4", 3_000, "04-01", "04-30", "05-05"),
    upkeep_for("Amli", "U5", 4_100, "04-21", "05-31", "06-05"),
    upkeep_for("Amli", "U6", 18_200, "04-01", "06-30", "07-10"),
  ])
  expect listed(case) == ["U5: 10 days, 1000.00, after U4", "U6: 61 days, 12200.00, after U4"]
  expect recalculate(case).totals.upkeep_duplicated == 13_200
}

test "the next quarter, another village, a payment of zero and a later payment duplicate nothing" {
  report = recalculate(demo_with_upkeep([
    upkeep_for("Ghatpur", "U4", 9_200, "07-01", "09-30", "09-30"),
    UpkeepPayment { ..copy_of_u2("U5", "07-10"), village: "Haldi" },
    UpkeepPayment { ..copy_of_u2("U6", each("04-01", "08-01")), amount: 0 },
    copy_of_u2("U7", "10-01"),
  ]))
  expect report.duplicates == [] and report.later_payments == ["U7"]
  expect report.totals.owed == 3_215_200
}

test "days that haven't come yet can be duplicated" {
  case = demo_with_upkeep([
    upkeep_for("Haldi", "U4", 9_200, "10-01", "12-31", "09-20"),
    upkeep_for("Haldi", "U5", 9_200, "10-01", "12-31", "09-25"),
  ])
  expect listed(case) == ["U5: 92 days, 9200.00, after U4"]
}

test "a duplicated day is listed even if its share rounds down to nothing" {
  case = demo_with_upkeep([upkeep_for("Ghatpur", "U4", 0.01, "06-30", "07-01", "08-01")])
  expect listed(case) == ["U4: 1 days, 0.00, after U2"]
}

test "the longest period and a huge amount can be duplicated" {
  always = UpkeepPayment {
    ..copy_of_u2("U4", "08-01"),
    village: "Amli",
    from: date("0000-01-01"),
    through: date("9999-12-31"),
  }

  case =
    demo_with_upkeep([always, UpkeepPayment { ..always, id: "U5", amount: 40_000_000_000_000_000 }])
  expect listed(case) == ["U5: 3652425 days, 40000000000000000.00, after U4"]
}

fn lost(case: Case) -> List<Text> {
  recalculate(case).upkeep.map(each => "{each.payment}: {each.days_lost} days, {each.lost}")
}

// Barwa never had a route, and North already owes all that it was paid.
test "a quarter that's both duplicated and without a route is clawed back once" {
  var case = demo_with_builders()
  case.payments.upkeep.push(upkeep_for("Barwa", "U4", 9_100, "04-01", "06-30", "08-01"))
  expect listed(case) == ["U4: 91 days, 9100.00, after U1"]
  expect lost(case) == ["U1: 91 days, 9100.00", "U3: 61 days, 6100.00"]

  report = recalculate(case)
  north = (try report.accounts).builders[0]
  expect north.paid == 3_218_200 and north.to_recover == 3_218_200
  expect report.totals.owed_without_findings == 9_100
}

// Imli was accepted on 15 March, and had no route until June.
test "a payment with duplicated days still loses its other days without a route" {
  case = demo_with_upkeep([upkeep_for("Imli", "U4", 1_000, "03-01", "04-30", "08-01")])
  expect listed(case) == ["U4: 30 days, 491.80, after U3"]
  expect lost(case) == ["U1: 91 days, 9100.00", "U3: 61 days, 6100.00", "U4: 31 days, 508.19"]
  expect recalculate(case).totals.owed_without_findings == 721.30  // 229.50 is for 1 to 14 March.
}

test "a payment of zero still lists its days without a route" {
  case = demo_with_upkeep([upkeep_for("Barwa", "U4", 0, "04-01", "06-30", "08-01")])
  expect lost(case).last() == "U4: 91 days, 0.00"
}

test "at a rupee a day, the builder keeps one rupee for each day that's paid for and not dark" (
  seed: u32,
) {
  var case = random_case(seed), earned = Set<(Id, Date)>()
  connected = Map.of_pairs(model.history(case, :actual))
  for edit payment in case.payments.upkeep {
    period = payment.from.through(payment.through)
    payment.amount = Rupees(period.size)
    if payment.paid_on > case.as_of { continue }
    for day in period {
      if day > case.as_of or connected[day].has(payment.village) {
        earned.add((payment.village, day))
      }
    }
  }

  case.payments.milestones = []
  totals = recalculate(case).totals
  expect totals.paid - totals.owed == Rupees(earned.size)
}

test "a payment with no duplicated day loses just what it would alone" (seed: u32) {
  case = random_case(seed)
  report = recalculate(case)
  for payment in case.payments.upkeep {
    if report.duplicates.any(each => each.payment == payment.id) { continue }
    var alone = copy case
    alone.payments.upkeep = [payment]
    expect report.upkeep.filter(each => each.payment == payment.id) == recalculate(alone).upkeep
  }
}

test "duplicates match the model" (seed: u32) {
  case = random_case(seed)
  expect recalculate(case).duplicates
    == case.payments.upkeep.filter_map(payment => model.duplicate(case, payment))
}

test "the random cases reach the duplicates that matter" {
  reports = List.filled_by(200, seed => recalculate(random_case(u32(seed))))
  all = reports.flat_map(report => report.duplicates)
  expect reports.count(report => report.duplicates.is_empty() and report.upkeep.size > 1) >= 10
  expect all.count(each => each.duplicated == each.paid) >= 20
  expect all.count(each => each.duplicated < each.paid) >= 20
  expect reports.count(report => report.duplicates.any(each => {
    report.upkeep.any(loss => loss.payment == each.payment)
  })) >= 10

  expect reports.count(report => report.duplicates.any(each => {
    report.duplicates.any(other => other.payment == each.first_paid_by)
  })) >= 10
}
