// Small, busy cases: a few sites with rings and parallel links, and 25 dates to choose from.
import random { Rng }
import time { Date }
import ./model
import ./money { Rupees }
import ./network { Network }
import ./records {
  Case, District, Finding, Id, Link, MilestonePayment, MilestoneTerms, NetworkMap, Payments,
  Percent, Target, Terms, Transfer, UpkeepPayment, Village,
}
import ./samples { on }

// A case's dates are numbered from 1 to 25. The first is `start`, and they're `stride` days apart.
data Calendar { start: Date, stride: Int }

// Most calendars cross one of these: the ends of short and long months, of a year, and of February
// with and without a leap day, and the day from which days are numbered.
const turning_points: List<Text> = [
  "2026-02-01", "2026-05-01", "2026-03-01", "2027-01-01", "2028-03-01", "2029-01-01", "2000-03-01",
  "2100-03-01", "1970-01-01",
]

fn random_calendar(edit rng: Rng) -> Calendar {
  stride = if rng.below(10) == 0 { 17 } else { 1 }
  turning_point = Date.read(turning_points[rng.below(turning_points.size)]) else panic("it's valid")
  start = turning_point.plus_days(-stride * rng.below(26)) else panic("it's far from the year 0")
  Calendar { start, stride }
}

fn Calendar.date(self, number: Int) -> Date {
  @start.plus_days((number - 1) * @stride) else panic("it's far from the year 9999")
}

fn between(edit rng: Rng, first: Int, last: Int) -> Int { first + rng.below(last - first + 1) }

fn acceptance(edit rng: Rng, calendar: Calendar) -> Date? {
  if rng.below(20) == 0 { return none }
  last = if rng.below(8) == 0 { 20 } else { 5 }
  calendar.date(between(edit rng, 1, last))
}

fn pick(edit rng: Rng, ids: [Id]) -> Id { ids[rng.below(ids.size)] }

fn village_ids(districts: [District]) -> List<Id> {
  districts.flat_map(district => district.villages.map(village => village.id))
}

fn random_map(edit rng: Rng, calendar: Calendar) -> NetworkMap {
  exchanges: List<Id> = List.filled_by(1 + rng.below(2), n => "X{n}")
  junctions: List<Id> = List.filled_by(rng.below(3), n => "J{n}")
  districts = List.filled_by(1 + rng.below(3), d => District {
    name: "D{d}",
    villages: List.filled_by(1 + rng.below(4), n => Village {
      id: "V{d}{n}",
      accepted: acceptance(edit rng, calendar),
    }),
  })

  var others = junctions + village_ids(districts), links = List<Link>()
  rng.shuffle(edit others)
  sites = exchanges + others
  for at in exchanges.size..sites.size {
    link_count = if rng.below(3) == 0 { 2 } else { 1 }
    for _ in 0..link_count {
      ends: [Id; 2] = [sites[at], pick(edit rng, sites[..at])]
      links.push(Link { id: "L{links.size}", ends, accepted: acceptance(edit rng, calendar) })
    }
  }

  NetworkMap { exchanges, junctions, districts, links }
}

fn random_milestone(
  edit rng: Rng,
  calendar: Calendar,
  id: Str,
  district: District,
) -> MilestoneTerms {
  target: Target = if rng.below(2) == 0 {
    :villages(1 + rng.below(district.villages.size))
  } else {
    :percent(Percent(25) * (1 + rng.below(4)))
  }

  due = calendar.date(between(edit rng, 3, 20))
  late_amount = Rupees.units(rng.below(3) * 35_001)
  MilestoneTerms { id, district: district.name, target, due, amount: 1000, late_amount }
}

fn random_finding(edit rng: Rng, calendar: Calendar, id: Str, rejects: Str) -> Finding {
  found = between(edit rng, 6, 18)
  failed_from: Int? = if rng.below(2) == 0 { none } else { between(edit rng, 1, found) }
  repaired: Int? = if rng.below(2) == 0 { none } else { between(edit rng, failed_from else 1, 21) }
  Finding {
    id,
    rejects,
    found: calendar.date(found),
    failed_from: failed_from.map(number => calendar.date(number)),
    repaired: repaired.map(number => calendar.date(number)),
  }
}

fn random_payments(
  edit rng: Rng,
  calendar: Calendar,
  milestones: [MilestoneTerms],
  villages: [Id],
) -> Payments {
  installments = List.filled_by(milestones.size * 2, n => MilestonePayment {
    id: "P{n}",
    milestone: milestones[n / 2].id,
    paid_on: calendar.date(between(edit rng, 1, 16)),
    amount: Rupees(300 + 100 * rng.below(4)),
  })

  // About half are for one village, so that their periods overlap in many ways.
  favorite = pick(edit rng, villages)
  upkeep = List.filled_by(rng.below(10), n => {
    from = between(edit rng, 1, 20)
    UpkeepPayment {
      id: "U{n}",
      village: if rng.below(2) == 0 { favorite } else { pick(edit rng, villages) },
      paid_on: calendar.date(between(edit rng, 1, 16)),
      from: calendar.date(from),
      through: calendar.date(between(edit rng, from, 25)),
      amount: Rupees.units(if rng.below(10) == 0 { 0 } else { rng.below(10_000) }),
    }
  })

  Payments { milestones: installments, upkeep }
}

// A valid case, in which each misdated repair has been moved to the day of the acceptance.
pub fn random_case(seed: u32) -> Case {
  case = uncorrected_case(seed)
  findings = case.findings.map(finding => if model.is_misdated(case, finding) {
    Finding { ..finding, repaired: model.acceptance(case, finding.rejects) }
  } else {
    finding
  })

  Case { ..case, findings }
}

// Its repairs are dated without looking at the map, so some come before an acceptance.
pub fn uncorrected_case(seed: u32) -> Case {
  var rng = random.new(seed)
  calendar = random_calendar(edit rng)
  map = random_map(edit rng, calendar)
  villages = village_ids(map.districts)
  rejectable = villages + map.links.map(link => link.id)
  milestones = List.filled_by(
    map.districts.size * 2,
    n => random_milestone(edit rng, calendar, "M{n}", map.districts[n / 2]),
  )
  findings = List.filled_by(rng.below(10), n => {
    rejects = pick(edit rng, rejectable)
    random_finding(edit rng, calendar, "F{n}", rejects)
  })

  Case {
    as_of: calendar.date(between(edit rng, 12, 20)),
    map,
    terms: Terms { repair_days: rng.below(8 * calendar.stride), milestones },
    payments: random_payments(edit rng, calendar, milestones, villages),
    findings,
  }
}

// A valid case with builders, in which each refund that came too soon has been left out.
pub fn case_with_builders(seed: u32) -> Case { without_overdrafts(case_with_any_refunds(seed)) }

// The same with many more recoveries and refunds, so that some are alike and more are nearly so.
pub fn case_with_repeats(seed: u32) -> Case {
  var case = case_with_any_refunds(seed), rng = random.new(seed +% 2)
  case.payments.recoveries = random_transfers(edit rng, "R", rng.below(40), case)
  case.payments.refunds = random_transfers(edit rng, "B", rng.below(30), case)
  without_overdrafts(case)
}

fn without_overdrafts(take case: Case) -> Case {
  for refund in replace(edit case.payments.refunds, []) {
    case.payments.refunds.push(refund)
    if model.overdraft(case) is not none { _ = case.payments.refunds.pop() }
  }

  case
}

// Its refunds are drawn without looking at the recoveries.
pub fn case_with_any_refunds(seed: u32) -> Case {
  var case = random_case(seed), rng = random.new(seed +% 1)
  for edit district in case.map.districts { district.builder = pick(edit rng, ["B0", "B1", "B2"]) }
  case.payments.recoveries = random_transfers(edit rng, "R", rng.below(8), case)
  case.payments.refunds = random_transfers(edit rng, "B", rng.below(4), case)
  case
}

// They're close to the report's date and have few amounts, so that both often tie.
fn random_transfers(edit rng: Rng, prefix: Str, count: Int, case: Case) -> List<Transfer> {
  builders = model.builders(case)
  List.filled_by(count, n => Transfer {
    id: "{prefix}{n}",
    builder: pick(edit rng, builders),
    paid_on: case.as_of.plus_days(between(edit rng, -4, 2)) else panic("it's far from both ends"),
    amount: Rupees.units(rng.below(4) * 30_000 + rng.below(2)),
  })
}

// The cases above are too small for rings within rings, so these maps are larger.
// Up to 30 sites, joined at random. Everything is accepted in the first nine days of January.
pub fn random_network(seed: u32) -> Network {
  var rng = random.new(seed)
  var sites: List<Id> = List.filled_by(3 + rng.below(28), n => "S{n}")
  links = List.filled_by(sites.size + rng.below(sites.size), n => {
    end = 1 + n % (sites.size - 1)
    Link {
      id: "L{n}",
      ends: [sites[end], sites[max(end - 1 - rng.below(5), 0)]],
      accepted: on("01-0{1 + rng.below(9)}"),
    }
  })

  rng.shuffle(edit sites)
  exchange_count = 1 + rng.below(3)
  villages =
    sites[exchange_count..].map(id => Village { id, accepted: on("01-0{1 + rng.below(9)}") })
  map = NetworkMap {
    exchanges: copy sites[..exchange_count],
    districts: [District { name: "D", villages }],
    links,
  }

  Network.of(map, on("01-31"))
}
