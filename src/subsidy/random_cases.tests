// Small, busy cases: a few sites with rings and parallel links, and dates within three weeks.
import random { Rng }
import time { Date }
import ./money { Rupees }
import ./records {
  Case, District, Finding, Id, Link, MilestonePayment, MilestoneTerms, NetworkMap, Payments,
  Percent, Target, Terms, UpkeepPayment, Village,
}

// A day of January 2026.
fn day_between(edit rng: Rng, first: Int, last: Int) -> Date {
  Date.of(2026, 1, first + rng.below(last - first + 1)) else panic("it's within January")
}

fn acceptance(edit rng: Rng) -> Date? {
  if rng.below(20) == 0 { return none }
  last = if rng.below(8) == 0 { 20 } else { 5 }
  day_between(edit rng, 1, last)
}

fn pick(edit rng: Rng, ids: [Id]) -> Id { ids[rng.below(ids.size)] }

fn village_ids(districts: [District]) -> List<Id> {
  districts.flat_map(district => district.villages.map(village => village.id))
}

fn random_map(edit rng: Rng) -> NetworkMap {
  exchanges: List<Id> = List.filled_by(1 + rng.below(2), n => "X{n}")
  junctions: List<Id> = List.filled_by(rng.below(3), n => "J{n}")
  districts = List.filled_by(1 + rng.below(3), d => District {
    name: "D{d}",
    villages: List.filled_by(1 + rng.below(4), n => Village {
      id: "V{d}{n}",
      accepted: acceptance(edit rng),
    }),
  })

  var others = junctions + village_ids(districts), links = List<Link>()
  rng.shuffle(edit others)
  sites = exchanges + others
  for at in exchanges.size..sites.size {
    link_count = if rng.below(3) == 0 { 2 } else { 1 }
    for _ in 0..link_count {
      ends: [Id; 2] = [sites[at], pick(edit rng, sites[..at])]
      links.push(Link { id: "L{links.size}", ends, accepted: acceptance(edit rng) })
    }
  }

  NetworkMap { exchanges, junctions, districts, links }
}

fn random_milestone(edit rng: Rng, id: Str, district: District) -> MilestoneTerms {
  target: Target = if rng.below(2) == 0 {
    :villages(1 + rng.below(district.villages.size))
  } else {
    :percent(Percent(25) * (1 + rng.below(4)))
  }

  due = day_between(edit rng, 3, 20)
  late_amount = Rupees.units(rng.below(3) * 35_001)
  MilestoneTerms { id, district: district.name, target, due, amount: 1000, late_amount }
}

fn random_finding(edit rng: Rng, id: Str, rejects: Str) -> Finding {
  found = day_between(edit rng, 6, 18)
  failed_from: Date? = if rng.below(2) == 0 { none } else { day_between(edit rng, 1, found.day) }
  repaired: Date? = if rng.below(2) == 0 {
    none
  } else {
    day_between(edit rng, failed_from?.day else 1, 21)
  }

  Finding { id, rejects, found, failed_from, repaired }
}

fn random_payments(edit rng: Rng, milestones: [MilestoneTerms], villages: [Id]) -> Payments {
  installments = List.filled_by(milestones.size * 2, n => MilestonePayment {
    id: "P{n}",
    milestone: milestones[n / 2].id,
    paid_on: day_between(edit rng, 1, 16),
    amount: Rupees(300 + 100 * rng.below(4)),
  })

  upkeep = List.filled_by(rng.below(6), n => {
    from = day_between(edit rng, 1, 20)
    UpkeepPayment {
      id: "U{n}",
      village: pick(edit rng, villages),
      paid_on: day_between(edit rng, 1, 16),
      from,
      through: day_between(edit rng, from.day, 25),
      amount: Rupees.units(rng.below(10_000)),
    }
  })

  Payments { milestones: installments, upkeep }
}

pub fn random_case(seed: u32) -> Case {
  var rng = random.new(seed)
  map = random_map(edit rng)
  villages = village_ids(map.districts)
  rejectable = villages + map.links.map(link => link.id)
  milestones = List.filled_by(
    map.districts.size * 2,
    n => random_milestone(edit rng, "M{n}", map.districts[n / 2]),
  )
  findings = List.filled_by(rng.below(10), n => {
    rejects = pick(edit rng, rejectable)
    random_finding(edit rng, "F{n}", rejects)
  })

  Case {
    as_of: day_between(edit rng, 12, 20),
    map,
    terms: Terms { repair_days: rng.below(8), milestones },
    payments: random_payments(edit rng, milestones, villages),
    findings,
  }
}
