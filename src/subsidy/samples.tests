// A small case for tests to change. Everything in it is accepted on 1 January 2026.
//
//   X --xa-- A --ab-- B --bc-- C        A, B and C are in North.
//   X --xd-- D --de-- E --ex-- X        D and E are in South, on a ring.
//
// Each district was paid 1,000 for connecting all of its villages by 31 March. Late, that
// earns 600.
import time { Date }
import ./audit { recalculate }
import ./money { Amount }
import ./problems { Problem }
import ./records {
  Case, District, Finding, Link, MilestonePayment, MilestoneTerms, NetworkMap, Payments, Target,
  Terms, Transfer, UpkeepPayment, Village,
}
import ./report { Report }

pub fn date(text: Str) -> Date { Date.read(text) else panic("a test's date is valid") }

// Reads a day of 2026, such as "03-15".
pub fn on(day: Str) -> Date { date("2026-{day}") }

pub fn link(id: Str, from: Str, to: Str, accepted: Date? = on("01-01")) -> Link {
  Link { id, ends: [from, to], accepted }
}

fn district(name: Str, ids: [Str]) -> District {
  District { name, villages: ids.map(id => Village { id, accepted: on("01-01") }) }
}

fn milestone(id: Str, district_name: Str, target: Target) -> MilestoneTerms {
  MilestoneTerms {
    id,
    district: district_name,
    target,
    due: on("03-31"),
    amount: 1000,
    late_amount: 600,
  }
}

pub fn sample_case() -> Case {
  map = NetworkMap {
    exchanges: ["X"],
    districts: [district("North", ["A", "B", "C"]), district("South", ["D", "E"])],
    links: [
      link("xa", "X", "A"),
      link("ab", "A", "B"),
      link("bc", "B", "C"),
      link("xd", "X", "D"),
      link("de", "D", "E"),
      link("ex", "E", "X"),
    ],
  }

  terms = Terms {
    repair_days: 30,
    milestones: [
      milestone("north", "North", :villages(3)),
      milestone("south", "South", :percent(100)),
    ],
  }

  paid = terms.milestones.map(each => {
    MilestonePayment { id: "P-{each.id}", milestone: each.id, paid_on: on("04-15"), amount: 1000 }
  })

  Case { as_of: on("12-31"), map, terms, payments: Payments { milestones: paid }, findings: [] }
}

// A finding from an audit on 1 June.
pub fn finding(rejects: Str, failed_from: Date? = none, repaired: Date? = none) -> Finding {
  Finding { id: "F-{rejects}", rejects, found: on("06-01"), failed_from, repaired }
}

// When a village was connected, as in "01-01..03-31 06-01..12-31".
pub fn connected(report: Report, id: Str) -> Text {
  village = report.villages.first_where(village => village.id == id) else panic("no such village")
  periods = village.connected.map(period => "{period.from}..{period.through}")
  periods.join(" ").replace("2026-", "")
}

pub fn transfer(id: Str, builder: Str, paid_on: Str, amount: Amount) -> Transfer {
  Transfer { id, builder, paid_on: on(paid_on), amount }
}

pub fn upkeep_for(
  village: Str,
  id: Str,
  amount: Amount,
  from: Str,
  through: Str,
  paid_on: Str,
) -> UpkeepPayment {
  UpkeepPayment { id, village, paid_on: on(paid_on), from: on(from), through: on(through), amount }
}

pub const demo_source: [u8] = embed "../../demo/case.json"
pub const accounts_demo_source: [u8] = embed "../../demo/accounts.json"

// As of 30 September, with no builders.
pub fn demo() -> Case {
  Case.from_json(demo_source) catch _ { panic("the demo is valid") }
}

// As of 10 October, with builders, recoveries, a refund and F1's repair.
pub fn accounts_demo() -> Case {
  Case.from_json(accounts_demo_source) catch _ { panic("the demo is valid") }
}

// The demo, with these payments at the end of its upkeep.
pub fn demo_with_upkeep(payments: [UpkeepPayment]) -> Case {
  var case = demo()
  case.payments.upkeep.extend(payments)
  case
}

// The demo's U2 paid for this quarter on 10 July.
pub fn copy_of_u2(id: Str, paid_on: Str) -> UpkeepPayment {
  upkeep_for("Ghatpur", id, 9_100, "04-01", "06-30", paid_on)
}

// The demo, with North as Hill's builder and South as River's.
pub fn demo_with_builders() -> Case {
  var case = demo()
  case.map.districts[0].builder = "North"
  case.map.districts[1].builder = "South"
  case
}

// North has paid all that it owes, and South will pay a part after the report's date.
pub fn demo_with_recoveries() -> Case {
  var case = demo_with_builders()
  case.payments.recoveries = [
    transfer("R1", "North", "09-15", 3_209_100),
    transfer("R2", "South", "10-05", 5_000),
  ]
  case
}

pub fn refusal(case: Case) -> Problem? {
  _ = recalculate(case) catch problem { return problem }
  none
}
