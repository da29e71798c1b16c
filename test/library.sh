#!/bin/sh
# Adds this project to a new program, as a user would, and calls the library from there.
set -eu

project=$(cd "$(dirname "$0")/.." && pwd)
caller=$(mktemp -d)
trap 'rm -rf "$caller"' EXIT
cd "$caller"

stet new . tool empty
rm -f src/*.tests
cp "$project/demo/case.json" src/
stet add "$project" program/subsidy
cat > src/main.stet <<'END'
import program/subsidy { Case, Problem, Report, abridged_report, recalculate, statement_for }
import time { Date }

const source: [u8] = embed "case.json"
const day = Date { year: 2026, month: 1, day: 1 }

// Has a record of each kind, as a caller with a database of its own would build them.
fn case_rejecting(id: subsidy.Id) -> Case {
  village = subsidy.Village { id: "A", accepted: day }
  target = subsidy.Target.percent(100)
  Case {
    as_of: day,
    map: subsidy.NetworkMap {
      exchanges: ["X"],
      districts: [subsidy.District { name: "D", villages: [village] }],
      links: [subsidy.Link { id: "xa", ends: ["X", "A"], accepted: day }],
    },
    terms: subsidy.Terms {
      repair_days: 30,
      milestones: [subsidy.MilestoneTerms { id: "M", district: "D", target, due: day, amount: 100 }],
    },
    payments: subsidy.Payments {
      milestones: [subsidy.MilestonePayment { id: "P", milestone: "M", paid_on: day, amount: 100 }],
      upkeep: [
        subsidy.UpkeepPayment { id: "U", village: "A", paid_on: day, from: day, through: day, amount: 5 },
      ],
    },
    findings: [subsidy.Finding { id: "F", rejects: id, found: day }],
  }
}

fn describe(report: Report) -> Text {
  "{report.milestones[0].outcome} {report.upkeep[0].lost} {report.repairs[0].restores_alone} "
    + "{report.findings[0].status.name} {report.villages[0].cut_off[0].from}"
}

fn main() {
  Console.print("{recalculate(Case.from_json(source)).totals.owed}")
  Console.print(describe(recalculate(case_rejecting("xa"))))
  _ = recalculate(case_rejecting("Z")) catch Problem(problem) {
    if problem is :unknown(_, _, id) { Console.print("unknown {id}") }
  }

  var misdated = case_rejecting("xa")
  misdated.findings[0].repaired = day.plus_days(-1)
  _ = recalculate(misdated) catch Problem(problem) {
    if problem is :repaired_before_acceptance(finding, rejects, repaired, accepted) {
      Console.print("{finding} {rejects} {repaired} {accepted}")
    }
  }

  var built = case_rejecting("xa")
  built.map.districts[0].builder = "B"
  built.payments.recoveries = [subsidy.Transfer { id: "R", builder: "B", paid_on: day, amount: 30 }]
  if recalculate(built).accounts is some(accounts) { Console.print("{accounts.to_recover}") }
  for builder in ["B", "C"] {
    statement: subsidy.Statement = statement_for(built, builder) else continue
    Console.print("{statement.account.name} {statement.recoveries[0].id} {statement.findings[0].id}")
  }

  abridged = abridged_report(Case.from_json(source), 1).findings[0]
  Console.print("{abridged.cut_off.join(" ")} {abridged.more_cut_off else 0}")
}
END

stet run src/main.stet > out
diff - out <<'END'
3215200.00
not_reached 5.00 100.00 awaiting_repair 2026-01-01
unknown Z
F xa 2025-12-31 2026-01-01
75.00
B R F
Barwa 2
END
