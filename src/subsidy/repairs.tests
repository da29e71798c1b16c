import ./audit { recalculate }
import ./records { Case, Finding }
import ./samples { finding, on, sample_case }

// Each repair, as "part alone/if last", and then what they restore together.
fn quotes(as_of: Str, findings: [Finding]) -> Text {
  report = recalculate(Case { ..sample_case(), as_of: on(as_of), findings: copy findings })
  lines = report.repairs.map(each => "{each.repair} {each.restores_alone}/{each.restores_if_last}")
  (lines + ["all {report.totals.restorable}"]).join(", ").replace(".00", "")
}

test "a repair restores everything until its period ends, and then just the late amount" {
  expect quotes("07-01", [finding("ab")]) == "ab 1000/1000, all 1000"
  expect quotes("07-02", [finding("ab")]) == "ab 600/600, all 600"
}

test "two faults on one route both need repairs" {
  expect quotes("06-15", [finding("xa"), finding("bc")]) == "xa 0/1000, bc 0/1000, all 1000"
}

test "either side of a ring restores the same money" {
  expect quotes("06-15", [finding("xd"), finding("ex")]) == "xd 1000/0, ex 1000/0, all 1000"
}

test "a fault that cost nothing restores nothing, and a finished repair isn't listed" {
  expect quotes("06-15", [finding("de"), finding("ab", repaired: on("06-02"))]) == "de 0/0, all 0"
}

test "one repair settles all of a link's findings, and a newer one doesn't restart the period" {
  newer = Finding { ..finding("ab"), id: "newer", found: on("08-01") }
  case = Case { ..sample_case(), as_of: on("08-02"), findings: [newer, finding("ab")] }
  expect recalculate(case).repairs == [
    RepairResult {
      repair: "ab",
      findings: ["newer", "F-ab"],
      repair_by: on("07-01"),
      restores_alone: 600,
      restores_if_last: 600,
    },
  ]
}

test "a repair can restore money in another district" {
  var case = Case { ..sample_case(), as_of: on("06-15"), findings: [finding("xa")] }
  case.map.links[3].ends = ["C", "D"]
  case.map.links[5].accepted = none
  expect recalculate(case).repairs[0].restores_alone == 2000
}
