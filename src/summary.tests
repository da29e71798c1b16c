import ./subsidy/audit { recalculate }
import ./subsidy/records { Case, Finding }
import ./subsidy/samples { finding, on, sample_case }

fn outage(rejects: Str, from: Str, repaired: Str) -> Finding {
  Finding { ..finding(rejects, on(from), on(repaired)), id: "F-{rejects}-{from}" }
}

test "a village's periods go on lines of their own, and don't widen the other villages' rows" {
  findings = [outage("bc", "02-01", "02-03"), outage("bc", "03-01", "03-03"), finding("D")]
  summary = summary_of(recalculate(Case { ..sample_case(), findings }))
  expect summary.cut_text("Villages that were cut off\n").1 == """
    Village  District  Cut off                   Connected
    C        North     2026-02-01 to 2026-02-02  2026-01-01 to 2026-01-31
                       2026-03-01 to 2026-03-02  2026-02-03 to 2026-02-28
                                                 2026-03-03 to 2026-12-31
    D        South     2026-01-01 to 2026-12-31  never

    """
}
