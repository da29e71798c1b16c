// These tests run the real main on a simulated machine.
import server/scenarios { CommandResult, run_command }

const one_village = `{"as_of": "2026-12-31", "map": {"exchanges": ["X"],`
  + `"districts": [{"name": "North", "villages": [{"id": "A", "accepted": "2026-02-01"}]}],`
  + `"links": [{"id": "xa", "ends": ["X", "A"], "accepted": "2026-01-01"}]},`
  + `"terms": {"repair_days": 30, "milestones": []}, "payments": {}, "findings": []}`

fn with_tool(scene: fn()) {
  scenarios.run(main, autostart: false, files: [("case.json", one_village)], scene)
}

fn refusal(message: Str) -> CommandResult {
  CommandResult { exit_code: 1, stderr: "subsidy: {message}\n" }
}

test "a case is read from a file or from standard input" with scenarios {
  with_tool(() => {
    expect run_command("case.json").stdout.contains(`"from": "2026-02-01"`)
    expect run_command("", input: one_village) == run_command("case.json")
    expect run_command("case.json --as-of 2026-01-31").stdout.contains(`"connected": []`)
  })
}

test "bad input is refused with its reason" with scenarios {
  with_tool(() => {
    expect run_command("x")
      == CommandResult { exit_code: 2, stderr: "subsidy: \"x\": no such file or folder\n" }
    expect run_command("", input: one_village.replace(`["X", "A"]`, `["X", "Z"]`))
      == refusal("link xa: there is no site called Z")
    misspelled = run_command("", input: one_village.replace("accepted", "acepted"))
    expect misspelled.exit_code == 1 and misspelled.stderr.contains("Did you mean accepted?")
    bad_date = run_command("", input: one_village.replace("02-01", "02-30"))
    expect bad_date.exit_code == 1 and bad_date.stderr.contains("villages[0].accepted")
  })
}

test "a finding's dates have to be in order" with scenarios {
  with_tool(() => {
    (dates, message) = each(
      (`"found": "2026-03-01"`, "failed_from is after found"),
      (`"found": "2026-06-01", "repaired": "2026-03-01"`, "failed_from is after repaired"),
    )
    findings =
      `"findings": [{"id": "F", "rejects": "xa", "failed_from": "2026-03-02", ` + dates + "}]"
    run = run_command("", input: one_village.replace(`"findings": []`, findings))
    expect run.exit_code == 1 and run.stderr.contains(message)
  })
}
