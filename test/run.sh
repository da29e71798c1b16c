#!/bin/sh
# Tests the output and exit codes of the built program, $PROGRAM. It runs in an empty folder.
set -eu

# Runs a command, saves what it prints in the files out and err, and checks its exit code.
expect_exit() {
  expected_code=$1
  shift
  code=0
  "$@" > out 2> err || code=$?
  if [ "$code" != "$expected_code" ]; then
    echo "$*: expected exit code $expected_code, but got $code: $(cat err)"
    exit 1
  fi
}

expect_text() {
  grep -qF -- "$2" "$1" || { echo "expected '$2' in $1, but got: $(cat "$1")"; exit 1; }
}

demo=$(dirname "$0")/../demo
expect_exit 0 "$PROGRAM" "$demo/case.json"
diff "$demo/summary.txt" out

echo '{"as_of": "2026-12-31", "map": {"exchanges": [], "districts": [], "links": []},
  "terms": {"repair_days": 0, "milestones": []}, "payments": {}, "findings": []}' > empty.json
expect_exit 0 "$PROGRAM" empty.json
expect_text out 2026-12-31

expect_exit 2 "$PROGRAM" missing
expect_text err 'no such file or folder'

expect_exit 0 "$PROGRAM" --help
expect_text out usage

# Every write to /dev/full fails as it would on a full disk.
onto_full_disk() { "$@" > /dev/full; }

for options in '' --json '--builder North'; do
  expect_exit 3 onto_full_disk "$PROGRAM" "$demo/accounts.json" $options
  expect_text err 'the output is incomplete'
done
