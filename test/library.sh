#!/bin/sh
# Adds this project to a new program, as a user would, and calls the library from there.
set -eu

project=$(cd "$(dirname "$0")/.." && pwd)
caller=$(mktemp -d)
trap 'rm -rf "$caller"' EXIT
cd "$caller"

stet new . tool empty
rm -f src/*.tests
cp "$project/demo/case.json" src/
stet add "$project" program/subsidy
cat > src/main.stet <<'END'
import program/subsidy { Case, recalculate }

const source: [u8] = embed "case.json"

fn main() {
  report = recalculate(Case.from_json(source))
  Console.print("{report.totals.owed}")
}
END

owed=$(stet run src/main.stet)
[ "$owed" = 3215200.00 ] || { echo "expected 3215200.00, but got: $owed"; exit 1; }
