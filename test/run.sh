#!/bin/sh
# Tests the output and exit codes of the built program, $PROGRAM.
set -eu

scratch=$(mktemp -d)
trap 'rm -rf "$scratch"' EXIT
cd "$scratch"

# Runs a command, saves what it prints in the files out and err, and checks its exit code.
expect_exit() {
  expected_code=$1
  shift
  code=0
  "$@" > out 2> err || code=$?
  if [ "$code" != "$expected_code" ]; then
    echo "$*: expected exit code $expected_code, but got $code: $(cat err)"
    exit 1
  fi
}

expect_text() {
  grep -qF -- "$2" "$1" || { echo "expected '$2' in $1, but got: $(cat "$1")"; exit 1; }
}

cat > dealer.json <<'END'
{
  "parts": { "PUMP": { "description": "Pump", "cost": 100, "core_charge": 40 } },
  "replacements": { "OLD": [{ "part": "PUMP", "quantity": 2 }] },
  "pricing": { "bands": [{ "from_cost": 0, "markup": 50 }] },
  "tax": { "rate": 10 }
}
END

echo '{ "items": [{ "part": "OLD" }], "cores": [{ "part": "OLD" }] }' > order.json
expect_exit 0 "$PROGRAM" dealer.json order.json
expect_text out '1 x OLD replaced by 2 x PUMP'

expect_exit 0 "$PROGRAM" --json dealer.json < order.json
expect_text out '"due":370.00'

echo '{ "items": [{ "part": "NEW" }] }' > order.json
expect_exit 1 "$PROGRAM" dealer.json order.json
expect_text err "NEW isn't in the catalog"

expect_exit 2 "$PROGRAM" missing
expect_text err 'no such file or folder'

expect_exit 0 "$PROGRAM" --help
expect_text out usage
