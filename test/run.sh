#!/bin/sh
# Tests the output and exit codes of the built program, $PROGRAM. It runs in an empty folder.
set -eu

# Runs a command, saves what it prints in the files out and err, and checks its exit code.
expect_exit() {
  expected_code=$1
  shift
  code=0
  "$@" > out 2> err || code=$?
  if [ "$code" != "$expected_code" ]; then
    echo "$*: expected exit code $expected_code, but got $code: $(cat err)"
    exit 1
  fi
}

expect_text() {
  grep -qF -- "$2" "$1" || { echo "expected '$2' in $1, but got: $(cat "$1")"; exit 1; }
}

cat > terms.json <<'END'
{"start": "2025-01-01", "minimums": [1000, 1000], "daily_maximum": 800,
 "prepaid_years": 1, "surplus_years": 1}
END
printf 'date,requested,delivered\r\n2025-12-31,700,600\r\n' > days.csv
expect_exit 0 "$PROGRAM" terms.json days.csv
expect_text out '1, to 2025-12-31    1,000      100             0    600        300'

expect_exit 1 "$PROGRAM" days.csv terms.json

expect_exit 2 "$PROGRAM" terms.json missing
expect_text err 'no such file or folder'

expect_exit 0 "$PROGRAM" --help
expect_text out usage
