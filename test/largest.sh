#!/bin/sh
# Runs the longest contract that the calendar allows, at the largest daily quantity, to show that no
# total overflows. Every minimum is left untaken, and stays prepaid until the last year.
set -eu

awk 'BEGIN {
  printf "{\"start\": \"0000-01-01\", \"daily_maximum\": 1000000000000, "
  printf "\"prepaid_years\": 9999, \"surplus_years\": 9999, \"minimums\": [365000000000000"
  for (year = 2; year <= 9999; year++) printf ", 365000000000000"
  print "]}"
}' > terms.json
printf 'date,requested,delivered\n9998-01-01,1000000000000,1000000000000\n' > days.csv

"$PROGRAM" terms.json days.csv > out
grep -qF 'Year 9999 ends on 9998-12-31, with 364 days left.' out
grep -qF 'Even at full intake, 3,649,270,000,000,000,000 of the prepaid gas will expire.' out
