#!/bin/sh
# Runs the longest contract that the calendar allows, at the largest daily quantity, to show that no
# total overflows. Every minimum is left untaken, and stays prepaid until the last year.
set -eu

awk 'BEGIN {
  printf "{\"start\": \"0000-01-01\", \"daily_maximum\": 1000000000000, "
  printf "\"prepaid_years\": 9999, \"surplus_years\": 9999, \"minimums\": [365000000000000"
  for (year = 2; year <= 9999; year++) printf ", 365000000000000"
  print "]}"
}' > terms.json
printf 'date,requested,delivered\n9998-01-01,1000000000000,1000000000000\n' > days.csv

"$PROGRAM" terms.json days.csv > out
grep -qF 'Year 9999 ends on 9998-12-31, with 364 days left.' out
grep -qF 'Even at full intake, 3,649,270,000,000,000,000 of the prepaid gas will expire.' out

# At the highest price, all of that gas is worth more cents than an Int holds.
printf 'first_day,price\n0000-01-01,1000000\n' > prices.csv
sed 's/"start"/"top_up": true, "refund_percent": 100, "start"/' terms.json > refunded.json
"$PROGRAM" refunded.json days.csv --prices prices.csv > out
grep -q '^meet the minimum  *-3,648,905,000,000,000,000,000,000.00  *0.00  *0.00$' out

# The last year has no minimum, and the seller fails to deliver a whole day's gas.
sed 's/"start"/"refund_undelivered": true, "start"/; s/365000000000000]/0]/' terms.json > failed.json
printf 'date,requested,delivered\n9998-01-01,1000000000000,0\n' > days.csv
"$PROGRAM" failed.json days.csv --prices prices.csv > out
grep -q '^take nothing more  *-1,000,000,000,000,000,000.00  *3,649,269,000,000,000,000,000,000.00 ' out

# It's out for the rest of that year too, and the largest request is made on each day.
printf 'first_day,last_day,party,capacity\n9998-01-02,9998-12-31,seller,0\n' > outages.csv
"$PROGRAM" failed.json days.csv --prices prices.csv --outages outages.csv > out
grep -q '^and request all that you may  *-365,000,000,000,000,000,000.00  *3,648,905,000,000,' out

# The other extreme: no minimums, and the most gas on every day, all of it carried as a surplus.
sed 's/365000000000000/0/g' terms.json > free.json
awk 'BEGIN {
  print "date,requested,delivered"
  split("31 28 31 30 31 30 31 31 30 31 30 31", days_in)
  for (year = 0; year < 9998; year++) {
    days_in[2] = year % 4 == 0 && (year % 100 != 0 || year % 400 == 0) ? 29 : 28
    for (month = 1; month <= 12; month++)
      for (day = 1; day <= days_in[month]; day++)
        printf "%04d-%02d-%02d,0,1000000000000\n", year, month, day
  }
}' > days.csv

"$PROGRAM" free.json days.csv > out
grep -qF 'A surplus of 3,651,695,000,000,000,000 expires this year, and none of it can be used.' out

# From the middle, that surplus is followed through 4,998 years that have no room for it.
"$PROGRAM" free.json days.csv --on 5000-01-01 > out
grep -qF 'Later years have no room for 1,826,213,000,000,000,000 of the surplus, and none' out

# Every day has its own price too, and the latest comes first.
{ echo first_day,price; sed '1d; s/,.*/,999999.9999/' days.csv | sort -r; } > prices.csv
"$PROGRAM" free.json days.csv --prices prices.csv > out
grep -q '^9997  *365,999,999,963,400,000,000.00 ' out

# With a daily maximum of 0, each of those days is an overrun.
sed 's/"daily_maximum": [0-9]*/"daily_maximum": 0/' free.json > closed.json
"$PROGRAM" closed.json days.csv > out
grep -q '^Warning: 3,651,695 days have a delivery .* up to 1,000,000,000,000 on 0000-01-01.$' out
