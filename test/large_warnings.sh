#!/bin/sh
# Asks for the longest window for 100,000 plots, early in the season, when each one gets a warning.
set -e
. "$(dirname "$0")/with_services.sh"

awk 'BEGIN {
  print "plot,latitude,longitude,crop,planted,use_gauges"
  for (n = 0; n < 100000; n++)
    printf "P%d,%.2f,%.2f,maize,2026-10-10,no\n", n, -2.49 + n % 50 / 20, 38.01 + int(n / 50) % 50 / 20
}' > plots.csv

"$PROGRAM" plots.csv --definitions "$example/definitions.json" --through 2026-10-25 --warn 30 \
  --out report > printed

grep -qx '100000 warnings through 2026-11-24' printed
[ "$(grep -c ',2026-11-20,the rains failed,no,2026-11-04,emergence,20 to 25' report/warnings.csv)" -eq 20000 ]
[ "$(grep -c ',,,no,2026-11-04,emergence,0' report/warnings.csv)" -eq 80000 ]

# They all have the same earlier date, so they keep the file's order.
sed 1d plots.csv | cut -d, -f1 > ids
sed 1d report/warnings.csv | cut -d, -f1 | cmp - ids
