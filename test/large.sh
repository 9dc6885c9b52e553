#!/bin/sh
# Runs a large lender's book through the built program: 20,000 plots in 2,500 squares.
set -e
. "$(dirname "$0")/with_services.sh"

awk 'BEGIN {
  print "plot,latitude,longitude,crop,planted"
  for (n = 0; n < 20000; n++)
    printf "P%d,%.2f,%.2f,maize,2026-10-10\n", n, -2.49 + n % 50 / 20, 38.01 + int(n / 50) % 50 / 20
}' > plots.csv

"$PROGRAM" plots.csv --definitions "$example/definitions.json" --through 2026-12-31 --out report > printed

[ "$(wc -l < report/plots.csv)" -eq 20001 ]
[ "$(cut -d, -f1 report/plots.csv | sort -u | wc -l)" -eq 20001 ]
[ "$(grep -c ',affected,the rains failed' report/plots.csv)" -eq 4000 ]
[ "$(wc -l < report/days.csv)" -eq $((1 + 20000 * 92)) ]
