#!/bin/sh
# Runs 20,000 plots that can reach both gauges. Every other one names the farther gauge.
set -e
. "$(dirname "$0")/with_services.sh"

sed 's/"max_km": 10/"max_km": 100/' "$example/definitions.json" > rules.json
awk 'BEGIN {
  print "plot,latitude,longitude,crop,planted,use_gauges,Preferred Gauge"
  for (n = 0; n < 20000; n++)
    printf "%s%d,-1.57,37.24,maize,2026-10-10,yes,%s\n", n % 2 ? "A" : "B", n, n % 2 ? "kitui" : ""
}' > plots.csv

"$PROGRAM" plots.csv --definitions rules.json --through 2026-12-31 --out report > printed

tr -d '"' < report/plots.csv > verdicts
[ "$(grep -c '^A.*,affected,' verdicts)" -eq 10000 ]
[ "$(grep -c '^B.*,unaffected,' verdicts)" -eq 10000 ]
[ "$(grep -c '^A.*,2026-12-05,dry,0.00,gauge kitui at 88.6 km,' report/days.csv)" -eq 10000 ]
[ "$(grep -c '^B.*,2026-12-05,wet,14.20,gauge katumani at 1.6 km,' report/days.csv)" -eq 10000 ]
