#!/bin/sh
# Runs the README's examples through the built program, $PROGRAM, over real HTTP.
set -e
. "$(dirname "$0")/with_services.sh"

# Takes the exit code to expect, and the folder to save in.
expect_exit() {
  code=0
  "$PROGRAM" "$example/plots.csv" --definitions "$example/definitions.json" \
    --through 2026-12-31 --out "$2" > printed || code=$?
  [ "$code" = "$1" ] || { echo "expected exit code $1, but got $code"; exit 1; }
}

expect_exit 0 report
diff - printed <<'END'
Rainfall through 2026-12-31

2 affected
  KTI-014 (maize): 10 dry days in a row in flowering (on preliminary readings)
  MKN-203 (maize): the rains failed

1 uncertain
  MKS-002 (maize): may have had a dry spell in flowering

2 unaffected
  MKS-001 (maize): no dry spell in any stage (on preliminary readings)
  KTI-015 (beans): no dry spell in any stage
END
grep -q 'KTI-014,2026-12-05,dry,0.00,gauge kitui at 0.8 km,preliminary,flowering' report/days.csv

"$PROGRAM" "$example/plots.csv" --definitions "$example/definitions.json" \
  --through 2026-12-06 --warn 3 --out warned > printed
sed -n 6,8p printed > warnings
diff - warnings <<'END'
2 warnings through 2026-12-09
  KTI-014 (maize): affected on 2026-12-08 if no rain falls: at least 8 dry days in a row in flowering (on preliminary readings)
  MKS-002 (maize): may complete a dry spell in flowering on 2026-12-08
END
grep -q '^MKS-002,maize,,,no,2026-12-08,flowering,0 to 6' warned/warnings.csv

expect_exit 2 report
expect_exit 3 no/such/folder

SATELLITE_URL="http://127.0.0.1:$((PORT + 1))"
expect_exit 1 outage
grep -q '^5 uncertain' printed
grep -q 'KTI-014,2026-12-05,not fetched' outage/days.csv
