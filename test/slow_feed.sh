#!/bin/sh
# A reading that's reported after its run starts, but before its file ends, isn't in the future.
set -eu
printf 'place,station,zone\nBergen,FLO,UTC\n' > places.csv
"$PROGRAM" run ledger --places places.csv > out

# Prints a file with the reading that ends at 01:00 on this date, reported now.
reading_on() {
  echo station,hour_ending,reported,temp_c,rain_mm
  echo "FLO,$1T01:00:00Z,$(date -u +%FT%TZ),6.4,0.8"
}

{ sleep 2; reading_on 2024-06-01; sleep 3; } | "$PROGRAM" run ledger --observations /dev/stdin > out

# This file is written while the run is waiting for an earlier one.
: > later.csv
{ sleep 2; reading_on 2024-06-02 > later.csv; reading_on 2024-06-03; } \
  | "$PROGRAM" run ledger --observations /dev/stdin --observations later.csv > out

"$PROGRAM" days ledger Bergen > out
[ "$(grep -c ' 23, the first ending' out)" = 3 ] || { cat out; exit 1; }
