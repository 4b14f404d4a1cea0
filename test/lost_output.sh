#!/bin/sh
# Output that can't be written exits with 3, and a run has been saved by then.
set -eu
[ -w /dev/full ] || { echo "there's no /dev/full" > "$SKIP_FILE"; exit 0; }
printf 'place,station,zone\nOslo,ENGM,Europe/Oslo\n' > places.csv

for command in "run ledger --places places.csv" "report ledger" "verdict ledger" "days ledger Oslo"; do
  code=0
  "$PROGRAM" $command > /dev/full 2> err || code=$?
  [ "$code" = 3 ] && grep -q "output was lost" err || { echo "$command: $code"; cat err; exit 1; }
done
