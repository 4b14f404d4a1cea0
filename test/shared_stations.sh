#!/bin/sh
# Runs the built program, $PROGRAM, on ledgers in which many places share each station.
set -eu
. "$(dirname "$0")/helpers.sh"

# Takes a ledger's name, and its numbers of places, stations, zones, days of readings and forecast
# days. Both kinds of day end with 2025. Each station has its own steady temperature, and it's always
# dry. The automatic high is 2 degrees too warm, and the edited one 1.
make_ledger() {
  awk -v places="$2" -v stations="$3" -v zones="$4" -v observed="$5" -v forecast="$6" "$calendar"'BEGIN {
    split("Europe/Oslo Europe/Helsinki UTC", zone)
    count = calendar(date, 2020)

    print "place,station,zone" > "places.csv"
    print "place,date,source,issued,high_c,low_c,rain_percent" > "forecasts.csv"
    for (place = 0; place < places; place++) {
      station = place % stations
      print "P" place ",S" station "," zone[int(place / stations) % zones + 1] > "places.csv"
      for (day = count - forecast; day < count; day++) {
        target = "P" place "," date[day]
        print target ",automatic," date[day - 1] "T05:00:00Z," (station + 2) ",0,20" > "forecasts.csv"
        print target ",edited," date[day - 1] "T07:00:00Z," (station + 1) ",0,10" > "forecasts.csv"
      }
    }

    print "station,hour_ending,reported,temp_c,rain_mm" > "observations.csv"
    for (hour = (count - observed) * 24 + 1; hour <= count * 24; hour++) {
      end = sprintf("%sT%02d:00:00Z", date[int(hour / 24)], hour % 24)
      for (station = 0; station < stations; station++)
        print "S" station "," end "," end "," station ",0" > "observations.csv"
    }
  }'
  rm -f "$1"
  "$PROGRAM" run "$1" --places places.csv --forecasts forecasts.csv --observations observations.csv > out
}

printf 'station,hour_ending,reported,temp_c,rain_mm\nS0,2025-12-15T12:00:00Z,2026-01-01T00:00:00Z,0,2\n' \
  > shower.csv

# No command may take more than this many seconds of processor time. Each needs just a few.
ulimit -t 30

# Takes a ledger and a command, and prints the milliseconds of processor time that the command takes.
cost() {
  ledger=$1 command=$2
  shift 2
  ("$PROGRAM" "$command" "$ledger" "$@" > out && times > spent) || exit 1
  tail -n 1 spent | tr ms '  ' | awk '{ print int(1000 * (60 * ($1 + $3) + $2 + $4)) }'
}

# The costs of places and of readings add up, and never multiply. So a ledger should cost about as
# much as one with just a place for each station and zone, plus one with no readings.
for shape in "2000 1 1 1000 2" "1200 6 3 730 10" "600 2 2 200 20"; do
  set -- $shape
  make_ledger whole "$@"
  make_ledger few_places $(($2 * $3)) "$2" "$3" "$4" "$5"
  make_ledger no_readings "$1" "$2" "$3" 0 "$5"
  for command in "run --observations shower.csv" report "report --allow-missing 3 --from 2025-12-31" \
    verdict "verdict --by place" "days P0"; do
    whole=$(cost whole $command)
    of_readings=$(cost few_places $command)
    of_places=$(cost no_readings $command)
    [ "$whole" -le $((5 * (of_readings + of_places) + 250)) ] || {
      echo "$shape: $command took $whole ms, and its parts $of_readings and $of_places"
      exit 1
    }
  done
done

# A shower revises the rain of its day, and of the day that repeats it, at the station's 100 places.
make_ledger long 5000 50 1 1826 30
make_ledger recent 5000 50 1 40 30
for ledger in long recent; do
  "$PROGRAM" run $ledger --observations shower.csv > out
  expect_line "Stored 0 new forecasts. Cases: 0 settled, 200 revised, 0 withdrawn."
done

for command in report verdict; do
  "$PROGRAM" $command long > out
  "$PROGRAM" $command recent | cmp - out
done

expect_line "high (all) 150000 5 +1.00 - too few"
