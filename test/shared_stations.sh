#!/bin/sh
# Runs the built program, $PROGRAM, on ledgers in which many places share each station.
set -eu

# Takes a ledger's name, and its numbers of places, stations, days of readings and forecast days.
# Both kinds of day end with 2025. Each station has its own steady temperature, and it's always dry.
# The automatic high is 2 degrees too warm, and the edited one 1.
make_ledger() {
  awk -v places="$2" -v stations="$3" -v observed="$4" -v forecast="$5" 'BEGIN {
    split("31 28 31 30 31 30 31 31 30 31 30 31", month_days)
    for (year = 2020; year <= 2025; year++) for (month = 1; month <= 12; month++)
      for (day = 1; day <= month_days[month] + (month == 2 && year % 4 == 0); day++)
        date[count++] = sprintf("%d-%02d-%02d", year, month, day)
    date[count] = "2026-01-01"

    print "place,station,zone" > "places.csv"
    print "place,date,source,issued,high_c,low_c,rain_percent" > "forecasts.csv"
    for (place = 0; place < places; place++) {
      station = place % stations
      print "P" place ",S" station ",Europe/Oslo" > "places.csv"
      for (day = count - forecast; day < count; day++) {
        target = "P" place "," date[day]
        print target ",automatic," date[day - 1] "T05:00:00Z," (station + 2) ",0,20" > "forecasts.csv"
        print target ",edited," date[day - 1] "T07:00:00Z," (station + 1) ",0,10" > "forecasts.csv"
      }
    }

    print "station,hour_ending,reported,temp_c,rain_mm" > "observations.csv"
    for (hour = (count - observed) * 24 + 1; hour <= count * 24; hour++) {
      end = sprintf("%sT%02d:00:00Z", date[int(hour / 24)], hour % 24)
      for (station = 0; station < stations; station++)
        print "S" station "," end "," end "," station ",0" > "observations.csv"
    }
  }'
  rm -f "$1"
  "$PROGRAM" run "$1" --places places.csv --forecasts forecasts.csv --observations observations.csv > out
}

# Looks for a whole line in the file out, however its columns are spaced.
expect_line() {
  tr -s ' ' < out | grep -xF -- "$1" > /dev/null || { echo "expected: $1"; tail out; exit 1; }
}

printf 'station,hour_ending,reported,temp_c,rain_mm\nS0,2025-12-15T12:00:00Z,2026-01-01T00:00:00Z,0,2\n' \
  > shower.csv

# No command may take more than this many seconds of processor time. Each needs just a few.
ulimit -t 30

# A shower revises the rain of its day, and of the day that repeats it, at the station's 100 places.
make_ledger long 5000 50 1826 30
make_ledger recent 5000 50 40 30
for ledger in long recent; do
  "$PROGRAM" run $ledger --observations shower.csv > out
  expect_line "Stored 0 new forecasts. Cases: 0 settled, 200 revised, 0 withdrawn."
done

for command in report verdict; do
  "$PROGRAM" $command long > out
  "$PROGRAM" $command recent | cmp - out
done

expect_line "high (all) 150000 5 +1.00 - too few"
