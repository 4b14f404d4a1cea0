#!/bin/sh
# Runs a year of forecasts and readings for many places through the built program, $PROGRAM.
set -eu
. "$(dirname "$0")/helpers.sh"
places=${PLACES:-100}

# It's always 10 degrees and dry. Each day from 9 January is forecast 1 to 7 days ahead. The
# automatic high is a degree too warm for each day ahead, and the edited one is 3 degrees too cold.
# Each number of days ahead has its own forecaster.
awk -v places="$places" "$calendar"'BEGIN {
  calendar(date, 2025)

  print "place,station,zone" > "places.csv"
  print "station,hour_ending,reported,temp_c,rain_mm" > "observations.csv"
  print "place,date,source,issued,high_c,low_c,rain_percent,forecaster" > "forecasts.csv"
  for (place = 0; place < places; place++) {
    print "P" place ",S" place ",UTC" > "places.csv"
    for (hour = 1; hour <= 365 * 24; hour++) {
      end = sprintf("%sT%02d:00:00Z", date[int(hour / 24)], hour % 24)
      print "S" place "," end "," end ",10,0" > "observations.csv"
    }
    for (day = 8; day < 365; day++) for (ahead = 1; ahead <= 7; ahead++) {
      target = "P" place "," date[day]
      print target ",automatic," date[day - ahead] "T06:00:00Z," (10 + ahead) ",10,20," > "forecasts.csv"
      print target ",edited," date[day - ahead] "T07:00:00Z,7,,10,F" ahead > "forecasts.csv"
    }
  }
}'

days=$((places * 357))
"$PROGRAM" run ledger --places places.csv --forecasts forecasts.csv --observations observations.csv \
  | tr -d , > out
expect_line "Stored $((days * 14)) new forecasts. Cases: $((days * 21)) settled 0 revised 0 withdrawn."

"$PROGRAM" report ledger > out
expect_line "P0 1 357 3.00 (-3.00) 1.00 (+1.00) 0.00 (+0.00) 0 357 hurt"
expect_line "(all) 3 $days 3.00 (-3.00) 3.00 (+3.00) 0.00 (+0.00) 0 0 tied"
expect_line "(all) all $((days * 7)) 3.00 (-3.00) 4.00 (+4.00) 0.00 (+0.00) $((days * 4)) $((days * 2)) helped"

"$PROGRAM" verdict ledger --by forecaster > out
expect_line "high F1 $days 52 -2.00 0.07 worse"
expect_line "high F3 $days 52 +0.00 0.00 unclear"
expect_line "high (all) $((days * 7)) 52 +1.00 0.03 better"
expect_line "rain (all) $((days * 7)) 52 +0.030 0.001 better"

# Every place has the very same cases, and each keeps its own.
"$PROGRAM" verdict ledger --by place > out
for place in 0 $((places - 1)); do expect_line "high P$place 2499 52 +1.00 0.03 better"; done

# A shower revises the 7 cases for its day, and the 7 that repeat that day as yesterday.
head -n 1 observations.csv > shower.csv
echo "S0,2025-06-01T12:00:00Z,2025-07-01T00:00:00Z,10,2" >> shower.csv
"$PROGRAM" run ledger --observations shower.csv > out
expect_line "Stored 0 new forecasts. Cases: 0 settled, 14 revised, 0 withdrawn."

"$PROGRAM" report ledger --place P0 > out
expect_line "10% 7/2499 0.3% - -"

# An hour of a dry day is blanked at every station. Its 14 cases of each element are withdrawn.
# Allowing for the gap brings back the temperatures, but not the rain.
head -n 1 observations.csv > gaps.csv
awk -v places="$places" 'BEGIN {
  for (place = 0; place < places; place++) print "S" place ",2025-09-01T12:00:00Z,2025-10-01T00:00:00Z,,"
}' >> gaps.csv
"$PROGRAM" run ledger --observations gaps.csv | tr -d , > out
expect_line "Stored 0 new forecasts. Cases: 0 settled 0 revised $((places * 42)) withdrawn."

"$PROGRAM" report ledger --allow-missing 3 > out
expect_line "(all) 3 $days 3.00 (-3.00) 3.00 (+3.00) 0.00 (+0.00) 0 0 tied"
expect_line " $((places * 14)) awaiting a complete day of readings"

"$PROGRAM" verdict ledger --allow-missing 3 > out
expect_line "high (all) $((days * 7)) 52 +1.00 0.03 better"
expect_line "rain (all) $((days * 7 - places * 14)) 52 +0.030 0.001 better"
