// Two towns that share a station across a border between zones, as the clocks go back.
import zone
import server/scenarios { write_file }
import ../samples { at, forecast_header, place_header, readings_file }
import ./commands { Batch, expect_refused, output_of, summary, with_ledger }

// The temperature and rain of the hour that ends at this time of UTC, in October 2024. The coldest
// hour and the warmest each fall on a different date in the two towns.
table weather_until(day_and_hour: Str) -> Text {
  "25T04" => "1,0"
  "25T12" => "7,0"
  "26T05" => "0.5,0"
  "26T12" => "6,0"
  "26T22" => "-2,0.1"
  "27T06" => "-1,0"
  "27T09" => "3,0.1"
  "27T13" => "5,0"
  "27T23" => "8,0"
  "28T03" => "2,0"
  "28T11" => "4.5,0.199"
  else    => "3,0"
}

// Haparanda has a forecast at its midnight, and one just after. That's an hour late in Tornio.
const border_forecasts = """
  place,date,source,issued,high_c,low_c,rain_percent
  Haparanda,2024-10-27,automatic,2024-10-26T05:00:00Z,6,0,40
  Haparanda,2024-10-27,edited,2024-10-26T07:00:00Z,9,,10
  Haparanda,2024-10-27,edited,2024-10-26T09:00:00Z,7,,
  Haparanda,2024-10-27,automatic,2024-10-27T00:00:00+02:00,7.5,,
  Haparanda,2024-10-27,edited,2024-10-27T00:00:01+02:00,8,,
  Tornio,2024-10-27,automatic,2024-10-26T05:00:00Z,6,0,40
  Tornio,2024-10-27,edited,2024-10-26T07:00:00Z,7,,70
  Tornio,2024-10-27,automatic,2024-10-27T00:00:00+02:00,7.5,,
  Tornio,2024-10-29,automatic,2024-10-28T05:00:00Z,4,,

  """

fn border() -> Batch {
  first_end = "2024-10-24T22:00:00Z"
  Batch {
    places: "{place_header}Haparanda,KEM,Europe/Stockholm\nTornio,KEM,Europe/Helsinki\n",
    forecasts: border_forecasts,
    readings: readings_file(
      "KEM",
      first_end,
      hours: 98,
      hour => weather_until(zone.format("%dT%H", at(first_end) + 1h * hour)),
    ),
    summary: summary(stored: 9, settled: 7),
  }
}

test "each zone makes its own days of a station's hours, and one day has 25" with scenarios {
  with_ledger(border(), () => {
    expect output_of("days ledger Haparanda") == """
      date        hours  high °C  low °C    rain mm  incomplete hours
      2024-10-24     24        -       -          -  23, the first ending 2024-10-23T23:00:00Z
      2024-10-25     24     7.00    1.00  0.000 dry  none
      2024-10-26     24     6.00   -2.00  0.100 dry  none
      2024-10-27     25     8.00   -1.00  0.100 dry  none
      2024-10-28     24     4.50    2.00  0.199 dry  none

      """
    expect output_of("days ledger Tornio") == """
      date        hours  high °C  low °C    rain mm  incomplete hours
      2024-10-25     24     7.00    1.00  0.000 dry  none
      2024-10-26     24     6.00    0.50  0.000 dry  none
      2024-10-27     25     5.00   -2.00  0.200 wet  none
      2024-10-28     24     8.00    2.00  0.199 dry  none
      2024-10-29     24        -       -          -  23, the first ending 2024-10-29T00:00:00Z

      """
  })
}

test "a forecast is on time until its own place's midnight, and no longer" with scenarios {
  with_ledger(border(), () => {
    expect output_of("report ledger") == """
      == High temperature: mean absolute error (and bias), in °C

      Forecasts that were edited
      place      ahead  cases        edited     automatic     yesterday  won  lost   edits
      Haparanda      1      1  1.00 (-1.00)  2.00 (-2.00)  1.00 (-1.00)    1     0  helped
      Tornio         1      1  2.00 (+2.00)  1.00 (+1.00)  2.00 (+2.00)    0     1    hurt
      (all)          1      2  1.50 (+0.50)  1.50 (-0.50)  1.50 (+0.50)    1     1    tied

      Forecasts that were left alone
      place      ahead  cases     automatic     yesterday
      Haparanda      0      1  0.50 (-0.50)  2.00 (-2.00)

      Predictions that aren't scored
        1 awaiting a complete day of readings
        2 issued after the day began
        1 edited again, or edited before any automatic forecast

      == Low temperature: mean absolute error (and bias), in °C

      Forecasts that were left alone
      place      ahead  cases     automatic     yesterday
      Haparanda      1      1  1.00 (+1.00)  2.00 (+2.00)
      Tornio         1      1  2.00 (+2.00)  3.00 (+3.00)
      (all)          1      2  1.50 (+1.50)  2.50 (+2.50)

      == Rain: Brier score (and bias, in percentage points)

      Forecasts that were edited
      place      ahead  cases         edited      automatic       yesterday  won  lost   edits
      Haparanda      1      1  0.010 (+10.0)  0.160 (+40.0)   0.000  (+0.0)    1     0  helped
      Tornio         1      1  0.090 (-30.0)  0.360 (-60.0)  1.000 (-100.0)    1     0  helped
      (all)          1      2  0.050 (-10.0)  0.260 (-10.0)   0.500 (-50.0)    2     0  helped

      How often each stated chance came true
      chance      edited  automatic (same cases)  automatic (left alone)
      10%     0/1   0.0%                       -                       -
      40%              -              1/2  50.0%                       -
      70%     1/1 100.0%                       -                       -

      """
  })
}

test "a forecast can't be changed by giving its issue time another offset" with scenarios {
  with_ledger(border(), () => {
    write_file(
      "changed.csv",
      "{forecast_header}Tornio,2024-10-27,edited,2024-10-26T10:00:00+03:00,5,,70\n",
    )
    expect_refused(
      "run ledger --forecasts changed.csv",
      "changed.csv: line 2: a different forecast has the same place, date, source and issue time",
    )
  })
}

test "amending a zone revises cases, and can make a late forecast timely" with scenarios {
  with_ledger(border(), () => {
    write_file("moved.csv", "{place_header}Tornio,KEM,Europe/Stockholm\n")
    expect_refused(
      "run ledger --places moved.csv",
      "moved.csv: line 2: this place has another station or zone; --amend-places rescores it with these",
    )
    expect output_of("run ledger --places moved.csv --amend-places")
      == summary(settled: 1, revised: 3)
    expect output_of("verdict ledger --by place") == """
      element  place      cases  weeks    gain  margin  verdict
      high     Haparanda      1      1   +1.00       -  too few
      high     Tornio         1      1   +1.00       -  too few
      high     (all)          2      1   +1.00       -  too few
      low      (all)          0      0       -       -  too few
      rain     Haparanda      1      1  +0.150       -  too few
      rain     Tornio         1      1  -0.330       -  too few
      rain     (all)          2      1  -0.090       -  too few

      """
  })
}
