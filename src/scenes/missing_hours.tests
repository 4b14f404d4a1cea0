// Days with gaps in their readings, with and without --allow-missing.
import server/scenarios { run_command, write_file }
import ../samples { observation_header, readings_file }
import ./commands { Batch, expect_untouched, output_of, summary, with_ledger }
import ./ledgers { bergen, june, with_oslo }

// Each day's lowest, usual and highest temperature in Bergen, from 25 March 2024.
const spring_days = [
  (1, 4, 8),
  (0, 3, 6),
  (2, 5, 10),
  (-2, 2, 7),
  (1, 4, 9),
  (3, 6, 10),
  (4, 7, 12),
]

// Temperatures are lacking for 1 hour on the 27th, 3 on the 28th and 4 on the 29th, which is wet.
// The 31st has 23 hours, and lacks its last 2.
fn spring_readings() -> Text {
  absent = ["27T14", "28T04", "28T20"]
  blank = ["28T10", "29T00", "29T01", "29T02", "29T03"]
  readings_file("FLO", "2024-03-25T00:00:00Z", hours: 6 * 24 + 21, hour => {
    when = "{25 + hour / 24}T{(hour % 24).zero_pad(2)}"
    if absent.has(when) { return none }
    (low, usual, high) = spring_days[hour / 24]
    degrees = match hour % 24 {
      4 => low
      5 => low + 1
      13 => high - 1
      14 => high
      else => usual
    }

    temperature: Text = if blank.has(when) { "" } else { "{degrees}" }
    "{temperature},{if when == "29T09" { "1.5" } else { "0" }}"
  })
}

const spring_forecasts = """
  place,date,source,issued,high_c,low_c,rain_percent,forecaster
  Bergen,2024-03-27,automatic,2024-03-26T05:00:00Z,8,1,,
  Bergen,2024-03-27,edited,2024-03-26T07:00:00Z,11,,,Ann
  Bergen,2024-03-28,automatic,2024-03-27T05:00:00Z,9,-3,,
  Bergen,2024-03-28,edited,2024-03-27T07:00:00Z,8,-2,,Bo
  Bergen,2024-03-29,automatic,2024-03-27T05:00:00Z,9,2,40,
  Bergen,2024-03-29,edited,2024-03-27T07:00:00Z,10,,80,Ann
  Bergen,2024-03-30,automatic,2024-03-27T05:00:00Z,12,2,30,
  Bergen,2024-03-30,edited,2024-03-27T07:00:00Z,11,,10,Bo
  Bergen,2024-03-30,automatic,2024-03-28T05:00:00Z,7,5,,
  Bergen,2024-03-30,edited,2024-03-28T07:00:00Z,9,,,Ann
  Bergen,2024-03-31,automatic,2024-03-29T05:00:00Z,11,4,,
  Bergen,2024-03-31,edited,2024-03-29T07:00:00Z,14,,,Bo

  """

fn spring() -> Batch {
  Batch {
    places: bergen,
    forecasts: spring_forecasts,
    readings: spring_readings(),
    summary: summary(stored: 12, settled: 4),
  }
}

test "only the report and the verdict allow missing hours, and only 0 to 3" with scenarios {
  with_oslo(() => {
    for command in ["report ledger", "verdict ledger"] {
      for hours in ["4", "-1", "1.5", "one", "''", ""] {
        printed = run_command("{command} --allow-missing {hours}")
        expect (printed.exit_code, printed.stdout) == (2, "")
      }
    }

    for command in ["run ledger", "days ledger Oslo"] {
      expect run_command("{command} --allow-missing 0").exit_code == 2
    }
  })
}

test "no reading may be missing unless that's asked for" with scenarios {
  with_ledger(spring(), () => {
    expect output_of("report ledger --allow-missing 0") == """
      == High temperature: mean absolute error (and bias), in °C

      Forecasts that were edited
      place   ahead  cases        edited     automatic     yesterday  won  lost   edits
      Bergen      3      1  1.00 (+1.00)  2.00 (+2.00)  4.00 (-4.00)    1     0  helped

      Predictions that aren't scored
        8 awaiting a complete day of readings
        2 awaiting the readings of the day before issue

      == Low temperature: mean absolute error (and bias), in °C

      Forecasts that were left alone
      place   ahead  cases     automatic     yesterday
      Bergen      3      1  1.00 (-1.00)  3.00 (-3.00)

      Predictions that aren't scored
        5 awaiting a complete day of readings
        1 awaiting the readings of the day before issue

      == Rain: Brier score (and bias, in percentage points)

      Forecasts that were edited
      place   ahead  cases         edited      automatic       yesterday  won  lost   edits
      Bergen      2      1  0.040 (-20.0)  0.360 (-60.0)  1.000 (-100.0)    1     0  helped
      Bergen      3      1  0.010 (+10.0)  0.090 (+30.0)   0.000  (+0.0)    1     0  helped
      Bergen    all      2  0.025  (-5.0)  0.225 (-15.0)   0.500 (-50.0)    2     0  helped

      How often each stated chance came true
      chance      edited  automatic (same cases)  automatic (left alone)
      10%     0/1   0.0%                       -                       -
      30%              -              0/1   0.0%                       -
      40%              -              1/1 100.0%                       -
      80%     1/1 100.0%                       -                       -

      """
    for command in ["report ledger", "verdict ledger"] {
      expect output_of(command) == output_of("{command} --allow-missing 0")
    }
  })
}

test "a day or a yesterday that lacks an hour is scored from the rest" with scenarios {
  with_ledger(spring(), () => {
    expect output_of("report ledger --allow-missing 1") == """
      == High temperature: mean absolute error (and bias), in °C

      Forecasts that were edited
      place   ahead  cases        edited     automatic     yesterday  won  lost   edits
      Bergen      1      1  2.00 (+2.00)  1.00 (-1.00)  1.00 (-1.00)    0     1    hurt
      Bergen      2      1  1.00 (-1.00)  3.00 (-3.00)  1.00 (-1.00)    1     0  helped
      Bergen      3      1  1.00 (+1.00)  2.00 (+2.00)  4.00 (-4.00)    1     0  helped
      Bergen    all      3  1.33 (+0.67)  2.00 (-0.67)  2.00 (-2.00)    2     1  helped

      Predictions that aren't scored
        6 awaiting a complete day of readings

      == Low temperature: mean absolute error (and bias), in °C

      Forecasts that were left alone
      place   ahead  cases     automatic     yesterday
      Bergen      1      1  1.00 (-1.00)  1.00 (-1.00)
      Bergen      2      1  2.00 (+2.00)  1.00 (-1.00)
      Bergen      3      1  1.00 (-1.00)  3.00 (-3.00)
      Bergen    all      3  1.33 (+0.00)  1.67 (-1.67)

      Predictions that aren't scored
        4 awaiting a complete day of readings

      == Rain: Brier score (and bias, in percentage points)

      Forecasts that were edited
      place   ahead  cases         edited      automatic       yesterday  won  lost   edits
      Bergen      2      1  0.040 (-20.0)  0.360 (-60.0)  1.000 (-100.0)    1     0  helped
      Bergen      3      1  0.010 (+10.0)  0.090 (+30.0)   0.000  (+0.0)    1     0  helped
      Bergen    all      2  0.025  (-5.0)  0.225 (-15.0)   0.500 (-50.0)    2     0  helped

      How often each stated chance came true
      chance      edited  automatic (same cases)  automatic (left alone)
      10%     0/1   0.0%                       -                       -
      30%              -              0/1   0.0%                       -
      40%              -              1/1 100.0%                       -
      80%     1/1 100.0%                       -                       -

      """
    expect output_of("report ledger --allow-missing 2 --from 2024-03-31") == """
      == High temperature: mean absolute error (and bias), in °C

      Predictions that aren't scored
        2 awaiting the readings of the day before issue

      == Low temperature: mean absolute error (and bias), in °C

      Predictions that aren't scored
        1 awaiting the readings of the day before issue

      == Rain: Brier score (and bias, in percentage points)

      No predictions.

      """
    expect output_of("verdict ledger --allow-missing 3 --by forecaster") == """
      element  forecaster  cases  weeks    gain  margin  verdict
      high     Ann             2      1   +0.50       -  too few
      high     Bo              3      1   +0.33       -  too few
      high     (all)           5      1   +0.40       -  too few
      low      Bo              1      1   +1.00       -  too few
      low      (all)           1      1   +1.00       -  too few
      rain     Ann             1      1  +0.320       -  too few
      rain     Bo              1      1  +0.080       -  too few
      rain     (all)           2      1  +0.200       -  too few

      """
  })
}

test "a late reading takes its gap's place, and a run still counts only whole days" with scenarios {
  with_ledger(spring(), () => {
    expect_untouched("ledger", () => { _ = output_of("report ledger --allow-missing 3") })

    write_file(
      "late.csv",
      observation_header
        + "FLO,2024-03-27T14:00:00Z,2024-03-31T23:00:00Z,11,0\n"
        + "FLO,2024-03-29T00:00:00Z,2024-03-31T23:00:00Z,4,0\n",
    )
    expect output_of("run ledger --observations late.csv") == summary(settled: 4)
    expect output_of("report ledger --allow-missing 3") == """
      == High temperature: mean absolute error (and bias), in °C

      Forecasts that were edited
      place   ahead  cases        edited     automatic     yesterday  won  lost   edits
      Bergen      1      2  0.50 (+0.50)  2.50 (-0.50)  2.00 (-2.00)    2     0  helped
      Bergen      2      3  1.33 (+0.67)  1.33 (-1.33)  3.00 (-2.33)    1     2    tied
      Bergen      3      1  1.00 (+1.00)  2.00 (+2.00)  4.00 (-4.00)    1     0  helped
      Bergen    all      6  1.00 (+0.67)  1.83 (-0.50)  2.83 (-2.50)    4     2  helped

      == Low temperature: mean absolute error (and bias), in °C

      Forecasts that were edited
      place   ahead  cases        edited     automatic     yesterday  won  lost   edits
      Bergen      1      1  1.00 (-1.00)  2.00 (-2.00)  1.00 (+1.00)    1     0  helped

      Forecasts that were left alone
      place   ahead  cases     automatic     yesterday
      Bergen      1      1  1.00 (-1.00)  1.00 (-1.00)
      Bergen      2      3  1.00 (+1.00)  2.33 (-2.33)
      Bergen      3      1  1.00 (-1.00)  3.00 (-3.00)
      Bergen    all      5  1.00 (+0.20)  2.20 (-2.20)

      == Rain: Brier score (and bias, in percentage points)

      Forecasts that were edited
      place   ahead  cases         edited      automatic       yesterday  won  lost   edits
      Bergen      2      1  0.040 (-20.0)  0.360 (-60.0)  1.000 (-100.0)    1     0  helped
      Bergen      3      1  0.010 (+10.0)  0.090 (+30.0)   0.000  (+0.0)    1     0  helped
      Bergen    all      2  0.025  (-5.0)  0.225 (-15.0)   0.500 (-50.0)    2     0  helped

      How often each stated chance came true
      chance      edited  automatic (same cases)  automatic (left alone)
      10%     0/1   0.0%                       -                       -
      30%              -              0/1   0.0%                       -
      40%              -              1/1 100.0%                       -
      80%     1/1 100.0%                       -                       -

      """
  })
}

test "an allowance scores a day's temperatures, while its rain awaits every hour" with scenarios {
  with_ledger(june(), () => {
    expect output_of("report ledger --allow-missing 3") == """
      == High temperature: mean absolute error (and bias), in °C

      Forecasts that were edited
      place   ahead  cases        edited     automatic     yesterday  won  lost   edits
      Bergen      1      3  1.00 (+1.00)  1.67 (+0.33)  1.00 (+0.33)    2     1  helped
      Bergen      3      1  1.00 (-1.00)  2.00 (-2.00)  2.00 (-2.00)    1     0  helped
      Bergen    all      4  1.00 (+0.50)  1.75 (-0.25)  1.25 (-0.25)    3     1  helped

      == Low temperature: mean absolute error (and bias), in °C

      No predictions.

      == Rain: Brier score (and bias, in percentage points)

      Forecasts that were edited
      place   ahead  cases         edited      automatic      yesterday  won  lost  edits
      Bergen      3      1  0.160 (+40.0)  0.090 (+30.0)  0.000  (+0.0)    0     1   hurt

      How often each stated chance came true
      chance      edited  automatic (same cases)  automatic (left alone)
      30%              -              0/1   0.0%                       -
      40%     0/1   0.0%                       -                       -

      Predictions that aren't scored
        4 awaiting a complete day of readings
        2 awaiting the readings of the day before issue

      """
    expect output_of("verdict ledger --allow-missing 1") == """
      element  ahead  cases  weeks    gain  margin  verdict
      high     1          3      1   +0.67       -  too few
      high     3          1      1   +1.00       -  too few
      high     (all)      4      1   +0.75       -  too few
      low      (all)      0      0       -       -  too few
      rain     3          1      1  -0.070       -  too few
      rain     (all)      1      1  -0.070       -  too few

      """
  })
}

test "rain awaits a gap in its day or its yesterday, even if other hours were wet" with scenarios {
  with_oslo(() => {
    (day, reason, scores) = each(
      ("2020-01-10", "a complete day of readings", "0.490 (-70.0)  1.000 (-100.0)"),
      ("2020-01-08", "the readings of the day before issue", "0.090 (+30.0)  1.000 (+100.0)"),
    )
    correction = "2020-01-12T00:00:00Z,2"
    write_file("gap.csv", "{observation_header}ENGM,{day}T12:00:00Z,{correction},\n")
    expect output_of("run ledger --observations weather.csv --observations gap.csv")
      == summary(settled: 2)
    expect output_of("report ledger --allow-missing 3")
      .ends_with("points)\n\nPredictions that aren't scored\n  2 awaiting {reason}\n")

    write_file("shower.csv", "{observation_header}ENGM,{day}T13:00:00Z,{correction},0.2\n")
    expect output_of("run ledger --observations shower.csv") == summary()
    for option in ["", " --allow-missing 1"] {
      expect output_of("report ledger{option}")
        .ends_with("points)\n\nPredictions that aren't scored\n  2 awaiting {reason}\n")
    }

    write_file("filled.csv", "{observation_header}ENGM,{day}T12:00:00Z,2020-01-13T00:00:00Z,2,0\n")
    expect output_of("run ledger --observations filled.csv") == summary(settled: 1)
    expect output_of("report ledger --allow-missing 1").contains(scores)
  })
}
