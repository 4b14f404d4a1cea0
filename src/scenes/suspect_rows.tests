// Rows that are valid CSV but probably wrong: ditto marks, swapped highs and future readings.
import codec
import server/scenarios { write_file }
import ../samples { at, forecast_header, named_header, observation_header }
import ./commands { expect_refused, output_of, summary, with_ledger }
import ./ledgers { bergen_alone, june, with_oslo }

const noted_header = "place,date,source,issued,note,high_c,low_c,rain_percent\n"
const noted_forecast = "Bergen,2024-06-04,automatic,2024-06-03T11:00:00Z,front,16,8,20\n"

fn ditto(file: Str, line: Int) -> Text {
  "{file}: line {line}: a quote isn't closed on its line, and may be a ditto mark"
}

fn below_its_low(file: Str, line: Int) -> Text { "{file}: line {line}: its high is below its low" }

// The automatic forecast of `with_oslo`, and an edit with a high of 4 and a low of 9.5, as they
// were saved before that was refused.
const ledger_with_high_below_low =
  "822c2f9a4762444f736c6f831b24f049dfd962195f47823f421df481050ea104d0252084c38f46ca0019f401"
    + "1e00182bb8ae9b05181e81050ea104d0252084c38f46ca19b6031990011e00bcbe8eaf9b05e06082c482b5d6"
    + "44454e474d4b4575726f70652f4f736c6f6244454e474d813b9f60e8a72942"

test "ditto marks refuse a run, so that they neither mix two rows nor lose one" with scenarios {
  with_ledger(bergen_alone(), () => {
    write_file(
      "ditto.csv",
      noted_header
        + noted_forecast
        + "Bergen,2024-06-05,automatic,2024-06-03T11:00:00Z,\",14,10,80\n"
        + "Bergen,2024-06-06,automatic,2024-06-03T11:00:00Z,\",19,9,10\n",
    )
    expect_refused("run ledger --forecasts ditto.csv", ditto("ditto.csv", line: 3))

    write_file(
      "checked.csv",
      "station,hour_ending,reported,temp_c,rain_mm,note\r\n"
        + "FLO,2024-06-06T10:00:00Z,2024-06-07T09:00:00Z,12,0,gauge checked\r\n"
        + "FLO,2024-06-06T11:00:00Z,2024-06-07T09:00:00Z,12,0,\" \r\n"
        + "FLO,2024-06-06T12:00:00Z,2024-06-07T09:00:00Z,12,0.8,\"\r\n",
    )
    expect_refused("run ledger --observations checked.csv", ditto("checked.csv", line: 3))
  })
}

test "other quoted notes load, even over several lines" with scenarios {
  with_ledger(june(), () => {
    write_file(
      "mended.csv",
      noted_header
        + noted_forecast.replace("front", "\"A front,\nthen \"\"clearing\"\", slowly\"")
        + "Bergen,2024-06-05,automatic,2024-06-03T11:00:00Z,\"\"\"\",12,12,80\n"
        + "Bergen,2024-06-06,automatic,2024-06-03T11:00:00Z,\", later\",19,9,10\n"
        + "Bergen,2024-06-06,edited,2024-06-03T12:00:00Z,,18,9,\n"
        + "Bergen,2024-06-05,edited,2024-06-03T12:00:00Z,,11,,\n",
    )
    write_file(
      "late.csv",
      observation_header
        + "FLO,2024-06-03T19:00:00Z,2024-06-07T13:00:00Z,12,0\n"
        + "FLO,2024-06-04T19:00:00Z,2024-06-08T13:00:00Z,12,0\n",
    )
    expect output_of("run ledger --forecasts mended.csv --observations late.csv")
      == summary(stored: 5, settled: 14)
  })
}

test "a high below its low isn't stored, so the mended row loads" with scenarios {
  with_ledger(bergen_alone(), () => {
    start = forecast_header
      + "Bergen,2024-06-04,automatic,2024-06-03T11:00:00Z,16,8,20\n"
      + "Bergen,2024-06-06,edited,2024-06-03T12:00:00Z"
    write_file("swapped.csv", "{start},9,18,\n")
    expect_refused("run ledger --forecasts swapped.csv", below_its_low("swapped.csv", line: 3))

    write_file("mended.csv", "{start},18,9,\n")
    expect output_of("run ledger --forecasts mended.csv") == summary(stored: 2)
  })
}

test "a stored high below its low is still scored, and can be loaded again" with scenarios {
  with_oslo(() => {
    write_file("ledger", codec.from_hex(ledger_with_high_below_low) else panic("it's hex"))
    start = "Oslo,2020-01-10,edited,2020-01-09T07:00:00Z"
    write_file("again.csv", "{named_header}{start},4,9.5,,\n{start},4,9.5,,Ann\n")
    expect output_of("run ledger --forecasts again.csv --observations weather.csv")
      == summary(settled: 3)
    expect output_of("verdict ledger --by forecaster") == """
      element  forecaster  cases  weeks   gain  margin  verdict
      high     Ann             1      1  +1.00       -  too few
      high     (all)           1      1  +1.00       -  too few
      low      Ann             1      1  -5.50       -  too few
      low      (all)           1      1  -5.50       -  too few
      rain     (all)           0      0      -       -  too few

      """

    // It still can't be changed, whichever way round the new numbers are.
    write_file("changed.csv", "{named_header}{start},{each("9.5,4", "3,9.5")},,\n")
    expect_refused(
      "run ledger --forecasts changed.csv",
      "changed.csv: line 2: a different forecast has the same place, date, source and issue time",
    )
  })
}

test "a reading that's still in the future is refused" with scenarios {
  with_ledger(bergen_alone(), () => {
    reported = each(at("2124-06-07T09:00:00Z"), Clock.now() + 1s)
    write_file("ahead.csv", "{observation_header}FLO,2024-06-06T12:00:00Z,{reported},12,0.8\n")
    expect_refused(
      "run ledger --observations ahead.csv",
      "ahead.csv: line 2: its reported time is in the future",
    )
  })
}
