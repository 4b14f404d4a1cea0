// What `report` prints, and how it's narrowed.
import server/scenarios { run_command, write_file }
import ../samples { forecast_header }
import ./commands { expect_refused, output_of, summary }
import ./ledgers { with_oslo }

test "the report scores a corrected day once" with scenarios {
  with_oslo(() => {
    expect output_of("run ledger --observations weather.csv") == summary(settled: 3)
    expect output_of("run ledger --observations wet.csv") == summary(revised: 1)
    expect output_of("report ledger") == """
      == High temperature: mean absolute error (and bias), in °C

      Forecasts that were edited
      place  ahead  cases        edited     automatic     yesterday  won  lost   edits
      Oslo       1      1  1.00 (+1.00)  3.00 (+3.00)  0.00 (+0.00)    1     0  helped

      == Low temperature: mean absolute error (and bias), in °C

      Forecasts that were left alone
      place  ahead  cases     automatic     yesterday
      Oslo       1      1  2.00 (-2.00)  0.00 (+0.00)

      == Rain: Brier score (and bias, in percentage points)

      Forecasts that were edited
      place  ahead  cases         edited      automatic       yesterday  won  lost   edits
      Oslo       1      1  0.160 (-40.0)  0.490 (-70.0)  1.000 (-100.0)    1     0  helped

      How often each stated chance came true
      chance      edited  automatic (same cases)  automatic (left alone)
      30%              -              1/1 100.0%                       -
      60%     1/1 100.0%                       -                       -

      """
  })
}

test "a table of one line has no total" with scenarios {
  with_oslo(() => {
    write_file(
      "midnight.csv",
      "{forecast_header}Oslo,2020-01-10,automatic,2020-01-09T23:00:00Z,4,,\n",
    )
    expect output_of("run ledger --forecasts midnight.csv --observations weather.csv")
      == summary(stored: 1, settled: 4)
    expect not output_of("report ledger").contains(" all ")
  })
}

test "a report can be narrowed to a place and dates" with scenarios {
  with_oslo(() => {
    expect output_of("report ledger --place Oslo --from 2020-01-10 --to 2020-01-10")
        .count("awaiting a complete day")
      == 3
    expect output_of("report ledger --from 2020-01-11").count("No predictions.") == 3
    expect output_of("report ledger --to 2020-01-09").count("No predictions.") == 3
    expect run_command("report ledger --from 2020-01-11 --to 2020-01-10").exit_code == 2
    expect_refused("report ledger --place Olso", "the ledger has no place named Olso")
    expect_refused("report nowhere", "nowhere: no such file or folder")
  })
}

test "chances of rain can be judged at one number of days ahead" with scenarios {
  with_oslo(() => {
    expect output_of("run ledger --observations weather.csv") == summary(settled: 3)
    expect output_of("report ledger --ahead 1") == output_of("report ledger")
    expect output_of("report ledger --ahead 2").count("No predictions.") == 3
  })
}
