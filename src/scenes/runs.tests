// What a run settles, and that it saves everything or nothing.
import server/scenarios {
  check_all_or_nothing, check_concurrent, read_file_bytes, run_command, write_file,
}
import ../samples { forecast_header, place_header }
import ./commands { expect_refused, expect_untouched, output_of, summary }
import ./ledgers { three_days, with_oslo }

test "cases are settled, revised and withdrawn as readings arrive" with scenarios {
  with_oslo(() => {
    expect output_of("run ledger --observations weather.csv") == summary(settled: 3)
    expect output_of("run ledger --observations wet.csv") == summary(revised: 1)
    expect output_of("run ledger --forecasts forecasts.csv --observations weather.csv") == summary()
    expect output_of("run ledger --observations blank.csv") == summary(withdrawn: 1)
  })
}

test "a run that's refused stores nothing" with scenarios {
  with_oslo(() => {
    write_file("bad.csv", three_days() + "ENGM,2020-01-11T01:00:00Z,2020-01-11T01:00:00Z,2,-1\n")
    expect_refused(
      "run ledger --observations bad.csv",
      "bad.csv: line 74: rain_mm: must be from 0 to 500 millimeters",
    )
    expect_refused(
      "run ledger --observations weather.csv --observations nowhere.csv",
      "nowhere.csv: no such file or folder",
    )
    write_file("more.csv", "{place_header}Bergen,ENBR,Europe/Oslo\n")
    write_file("clash.csv", "{forecast_header}Oslo,2020-01-10,edited,2020-01-09T07:00:00Z,4,,60\n")
    expect_refused(
      "run ledger --places more.csv --forecasts clash.csv --observations weather.csv",
      "clash.csv: line 2: a different forecast has the same place, date, source and issue time",
    )
    expect_untouched("ledger", () => {
      expect run_command("run ledger --weather weather.csv").exit_code == 2
    })
  })
}

test "a damaged ledger, or another file, is left alone" with scenarios {
  with_oslo(() => {
    var damaged = read_file_bytes("ledger") else panic("it was saved")
    damaged[damaged.size - 5] ^= 1
    write_file("ledger", damaged)
    write_file("empty", "")
    for name in ["ledger", "empty", "weather.csv"] {
      expect_refused(
        "run {name}",
        "the ledger is damaged, or isn't one that this version can read",
        ledger: name,
      )
    }
  })
}

test "whatever fails, the ledger is the old one or the new one" with scenarios {
  with_oslo(() => check_all_or_nothing("run ledger --observations weather.csv"))
}

test "two runs at once act as if one came after the other" with scenarios {
  with_oslo(
    () => check_concurrent(
      "run ledger --observations weather.csv",
      "run ledger --observations wet.csv",
    )
  )
}
