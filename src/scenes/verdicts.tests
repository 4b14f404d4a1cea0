// What `verdict` prints, mostly for a trial season of six weeks.
import time
import server/scenarios { run_command, write_file }
import ../samples {
  at, forecast_header, named_header, observation_header, place_header, readings_file,
}
import ./commands { Batch, expect_refused, output_of, summary, with_ledger }
import ./forecasters { handed_off }
import ./ledgers { with_oslo }

// A trial season's forecasts, each with its forecaster. Bo changes each of Ann's chances of rain.
fn trial_forecasts() -> List<(Text, Text)> {
  var rows = List<(Text, Text)>()
  edits = [(6, 90, 30), (7, 20, 60), (8, 80, 40), (9, 10, 70), (10, 70, 20), (10, 30, 60)]
  for week, (high, first_chance, last_chance) in edits {
    saturday = at("2021-12-11T00:00:00Z") + 24h * (7 * week)
    target = "Bergen,{time.date(saturday + 24h)}"
    rows.push(("{target},automatic,{saturday + 5h},10,1,50", "model"))
    rows.push(("{target},edited,{saturday + 7h},{high},,{first_chance}", "Ann"))
    rows.push(("{target},edited,{saturday + 9h},,,{last_chance}", "Bo"))
  }

  rows + [
    ("Bergen,2021-12-12,edited,2021-12-12T09:00:00Z,6,2,100", "Cy"),
    ("Askøy,2021-12-27,automatic,2021-12-25T05:00:00Z,7,1,40", ""),
    ("Askøy,2021-12-27,edited,2021-12-25T07:00:00Z,4,,10", ""),
    ("Bergen,2022-01-23,automatic,2022-01-22T05:00:00Z,10,1,50", ""),
    ("Bergen,2022-01-23,edited,2022-01-22T07:00:00Z,6,2,0", "Ann"),
  ]
}

// Each day's high is 6 degrees, and it rains on every other Sunday.
fn trial_readings() -> Text {
  readings_file("FLO", "2021-12-10T00:00:00Z", hours: 38 * 24, hour => {
    degrees = if hour % 24 == 13 { 6 } else { 2 }
    rain = if hour % (14 * 24) == 2 * 24 + 5 { 1 } else { 0 }
    "{degrees},{rain}"
  })
}

// The trial season, without its forecasters' names.
fn trial() -> Batch {
  Batch {
    places: "{place_header}Bergen,FLO,Europe/Oslo\nAskøy,FLO,Europe/Oslo\n",
    forecasts: forecast_header + trial_forecasts().map(((row, _)) => "{row}\n").join(""),
    readings: trial_readings(),
    summary: summary(stored: 23, settled: 21),
  }
}

test "the verdict is by days ahead, and a gain that equals its margin is unclear" with scenarios {
  with_ledger(trial(), () => {
    expect output_of("verdict ledger") == """
      element  ahead  cases  weeks    gain  margin  verdict
      high     1          6      6   +1.67    1.67  unclear
      high     2          1      1   -1.00       -  too few
      high     (all)      7      6   +1.29    1.54  unclear
      low      (all)      0      0       -       -  too few
      rain     1          6      6  -0.200   0.115    worse
      rain     2          1      1  +0.150       -  too few
      rain     (all)      7      6  -0.150   0.104    worse

      """
  })
}

test "a case belongs to whoever made its scored edit" with scenarios {
  with_ledger(trial(), () => {
    named_rows = trial_forecasts().map(((row, name)) => "{row},{name}\n")
    write_file("named.csv", named_header + named_rows.join(""))
    expect output_of("run ledger --forecasts named.csv --forecasts forecasts.csv") == summary()
    write_file(
      "renamed.csv",
      named_header
        + "Bergen,2021-12-12,automatic,2021-12-11T05:00:00Z,10,1,50,other model\n"
        + "Askøy,2021-12-27,edited,2021-12-25T07:00:00Z,4,,10,Bo\n"
        + "Bergen,2021-12-12,edited,2021-12-11T09:00:00Z,,,30,Ann\n",
    )
    expect_refused("run ledger --forecasts renamed.csv", handed_off("renamed.csv", line: 4))
    expect output_of("verdict ledger --by forecaster") == """
      element  forecaster  cases  weeks    gain  margin  verdict
      high     Ann             6      6   +1.67    1.67  unclear
      high     (unnamed)       1      1   -1.00       -  too few
      high     (all)           7      6   +1.29    1.54  unclear
      low      (all)           0      0       -       -  too few
      rain     Bo              6      6  -0.200   0.115    worse
      rain     (unnamed)       1      1  +0.150       -  too few
      rain     (all)           7      6  -0.150   0.104    worse

      """
    expect output_of(
      "verdict ledger --by forecaster --place Bergen --ahead 1 --from 2021-12-19 --to 2022-01-09"
    ) == """
      element  forecaster  cases  weeks    gain  margin  verdict
      high     Ann             4      4   +1.50       -  too few
      high     (all)           4      4   +1.50       -  too few
      low      (all)           0      0       -       -  too few
      rain     Bo              4      4  -0.213       -  too few
      rain     (all)           4      4  -0.213       -  too few

      """
  })
}

test "the verdict follows corrections, and compares before rounding" with scenarios {
  with_ledger(trial(), () => {
    write_file(
      "corrections.csv",
      observation_header
        + "FLO,2021-12-12T13:00:00Z,2021-12-14T13:00:00Z,6.01,0\n"
        + "FLO,2022-01-16T00:00:00Z,2022-01-18T00:00:00Z,2,\n",
    )
    expect output_of("run ledger --observations corrections.csv")
      == summary(revised: 1, withdrawn: 1)
    expect output_of("verdict ledger --by place") == """
      element  place   cases  weeks    gain  margin  verdict
      high     Askøy       1      1   -1.00       -  too few
      high     Bergen      6      6   +1.66    1.66   better
      high     (all)       7      6   +1.28    1.54  unclear
      low      (all)       0      0       -       -  too few
      rain     Askøy       1      1  +0.150       -  too few
      rain     Bergen      5      5  -0.218       -  too few
      rain     (all)       6      5  -0.157       -  too few

      """
  })
}

test "the verdict fails as the report does, and takes only its three groupings" with scenarios {
  with_oslo(() => {
    for rest in ["ledger --place Olso", "nowhere", "places.csv"] {
      expect run_command("verdict {rest}").exit_code == 1
      expect run_command("verdict {rest}") == run_command("report {rest}")
    }

    for options in ["--by station", "--by", "--ahead -1", "--from 2020-01-11 --to 2020-01-10"] {
      expect run_command("verdict ledger {options}").exit_code == 2
    }

    expect run_command("report ledger --by place").exit_code == 2
  })
}
