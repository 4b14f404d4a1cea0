// These tests run the real main on a simulated machine.
import codec
import random
import time
import server/scenarios { check_concurrent, run_command, start_command, write_file }
import ./model { Town, World }
import ./model_output { Focus }
import ./model_verdict
import ./samples {
  at, forecast_header, named_header, observation_header, place_header, readings_file,
}
import ./scenes/commands {
  Batch, expect_refused, expect_untouched, output_of, summary, with_ledger,
}
import ./scenes/ledgers { bergen, june, with_oslo }

// Runs a scene on a simulated machine that has the real main, and no files.
pub fn on_machine(scene: fn()) { scenarios.run(main, autostart: false, scene) }

test "the report scores a corrected day once" with scenarios {
  with_oslo(() => {
    expect output_of("run ledger --observations weather.csv") == summary(settled: 3)
    expect output_of("run ledger --observations wet.csv") == summary(revised: 1)
    expect output_of("report ledger") == """
      == High temperature: mean absolute error (and bias), in °C

      Forecasts that were edited
      place  ahead  cases        edited     automatic     yesterday  won  lost   edits
      Oslo       1      1  1.00 (+1.00)  3.00 (+3.00)  0.00 (+0.00)    1     0  helped

      == Low temperature: mean absolute error (and bias), in °C

      Forecasts that were left alone
      place  ahead  cases     automatic     yesterday
      Oslo       1      1  2.00 (-2.00)  0.00 (+0.00)

      == Rain: Brier score (and bias, in percentage points)

      Forecasts that were edited
      place  ahead  cases         edited      automatic       yesterday  won  lost   edits
      Oslo       1      1  0.160 (-40.0)  0.490 (-70.0)  1.000 (-100.0)    1     0  helped

      How often each stated chance came true
      chance      edited  automatic (same cases)  automatic (left alone)
      30%              -              1/1 100.0%                       -
      60%     1/1 100.0%                       -                       -

      """
  })
}

test "a report can be narrowed to a place and dates" with scenarios {
  with_oslo(() => {
    expect output_of("report ledger --place Oslo --from 2020-01-10 --to 2020-01-10")
        .count("awaiting a complete day")
      == 3
    expect output_of("report ledger --from 2020-01-11").count("No predictions.") == 3
    expect output_of("report ledger --to 2020-01-09").count("No predictions.") == 3
    expect run_command("report ledger --from 2020-01-11 --to 2020-01-10").exit_code == 2
    expect_refused("report ledger --place Olso", "the ledger has no place named Olso")
    expect_refused("report nowhere", "nowhere: no such file or folder")
  })
}

test "the days show what's missing" with scenarios {
  with_oslo(() => {
    expect output_of("days ledger Oslo") == """
      date        hours  high °C  low °C  rain mm  incomplete hours
      2020-01-08     24        -       -        -  24, the first ending 2020-01-08T00:00:00Z
      2020-01-10     24        -       -        -  24, the first ending 2020-01-10T00:00:00Z

      """
    expect output_of("run ledger --observations blank.csv --observations weather.csv")
      == summary(settled: 2)
    expect output_of("days ledger Oslo") == """
      date        hours  high °C  low °C    rain mm  incomplete hours
      2020-01-08     24     2.00    2.00  0.000 dry  none
      2020-01-09     24     2.00    2.00  0.000 dry  none
      2020-01-10     24     2.00    2.00          -  1, the first ending 2020-01-10T12:00:00Z

      """
    expect_refused("days ledger ' '", "the ledger has no place named  ")
  })
}

test "times at the ends of the calendar don't stop any command" with scenarios {
  with_oslo(() => {
    write_file("p.csv", "{place_header}Far,FAR,{each("UTC", "Etc/GMT+12", "Etc/GMT-14")}\n")
    write_file("o.csv", "{observation_header}FAR,0000-01-01T00:00:00Z,0000-01-01T00:00:00Z,1,0\n")
    var forecasts: Text = forecast_header
    for date in ["0000-01-01", "9998-12-31"] {
      for issued in ["0000-01-01T00:00:00Z", "9999-12-31T23:59:59Z"] {
        forecasts.add("Far,{date},automatic,{issued},65,-95,100\n")
      }
    }

    write_file("f.csv", forecasts)
    expect run_command("run ledger --places p.csv --forecasts f.csv --observations o.csv").exit_code
      == 0
    expect run_command("report ledger").exit_code == 0
    expect run_command("verdict ledger").exit_code == 0
    expect run_command("days ledger Far").exit_code == 0
  })
}

test "chances of rain can be judged at one number of days ahead" with scenarios {
  with_oslo(() => {
    expect output_of("run ledger --observations weather.csv") == summary(settled: 3)
    expect output_of("report ledger --ahead 1") == output_of("report ledger")
    expect output_of("report ledger --ahead 2").count("No predictions.") == 3
  })
}

test "a table of one line has no total" with scenarios {
  with_oslo(() => {
    write_file(
      "midnight.csv",
      "{forecast_header}Oslo,2020-01-10,automatic,2020-01-09T23:00:00Z,4,,\n",
    )
    expect output_of("run ledger --forecasts midnight.csv --observations weather.csv")
      == summary(stored: 1, settled: 4)
    expect not output_of("report ledger").contains(" all ")
  })
}

// Writes a file that gives a name to the edit that `with_oslo` stores.
fn write_named_edit(name: Str) {
  write_file(
    "{name}.csv",
    "{named_header}Oslo,2020-01-10,edited,2020-01-09T07:00:00Z,3,,60,{name}\n",
  )
}

fn handed_off(file: Str, line: Int) -> Text {
  "{file}: line {line}: this edit already belongs to another forecaster"
}

// The forecasts of `with_oslo` and the reading in wet.csv, as they were saved before edits had
// names.
const ledger_before_names =
  "822c2f9a4762444f736c6f821b24dfd962195f47823f421df481050ea104d0252084c38f46ca0019f4011e00"
    + "182bb8ae9b05181e81050ea104d0252084c38f46cae0192c011e00bcbe8eaf9b05183c82c482b5d644454e47"
    + "4d4b4575726f70652f4f736c6f6244454e474d813b9f621af3b00683703cc7405a7219a00f18c81e00603b0a"
    + "e69b05940131f4"

test "an old ledger's edit takes a name for good, and nothing else changes" with scenarios {
  with_oslo(() => {
    write_file("ledger", codec.from_hex(ledger_before_names) else panic("it's hex"))
    expect output_of("run ledger --observations weather.csv") == summary(settled: 3)
    printed = (output_of("report ledger"), output_of("days ledger Oslo"))

    for name in ["Ann", "Bo"] { write_named_edit(name) }
    for file in ["Ann.csv", "Ann.csv", "forecasts.csv"] {
      expect output_of("run ledger --forecasts {file}") == summary()
      expect_refused("run ledger --forecasts Bo.csv", handed_off("Bo.csv", line: 2))
      expect (output_of("report ledger"), output_of("days ledger Oslo")) == printed
    }
  })
}

test "a run that gives an edit two names stores neither" with scenarios {
  with_oslo(() => {
    for name in ["Ann", "Bo"] { write_named_edit(name) }
    expect_refused(
      "run ledger --forecasts Ann.csv --forecasts Bo.csv",
      handed_off("Bo.csv", line: 2),
    )
  })
}

test "of two runs that name an edit at once, only one gets it" with scenarios {
  with_oslo(() => {
    for name in ["Ann", "Bo"] { write_named_edit(name) }
    check_concurrent("run ledger --forecasts Ann.csv", "run ledger --forecasts Bo.csv")
  })
}

// A trial season's forecasts, each with its forecaster. Bo changes each of Ann's chances of rain.
fn trial_forecasts() -> List<(Text, Text)> {
  var rows = List<(Text, Text)>()
  edits = [(6, 90, 30), (7, 20, 60), (8, 80, 40), (9, 10, 70), (10, 70, 20), (10, 30, 60)]
  for week, (high, first_chance, last_chance) in edits {
    saturday = at("2021-12-11T00:00:00Z") + 24h * (7 * week)
    target = "Bergen,{time.date(saturday + 24h)}"
    rows.push(("{target},automatic,{saturday + 5h},10,1,50", "model"))
    rows.push(("{target},edited,{saturday + 7h},{high},,{first_chance}", "Ann"))
    rows.push(("{target},edited,{saturday + 9h},,,{last_chance}", "Bo"))
  }

  rows + [
    ("Bergen,2021-12-12,edited,2021-12-12T09:00:00Z,6,2,100", "Cy"),
    ("Askøy,2021-12-27,automatic,2021-12-25T05:00:00Z,7,1,40", ""),
    ("Askøy,2021-12-27,edited,2021-12-25T07:00:00Z,4,,10", ""),
    ("Bergen,2022-01-23,automatic,2022-01-22T05:00:00Z,10,1,50", ""),
    ("Bergen,2022-01-23,edited,2022-01-22T07:00:00Z,6,2,0", "Ann"),
  ]
}

// Each day's high is 6 degrees, and it rains on every other Sunday.
fn trial_readings() -> Text {
  readings_file("FLO", "2021-12-10T00:00:00Z", hours: 38 * 24, hour => {
    degrees = if hour % 24 == 13 { 6 } else { 2 }
    rain = if hour % (14 * 24) == 2 * 24 + 5 { 1 } else { 0 }
    "{degrees},{rain}"
  })
}

// The trial season, without its forecasters' names.
fn trial() -> Batch {
  Batch {
    places: "{place_header}Bergen,FLO,Europe/Oslo\nAskøy,FLO,Europe/Oslo\n",
    forecasts: forecast_header + trial_forecasts().map(((row, _)) => "{row}\n").join(""),
    readings: trial_readings(),
    summary: summary(stored: 23, settled: 21),
  }
}

test "the verdict is by days ahead, and a gain that equals its margin is unclear" with scenarios {
  with_ledger(trial(), () => {
    expect output_of("verdict ledger") == """
      element  ahead  cases  weeks    gain  margin  verdict
      high     1          6      6   +1.67    1.67  unclear
      high     2          1      1   -1.00       -  too few
      high     (all)      7      6   +1.29    1.54  unclear
      low      (all)      0      0       -       -  too few
      rain     1          6      6  -0.200   0.115    worse
      rain     2          1      1  +0.150       -  too few
      rain     (all)      7      6  -0.150   0.104    worse

      """
  })
}

test "a case belongs to whoever made its scored edit" with scenarios {
  with_ledger(trial(), () => {
    named_rows = trial_forecasts().map(((row, name)) => "{row},{name}\n")
    write_file("named.csv", named_header + named_rows.join(""))
    expect output_of("run ledger --forecasts named.csv --forecasts forecasts.csv") == summary()
    write_file(
      "renamed.csv",
      named_header
        + "Bergen,2021-12-12,automatic,2021-12-11T05:00:00Z,10,1,50,other model\n"
        + "Askøy,2021-12-27,edited,2021-12-25T07:00:00Z,4,,10,Bo\n"
        + "Bergen,2021-12-12,edited,2021-12-11T09:00:00Z,,,30,Ann\n",
    )
    expect_refused("run ledger --forecasts renamed.csv", handed_off("renamed.csv", line: 4))
    expect output_of("verdict ledger --by forecaster") == """
      element  forecaster  cases  weeks    gain  margin  verdict
      high     Ann             6      6   +1.67    1.67  unclear
      high     (unnamed)       1      1   -1.00       -  too few
      high     (all)           7      6   +1.29    1.54  unclear
      low      (all)           0      0       -       -  too few
      rain     Bo              6      6  -0.200   0.115    worse
      rain     (unnamed)       1      1  +0.150       -  too few
      rain     (all)           7      6  -0.150   0.104    worse

      """
    expect output_of(
      "verdict ledger --by forecaster --place Bergen --ahead 1 --from 2021-12-19 --to 2022-01-09"
    ) == """
      element  forecaster  cases  weeks    gain  margin  verdict
      high     Ann             4      4   +1.50       -  too few
      high     (all)           4      4   +1.50       -  too few
      low      (all)           0      0       -       -  too few
      rain     Bo              4      4  -0.213       -  too few
      rain     (all)           4      4  -0.213       -  too few

      """
  })
}

test "the verdict follows corrections, and compares before rounding" with scenarios {
  with_ledger(trial(), () => {
    write_file(
      "corrections.csv",
      observation_header
        + "FLO,2021-12-12T13:00:00Z,2021-12-14T13:00:00Z,6.01,0\n"
        + "FLO,2022-01-16T00:00:00Z,2022-01-18T00:00:00Z,2,\n",
    )
    expect output_of("run ledger --observations corrections.csv")
      == summary(revised: 1, withdrawn: 1)
    expect output_of("verdict ledger --by place") == """
      element  place   cases  weeks    gain  margin  verdict
      high     Askøy       1      1   -1.00       -  too few
      high     Bergen      6      6   +1.66    1.66   better
      high     (all)       7      6   +1.28    1.54  unclear
      low      (all)       0      0       -       -  too few
      rain     Askøy       1      1  +0.150       -  too few
      rain     Bergen      5      5  -0.218       -  too few
      rain     (all)       6      5  -0.157       -  too few

      """
  })
}

test "the verdict fails as the report does, and takes only its three groupings" with scenarios {
  with_oslo(() => {
    for rest in ["ledger --place Olso", "nowhere", "places.csv"] {
      expect run_command("verdict {rest}").exit_code == 1
      expect run_command("verdict {rest}") == run_command("report {rest}")
    }

    for options in ["--by station", "--by", "--ahead -1", "--from 2020-01-11 --to 2020-01-10"] {
      expect run_command("verdict ledger {options}").exit_code == 2
    }

    expect run_command("report ledger --by place").exit_code == 2
  })
}

// Each day's lowest, usual and highest temperature in Bergen, from 25 March 2024.
const spring_days = [
  (1, 4, 8),
  (0, 3, 6),
  (2, 5, 10),
  (-2, 2, 7),
  (1, 4, 9),
  (3, 6, 10),
  (4, 7, 12),
]

// Temperatures are lacking for 1 hour on the 27th, 3 on the 28th and 4 on the 29th, which is wet.
// The 31st has 23 hours, and lacks its last 2.
fn spring_readings() -> Text {
  absent = ["27T14", "28T04", "28T20"]
  blank = ["28T10", "29T00", "29T01", "29T02", "29T03"]
  readings_file("FLO", "2024-03-25T00:00:00Z", hours: 6 * 24 + 21, hour => {
    when = "{25 + hour / 24}T{(hour % 24).zero_pad(2)}"
    if absent.has(when) { return none }
    (low, usual, high) = spring_days[hour / 24]
    degrees = match hour % 24 {
      4 => low
      5 => low + 1
      13 => high - 1
      14 => high
      else => usual
    }

    temperature: Text = if blank.has(when) { "" } else { "{degrees}" }
    "{temperature},{if when == "29T09" { "1.5" } else { "0" }}"
  })
}

const spring_forecasts = """
  place,date,source,issued,high_c,low_c,rain_percent,forecaster
  Bergen,2024-03-27,automatic,2024-03-26T05:00:00Z,8,1,,
  Bergen,2024-03-27,edited,2024-03-26T07:00:00Z,11,,,Ann
  Bergen,2024-03-28,automatic,2024-03-27T05:00:00Z,9,-3,,
  Bergen,2024-03-28,edited,2024-03-27T07:00:00Z,8,-2,,Bo
  Bergen,2024-03-29,automatic,2024-03-27T05:00:00Z,9,2,40,
  Bergen,2024-03-29,edited,2024-03-27T07:00:00Z,10,,80,Ann
  Bergen,2024-03-30,automatic,2024-03-27T05:00:00Z,12,2,30,
  Bergen,2024-03-30,edited,2024-03-27T07:00:00Z,11,,10,Bo
  Bergen,2024-03-30,automatic,2024-03-28T05:00:00Z,7,5,,
  Bergen,2024-03-30,edited,2024-03-28T07:00:00Z,9,,,Ann
  Bergen,2024-03-31,automatic,2024-03-29T05:00:00Z,11,4,,
  Bergen,2024-03-31,edited,2024-03-29T07:00:00Z,14,,,Bo

  """

fn spring() -> Batch {
  Batch {
    places: bergen,
    forecasts: spring_forecasts,
    readings: spring_readings(),
    summary: summary(stored: 12, settled: 4),
  }
}

test "no reading may be missing unless that's asked for" with scenarios {
  with_ledger(spring(), () => {
    expect output_of("report ledger --allow-missing 0") == """
      == High temperature: mean absolute error (and bias), in °C

      Forecasts that were edited
      place   ahead  cases        edited     automatic     yesterday  won  lost   edits
      Bergen      3      1  1.00 (+1.00)  2.00 (+2.00)  4.00 (-4.00)    1     0  helped

      Predictions that aren't scored
        8 awaiting a complete day of readings
        2 awaiting the readings of the day before issue

      == Low temperature: mean absolute error (and bias), in °C

      Forecasts that were left alone
      place   ahead  cases     automatic     yesterday
      Bergen      3      1  1.00 (-1.00)  3.00 (-3.00)

      Predictions that aren't scored
        5 awaiting a complete day of readings
        1 awaiting the readings of the day before issue

      == Rain: Brier score (and bias, in percentage points)

      Forecasts that were edited
      place   ahead  cases         edited      automatic       yesterday  won  lost   edits
      Bergen      2      1  0.040 (-20.0)  0.360 (-60.0)  1.000 (-100.0)    1     0  helped
      Bergen      3      1  0.010 (+10.0)  0.090 (+30.0)   0.000  (+0.0)    1     0  helped
      Bergen    all      2  0.025  (-5.0)  0.225 (-15.0)   0.500 (-50.0)    2     0  helped

      How often each stated chance came true
      chance      edited  automatic (same cases)  automatic (left alone)
      10%     0/1   0.0%                       -                       -
      30%              -              0/1   0.0%                       -
      40%              -              1/1 100.0%                       -
      80%     1/1 100.0%                       -                       -

      """
    for command in ["report ledger", "verdict ledger"] {
      expect output_of(command) == output_of("{command} --allow-missing 0")
    }
  })
}

test "a day or a yesterday that lacks an hour is scored from the rest" with scenarios {
  with_ledger(spring(), () => {
    expect output_of("report ledger --allow-missing 1") == """
      == High temperature: mean absolute error (and bias), in °C

      Forecasts that were edited
      place   ahead  cases        edited     automatic     yesterday  won  lost   edits
      Bergen      1      1  2.00 (+2.00)  1.00 (-1.00)  1.00 (-1.00)    0     1    hurt
      Bergen      2      1  1.00 (-1.00)  3.00 (-3.00)  1.00 (-1.00)    1     0  helped
      Bergen      3      1  1.00 (+1.00)  2.00 (+2.00)  4.00 (-4.00)    1     0  helped
      Bergen    all      3  1.33 (+0.67)  2.00 (-0.67)  2.00 (-2.00)    2     1  helped

      Predictions that aren't scored
        6 awaiting a complete day of readings

      == Low temperature: mean absolute error (and bias), in °C

      Forecasts that were left alone
      place   ahead  cases     automatic     yesterday
      Bergen      1      1  1.00 (-1.00)  1.00 (-1.00)
      Bergen      2      1  2.00 (+2.00)  1.00 (-1.00)
      Bergen      3      1  1.00 (-1.00)  3.00 (-3.00)
      Bergen    all      3  1.33 (+0.00)  1.67 (-1.67)

      Predictions that aren't scored
        4 awaiting a complete day of readings

      == Rain: Brier score (and bias, in percentage points)

      Forecasts that were edited
      place   ahead  cases         edited      automatic       yesterday  won  lost   edits
      Bergen      2      1  0.040 (-20.0)  0.360 (-60.0)  1.000 (-100.0)    1     0  helped
      Bergen      3      1  0.010 (+10.0)  0.090 (+30.0)   0.000  (+0.0)    1     0  helped
      Bergen    all      2  0.025  (-5.0)  0.225 (-15.0)   0.500 (-50.0)    2     0  helped

      How often each stated chance came true
      chance      edited  automatic (same cases)  automatic (left alone)
      10%     0/1   0.0%                       -                       -
      30%              -              0/1   0.0%                       -
      40%              -              1/1 100.0%                       -
      80%     1/1 100.0%                       -                       -

      """
    expect output_of("report ledger --allow-missing 2 --from 2024-03-31") == """
      == High temperature: mean absolute error (and bias), in °C

      Predictions that aren't scored
        2 awaiting the readings of the day before issue

      == Low temperature: mean absolute error (and bias), in °C

      Predictions that aren't scored
        1 awaiting the readings of the day before issue

      == Rain: Brier score (and bias, in percentage points)

      No predictions.

      """
    expect output_of("verdict ledger --allow-missing 3 --by forecaster") == """
      element  forecaster  cases  weeks    gain  margin  verdict
      high     Ann             2      1   +0.50       -  too few
      high     Bo              3      1   +0.33       -  too few
      high     (all)           5      1   +0.40       -  too few
      low      Bo              1      1   +1.00       -  too few
      low      (all)           1      1   +1.00       -  too few
      rain     Ann             1      1  +0.320       -  too few
      rain     Bo              1      1  +0.080       -  too few
      rain     (all)           2      1  +0.200       -  too few

      """
  })
}

test "a late reading takes its gap's place, and a run still counts only whole days" with scenarios {
  with_ledger(spring(), () => {
    expect_untouched("ledger", () => { _ = output_of("report ledger --allow-missing 3") })

    write_file(
      "late.csv",
      observation_header
        + "FLO,2024-03-27T14:00:00Z,2024-03-31T23:00:00Z,11,0\n"
        + "FLO,2024-03-29T00:00:00Z,2024-03-31T23:00:00Z,4,0\n",
    )
    expect output_of("run ledger --observations late.csv") == summary(settled: 4)
    expect output_of("report ledger --allow-missing 3") == """
      == High temperature: mean absolute error (and bias), in °C

      Forecasts that were edited
      place   ahead  cases        edited     automatic     yesterday  won  lost   edits
      Bergen      1      2  0.50 (+0.50)  2.50 (-0.50)  2.00 (-2.00)    2     0  helped
      Bergen      2      3  1.33 (+0.67)  1.33 (-1.33)  3.00 (-2.33)    1     2    tied
      Bergen      3      1  1.00 (+1.00)  2.00 (+2.00)  4.00 (-4.00)    1     0  helped
      Bergen    all      6  1.00 (+0.67)  1.83 (-0.50)  2.83 (-2.50)    4     2  helped

      == Low temperature: mean absolute error (and bias), in °C

      Forecasts that were edited
      place   ahead  cases        edited     automatic     yesterday  won  lost   edits
      Bergen      1      1  1.00 (-1.00)  2.00 (-2.00)  1.00 (+1.00)    1     0  helped

      Forecasts that were left alone
      place   ahead  cases     automatic     yesterday
      Bergen      1      1  1.00 (-1.00)  1.00 (-1.00)
      Bergen      2      3  1.00 (+1.00)  2.33 (-2.33)
      Bergen      3      1  1.00 (-1.00)  3.00 (-3.00)
      Bergen    all      5  1.00 (+0.20)  2.20 (-2.20)

      == Rain: Brier score (and bias, in percentage points)

      Forecasts that were edited
      place   ahead  cases         edited      automatic       yesterday  won  lost   edits
      Bergen      2      1  0.040 (-20.0)  0.360 (-60.0)  1.000 (-100.0)    1     0  helped
      Bergen      3      1  0.010 (+10.0)  0.090 (+30.0)   0.000  (+0.0)    1     0  helped
      Bergen    all      2  0.025  (-5.0)  0.225 (-15.0)   0.500 (-50.0)    2     0  helped

      How often each stated chance came true
      chance      edited  automatic (same cases)  automatic (left alone)
      10%     0/1   0.0%                       -                       -
      30%              -              0/1   0.0%                       -
      40%              -              1/1 100.0%                       -
      80%     1/1 100.0%                       -                       -

      """
  })
}

test "only the report and the verdict allow missing hours, and only 0 to 3" with scenarios {
  with_oslo(() => {
    for command in ["report ledger", "verdict ledger"] {
      for hours in ["4", "-1", "1.5", "one", "''", ""] {
        printed = run_command("{command} --allow-missing {hours}")
        expect (printed.exit_code, printed.stdout) == (2, "")
      }
    }

    for command in ["run ledger", "days ledger Oslo"] {
      expect run_command("{command} --allow-missing 0").exit_code == 2
    }
  })
}

test "rain awaits a gap in its day or its yesterday, even if other hours were wet" with scenarios {
  with_oslo(() => {
    (day, reason, scores) = each(
      ("2020-01-10", "a complete day of readings", "0.490 (-70.0)  1.000 (-100.0)"),
      ("2020-01-08", "the readings of the day before issue", "0.090 (+30.0)  1.000 (+100.0)"),
    )
    correction = "2020-01-12T00:00:00Z,2"
    write_file("gap.csv", "{observation_header}ENGM,{day}T12:00:00Z,{correction},\n")
    expect output_of("run ledger --observations weather.csv --observations gap.csv")
      == summary(settled: 2)
    expect output_of("report ledger --allow-missing 3")
      .ends_with("points)\n\nPredictions that aren't scored\n  2 awaiting {reason}\n")

    write_file("shower.csv", "{observation_header}ENGM,{day}T13:00:00Z,{correction},0.2\n")
    expect output_of("run ledger --observations shower.csv") == summary()
    for option in ["", " --allow-missing 1"] {
      expect output_of("report ledger{option}")
        .ends_with("points)\n\nPredictions that aren't scored\n  2 awaiting {reason}\n")
    }

    write_file("filled.csv", "{observation_header}ENGM,{day}T12:00:00Z,2020-01-13T00:00:00Z,2,0\n")
    expect output_of("run ledger --observations filled.csv") == summary(settled: 1)
    expect output_of("report ledger --allow-missing 1").contains(scores)
  })
}

test "a closed pipe ends a report as it does other commands" with scenarios {
  with_oslo(() => {
    process = start_command(each("report ledger", "verdict ledger"))
    process.close_output()
    expect process.wait_for_exit(1m) == 141
  })
}

// The files of a world, or of a part of one.
fn batch_of(world: World, printed: Text, edit rng: random.Rng, towns: [Town] = Town.all) -> Batch {
  Batch {
    places: model.places_file(towns, edit rng),
    forecasts: world.forecasts_file(edit rng),
    readings: world.observations_file(edit rng),
    summary: printed,
  }
}

// Returns a world that has lost about one reading in `rarity`, and the batch that loads it.
fn world_with_gaps(rarity: Int, edit rng: random.Rng) -> (World, Batch) {
  var world = model.random_world(edit rng)
  world.observations.retain(_ => rng.below(rarity) > 0)
  (world, batch_of(world, model_output.summary(World {}, world), edit rng))
}

fn expect_report_and_verdicts(world: World, focus: Focus) {
  expect model_output.squeezed(output_of(focus.command("report ledger")))
    == model_output.report(world, focus)

  edits = model_verdict.edits_in(world, focus)
  for heading in ["ahead", "place", "forecaster"] {
    expect model_output.squeezed(output_of(focus.command("verdict ledger --by {heading}")))
      == model_verdict.lines(edits, heading)
  }
}

test "each summary, report and verdict matches the model, as rows arrive in any order" (seed: u64)
    with scenarios {
  on_machine(() => {
    var rng = random.new(seed), towns = Town.all.map(town => town), known = World {}
    rng.shuffle(edit towns)
    world = model.random_world(edit rng)
    for run, part in world.dealt(towns, runs: 4, edit rng) {
      later = World {
        issues: known.issues + part.issues,
        observations: known.observations + part.observations,
      }

      batch =
        batch_of(part, model_output.summary(known, later), edit rng, towns.first_items(run + 1))
      batch.load("--observations readings.csv --forecasts forecasts.csv --places places.csv")
      expect_report_and_verdicts(later, Focus {})
      known = later
    }

    // Loading it all again changes nothing.
    again = batch_of(world, summary(), edit rng)
    expect_untouched("ledger", () => again.load())

    (town, day, ahead) = (towns[rng.below(3)], rng.between(2, 3), rng.below(3))
    for focus in [Focus { town }, Focus { day }, Focus { ahead }, Focus { town, day, ahead }] {
      expect_report_and_verdicts(world, focus)
    }
  })
}

test "each allowance matches the model, where stations drop a few hours a day" (seed: u64)
    with scenarios {
  var rng = random.new(seed)
  (world, batch) = world_with_gaps(rarity: 12, edit rng)
  with_ledger(batch, () => {
    for allow_missing in 0..=3 { expect_report_and_verdicts(world, Focus { allow_missing }) }

    (town, day, ahead) = (Town.all[rng.below(3)], rng.between(2, 3), rng.below(3))
    expect_report_and_verdicts(world, Focus { town, day, ahead, allow_missing: rng.between(1, 3) })
  })
}

// What the report and the verdict print about rain, which comes last in each.
fn rain_answers(focus: Focus) -> List<List<Text>> {
  ["report ledger", "verdict ledger --by place"].map(command => {
    lines = model_output.squeezed(output_of(focus.command(command)))
    first = lines.find_where(line => line.starts_with("== Rain") or line.starts_with("rain "))
      else panic("rain is always shown")
    copy lines[first..]
  })
}

test "no answer about rain depends on the allowance" (seed: u64) with scenarios {
  var rng = random.new(seed)
  (_, batch) = world_with_gaps(rarity: 40, edit rng)
  with_ledger(batch, () => {
    strict = rain_answers(Focus {})
    for allow_missing in 0..=3 { expect rain_answers(Focus { allow_missing }) == strict }
  })
}

test "an allowance scores a day's temperatures, while its rain awaits every hour" with scenarios {
  with_ledger(june(), () => {
    expect output_of("report ledger --allow-missing 3") == """
      == High temperature: mean absolute error (and bias), in °C

      Forecasts that were edited
      place   ahead  cases        edited     automatic     yesterday  won  lost   edits
      Bergen      1      3  1.00 (+1.00)  1.67 (+0.33)  1.00 (+0.33)    2     1  helped
      Bergen      3      1  1.00 (-1.00)  2.00 (-2.00)  2.00 (-2.00)    1     0  helped
      Bergen    all      4  1.00 (+0.50)  1.75 (-0.25)  1.25 (-0.25)    3     1  helped

      == Low temperature: mean absolute error (and bias), in °C

      No predictions.

      == Rain: Brier score (and bias, in percentage points)

      Forecasts that were edited
      place   ahead  cases         edited      automatic      yesterday  won  lost  edits
      Bergen      3      1  0.160 (+40.0)  0.090 (+30.0)  0.000  (+0.0)    0     1   hurt

      How often each stated chance came true
      chance      edited  automatic (same cases)  automatic (left alone)
      30%              -              0/1   0.0%                       -
      40%     0/1   0.0%                       -                       -

      Predictions that aren't scored
        4 awaiting a complete day of readings
        2 awaiting the readings of the day before issue

      """
    expect output_of("verdict ledger --allow-missing 1") == """
      element  ahead  cases  weeks    gain  margin  verdict
      high     1          3      1   +0.67       -  too few
      high     3          1      1   +1.00       -  too few
      high     (all)      4      1   +0.75       -  too few
      low      (all)      0      0       -       -  too few
      rain     3          1      1  -0.070       -  too few
      rain     (all)      1      1  -0.070       -  too few

      """
  })
}
