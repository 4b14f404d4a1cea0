import ./csv_file { BadInput }
import ./samples { at, forecast_header, named_header, observation_header, on }

fn with_oslo() -> Ledger {
  var kept = Ledger(), listed = Map<Name, Site>()
  add_places(
    edit kept,
    edit listed,
    "zone, place, station, note\r\nEurope/Oslo, Oslo, ENGM, airport\r\n,,,\r\n",
  )
  kept
}

// Each of these ends the last row, and returns why the rows were refused, or "" if they weren't.
fn forecast_refusal(rows: Str) -> Text {
  var kept = with_oslo()
  text = "{forecast_header}{rows}\n"
  _ = add_forecasts(edit kept, text) catch e { return e.message }
  ""
}

fn observation_refusal(rows: Str) -> Text {
  var kept = with_oslo()
  text = "{observation_header}{rows}\n"
  add_observations(edit kept, text, at("2026-02-01T00:00:00Z")) catch e { return e.message }
  ""
}

test "a blank cell is missing, and not zero" {
  var kept = with_oslo()
  text = "{observation_header}ENGM,1970-01-01T01:00:00Z,1970-01-01T01:00:00Z,3.5, \n"
  add_observations(edit kept, text, at("2026-02-01T00:00:00Z"))
  station = kept.station_at(kept.places["Oslo"].site)
  expect station.temperature(0) == 3.5
  expect station.rain(0) is none
}

test "a file needs its columns, even if it has no rows" {
  var kept = Ledger(), listed = Map<Name, Site>()
  expect add_places(edit kept, edit listed, each("", "name,station,zone\n")) fails BadInput {
    message: "line 1: there's no column named place",
  }
}

test "a bad forecast is refused with its line" {
  start = "Oslo,2026-01-10,edited,2026-01-09T06:00:00"
  expect forecast_refusal("{start}Z,1,,30\n{start}Z,1.0,,30") == ""
  expect forecast_refusal("{start}Z,1,,30\n{start}Z,2,,30")
    == "line 3: a different forecast has the same place, date, source and issue time"
  expect forecast_refusal("{start},1,,30").contains("must be a time with an offset")
  expect forecast_refusal("{start}Z,80,,30").contains("must be from -95 to 65 degrees Celsius")
  expect forecast_refusal("{start}Z,1,,{each("101", "-1", "0.3")}").contains("rain_percent")
  expect forecast_refusal("{start}Z,1").starts_with("line 2")
  expect forecast_refusal("Oslo,9999-12-31,edited,2026-01-09T06:00:00Z,1,,").contains("year 9999")
}

test "a bad observation is refused with its line" {
  start = "ENGM,2026-01-09T06:00:00Z"
  expect observation_refusal("{start},2026-01-09T06:00:00Z,1,0") == ""
  expect observation_refusal("{start},2026-01-09T05:59:59Z,1,0")
    == "line 2: it was reported before its hour ended"
  expect observation_refusal("{start},2062-01-09T06:00:00Z,1,0")
    == "line 2: its reported time is in the future"
  expect observation_refusal("ENGM,2026-01-09T05:50:00Z,2026-01-09T06:00:00Z,1,0")
    == "line 2: hour_ending must be on a whole hour of UTC"
  expect observation_refusal("{start},2026-01-09T06:00:00Z,{each("-99", "99.9", "NaN")},0")
    .contains("temp_c")
  expect observation_refusal("{start},2026-01-09T06:00:00Z,1,{each("-1", "999", "M")}")
    .contains("rain_mm")
}

test "a row that names nothing in the ledger, or contradicts it, is refused with its line" {
  times = "2026-01-09T06:00:00Z,2026-01-09T06:00:00Z"
  expect observation_refusal("ENGM,{times},1,0\nENGM,{times},{each("2,0", "1,0.001", "1,", ",0")}")
    == "line 3: a different reading of this hour was reported at the same time"
  expect observation_refusal("engm,{times},1,0")
    == "line 2: no place has this station; add one with --places"
  expect forecast_refusal("oslo,2026-01-10,edited,2026-01-09T06:00:00Z,1,,")
    == "line 2: there's no such place; add it with --places"
}

test "each range takes its ends, and nothing beyond them or finer" {
  reading = "ENGM,2026-02-01T00:00:00Z,2026-02-01T00:00:00Z"
  expect observation_refusal("{reading},-95,0") == ""
  expect observation_refusal("{reading},65,500") == ""
  for degrees in ["-95.01", "65.01", "1.001"] {
    expect observation_refusal("{reading},{degrees},0").starts_with("line 2: temp_c")
  }

  // Rounding 0.1999 would make a dry day wet.
  for millimeters in ["-0.001", "500.001", "0.1999"] {
    expect observation_refusal("{reading},1,{millimeters}").starts_with("line 2: rain_mm")
  }

  for percent in [0, 100] {
    expect forecast_refusal("Oslo,2026-01-10,edited,2026-01-09T06:00:00Z,65,-95,{percent}") == ""
  }
}

test "a column that's there twice is refused, since either could be meant" {
  var kept = Ledger(), listed = Map<Name, Site>()
  expect add_places(
    edit kept,
    edit listed,
    "place,station,zone,{each("zone", " zone")}\n",
  ) fails BadInput { message: "line 1: two columns have the same name" }
}

test "other columns are ignored, even if they share a name" {
  var kept = with_oslo()
  text = "station,hour_ending,reported,temp_c,flag,rain_mm,flag\n"
    + "ENGM,1970-01-01T01:00:00Z,1970-01-01T01:00:00Z,3.5,ok,0.4,estimated\n"
  add_observations(edit kept, text, at("2026-02-01T00:00:00Z"))
  station = kept.station_at(kept.places["Oslo"].site)
  expect station.temperature(0) == 3.5
  expect station.rain(0) == 0.4
}

test "a line of spaces is skipped, as an empty one is" {
  expect forecast_refusal("Oslo,2026-01-10,edited,2026-01-09T06:00:00Z,1,,\n  \n") == ""
}

test "broken CSV is refused with its line" {
  start = "\n \nOslo,2026-01-10,edited,2026-01-09T06:00:00Z,1"
  expect forecast_refusal("{start},,\"30\n\n") == "line 4: a quote isn't closed"
  expect forecast_refusal("{start},,3\"0\n") == "line 4: an unquoted cell contains a quote"
  expect forecast_refusal("{start},,30\r\r") == "line 4: a CR isn't followed by an LF"
  expect forecast_refusal("{start}{each(",", ",,,", ",,,5")}\n")
    == "line 4: a row has a different number of cells than the header"
}

const one_edit = "Oslo,2026-01-10,edited,2026-01-09T06:00:00Z,1,,30"

// Loads the rows, and returns the name that `one_edit` then has.
fn forecaster_after(rows: Str) -> Name? {
  var kept = with_oslo()
  _ = add_forecasts(edit kept, "{named_header}{rows}\n")
  kept.places["Oslo"].forecasters.get((on("2026-01-10"), at("2026-01-09T06:00:00Z")))
}

test "a forecaster's name is trimmed, and a blank gives none" {
  blank = each("", " \t", "\"\u{a0}\n\"", "\u{a0}")
  expect forecaster_after("{one_edit},{blank}") is none
  expect forecaster_after("{one_edit},{blank}\n{one_edit}, Ann Li \n{one_edit},Ann Li") == "Ann Li"
  expect forecaster_after("{one_edit},Ann\n{one_edit},{blank}") == "Ann"
}

test "a name on an automatic row is ignored, even if an edit has the same issue time" {
  automatic = one_edit.replace("edited", "automatic")
  expect forecaster_after("{one_edit},\n{automatic},model\n{automatic},other model") is none
  expect forecaster_after("{automatic},model\n{one_edit},Ann\n{automatic},model") == "Ann"
}

test "a name that starts with a line break can't be told from two ditto marks" {
  expect forecaster_after("{one_edit},\"\n\"") fails BadInput {
    message: "line 2: a quote isn't closed on its line, and may be a ditto mark",
  }
}

test "another name for an edit is refused with its line" {
  expect forecaster_after(
    "{one_edit},Ann\n{one_edit},\n{one_edit},{each("Bo", "ann")}"
  ) fails BadInput { message: "line 4: this edit already belongs to another forecaster" }
  expect forecaster_after("{one_edit},Ann\n{one_edit.replace("30", "40")},Bo") fails BadInput {
    message: "line 3: a different forecast has the same place, date, source and issue time",
  }
}

test "two forecaster columns refuse a file of forecasts, and no other kind" {
  var kept = Ledger(), listed = Map<Name, Site>()
  add_places(edit kept, edit listed, "place,station,zone,forecaster,forecaster\n")
  expect add_forecasts(edit kept, "{named_header.trim()}, forecaster\n") fails BadInput {
    message: "line 1: two columns have the same name",
  }
}

test "a forecast is refused just when its own high is below its own low" {
  degrees: [Value?; 5] = [none, -0.01, 0, 0.01, 9.5]
  (high, low) = (each(degrees), each(degrees))
  (source, issued) = (each("automatic", "edited"), each("09T06", "10T06"))
  cells = [high, low].map(value => if value is some(given) { "{given}" } else { "" }).join(",")
  start = "Oslo,2026-01-10,{source},2026-01"

  // The row between the others has a high below one's low, and a low above the other's high.
  expect forecast_refusal(
    "{start}-08T06:00:00Z,30,20,\n{start}-{issued}:00:00Z,{cells},\n{start}-08T07:00:00Z,-20,-30,"
  ) == if (high else 65) < (low else -95) { "line 3: its high is below its low" } else { "" }
}
