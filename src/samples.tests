// Short ways to write values in tests.
import time { Date }
import tzdata
import zone { Zone }
import ./calendar
import ./cases { Case, Pair }
import ./elements { Value }
import ./forecasts { Prediction }
import ./ledger { Ledger, Name }
import ./stations { HourlyRain, Reading }

pub const place_header = "place,station,zone\n"
pub const forecast_header = "place,date,source,issued,high_c,low_c,rain_percent\n"
pub const named_header = "place,date,source,issued,high_c,low_c,rain_percent,forecaster\n"
pub const observation_header = "station,hour_ending,reported,temp_c,rain_mm\n"

pub fn at(text: Str) -> Moment { time.parse(text) else panic("not a time") }
pub fn on(text: Str) -> Date { Date.parse(text) else panic("not a date") }
pub fn zone_named(name: Str) -> Zone { tzdata.load(name) else panic("not a zone") }

// Returns a file of readings, of which the first ends at `first_end`. `cells` takes an hour's
// offset from that one, and returns its temperature and rain as in "2,0.5", or none to leave out
// its row.
pub fn readings_file(station: Str, first_end: Str, hours: Int, cells: fn(Int) -> Text?) -> Text {
  var text: Text = observation_header
  for offset in 0..hours {
    end = zone.format("%FT%TZ", at(first_end) + 1h * offset)
    if cells(offset) is some(values) { text.add("{station},{end},{end},{values}\n") }
  }

  text
}

// Stores hourly readings, of which the first ends at `first_end`. `measured` takes an hour's offset
// from that one, and returns its temperature and rain.
pub fn fill_station(
  edit kept: Ledger,
  station: Name,
  first_end: Moment,
  hours: Int,
  measured: fn(Int) -> (Value?, HourlyRain?),
) {
  first = calendar.hour_ending(first_end) else panic("not a whole hour")
  for offset in 0..hours {
    (temperature, rain) = measured(offset)
    hour = first + offset
    kept.add_reading(station, hour, Reading { reported: calendar.end_of(hour), temperature, rain })
  }
}

fn said(value: Value) -> Prediction { Prediction { issued: Moment.epoch(), value } }

pub fn case_of(automatic: Value, edited: Value?, yesterday: Value, observed: Value) -> Case {
  pair = Pair { automatic: said(automatic), edited: edited.map(value => said(value)) }
  Case { pair, days_ahead: 1, yesterday, observed }
}
