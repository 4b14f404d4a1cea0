// Short ways to write values in tests.
import time { Date }
import tzdata
import zone { Zone }
import ./cases { Case, Pair }
import ./elements { Value }
import ./forecasts { Prediction }

pub const place_header = "place,station,zone\n"
pub const forecast_header = "place,date,source,issued,high_c,low_c,rain_percent\n"
pub const named_header = "place,date,source,issued,high_c,low_c,rain_percent,forecaster\n"
pub const observation_header = "station,hour_ending,reported,temp_c,rain_mm\n"

pub fn at(text: Str) -> Moment { time.parse(text) else panic("not a time") }
pub fn on(text: Str) -> Date { Date.parse(text) else panic("not a date") }
pub fn zone_named(name: Str) -> Zone { tzdata.load(name) else panic("not a zone") }

fn said(value: Value) -> Prediction { Prediction { issued: Moment.epoch(), value } }

pub fn case_of(automatic: Value, edited: Value?, yesterday: Value, observed: Value) -> Case {
  pair = Pair { automatic: said(automatic), edited: edited.map(value => said(value)) }
  Case { pair, days_ahead: 1, yesterday, observed }
}
