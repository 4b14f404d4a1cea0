// What each of the three kinds of row means for the ledger. After a failure, the ledger has some of
// the file's rows, and mustn't be saved.
import csv
import time
import ./calendar { ForecastDate }
import ./csv_file { bad_line, each_row }
import ./elements { Percent, Value }
import ./forecasts { Forecast, Source }
import ./ledger { Ledger, Name, Site }
import ./stations { HourlyRain, Reading }

// A time that states its offset. A plain Moment would read a local time as UTC, which could make a
// late forecast look timely.
data Stamp { moment: Moment }

Stamp is Shown {
  fn text(self) -> Text { time.format(@moment) }
}

Stamp is FromText {
  misfit = "must be a time with an offset, such as 2026-01-09T06:00:00Z"

  fn read(text: Str) -> Stamp? { Stamp { moment: try time.parse(text) } }
}

data PlaceRow { place: Name, station: Name, zone: Text }
PlaceRow is csv.Csv

data ForecastRow {
  place: Name,
  date: ForecastDate,
  source: Source,
  issued: Stamp,
  high_c: Value?,
  low_c: Value?,
  rain_percent: Percent?,
  forecaster: Text?,  // As a Name, a cell of unusual white space would refuse its row.
}

ForecastRow is csv.Csv

data ObservationRow {
  station: Name,
  hour_ending: Stamp,
  reported: Stamp,
  temp_c: Value?,
  rain_mm: HourlyRain?,
}

ObservationRow is csv.Csv

// `listed` has the places that this run has read so far. A run may amend what earlier runs stored,
// but its own rows have to agree, since nothing says which of them is meant.
pub fn add_places(
  edit kept: Ledger,
  edit listed: Map<Name, Site>,
  contents: [u8],
  may_amend: Bool = false,
) {
  // No refusal is passed over. Each kind of file claims that, for the proof about a whole run.
  claim if succeeds {
    csv_file.whole_lines never failed and Ledger.add_place never failed
  }

  each_row<PlaceRow>(contents, (row, line) => {
    site = Site { station: row.station, zone_name: row.zone }
    if listed.get_or_insert(row.place, site) != site {
      fail bad_line(line, "an earlier row of this run gives this place another station or zone")
    }

    kept.add_place(row.place, site, may_amend) catch e { fail bad_line(line, e.message) }
  })
}

// Returns how many of the forecasts were new.
pub fn add_forecasts(edit kept: Ledger, contents: [u8]) -> Int {
  claim if succeeds {
    csv_file.whole_lines never failed and Ledger.add_forecast never failed
  }

  var added = 0
  each_row<ForecastRow>(contents, optional_columns: ["forecaster"], (row, line) => {
    forecast = Forecast {
      issued: row.issued.moment,
      high: row.high_c,
      low: row.low_c,
      rain_chance: row.rain_percent,
    }

    forecaster = Name.of(row.forecaster else "")
    is_new = kept.add_forecast(row.place, row.date, row.source, forecast, forecaster) catch e {
      fail bad_line(line, e.message)
    }

    if is_new { added += 1 }
  })

  added
}

pub fn add_observations(edit kept: Ledger, contents: [u8], now: Moment) {
  claim if succeeds {
    csv_file.whole_lines never failed and Ledger.add_reading never failed
  }

  each_row<ObservationRow>(contents, (row, line) => {
    (ended, reported) = (row.hour_ending.moment, row.reported.moment)
    hour = calendar.hour_ending(ended)
      else fail bad_line(line, "hour_ending must be on a whole hour of UTC")
    if reported < ended { fail bad_line(line, "it was reported before its hour ended") }

    // No correction could replace a reading that claims to come from the future.
    if reported > now { fail bad_line(line, "its reported time is in the future") }

    reading = Reading { reported, temperature: row.temp_c, rain: row.rain_mm }
    kept.add_reading(row.station, hour, reading) catch e { fail bad_line(line, e.message) }
  })
}
