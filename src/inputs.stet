// Reads the three kinds of CSV file into a ledger. After a failure, the ledger has some of the
// file's rows, and mustn't be saved.
import csv
import system
import time
import ./calendar { ForecastDate }
import ./elements { Percent, Value }
import ./forecasts { Forecast, Source }
import ./ledger { Ledger, Name, Site }
import ./stations { HourlyRain, Reading }

// The message begins with the line at fault, unless the whole file is.
pub data BadInput { message: Text }

// A time that states its offset. A plain Moment would read a local time as UTC, which could make a
// late forecast look timely.
data Stamp { moment: Moment }

Stamp is Shown {
  fn text(self) -> Text { time.format(@moment) }
}

Stamp is FromText {
  misfit = "must be a time with an offset, such as 2026-01-09T06:00:00Z"

  fn read(text: Str) -> Stamp? { Stamp { moment: try time.parse(text) } }
}

data PlaceRow { place: Name, station: Name, zone: Text }
PlaceRow is csv.Csv

data ForecastRow {
  place: Name,
  date: ForecastDate,
  source: Source,
  issued: Stamp,
  high_c: Value?,
  low_c: Value?,
  rain_percent: Percent?,
  forecaster: Text?,  // As a Name, a cell of unusual white space would refuse its row.
}

ForecastRow is csv.Csv

const optional_columns: [Str] = ["forecaster"]

data ObservationRow {
  station: Name,
  hour_ending: Stamp,
  reported: Stamp,
  temp_c: Value?,
  rain_mm: HourlyRain?,
}

ObservationRow is csv.Csv

fn bad_line(line: Int, reason: Str) -> BadInput { BadInput { message: "line {line}: {reason}" } }

// Returns a file's text up to its last line break. Only white space may follow that, since nothing
// else shows that a line is whole: 70 that's cut to 7 is still a number. This works on bytes
// because a cut can fall inside a letter.
pub fn whole_lines(contents: [u8]) -> Str {
  // No part of a line is passed on, and nothing but white space is left out.
  claim if succeeds {
    contents.starts_with(result)
      and (result.is_empty() or result.ends_with("\n"))
      and contents[result.size..].utf8() is some(left_out)
      and left_out.is_blank()
  }

  // Text that ends with a line break is passed on in full.
  claim if contents.utf8() is not none and contents.ends_with("\n") {
    succeeds and result.bytes == contents
  }

  end = if contents.find_last('\n') is some(at) { at + 1 } else { 0 }
  text = contents[..end].utf8() else fail BadInput { message: "it isn't UTF-8 text" }
  if contents[end..].utf8() is some(rest) and rest.is_blank() { return text }

  fail bad_line(
    text.count("\n") + 1,
    "the file may have been cut short; if it's whole, add a line break at its end",
  )
}

// Each of the row's columns has to be there once, or at most once if it's optional. Other columns
// may have any names.
fn check_headings<Row: csv.Csv>(headings: [Text], line: Int) {
  for column in csv.column_names<Row>() {
    count = headings.count(heading => heading.trim() == column)
    if count == 0 and not optional_columns.has(column) {
      fail bad_line(line, "there's no column named {column}")
    }

    if count > 1 { fail bad_line(line, "two columns have the same name") }
  }
}

fn decode<Row: csv.Csv + Owned>(reader: csv.LineReader) -> Row {
  options = csv.RecordOptions { allow_missing: optional_columns, trim_cells: true }
  reader.decode<Row>(options) catch e {
    hint = if e.hint.is_empty() { "" } else { " ({e.hint})" }
    fail bad_line(e.line, "{e.column.trim()}: {e.message}{hint}")
  }
}

const padding = ascii_set(" \t")

// Takes a line that ends inside a quoted cell. Returns whether that cell opened on this line with a
// quote that could be a whole cell, as a ditto mark is. Read as CSV, it would swallow the next row.
fn opens_like_ditto(line: Str) -> Bool {
  // A cell's own quotes are doubled, so the one that opened it is the last that isn't.
  var unread = line
  while unread.find_last('"') is some(at) {
    if not line[..at].ends_with("\"") {
      rest = line[line.skip(at + 1, padding)..]
      return rest.starts_with(",") or rest is "\n" | "\r\n"
    }

    unread = line[..at - 1]
  }

  false
}

fn each_row<Row: csv.Csv + Owned>(contents: [u8], handle: fn(Row, Int) fails BadInput) {
  var reader = csv.named_line_reader_with(csv.Options {
    header_rules: csv.HeaderRules { duplicate_names: :first },
    max_row_bytes: system.no_limit,
  })

  for index, line in whole_lines(contents).trim_prefix("\u{feff}").split_inclusive('\n') {
    had_headings = not reader.names.is_empty()

    // The reader counts an empty line and skips it, but would take spaces for a row.
    match reader.add_line(if line.is_blank() and not reader.is_mid_row() { "" } else { line }) {
      :row => if not reader.row.all(cell => cell.is_blank()) {
        handle(decode<Row>(reader), reader.line)
      }
      :need_input if reader.is_mid_row() => if opens_like_ditto(line) {
        fail bad_line(index + 1, "a quote isn't closed on its line, and may be a ditto mark")
      }
      :need_input => if not had_headings and not reader.names.is_empty() {
        check_headings<Row>(reader.names, reader.line)
      }
      :invalid(kind) => fail bad_line(reader.error_line(), "{kind.message()}")
    }
  }

  if reader.end() is :invalid(kind) { fail bad_line(reader.error_line(), "{kind.message()}") }
  if reader.names.is_empty() { check_headings<Row>([], line: 1) }
}

// `listed` has the places that this run has read so far. A run may amend what earlier runs stored,
// but its own rows have to agree, since nothing says which of them is meant.
pub fn add_places(
  edit kept: Ledger,
  edit listed: Map<Name, Site>,
  contents: [u8],
  may_amend: Bool = false,
) {
  each_row<PlaceRow>(contents, (row, line) => {
    site = Site { station: row.station, zone_name: row.zone }
    if listed.get_or_insert(row.place, site) != site {
      fail bad_line(line, "an earlier row of this run gives this place another station or zone")
    }

    kept.add_place(row.place, site, may_amend) catch e { fail bad_line(line, e.message) }
  })
}

// Returns how many of the forecasts were new.
pub fn add_forecasts(edit kept: Ledger, contents: [u8]) -> Int {
  var added = 0
  each_row<ForecastRow>(contents, (row, line) => {
    forecast = Forecast {
      issued: row.issued.moment,
      high: row.high_c,
      low: row.low_c,
      rain_chance: row.rain_percent,
    }

    forecaster = Name.of(row.forecaster else "")
    is_new = kept.add_forecast(row.place, row.date, row.source, forecast, forecaster) catch e {
      fail bad_line(line, e.message)
    }

    if is_new { added += 1 }
  })

  added
}

pub fn add_observations(edit kept: Ledger, contents: [u8], now: Moment) {
  each_row<ObservationRow>(contents, (row, line) => {
    (ended, reported) = (row.hour_ending.moment, row.reported.moment)
    hour = calendar.hour_ending(ended)
      else fail bad_line(line, "hour_ending must be on a whole hour of UTC")
    if reported < ended { fail bad_line(line, "it was reported before its hour ended") }

    // No correction could replace a reading that claims to come from the future.
    if reported > now { fail bad_line(line, "its reported time is in the future") }

    reading = Reading { reported, temperature: row.temp_c, rain: row.rain_mm }
    kept.add_reading(row.station, hour, reading) catch e { fail bad_line(line, e.message) }
  })
}
