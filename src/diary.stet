// Lists a place's local days, to show what was observed and which readings are still awaited.
import time { Date }
import unicode
import zone { Zone }
import ./calendar { Hour }
import ./elements { Value }
import ./ledger { Ledger, Place }
import ./stations { Station }

// The dates that were forecast, and those that the yesterday rival repeats.
fn awaited_dates(place: Place, local: Zone) -> Set<Date> {
  var dates = Set<Date>()
  for date, day in place.days {
    dates.add(date)
    issues = day.automatic.forecasts + day.edited.forecasts
    dates.extend(issues.filter_map(forecast => calendar.yesterday_at(forecast.issued, local)))
  }

  dates
}

fn temperature_cell(observed: Value?) -> Text {
  if observed is some(value) { "{value}" } else { "-" }
}

fn rain_cell(station: Station, hours: [Hour]) -> Text {
  outcome = station.observed(:rain, hours) else return "-"
  amount = station.rainfall(hours) else panic("a wet or dry day has all its rain")
  "{amount} {if outcome == elements.wet { "wet" } else { "dry" }}"
}

fn gaps_cell(station: Station, hours: [Hour]) -> Text {
  gaps = hours.filter(hour => station.temperature(hour) is none or station.rain(hour) is none)
  first = gaps.first() else return "none"
  "{gaps.size}, the first ending {zone.format("%FT%TZ", calendar.end_of(first))}"
}

pub fn text(kept: Ledger, place: Place) -> Text {
  local = place.site.local_zone()
  station = kept.station_at(place.site)
  var rows: List<List<Text>> = [
    ["date", "hours", "high °C", "low °C", "rain mm", "incomplete hours"],
  ]
  for date in station.dates(local).union(awaited_dates(place, local)).keys().sorted() {
    hours = calendar.hours_of(date, local)
    rows.push([
      "{date}",
      "{hours.size}",
      temperature_cell(station.observed(:high, hours)),
      temperature_cell(station.observed(:low, hours)),
      rain_cell(station, hours),
      gaps_cell(station, hours),
    ])
  }

  unicode.format_table(rows, [:left, :right, :right, :right, :right, :left])
}
