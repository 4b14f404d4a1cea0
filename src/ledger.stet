// Everything that's kept between runs. It holds only what was issued and observed. Scores are
// always worked out from that, so a correction has no old contribution to take back.
import bytes { Bytes }
import time { Date }
import tzdata
import zone { Zone }
import ./calendar { ForecastDate, Hour }
import ./cases { Settlement }
import ./elements { Element }
import ./forecasts { DayForecasts, Forecast, Source }
import ./stations { Reading, Station }

pub type Name = Text where not it.is_blank(), "can't be blank"

// Where a place's weather is observed, and whose calendar it keeps.
pub data Site { station: Name, zone_name: Text }

pub fn Site.local_zone(self) -> Zone {
  tzdata.load(@zone_name) else panic("a zone is checked when its place is added")
}

pub data Place { site: Site, days: Map<ForecastDate, DayForecasts> }

pub type Ledger { pub readonly places: Map<Name, Place>, stations: Map<Name, Station> }
pub Ledger is Bytes { is_saved = true }

pub table Refusal      | message: Str {
  unknown_zone         | "the zone must be an IANA name, such as Europe/Oslo"
  changed_place        | "this place has another station or zone; --amend-places rescores it with these"
  unknown_place        | "there's no such place; add it with --places"
  unknown_station      | "no place has this station; add one with --places"
  conflicting_forecast | "a different forecast has the same place, date, source and issue time"
  conflicting_reading  | "a different reading of this hour was reported at the same time"
}

pub fn Ledger.new() -> Ledger { Ledger { places: Map(), stations: Map() } }

pub fn Ledger.add_place(edit self, name: Name, site: Site, may_amend: Bool = false) {
  if tzdata.load(site.zone_name) is none { fail Refusal.unknown_zone }
  edit place = @places.get_or_insert(name, Place { site, days: Map() })
  if place.site != site and not may_amend { fail Refusal.changed_place }
  place.site = site
  if not @stations.has(site.station) { @stations[site.station] = Station() }
}

// Returns false if the forecast was here already.
pub fn Ledger.add_forecast(
  edit self,
  name: Name,
  date: ForecastDate,
  source: Source,
  forecast: Forecast,
) -> Bool {
  edit place = @places.get(name) else fail Refusal.unknown_place
  edit day = place.days.get_or_insert(date, DayForecasts())
  day.add(source, forecast) catch _ { fail Refusal.conflicting_forecast }
}

pub fn Ledger.add_reading(edit self, name: Name, hour: Hour, reading: Reading) {
  edit station = @stations.get(name) else fail Refusal.unknown_station
  station.record(hour, reading) catch _ { fail Refusal.conflicting_reading }
}

pub fn Ledger.station_of(self, place: Place) -> read Station {
  @stations.get(place.site.station) else panic("a station is added with its place")
}

// Settles one element on each date that was forecast for the place.
pub fn Ledger.settle(self, place: Place, element: Element) -> List<(Date, Settlement)> {
  local = place.site.local_zone()
  weather = @station_of(place).daily(element, local)
  place.days.map((date, day) => {
    automatic = day.automatic.predictions(element)
    (date, cases.settle(automatic, day.edited.predictions(element), date, local, weather))
  })
}
