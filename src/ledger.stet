// Everything that's kept between runs. It holds only what was issued and observed. Scores are
// always worked out from that, so a correction has no old contribution to take back.
import bytes { Bytes }
import time { Date }
import tzdata
import zone { Zone }
import ./calendar { ForecastDate, Hour }
import ./elements { Element }
import ./forecasts { DayForecasts, Forecast, Source }
import ./stations { Reading, Station }

pub type Name = Text where not it.is_blank(), "can't be blank"

// Where a place's weather is observed, and whose calendar it keeps.
pub data Site { station: Name, zone_name: Text }

pub fn Site.local_zone(self) -> Zone {
  tzdata.load(@zone_name) else panic("a zone is checked when its place is added")
}

pub data Place {
  site: Site,
  days: Map<ForecastDate, DayForecasts>,
  // Who made each edit that has a name, by its date and issue time. Names are kept apart from the
  // forecasts, so that one that comes later makes no new forecast and revises no case.
  forecasters: Map<(Date, Moment), Name> = Map(),
}

pub spec fn Place.prediction_count(self, element: Element) -> Int {
  @days.entry_list().sum(
    day => day.value.automatic.prediction_count(element)
      + day.value.edited.prediction_count(element)
  )
}

pub type Ledger { pub readonly places: Map<Name, Place>, stations: Map<Name, Station> }
  // Each name belongs to a stored edit.
  claim every _, place in @places {
    every key, _ in place.forecasters {
      place.days.get(key.0) is some(day)
        and any stored in day.edited.forecasts { stored.issued == key.1 }
    }
  }

  // Nobody can hand off a bad edit: a stored name never changes or goes.
  claim every method {
    every name: Name, date: Date, issued: Moment {
      if (old self).forecaster(name, date, issued) is some(stored) {
        @forecaster(name, date, issued) == stored
      }
    }
  }

pub Ledger is Bytes { is_saved = true }

pub table Refusal      | message: Str {
  unknown_zone         | "the zone must be an IANA name, such as Europe/Oslo"
  changed_place        | "this place has another station or zone; --amend-places rescores it with these"
  unknown_place        | "there's no such place; add it with --places"
  unknown_station      | "no place has this station; add one with --places"
  conflicting_forecast | "a different forecast has the same place, date, source and issue time"
  high_below_low       | "its high is below its low"
  another_forecaster   | "this edit already belongs to another forecaster"
  conflicting_reading  | "a different reading of this hour was reported at the same time"
}

pub fn Ledger.new() -> Ledger { Ledger { places: Map(), stations: Map() } }

spec fn Ledger.has_forecast(
  self,
  name: Name,
  date: ForecastDate,
  source: Source,
  forecast: Forecast,
) -> Bool {
  @places.get(name) is some(place) and place.days.get(date) is some(day) and match source {
    :automatic => day.automatic.forecasts.has(forecast)
    :edited => day.edited.forecasts.has(forecast)
  }
}

spec fn Ledger.forecaster(self, name: Name, date: Date, issued: Moment) -> Name? {
  (try @places.get(name)).forecasters.get((date, issued))
}

pub spec fn Ledger.station(self, name: Name) -> Station? { @stations.get(name) }

spec fn Ledger.reading(self, station: Name, hour: Hour) -> Reading? {
  (try @stations.get(station)).reading(hour)
}

pub fn Ledger.add_place(edit self, name: Name, site: Site, may_amend: Bool = false) {
  spec known = (old @places).get(name)

  // No reading changes, whether its station is shared with this place or no longer used.
  claim every station: Name, hour: Hour {
    @reading(station, hour) == (old self).reading(station, hour)
  }

  claim every station, _ in old @stations { @stations.has(station) }

  // No place loses a forecast, and no other place changes.
  claim if known is some(was) {
    @places.get(name) is some(now) and identical(now.days, was.days)
  }

  claim every other: Name {
    other == name or identical(@places.get(other), (old @places).get(other))
  }

  // A place's site only changes when that's asked for.
  claim fails
    == (tzdata.load(site.zone_name) is none
      or (known is some(was) and was.site != site and not may_amend))
  claim if fails { identical(self, old self) }
  claim if succeeds {
    @places.get(name)?.site == site and @stations.has(site.station)
  }

  if tzdata.load(site.zone_name) is none { fail Refusal.unknown_zone }
  edit place = @places.get_or_insert(name, Place { site, days: Map() })
  if place.site != site and not may_amend { fail Refusal.changed_place }
  place.site = site
  if not @stations.has(site.station) { @stations[site.station] = Station() }
}

// Returns false if the forecast was here already. Only an edit takes a forecaster's name.
pub fn Ledger.add_forecast(
  edit self,
  name: Name,
  date: ForecastDate,
  source: Source,
  forecast: Forecast,
  forecaster: Name? = none,
) -> Bool {
  spec owner = (old self).forecaster(name, date, forecast.issued)

  // It's filed under its own place, date and source, and no other forecast comes or goes.
  claim every n: Name, d: ForecastDate, s: Source, f: Forecast {
    @has_forecast(n, d, s, f)
      == ((old self).has_forecast(n, d, s, f)
        or (succeeds and (n, d, s, f) == (name, date, source, forecast)))
  }

  claim every other: Name { @places.get(other)?.site == (old @places).get(other)?.site }
  claim identical(@stations, old @stations)

  // An edit that had no name takes this one, and no other name comes or goes.
  claim every n: Name, d: Date, issued: Moment {
    is_this_edit = source == :edited and n == name and d == date and issued == forecast.issued
    @forecaster(n, d, issued)
      == if succeeds and is_this_edit and owner is none {
        forecaster
      } else {
        (old self).forecaster(n, d, issued)
      }
  }

  // Loading a forecast again, with any name, leaves all that the report is made from as it was.
  claim if (old self).has_forecast(name, date, source, forecast) {
    (if succeeds { not result }) and every other: Name {
      identical(@places.get(other)?.days, (old @places).get(other)?.days)
    }
  }

  // It's only refused if its place is unknown, it contradicts a stored forecast or name, or it's
  // new and has a high below its low.
  claim succeeds
    == (@places.has(name)
      and every stored: Forecast {
        if (old self).has_forecast(name, date, source, stored) {
          stored.issued != forecast.issued or stored == forecast
        }
      }
      and ((old self).has_forecast(name, date, source, forecast)
        or not forecast.has_high_below_low())
      and (source == :automatic or forecaster is none or owner is none or owner == forecaster))

  edit place = @places.get(name) else fail Refusal.unknown_place
  edit day = place.days.get_or_insert(date, DayForecasts())
  is_new = day.add(source, forecast) catch e {
    match e {
      forecasts.ConflictingForecast(_) => fail Refusal.conflicting_forecast
      forecasts.HighBelowLow(_) => fail Refusal.high_below_low
    }
  }

  if source == :edited and forecaster is some(given) {
    stored = place.forecasters.get_or_insert((date, forecast.issued), given)
    if stored != given { fail Refusal.another_forecaster }
  }

  is_new
}

pub fn Ledger.add_reading(edit self, name: Name, hour: Hour, reading: Reading) {
  spec known = (old self).reading(name, hour)

  // The station's latest word stands, and no other station or hour is touched.
  claim if succeeds {
    @reading(name, hour)
      == if known is some(kept) and kept.reported > reading.reported { kept } else { reading }
  }

  claim every n: Name, h: Hour {
    (succeeds and (n, h) == (name, hour)) or @reading(n, h) == (old self).reading(n, h)
  }

  claim fails
    == (not (old @stations).has(name)
      or (known is some(kept) and kept.reported == reading.reported and kept != reading))
  claim identical(@places, old @places)

  edit station = @stations.get(name) else fail Refusal.unknown_station
  station.record(hour, reading) catch _ { fail Refusal.conflicting_reading }
}

pub fn Ledger.station_at(self, site: Site) -> read Station {
  @stations.get(site.station) else panic("a station is added with its place")
}
