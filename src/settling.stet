// Works out a place's cases from the ledger. Commands do that through a Settler.
import time { Date }
import tzdata
import ./calendar { Hour }
import ./cases { Settlement }
import ./elements { Element, Value }
import ./ledger { Ledger, Place, Site }
import ./stations { Allowance }

part allowance_proofs

// Settles one element at place after place, and works out each site's weather only once.
pub type Settler {
  pub readonly kept: read Ledger,
  pub readonly element: Element,
  pub readonly allow_missing: Allowance,
  weather: Map<Site, Map<Date, Value>> = Map(),
}
  claim every site, days in @weather {
    weather_at(@kept, site, @element, @allow_missing) returns _
      and identical(days, weather_at(@kept, site, @element, @allow_missing))
  }

pub fn Settler.new(kept: Ledger, element: Element, allow_missing: Allowance = 0) -> Settler {
  Settler { kept, element, allow_missing }
}

// Settles each date that was forecast for the place.
pub fn Settler.settle(edit self, place: Place) -> List<(Date, Settlement)> {
  // Sharing changes no answer.
  claim reference_settlements(@kept, place, @element, @allow_missing) returns _
  claim result == reference_settlements(@kept, place, @element, @allow_missing)

  if not @weather.has(place.site) {
    @weather[place.site] = weather_at(@kept, place.site, @element, @allow_missing)
  }

  settle_each_date(place, @element, @weather[place.site])
}

// Goes over the station's whole history.
fn weather_at(
  kept: Ledger,
  site: Site,
  element: Element,
  allow_missing: Allowance,
) -> Map<Date, Value> {
  kept.station_at(site).daily(element, site.local_zone(), allow_missing)
}

fn settle_each_date(
  place: Place,
  element: Element,
  weather: Map<Date, Value>,
) -> List<(Date, Settlement)> {
  local = place.site.local_zone()
  place.days.map((date, day) => {
    automatic = day.automatic.predictions(element)
    (date, cases.settle(automatic, day.edited.predictions(element), date, local, weather))
  })
}

// What a Settler has to answer, for claims to refer to. Commands mustn't call this, since it would
// go over a shared station's history again for each place.
pub fn reference_settlements(
  kept: Ledger,
  place: Place,
  element: Element,
  allow_missing: Allowance = 0,
) -> List<(Date, Settlement)> {
  spec own_zone = tzdata.load(place.site.zone_name)
  spec own_station = kept.station(place.site.station)

  // Each date is settled once, from its own forecasts, in the place's zone and by its station.
  claim result.size == place.days.size
  claim result.sum(((_, settlement)) => settlement.prediction_count())
    == place.prediction_count(element)
  claim every at, day in place.days.entry_list() {
    own_zone is some(there)
      and own_station is some(station)
      and result[at].0 == day.key
      and result[at].1 == cases.settle(
        day.value.automatic.predictions(element),
        day.value.edited.predictions(element),
        day.key,
        there,
        station.daily(element, there, allow_missing),
      )
  }

  // Nothing is scored that was issued after its day began there, or whose day there lacks more
  // readings than are allowed.
  claim every (date, settlement) in result {
    every case in settlement.cases {
      own_zone is some(there)
        and own_station is some(station)
        and case.pair.automatic.issued <= there.start_of_day(date)
        and (if case.pair.edited is some(edited) { edited.issued <= there.start_of_day(date) })
        and station.observed(element, calendar.hours_of(date, there), allow_missing)
          == case.observed
    }
  }

  settle_each_date(place, element, weather_at(kept, place.site, element, allow_missing))
}
