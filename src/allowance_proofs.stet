// Proves the two rules of --allow-missing. Each is followed by the lemmas that it needs.
part of settling

import zone { Zone }
import ./forecasts { Prediction, in_issue_order }
import ./stations { Station }

// Raising the allowance never removes a case or changes its numbers.
pub proof fn allowing_more_keeps_cases(
  kept: Ledger,
  place: Place,
  element: Element,
  fewer: Allowance,
  more: Allowance,
) {
  require fewer <= more

  claim if reference_settlements(kept, place, element, fewer) returns strict
      and reference_settlements(kept, place, element, more) returns lenient {
    strict.size == lenient.size and every at, (date, settlement) in strict {
      lenient[at].0 == date and every case in settlement.cases { lenient[at].1.cases.has(case) }
    }
  }

  if reference_settlements(kept, place, element, fewer) returns strict
      and reference_settlements(kept, place, element, more) returns lenient {
    if tzdata.load(place.site.zone_name) is some(local)
        and kept.station(place.site.station) is some(station) {
      allowing_more_keeps_days(station, element, local, fewer, more)
      prove every at, day in place.days.entry_list() {
        every case in strict[at].1.cases { lenient[at].1.cases.has(case) }
      } by {
        more_weather_keeps_cases(
          day.value.automatic.predictions(element),
          day.value.edited.predictions(element),
          day.key,
          local,
          station.daily(element, local, fewer),
          station.daily(element, local, more),
        )
      }
    }
  }
}

// For keeping cases: a value that a day has under one allowance is its value under a larger one.
proof fn allowing_more_keeps_value(
  station: Station,
  element: Element,
  hours: [Hour],
  fewer: Allowance,
  more: Allowance,
) {
  require fewer <= more

  claim if station.observed(element, hours, fewer) is some(value) {
    station.observed(element, hours, more) == value
  }
}

// For keeping cases: so a larger allowance only adds days to a station's weather.
proof fn allowing_more_keeps_days(
  station: Station,
  element: Element,
  local: Zone,
  fewer: Allowance,
  more: Allowance,
) {
  require fewer <= more

  claim if station.daily(element, local, fewer) returns strict
      and station.daily(element, local, more) returns lenient {
    every date, value in strict { lenient.get(date) == value }
  }

  if station.daily(element, local, fewer) returns strict
      and station.daily(element, local, more) returns lenient {
    prove every date, value in strict { lenient.get(date) == value } by {
      allowing_more_keeps_value(station, element, calendar.hours_of(date, local), fewer, more)
    }
  }
}

// For keeping cases: a day that gets its weather takes no case away, and changes none.
proof fn more_weather_keeps_cases(
  automatic: [Prediction],
  edits: [Prediction],
  date: Date,
  local: Zone,
  less: Map<Date, Value>,
  more: Map<Date, Value>,
) {
  require in_issue_order(automatic) and in_issue_order(edits)
  require every day, value in less { more.get(day) == value }

  claim every case in cases.settle(automatic, edits, date, local, less).cases {
    cases.settle(automatic, edits, date, local, more).cases.has(case)
  }
}

// The allowance changes nothing about rain: no case, and no count of what's awaited.
pub proof fn rain_ignores_allowance(kept: Ledger, place: Place, allow_missing: Allowance) {
  claim if reference_settlements(kept, place, :rain, 0) returns strict
      and reference_settlements(kept, place, :rain, allow_missing) returns lenient {
    lenient == strict
  }

  if reference_settlements(kept, place, :rain, 0) returns strict
      and reference_settlements(kept, place, :rain, allow_missing) returns lenient {
    if tzdata.load(place.site.zone_name) is some(local)
        and kept.station(place.site.station) is some(station) {
      rain_days_ignore_allowance(station, local, allow_missing)
      prove every at, day in place.days.entry_list() { lenient[at] == strict[at] } by {
        same_weather_settles_alike(
          day.value.automatic.predictions(:rain),
          day.value.edited.predictions(:rain),
          day.key,
          local,
          station.daily(:rain, local, 0),
          station.daily(:rain, local, allow_missing),
        )
      }
    }
  }
}

// For rain: a station has the same wet and dry days under any allowance.
proof fn rain_days_ignore_allowance(station: Station, local: Zone, allow_missing: Allowance) {
  claim if station.daily(:rain, local, 0) returns strict
      and station.daily(:rain, local, allow_missing) returns lenient {
    every date: Date { lenient.get(date) == strict.get(date) }
  }
}

// For rain: a settlement depends on each day's weather, and not on the order of the days.
proof fn same_weather_settles_alike(
  automatic: [Prediction],
  edits: [Prediction],
  date: Date,
  local: Zone,
  one: Map<Date, Value>,
  other: Map<Date, Value>,
) {
  require in_issue_order(automatic) and in_issue_order(edits)
  require every day: Date { other.get(day) == one.get(day) }

  claim cases.settle(automatic, edits, date, local, other)
    == cases.settle(automatic, edits, date, local, one)
}
