// A station's hourly readings, and the weather that they add up to.
import bytes { Bytes }
import time { Date }
import zone { Zone }
import ./calendar { Hour }
import ./elements { Element, Value, dry, wet }

pub type Millimeters = Decimal(3)

// The range is wider than the world's record, and leaves out codes for "missing" such as 999.
pub type HourlyRain = Millimeters where 0 <= it <= 500, "must be from 0 to 500 millimeters"

// How many of a day's hourly temperatures may be lacking.
pub type Allowance = Int where 0 <= it <= 3

const least_rain_of_a_wet_day: Millimeters = 0.2

// What a station said about one hour, and when it said so.
pub data Reading { reported: Moment, temperature: Value?, rain: HourlyRain? }

// Two readings of an hour differ, and neither was reported later.
pub data ConflictingReading {}

pub type Station { readings: Map<Hour, Reading> }
pub Station is Bytes

pub fn Station.new() -> Station { Station { readings: Map() } }

pub spec fn Station.reading(self, hour: Hour) -> Reading? { @readings.get(hour) }

// Keeps whichever reading of the hour was reported last.
pub fn Station.record(edit self, hour: Hour, reading: Reading) {
  spec known = (old @readings).get(hour)
  claim @readings.get(hour)
    == if known is some(kept) and kept.reported >= reading.reported { kept } else { reading }
  claim fails == (known is some(kept) and kept.reported == reading.reported and kept != reading)
  claim every other: Hour {
    other == hour or @readings.get(other) == (old @readings).get(other)
  }

  if @readings.get(hour) is some(stored) {
    if stored.reported > reading.reported { return }
    if stored.reported == reading.reported and stored != reading { fail ConflictingReading {} }
  }

  @readings[hour] = reading
}

pub fn Station.temperature(self, hour: Hour) -> Value? {
  claim result == if @readings.get(hour) is some(reading) { reading.temperature } else { none }

  (try @readings.get(hour)).temperature
}

pub fn Station.rain(self, hour: Hour) -> HourlyRain? {
  // Neither a missing hour nor a blank is taken for 0 mm.
  claim result == if @readings.get(hour) is some(reading) { reading.rain } else { none }

  (try @readings.get(hour)).rain
}

// Returns the temperatures that were measured, or none if too many of the hours lack one.
fn Station.temperatures(self, hours: [Hour], allow_missing: Allowance) -> List<Value>? {
  claim (result is not none) == (hours.count(hour => @temperature(hour) is none) <= allow_missing)
  claim if result is some(all) { all == hours.filter_map(hour => @temperature(hour)) }

  found = hours.filter_map(hour => @temperature(hour))
  if hours.size - found.size <= allow_missing { found } else { none }
}

// Returns none unless each of the hours has an amount of rain.
pub fn Station.rainfall(self, hours: [Hour]) -> Millimeters? {
  claim (result is not none) == hours.all(hour => @rain(hour) is not none)
  claim if result is some(sum) { sum == hours.sum(hour => @rain(hour) else 0) }

  var total: Millimeters = 0
  for hour in hours { total += try @rain(hour) }
  total
}

// Returns the element's value on the day that has these hours, or none if it has too few readings.
// Rain needs every hour, and a high or a low may lack up to `allow_missing`.
pub fn Station.observed(
  self,
  element: Element,
  hours: [Hour],
  allow_missing: Allowance = 0,
) -> Value? {
  spec lacking = hours.count(hour => @temperature(hour) is none)

  // A temperature is settled when the day has one and lacks no more than are allowed, and not
  // before.
  claim if element != :rain {
    (result is not none) == (lacking < hours.size and lacking <= allow_missing)
  }

  // With no allowance, that's when all its hours are in. Rain always needs them all, since a day
  // with a gap can be shown wet but never dry, and scoring just the wet ones would skew the scores.
  claim if allow_missing == 0 or element == :rain {
    (result is not none)
      == (hours.size > 0 and every hour in hours {
        if element == :rain { @rain(hour) is not none } else { @temperature(hour) is not none }
      })
  }

  // A day is never called dry while any of its hours was wet, or may have been.
  claim if element == :rain and result == dry {
    every hour in hours {
      @readings.get(hour) is some(r) and r.rain is some(mm) and mm < 0.2
    }
  }

  // Rain is judged by the day's total, however it's spread over the hours.
  claim if element == :rain and result is some(outcome) {
    outcome == if hours.sum(hour => @rain(hour) else 0) >= 0.2 { 1 } else { 0 }
  }

  // The high and the low were each measured in some hour, and no hour went beyond them.
  claim if element != :rain and result is some(extreme) {
    any hour in hours { @temperature(hour) == extreme }
  }

  claim if element == :high and result is some(high) {
    every hour in hours {
      if @temperature(hour) is some(degrees) { degrees <= high }
    }
  }

  claim if element == :low and result is some(low) {
    every hour in hours {
      if @temperature(hour) is some(degrees) { degrees >= low }
    }
  }

  if hours.is_empty() { return none }
  match element {
    :high => (try @temperatures(hours, allow_missing)).max()
    :low => (try @temperatures(hours, allow_missing)).min()
    :rain => if (try @rainfall(hours)) >= least_rain_of_a_wet_day { wet } else { dry }
  }
}

// Returns the local dates that have any reading.
pub fn Station.dates(self, local: Zone) -> Set<Date> {
  claim every hour, _ in @readings { result.has(calendar.date_of(hour, local)) }

  Set.of(@readings.map((hour, _) => calendar.date_of(hour, local)))
}

// Returns the element's value on each local day that has enough readings.
pub fn Station.daily(
  self,
  element: Element,
  local: Zone,
  allow_missing: Allowance,
) -> Map<Date, Value> {
  claim every date, value in result {
    @observed(element, calendar.hours_of(date, local), allow_missing) == value
  }

  // It looks at the same days whatever the allowance is.
  claim @dates(local) returns _
  claim every date, _ in result { @dates(local).has(date) }
  claim every date in @dates(local) {
    @observed(element, calendar.hours_of(date, local), allow_missing) returns _
      and result.get(date) == @observed(element, calendar.hours_of(date, local), allow_missing)
  }

  // No day that has a reading is overlooked.
  claim every hour, _ in @readings {
    date = calendar.date_of(hour, local)
    result.get(date) == @observed(element, calendar.hours_of(date, local), allow_missing)
  }

  dates = @dates(local)
  var days = Map<Date, Value>()
  for date in dates {
    invariant every done in dates {
      _rest.has(done)
        or (@observed(element, calendar.hours_of(done, local), allow_missing) returns _
          and (days.has(done)
            or @observed(element, calendar.hours_of(done, local), allow_missing) is none))
    }

    if @observed(element, calendar.hours_of(date, local), allow_missing) is some(value) {
      days[date] = value
    }
  }

  days
}
