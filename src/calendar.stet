// Local days, and the hours that make them up.
import time { Date }
import zone { Zone }

// A whole hour of UTC, numbered from the one that began 1970.
pub type Hour = Int

// A week from Monday to Sunday, numbered from the one in which 1970 began, on a Thursday.
pub type Week = Int

// A date whose end is on the calendar too.
pub type ForecastDate = Date where it.year <= 9998, "must be before the year 9999"

const micros_per_hour = 3_600_000_000

spec fn start_in_micros(hour: Int) -> Int { hour * 60 * 60 * 1_000_000 }

// Returns none unless `end` is on a whole hour of UTC.
pub fn hour_ending(end: Moment) -> Hour? {
  claim every hour: Hour {
    (result == hour) == (start_in_micros(hour + 1) == end.micros())
  }

  if end.micros() % micros_per_hour == 0 { end.micros() / micros_per_hour - 1 } else { none }
}

pub fn end_of(hour: Hour) -> Moment { Moment.epoch() + 1h * (hour + 1) }

pub fn date_of(hour: Hour, local: Zone) -> Date { local.to_local(end_of(hour) - 1h).date }

// Returns the hours that begin on this local date. That's usually 24, but not when the clocks
// change, and a date that the zone skipped has none.
pub fn hours_of(date: Date, local: Zone) -> List<Hour> {
  // It has each hour that begins from this day's start until the next day's, once.
  claim every hour: Hour {
    date.plus_days(1) is some(tomorrow)
      and result.has(hour)
        == (local.start_of_day(date).micros()
          <= start_in_micros(hour)
          < local.start_of_day(tomorrow).micros())
  }

  claim every at in 1..result.size { result[at] == result[at - 1] + 1 }

  next = date.plus_days(1) else panic("the calendar's last day is never forecast or observed")
  first = first_hour_from(local.start_of_day(date))
  end = first_hour_from(local.start_of_day(next))
  hours = List.filled_by(end - first, offset => first + offset)
  prove every hour in first..end { hours.has(hour) } by { prove hours[hour - first] == hour }
  hours
}

fn first_hour_from(start: Moment) -> Hour { start.micros().ceil_div(micros_per_hour) }

// Counts local dates, so a forecast for tomorrow is 1 day ahead at any time of today.
pub fn days_ahead(issued: Moment, date: Date, local: Zone) -> Int {
  claim local.to_local(issued).date.day_number() + result == date.day_number()

  time.days_between(local.to_local(issued).date, date)
}

// Returns the last local day that had ended at this time.
pub fn yesterday_at(now: Moment, local: Zone) -> Date? {
  spec today = local.to_local(now).date
  claim if result is some(day) {
    day.day_number() + 1 == today.day_number()
  } else {
    today.year == 0
  }

  local.to_local(now).date.plus_days(-1)
}

pub fn week_of(date: Date) -> Week {
  // Week 0 began three days before 1970, and each week begins on the date's own Monday.
  claim 7 * result - 3 == date.day_number() - (date.weekday() - 1)

  (date.day_number() + 3).floor_div(7)
}
