import tzdata
import ./samples { at, on, zone_named }

// Returns when the day's first hour ends, and how many hours it has.
fn shape(date: Str, zone_name: Str) -> (Moment?, Int) {
  hours = hours_of(on(date), zone_named(zone_name))
  (hours.first().map(hour => end_of(hour)), hours.size)
}

test "a local day follows the clocks" {
  expect shape("2026-01-10", "Europe/Oslo") == (at("2026-01-10T01:00:00+01:00"), 24)
  expect shape("2026-03-29", "Europe/Oslo") == (at("2026-03-29T01:00:00+01:00"), 23)
  expect shape("2026-10-25", "Europe/Oslo") == (at("2026-10-25T01:00:00+02:00"), 25)
  expect shape("2026-01-10", "Asia/Kolkata") == (at("2026-01-10T01:30:00+05:30"), 24)
  expect shape("2018-11-04", "America/Sao_Paulo") == (at("2018-11-04T02:00:00-02:00"), 23)
  expect shape("2011-12-30", "Pacific/Apia") == (none, 0)
}

test "in every zone, each hour of a year is in one day: the one in which it begins" {
  for name in tzdata.names() {
    local = zone_named(name)
    var next = hours_of(on("2026-01-01"), local)[0]
    for date in on("2026-01-01").through(on("2026-12-31")) {
      hours = hours_of(date, local)
      expect hours[0] == next
      expect date_of(next, local) == date
      next += hours.size
      expect date_of(next - 1, local) == date
    }
  }
}

test "an hour is named by its end" {
  expect hour_ending(at("1970-01-01T01:00:00Z")) == 0
  expect hour_ending(at("1970-01-01T05:30:00+05:30")) == -1
  expect hour_ending(at("1969-12-31T23:59:59Z")) is none
}

test "days ahead are counted on the local calendar" {
  tokyo = zone_named("Asia/Tokyo")
  expect days_ahead(at("2026-01-08T14:59:59Z"), on("2026-01-10"), tokyo) == 2
  expect days_ahead(at("2026-01-08T15:00:00Z"), on("2026-01-10"), tokyo) == 1
}

test "a week runs from Monday to Sunday, even across New Year" {
  (monday, next_monday) = each(("1969-12-29", "1970-01-05"), ("2021-12-27", "2022-01-03"))
  expect on(monday).through(on(next_monday)).map(date => week_of(date) - week_of(on(monday)))
    == [0, 0, 0, 0, 0, 0, 0, 1]
}
