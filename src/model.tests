// A slow model of the program that shares none of its code, and random worlds to try both on.
// Hours are counted from the start of 27 March 2020 in Oslo, and days from that date.
import random
import ./elements { Element }
import ./samples { at }

// Oslo's clocks went forward on the 29th, and it shares its station with a place in another zone.
pub table Town | station: Str | zone_name: Str       | day_starts: [Int; 5] {
  oslo         | "ENGM"       | "Europe/Oslo"        | [0, 24, 48, 71, 95]
  reykjavik    | "ENGM"       | "Atlantic/Reykjavik" | [1, 25, 49, 73, 97]
  tokyo        | "RJTT"       | "Asia/Tokyo"         | [-8, 16, 40, 64, 88]
}

pub fn time_at(hour: Int) -> Moment { at("2020-03-27T00:00:00+01:00") + 1h * hour }
pub fn date_of(day: Int) -> Text { "2020-03-{27 + day}" }

fn Town.day_of(self, hour: Int) -> Int { @day_starts.count(start => start <= hour) - 1 }

// The hours at and beside each midnight.
fn Town.edge_hours(self) -> List<Int> {
  @day_starts.flat_map(start => [start - 1, start, start + 1])
}

// `values` has the high, the low and the chance of rain.
pub data Issue {
  town: Town,
  day: Int,
  is_edit: Bool,
  hour: Int,
  values: List<Int?>,
  forecaster: Text,
}

pub data Observation { station: Text, hour: Int, version: Int, degrees: Int?, tenths_of_mm: Int? }
pub data World { issues: List<Issue> = [], observations: List<Observation> = [] }

fn seldom_blank(edit rng: random.Rng, limit: Int) -> Int? {
  if rng.below(8) == 0 { none } else { rng.below(limit) }
}

fn random_observations(town: Town, edit rng: random.Rng) -> List<Observation> {
  var all = List<Observation>()
  station = town.station
  for hour in -8..97 {
    if rng.below(200) == 0 { continue }
    all.push(Observation { station, hour, version: 0, degrees: 4, tenths_of_mm: 0 })
  }

  for hour in town.edge_hours() {
    for version in 1..=rng.below(3) {
      degrees = seldom_blank(edit rng, 9)
      tenths_of_mm = seldom_blank(edit rng, 3)
      all.push(Observation { station, hour, version, degrees, tenths_of_mm })
    }
  }

  all
}

pub fn random_world(edit rng: random.Rng) -> World {
  var world = World {}
  for town in [Town.oslo, :tokyo] { world.observations += random_observations(town, edit rng) }
  for town in Town.all {
    for hour in town.edge_hours() {
      for (day, is_edit) in [(2, false), (2, true), (3, false), (3, true)] {
        var values = List.filled_by(3, _ => seldom_blank(edit rng, 9))
        if values[0] is some(high) and values[1] is some(low) and high < low { values.swap(0, 1) }
        if rng.below(2) == 0 {
          forecaster = ["", "Ann", "Bo"][rng.below(3)]
          world.issues.push(Issue { town, day, is_edit, hour, values, forecaster })
        }
      }
    }
  }

  world
}

// Deals the rows out at random to some runs. Run n brings `towns[n]`, so a row comes no earlier
// than its place or its station does.
pub fn World.dealt(self, towns: [Town], runs: Int, edit rng: random.Rng) -> List<World> {
  var parts = List.filled(runs, World {})
  for issue in @issues {
    first = towns.find(issue.town) else panic("each town is added")
    parts[rng.between(first, runs - 1)].issues.push(issue)
  }

  for seen in @observations {
    first = towns.find_where(town => town.station == seen.station) else panic("each town is added")

    // The last run has only corrections, so that there are settled cases for it to change.
    last = if seen.version == 0 { runs - 2 } else { runs - 1 }
    parts[rng.between(first, last)].observations.push(seen)
  }

  parts
}

fn cell(number: Int?, prefix: Str = "") -> Text {
  if number is some(n) { "{prefix}{n}" } else { "" }
}

// Has each row twice, in any order.
fn csv_file(header: Str, rows: List<Text>, edit rng: random.Rng) -> Text {
  var doubled = rows + rows
  rng.shuffle(edit doubled)
  "{header}\n{doubled.join("\n")}\n"
}

pub fn places_file(towns: [Town], edit rng: random.Rng) -> Text {
  rows = towns.map(town => "{town.name},{town.station},{town.zone_name}")
  csv_file("place,station,zone", rows, edit rng)
}

// Has each forecast both with its name and without it.
pub fn World.forecasts_file(self, edit rng: random.Rng) -> Text {
  rows = @issues.flat_map(issue => {
    source = if issue.is_edit { "edited" } else { "automatic" }
    values = issue.values.map(value => cell(value)).join(",")
    row = "{issue.town.name},{date_of(issue.day)},{source},{time_at(issue.hour)},{values}"
    [issue.forecaster, ""].map(name => "{row},{name}")
  })

  csv_file("place,date,source,issued,high_c,low_c,rain_percent,forecaster", rows, edit rng)
}

pub fn World.observations_file(self, edit rng: random.Rng) -> Text {
  rows = @observations.map(seen => {
    times = "{time_at(seen.hour + 1)},{time_at(100 + seen.version)}"
    "{seen.station},{times},{cell(seen.degrees)},{cell(seen.tenths_of_mm, "0.")}"
  })

  csv_file("station,hour_ending,reported,temp_c,rain_mm", rows, edit rng)
}

// The model's values are all in hundredths.
fn World.weather(self, town: Town, day: Int, element: Element, allow_missing: Int) -> Int? {
  (start, end) = (town.day_starts[day], town.day_starts[day + 1])
  that_day = @observations.filter(seen => start <= seen.hour < end and seen.station == town.station)
  var values = List<Int>()
  for hour in start..end {
    versions = that_day.filter(seen => seen.hour == hour)
    latest = versions.max_by(seen => seen.version) else continue
    value = if element == :rain { latest.tenths_of_mm } else { latest.degrees.map(d => 100 * d) }
    values.push(value else continue)
  }

  lacking = end - start - values.size
  if lacking > allow_missing { return none }

  // The allowance is only for temperatures.
  if element == :rain and lacking > 0 { return none }
  match element {
    :high => values.max()
    :low => values.min()
    :rain => if values.sum() >= 2 { 100 } else { 0 }
  }
}

fn Issue.value(self, element: Element) -> Int {
  stated = @values[Int(element)] else panic("blanks were left out")
  if element == :rain { stated } else { stated * 100 }
}

fn Issue.is_late(self) -> Bool { @hour > @town.day_starts[@day] }

pub data Contest {
  // The hour of the automatic forecast, and that of its edit.
  hour: Int,
  edit_hour: Int?,
  ahead: Int,
  published: Int,
  automatic: Int,
  yesterday: Int,
  truth: Int,
}

pub fn Contest.is_edited(self) -> Bool { @edit_hour is not none }

// This is positive if the edit was closer than the automatic forecast.
pub fn Contest.gain(self) -> Int { (@automatic - @truth).pow(2) - (@published - @truth).pow(2) }

// What became of one element's predictions for a town and a day.
pub data Outcome {
  town: Town,
  day: Int,
  contests: List<Contest> = [],
  late: Int = 0,
  dropped_edits: Int = 0,
  no_weather: Int = 0,
  no_yesterday: Int = 0,
}

// `weather` has the element's value on each day.
fn World.outcome(self, town: Town, day: Int, element: Element, weather: [Int?]) -> Outcome {
  issues = @issues.filter(
    one => one.town == town and one.day == day and one.values[Int(element)] is not none
  )
  var outcome = Outcome { town, day }

  // Replay the day's issues: an automatic forecast is published, and each edit overwrites it.
  var history = List<(Issue, Issue)>()
  for issue in issues.sorted_by(one => (one.hour, one.is_edit)) {
    if issue.is_late() {
      outcome.late += 1
    } else if not issue.is_edit {
      history.push((issue, issue))
    } else if history.pop() is some((automatic, overwritten)) {
      if overwritten.is_edit { outcome.dropped_edits += 1 }
      history.push((automatic, issue))
    } else {
      outcome.dropped_edits += 1
    }
  }

  for (automatic, published) in history {
    predictions = if published.is_edit { 2 } else { 1 }
    today = town.day_of(published.hour)
    truth = weather[day] else {
      outcome.no_weather += predictions
      continue
    }

    if today > 0 and weather[today - 1] is some(yesterday) {
      outcome.contests.push(Contest {
        hour: automatic.hour,
        edit_hour: if published.is_edit { published.hour } else { none },
        ahead: day - today,
        published: published.value(element),
        automatic: automatic.value(element),
        yesterday,
        truth,
      })
    } else {
      outcome.no_yesterday += predictions
    }
  }

  outcome
}

// Has the same towns and days, in the same order, in every world.
pub fn World.outcomes(self, element: Element, allow_missing: Int = 0) -> List<Outcome> {
  Town.all.flat_map(town => {
    weather = List.filled_by(4, day => @weather(town, day, element, allow_missing))
    [2, 3].map(day => @outcome(town, day, element, weather))
  })
}
