// Compares the whole path from CSV to scores with a slow model that shares none of its code.
import random
import ./inputs
import ./samples { at }
import ./scores { Errors, Frequency }

// The hours at which 27 to 31 March 2020 began in Oslo. The clocks went forward on the 29th.
const day_starts = [0, 24, 48, 71, 95]
const edge_hours = [0, 23, 24, 25, 47, 48, 49, 70, 71, 72, 94]

fn time_at(hour: Int) -> Moment { at("2020-03-27T00:00:00+01:00") + 1h * hour }
fn day_of(hour: Int) -> Int { day_starts.count(start => start <= hour) - 1 }

// `values` has the high, the low and the chance of rain.
data Issue { day: Int, is_edit: Bool, hour: Int, values: List<Int?> }
data Observation { hour: Int, version: Int, degrees: Int?, tenths_of_mm: Int? }
data World { issues: List<Issue> = [], observations: List<Observation> = [] }

fn seldom_blank(edit rng: random.Rng, limit: Int) -> Int? {
  if rng.below(8) == 0 { none } else { rng.below(limit) }
}

fn random_world(edit rng: random.Rng) -> World {
  var world = World {}
  for hour in 0..95 {
    if rng.below(200) == 0 { continue }
    world.observations.push(Observation { hour, version: 0, degrees: 4, tenths_of_mm: 0 })
  }

  for hour in edge_hours {
    for version in 1..=rng.below(3) {
      degrees = seldom_blank(edit rng, 9)
      tenths_of_mm = seldom_blank(edit rng, 3)
      world.observations.push(Observation { hour, version, degrees, tenths_of_mm })
    }

    for (day, is_edit) in [(2, false), (2, true), (3, false), (3, true)] {
      values = List.filled_by(3, _ => seldom_blank(edit rng, 9))
      if rng.below(2) == 0 { world.issues.push(Issue { day, is_edit, hour, values }) }
    }
  }

  world
}

fn cell(number: Int?, prefix: Str = "") -> Text {
  if number is some(n) { "{prefix}{n}" } else { "" }
}

fn twice_in_any_order(rows: List<Text>, edit rng: random.Rng) -> Text {
  var doubled = rows + rows
  rng.shuffle(edit doubled)
  doubled.join("\n")
}

fn World.loaded(self, edit rng: random.Rng) -> Ledger {
  issues = @issues.map(issue => {
    source = if issue.is_edit { "edited" } else { "automatic" }
    values = issue.values.map(value => cell(value)).join(",")
    "Oslo,2020-03-{27 + issue.day},{source},{time_at(issue.hour)},{values}"
  })

  readings = @observations.map(seen => {
    times = "{time_at(seen.hour + 1)},{time_at(100 + seen.version)}"
    "ENGM,{times},{cell(seen.degrees)},{cell(seen.tenths_of_mm, "0.")}"
  })

  var kept = Ledger()
  inputs.add_places(edit kept, "place,station,zone\nOslo,ENGM,Europe/Oslo")
  _ = inputs.add_forecasts(
    edit kept,
    "place,date,source,issued,high_c,low_c,rain_percent\n" + twice_in_any_order(issues, edit rng),
  )
  inputs.add_observations(
    edit kept,
    "station,hour_ending,reported,temp_c,rain_mm\n" + twice_in_any_order(readings, edit rng),
    time_at(200),
  )
  kept
}

// The model's values are all in hundredths.
fn World.weather(self, day: Int, element: Element) -> Int? {
  if day < 0 { return none }
  var values = List<Int>()
  for hour in day_starts[day]..day_starts[day + 1] {
    versions = @observations.filter(seen => seen.hour == hour)
    latest = try versions.max_by(seen => seen.version)
    values.push(if element == :rain { try latest.tenths_of_mm } else { 100 * (try latest.degrees) })
  }

  match element {
    :high => values.max()
    :low => values.min()
    :rain => if values.sum() >= 2 { 100 } else { 0 }
  }
}

fn Issue.value(self, element: Element) -> Int {
  stated = @values[Int(element)] else panic("blanks were left out")
  if element == :rain { stated } else { stated * 100 }
}

data Contest {
  ahead: Int,
  is_edited: Bool,
  published: Int,
  automatic: Int,
  yesterday: Int,
  truth: Int,
}

fn World.contests(self, element: Element) -> List<Contest> {
  timely = @issues.filter(
    issue => issue.hour <= day_starts[issue.day] and issue.values[Int(element)] is not none
  )
  var contests = List<Contest>()
  for day in 2..=3 {
    // Replay the day's issues: an automatic forecast is published, and each edit overwrites it.
    var history = List<(Issue, Issue)>()
    for issue in timely.filter(one => one.day == day).sorted_by(one => (one.hour, one.is_edit)) {
      if not issue.is_edit {
        history.push((issue, issue))
      } else if history.size > 0 {
        history[history.size - 1].1 = issue
      }
    }

    for (automatic, published) in history {
      truth = @weather(day, element) else continue
      yesterday = @weather(day_of(published.hour) - 1, element) else continue
      contests.push(Contest {
        ahead: day - day_of(published.hour),
        is_edited: published.is_edit,
        published: published.value(element),
        automatic: automatic.value(element),
        yesterday,
        truth,
      })
    }
  }

  contests
}

fn totals_of(contests: [Contest], rival: fn(Contest) -> Int) -> Errors {
  errors = contests.map(contest => rival(contest) - contest.truth)
  Errors {
    cases: errors.size,
    signed: errors.sum(),
    absolute: errors.sum(e => e.abs()),
    squared: errors.sum(e => e * e),
  }
}

fn expect_scores(actual: Scores, contests: [Contest]) {
  edited = contests.filter(c => c.is_edited)
  unedited = contests.filter(c => not c.is_edited)
  expect actual.edits == totals_of(edited, c => c.published)
  expect actual.where_edited.automatic == totals_of(edited, c => c.automatic)
  expect actual.where_edited.yesterday == totals_of(edited, c => c.yesterday)
  expect actual.where_unedited.automatic == totals_of(unedited, c => c.automatic)
  expect actual.where_unedited.yesterday == totals_of(unedited, c => c.yesterday)

  gains = edited.map(c => (c.automatic - c.truth).pow(2) - (c.published - c.truth).pow(2))
  expect actual.edits_closer == gains.count(gain => gain > 0)
  expect actual.edits_further == gains.count(gain => gain < 0)
}

fn frequency_of(contests: [Contest], stated: fn(Contest) -> Bool) -> Frequency {
  Frequency {
    stated: contests.count(stated),
    rained: contests.count(c => stated(c) and c.truth == 100),
  }
}

test "scores match the model, with every row loaded twice and in any order" (seed: u64) {
  var rng = random.new(seed)
  world = random_world(edit rng)
  kept = world.loaded(edit rng)
  for element in Element.all {
    board = gather(kept, element, Selection {})
    contests = world.contests(element)
    for breakdown in [board.all_places, board.by_place.get("Oslo") else Breakdown {}] {
      expect_scores(breakdown.total, contests)
      expect Set.of(breakdown.by_days_ahead.keys()) == Set.of(contests.map(c => c.ahead))
      for ahead, totals in breakdown.by_days_ahead {
        expect_scores(totals, contests.filter(c => c.ahead == ahead))
      }
    }

    if element != :rain { continue }
    for percent in 0..9 {
      counts = board.reliability.by_chance.get(elements.Value.units(percent))
        else scores.Frequencies {}
      expect counts.edits == frequency_of(contests, c => c.is_edited and c.published == percent)
      expect counts.automatic_where_edited
        == frequency_of(contests, c => c.is_edited and c.automatic == percent)
      expect counts.automatic_where_unedited
        == frequency_of(contests, c => not c.is_edited and c.automatic == percent)
    }
  }
}
