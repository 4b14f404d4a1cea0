import ./samples { at, on, zone_named }

// Takes a time in Oslo in January 2026, such as 09T06:00:00.
fn said(when: Str, value: Value) -> Prediction {
  Prediction { issued: at("2026-01-{when}+01:00"), value }
}

// Settles 10 January. On each complete day, the value is the day of the month.
fn settled(
  automatic: [Prediction],
  edits: [Prediction],
  complete: [Int] = [7, 8, 9, 10],
) -> Settlement {
  weather = Map.of(complete, day => (on("2026-01-{day.zero_pad(2)}"), Value(day)))
  settle(automatic, edits, on("2026-01-10"), zone_named("Europe/Oslo"), weather)
}

test "the last edit meets the automatic forecast that stood when it was made" {
  automatic = [said("08T23:00:00", 1), said("09T18:00:00", 2)]
  edits = [said("08T22:00:00", 3), said("09T04:00:00", 4), said("09T05:00:00", 5)]
  outcome = settled(automatic, edits)
  expect outcome.cases.map(case => case.pair) == [
    Pair { automatic: automatic[0], edited: edits[2] },
    Pair { automatic: automatic[1], edited: none },
  ]
  expect outcome.cases.map(case => case.days_ahead) == [1, 1]
  expect outcome.unscored == Unscored { unpaired_edits: 2 }
}

test "an edit that's issued with an automatic forecast belongs to that one" {
  outcome = settled([said("09T06:00:00", 1), said("09T18:00:00", 2)], [said("09T18:00:00", 3)])
  expect outcome.cases.map(case => case.pair.prediction_count()) == [1, 2]
}

test "midnight is on time, and a late edit doesn't displace a timely one" {
  outcome = settled(
    [said("10T00:00:00", 1), said("10T00:00:00.000001", 2)],
    [said("10T00:00:00", 3), said("10T00:00:01", 4)],
  )
  pair = Pair { automatic: said("10T00:00:00", 1), edited: said("10T00:00:00", 3) }
  expect outcome.cases == [Case { pair, days_ahead: 0, yesterday: 9, observed: 10 }]
  expect outcome.unscored == Unscored { late: 2 }
}

test "yesterday is the day before the forecast was issued" {
  outcome = settled([said("08T06:00:00", 1), said("09T06:00:00", 2)], [])
  expect outcome.cases.map(case => case.yesterday) == [7, 8]
}

test "no rival is scored until they all can be" {
  automatic = [said("09T06:00:00", 1)]
  edits = [said("09T07:00:00", 2)]
  expect settled(automatic, edits, [8, 9])
    == Settlement { cases: [], unscored: Unscored { awaiting_weather: 2 } }
  expect settled(automatic, edits, [9, 10])
    == Settlement { cases: [], unscored: Unscored { awaiting_yesterday: 2 } }
}
