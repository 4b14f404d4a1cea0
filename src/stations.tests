fn reading_at(minute: Int, temperature: Value?, rain: HourlyRain?) -> Reading {
  Reading { reported: Moment.epoch() + 1m * minute, temperature, rain }
}

test "hours add up to a high, a low and a wet or dry day" {
  var station = Station()
  station.record(0, reading_at(0, -1.5, 0.1))
  station.record(1, reading_at(0, 4, 0.099))
  station.record(2, reading_at(0, 2, 0.001))
  expect station.observed(:high, [0, 1, 2]) == 4
  expect station.observed(:low, [0, 1, 2]) == -1.5
  expect station.observed(:rain, [0, 1]) == dry
  expect station.observed(:rain, [0, 1, 2]) == wet
}

test "a gap leaves a day neither dry nor wet, and only an allowance gives it temperatures" {
  var station = Station()
  allow_missing = each(0..4)
  rain: HourlyRain = each(0, 0.199, 0.2, 30)
  station.record(0, reading_at(0, 1, rain))
  expect station.observed(:rain, [0], allow_missing) == if rain < 0.2 { dry } else { wet }

  // The second hour has no row.
  expect station.observed(:rain, [0, 1], allow_missing) is none
  for element in [Element.high, :low] {
    expect station.observed(element, [0, 1], allow_missing)
      == if allow_missing > 0 { 1 } else { none }
  }

  // Now it has a temperature, but its rain is blank.
  station.record(1, reading_at(0, 2, none))
  expect station.observed(:rain, [0, 1], allow_missing) is none
  expect station.observed(:high, [0, 1], allow_missing) == 2
  expect station.observed(:low, [0, 1], allow_missing) == 1
}

test "a date that the zone skipped has no weather" {
  expect Station().observed(each(Element.all), [], allow_missing: each(0..4)) is none
}

test "a day with no readings has no weather, even if all its hours may be missing" {
  var station = Station()
  station.record(0, reading_at(0, none, none))
  expect station.observed(each(Element.all), [0, 1], allow_missing: 3) is none
}

test "absent rows and blank cells share the allowance, wherever they fall in a day of any length" {
  (size, gaps, allow_missing) = (each(23, 24, 25), each(0..5), each(0..4))
  (first, apart) = each((0, 1), (3, 5), (size - gaps, 1))
  lacking = List.filled_by(gaps, gap => first + gap * apart)
  hours = List.filled_by(size, hour => Int(hour))
  var station = Station()
  for hour in hours {
    if not lacking.has(hour) {
      station.record(hour, reading_at(0, Value(hour + 1), 0.1))
    } else if hour % 2 == 0 {
      station.record(hour, reading_at(0, none, none))
    }
  }

  degrees = hours.filter(hour => not lacking.has(hour)).map(hour => Value(hour + 1))
  expect [Element.high, :low].map(element => station.observed(element, hours, allow_missing))
    == if gaps <= allow_missing { [degrees.last(), degrees.first()] } else { [none; 2] }
  expect station.observed(:rain, hours, allow_missing) == if gaps == 0 { wet } else { none }
}

test "a correction stands when the original is loaded again" {
  var station = Station()
  station.record(0, reading_at(0, 1, 5))
  station.record(0, reading_at(1, 2, none))
  station.record(0, reading_at(0, 1, 5))
  expect station.record(0, reading_at(1, 3, none)) fails ConflictingReading {}
  expect station.temperature(0) == 2
  expect station.rain(0) is none
}

test "drizzle adds up to a wet day, though no hour is wet alone" {
  var station = Station()
  hours = List.filled_by(24, hour => Int(hour))
  for hour in hours { station.record(hour, reading_at(0, 1, 0.1)) }
  expect station.rainfall(hours) == 2.4
  expect station.observed(:rain, hours) == wet
}
