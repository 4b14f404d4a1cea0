fn hour(number: Int) -> Moment { Moment.epoch() + 1h * number }

fn issued_at(number: Int, high: Value?) -> Forecast {
  Forecast { issued: hour(number), high, low: none, rain_chance: 30 }
}

test "predictions come in order of issue, and a blank isn't one" {
  var series = Series()
  for forecast in [issued_at(3, 13), issued_at(1, 11), issued_at(2, none)] {
    expect series.add(forecast)
  }

  expect series.predictions(:high)
    == [Prediction { issued: hour(1), value: 11 }, Prediction { issued: hour(3), value: 13 }]
  expect series.predictions(:low).is_empty()
  expect series.predictions(:rain).map(prediction => prediction.value) == [0.3, 0.3, 0.3]
}

test "a forecast is stored once, and can't be rewritten" {
  var series = Series()
  expect series.add(issued_at(1, 11))
  expect not series.add(issued_at(1, 11))
  expect series.add(issued_at(1, 12)) fails ConflictingForecast {}
  expect series.forecasts == [issued_at(1, 11)]
}
