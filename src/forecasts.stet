// The forecasts that were issued for one place and day.
import bytes { Bytes }
import ./elements { Element, Percent, Value }

pub type Source = automatic | edited

pub data Forecast { issued: Moment, high: Value?, low: Value?, rain_chance: Percent? }

pub spec fn Forecast.has_high_below_low(self) -> Bool {
  @high is some(high) and @low is some(low) and high < low
}

// What a forecast says about one element.
pub data Prediction { issued: Moment, value: Value }

// Two forecasts from one source differ, and were issued at the same time.
pub data ConflictingForecast {}

pub data HighBelowLow {}

// One source's forecasts.
pub type Series { pub readonly forecasts: List<Forecast> }
  // They're in order of issue, and none is there twice.
  claim every i in 1..@forecasts.size { @forecasts[i - 1].issued < @forecasts[i].issued }

  // No high below its low gets in. An older ledger may hold one already.
  claim every method {
    every stored in @forecasts {
      (old @forecasts).has(stored) or not stored.has_high_below_low()
    }
  }

pub Series is Bytes

pub fn Series.new() -> Series { Series { forecasts: [] } }

// Returns false if the forecast was here already.
pub fn Series.add(edit self, forecast: Forecast) -> Bool {
  // What was issued is never rewritten, and loading it again changes nothing.
  claim every stored in old @forecasts { @forecasts.has(stored) }
  claim if succeeds { @forecasts.has(forecast) }
  claim if (old @forecasts).has(forecast) { succeeds and @forecasts == old @forecasts }

  // Nothing else is added. A forecast is only refused if it contradicts a stored one, or is new and
  // has a high below its low.
  claim every stored in @forecasts { stored == forecast or (old @forecasts).has(stored) }
  claim fails
    == (any stored in old @forecasts { stored.issued == forecast.issued and stored != forecast }
      or (not (old @forecasts).has(forecast) and forecast.has_high_below_low()))
  claim if succeeds {
    result == not (old @forecasts).has(forecast)
  } else {
    @forecasts == old @forecasts
  }

  at = @forecasts.partition_point(stored => stored.issued < forecast.issued)
  if @forecasts.get(at) is some(stored) and stored.issued == forecast.issued {
    if stored != forecast { fail ConflictingForecast {} }
    return false
  }

  if forecast.high is some(high) and forecast.low is some(low) and high < low {
    fail HighBelowLow {}
  }

  @forecasts.insert(at, forecast)
  true
}

fn Forecast.prediction(self, element: Element) -> Prediction? {
  value: Value = match element {
    :high => try @high
    :low => try @low
    :rain => elements.probability(try @rain_chance)
  }

  Prediction { issued: @issued, value }
}

pub spec fn in_issue_order(predictions: [Prediction]) -> Bool {
  every j in 0..predictions.size {
    every i in 0..j { predictions[i].issued < predictions[j].issued }
  }
}

spec fn Forecast.states(self, element: Element, prediction: Prediction) -> Bool {
  prediction.issued == @issued and match element {
    :high => @high == prediction.value
    :low => @low == prediction.value
    :rain => @rain_chance is some(percent) and percent == prediction.value.units
  }
}

// How many of the forecasts don't leave this element blank.
pub spec fn Series.prediction_count(self, element: Element) -> Int {
  @forecasts.count(forecast => match element {
    :high => forecast.high is not none
    :low => forecast.low is not none
    :rain => forecast.rain_chance is not none
  })
}

pub fn Series.predictions(self, element: Element) -> List<Prediction> {
  // It has what each forecast states about the element, once, and nothing else.
  claim in_issue_order(result)
  claim result.size == @prediction_count(element)
  claim every prediction: Prediction {
    result.has(prediction) == any forecast in @forecasts { forecast.states(element, prediction) }
  }

  @forecasts.filter_map(forecast => forecast.prediction(element))
}

pub data DayForecasts { automatic: Series, edited: Series }

pub fn DayForecasts.new() -> DayForecasts { DayForecasts { automatic: Series(), edited: Series() } }

pub fn DayForecasts.add(edit self, source: Source, forecast: Forecast) -> Bool {
  match source {
    :automatic => @automatic.add(forecast)
    :edited => @edited.add(forecast)
  }
}
