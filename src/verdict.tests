// Compares the verdict with its model, over seasons that are long enough to have margins.
import random
import time
import ./elements { Value }
import ./forecasts { Forecast }
import ./gains { Gain }
import ./ledger { Name, Site }
import ./model_output
import ./model_verdict { Edit }
import ./samples { at, fill_station }

const places: List<Text> = ["(all)", "(unnamed)", "Voss", "Ålesund"]
const forecasters: List<Text> = ["", "(all)", "(unnamed)", "Zoe", "ann", "Åse"]
const days_ahead: List<Int> = [0, 2, 10]
const season_days = 63

// Day 0 is a Monday. The season crosses the New Year from which dates are counted.
fn start_of(day: Int) -> Moment { at("1969-12-01T00:00:00Z") + 24h * day }

// It's always 0 degrees and dry, so each prediction is its own error.
fn without_forecasts() -> Ledger {
  var kept = Ledger()
  for place in places {
    kept.add_place(place, Site { station: "FLO", zone_name: "UTC" })
  }

  fill_station(edit kept, "FLO", start_of(-11), hours: (11 + season_days) * 24 + 1, _ => (0, 0))
  kept
}

// Returns an error for each element, in hundredths. The high isn't below the low.
fn random_errors(edit rng: random.Rng, most: Int) -> List<Int> {
  (near, far) = (rng.between(-most, most), rng.between(-95 * most, 65 * most))
  [max(near, far), min(near, far), rng.between(0, most)]
}

fn forecast_of(issued: Moment, errors: [Int]) -> Forecast {
  Forecast {
    issued,
    high: Value.units(errors[0]),
    low: Value.units(errors[1]),
    rain_chance: errors[2],
  }
}

test "a season's verdicts match the model, even with names that look like labels" (seed: u64) {
  var rng = random.new(seed), kept = without_forecasts(), edits = List<Edit>()
  (rarity, worst_automatic, worst_edit) = (rng.between(1, 20), rng.below(101), rng.below(101))
  for place in places {
    for day in 0..season_days {
      if rng.below(rarity) > 0 { continue }
      ahead = days_ahead[rng.below(days_ahead.size)]
      forecaster = forecasters[rng.below(forecasters.size)]
      (date, issued) = (time.date(start_of(day)), start_of(day - ahead))
      automatic = random_errors(edit rng, worst_automatic)
      edited = random_errors(edit rng, worst_edit)
      expect kept.add_forecast(place, date, :automatic, forecast_of(issued, automatic))
      expect kept.add_forecast(
        place,
        date,
        :edited,
        forecast_of(issued, edited),
        Name.of(forecaster),
      )
      for index, element in Element.all {
        (automatic_error, error) = (automatic[index], edited[index])
        edits.push(Edit {
          element,
          place,
          forecaster,
          ahead,
          week: day / 7,
          automatic_error,
          error,
        })
      }
    }
  }

  for grouping in Grouping.all {
    expect model_output.squeezed(text(kept, Selection {}, grouping))
      == model_verdict.lines(edits, grouping.name)
  }
}

test "a half is rounded away from 0, and a loss that rounds to 0 has a plus" {
  // One week that lost something, among five that are level, has 2.5 times that as its margin.
  (element, amount, printed) = each(
    (Element.high, -1, "+0.00 0.00"),
    (Element.high, -3, "-0.01 0.01"),
    (Element.low, -6, "-0.01 0.03"),
    (Element.rain, -11, "+0.000 0.000"),
    (Element.rain, -12, "+0.000 0.001"),
  )
  var tally = Tally()
  for week in 0..6 {
    tally.add(Gain { week, amount: if week == 0 { amount } else { 0 } })
  }

  expect row(element, "Ann", tally).join(" ") == "{element.name} Ann 6 6 {printed} unclear"
}
