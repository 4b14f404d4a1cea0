import ./forecasts { Forecast }
import ./ledger { Name }
import ./samples { at, fill_station, on }

// Adds a place that's named after its zone, with an automatic forecast for 10 January.
fn add_forecast_place(edit kept: Ledger, name: Name, issued: Str) {
  kept.add_place(name, Site { station: "ENGM", zone_name: name })
  forecast = Forecast { issued: at(issued), high: 1, low: 0, rain_chance: 10 }
  expect kept.add_forecast(name, on("2026-01-10"), :automatic, forecast)
}

fn only_settlement(kept: Ledger, name: Name, element: Element) -> Settlement {
  reference_settlements(kept, kept.places[name], element)[0].1
}

test "a forecast waits for the last hour of its local day" {
  var kept = Ledger()
  add_forecast_place(edit kept, "Europe/Oslo", issued: "2026-01-09T06:00:00Z")

  first_end = at("2026-01-08T01:00:00+01:00")
  for offset in 0..72 {
    expect only_settlement(kept, "Europe/Oslo", :high).cases.is_empty()
    fill_station(
      edit kept,
      "ENGM",
      first_end + 1h * offset,
      hours: 1,
      _ => (Value.units(offset), none),
    )
  }

  settled = only_settlement(kept, "Europe/Oslo", :high)
  expect settled.cases.map(case => (case.yesterday.units, case.observed.units)) == [(23, 71)]
  expect only_settlement(kept, "Europe/Oslo", :rain).cases.is_empty()
}

test "each place's day begins in its own zone" {
  var kept = Ledger()
  zones = ["Asia/Tokyo", "America/Denver"]
  first = each(0, 1)
  for name in [zones[first], zones[1 - first]] {
    add_forecast_place(edit kept, name, issued: "2026-01-09T20:00:00Z")
  }

  fill_station(edit kept, "ENGM", at("2026-01-07T00:00:00Z"), hours: 5 * 24, _ => (1, 0))
  expect only_settlement(kept, "Asia/Tokyo", :high)
    == Settlement { cases: [], unscored: cases.Unscored { late: 1 } }
  expect only_settlement(kept, "America/Denver", :high).cases.map(case => case.days_ahead) == [1]
}
