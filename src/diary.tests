import ./forecasts { Forecast }
import ./ledger { Site }
import ./samples { at, fill_station, on }

test "a short wet day, a day with blank temperatures, and the days that an edit awaits" {
  var kept = Ledger()
  kept.add_place("Oslo", Site { station: "ENGM", zone_name: "Europe/Oslo" })
  forecast = Forecast { issued: at("2020-03-28T06:00:00Z"), high: 1, low: none, rain_chance: none }
  expect kept.add_forecast("Oslo", on("2020-03-31"), :edited, forecast)

  fill_station(
    edit kept,
    "ENGM",
    at("2020-03-29T01:00:00+01:00"),
    hours: 47,
    offset => (
      if offset is 30 | 40 { none } else { Value(offset - 5) },
      if offset < 24 { 0.1 } else { 0 },
    ),
  )

  expect text(kept, kept.places["Oslo"]) == """
    date        hours  high °C  low °C    rain mm  incomplete hours
    2020-03-27     24        -       -          -  24, the first ending 2020-03-27T00:00:00Z
    2020-03-29     23    17.00   -5.00  2.300 wet  none
    2020-03-30     24        -       -  0.100 dry  2, the first ending 2020-03-30T06:00:00Z
    2020-03-31     24        -       -          -  24, the first ending 2020-03-30T23:00:00Z

    """
}
