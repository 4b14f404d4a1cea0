import ./samples { at, fill_station, on }

const site = Site { station: "ENGM", zone_name: "Europe/Oslo" }

fn forecast() -> Forecast {
  Forecast { issued: at("2026-01-09T06:00:00Z"), high: 1, low: 0, rain_chance: 10 }
}

test "a forecast waits for the last hour of its local day" {
  var ledger = Ledger()
  ledger.add_place("Oslo", site)
  expect ledger.add_forecast("Oslo", on("2026-01-10"), :automatic, forecast())

  first_end = at("2026-01-08T01:00:00+01:00")
  for offset in 0..72 {
    expect ledger.settle(ledger.places["Oslo"], :high)[0].1.cases.is_empty()
    fill_station(
      edit ledger,
      "ENGM",
      first_end + 1h * offset,
      hours: 1,
      _ => (Value.units(offset), none),
    )
  }

  settled = ledger.settle(ledger.places["Oslo"], :high)[0].1
  expect settled.cases.map(case => (case.yesterday.units, case.observed.units)) == [(23, 71)]
  expect ledger.settle(ledger.places["Oslo"], :rain)[0].1.cases.is_empty()
}

test "a place only changes when that's asked for" {
  var ledger = Ledger()
  moved = Site { ..site, station: "ENFB" }
  ledger.add_place("Oslo", site)
  ledger.add_place("Oslo", site)
  expect ledger.add_place("Oslo", moved) fails :changed_place
  ledger.add_place("Oslo", moved, may_amend: true)
  expect ledger.places["Oslo"].site == moved
}

test "unknown names are refused" {
  var ledger = Ledger()
  reading = Reading { reported: Moment.epoch(), temperature: 1, rain: 0 }
  expect ledger.add_place("Oslo", Site { ..site, zone_name: "Oslo" }) fails :unknown_zone
  expect ledger.add_forecast("Oslo", on("2026-01-10"), :edited, forecast()) fails :unknown_place
  expect ledger.add_reading("ENGM", 0, reading) fails :unknown_station
}

test "a station keeps its readings when it's shared, named again, or left and taken up again" {
  var ledger = Ledger()
  ledger.add_place("Oslo", site)
  ledger.add_reading("ENGM", 0, Reading { reported: Moment.epoch(), temperature: 1, rain: 2 })

  ledger.add_place("Jessheim", site)
  ledger.add_place("Oslo", site)
  for name in ["Oslo", "Jessheim"] { expect ledger.station_of(ledger.places[name]).rain(0) == 2 }

  for name in ["Oslo", "Jessheim"] {
    ledger.add_place(name, Site { ..site, station: "ENFB" }, may_amend: true)
    expect ledger.station_of(ledger.places[name]).rain(0) is none
  }

  ledger.add_place("Oslo", site, may_amend: true)
  expect ledger.station_of(ledger.places["Oslo"]).rain(0) == 2
}

test "each place's day begins in its own zone" {
  var ledger = Ledger()
  zones = ["Asia/Tokyo", "America/Denver"]
  first = each(0, 1)
  for name in [zones[first], zones[1 - first]] {
    ledger.add_place(name, Site { ..site, zone_name: name })
    evening = Forecast { ..forecast(), issued: at("2026-01-09T20:00:00Z") }
    expect ledger.add_forecast(name, on("2026-01-10"), :automatic, evening)
  }

  fill_station(edit ledger, "ENGM", at("2026-01-07T00:00:00Z"), hours: 5 * 24, _ => (1, 0))
  expect ledger.settle(ledger.places["Asia/Tokyo"], :high)[0].1
    == Settlement { cases: [], unscored: cases.Unscored { late: 1 } }
  expect ledger.settle(ledger.places["America/Denver"], :high)[0].1.cases
      .map(case => case.days_ahead)
    == [1]
}
