import ./samples { at, on }

const site = Site { station: "ENGM", zone_name: "Europe/Oslo" }

fn forecast() -> Forecast {
  Forecast { issued: at("2026-01-09T06:00:00Z"), high: 1, low: 0, rain_chance: 10 }
}

test "a place only changes when that's asked for" {
  var ledger = Ledger()
  moved = Site { ..site, station: "ENFB" }
  ledger.add_place("Oslo", site)
  ledger.add_place("Oslo", site)
  expect ledger.add_place("Oslo", moved) fails :changed_place
  ledger.add_place("Oslo", moved, may_amend: true)
  expect ledger.places["Oslo"].site == moved
}

test "unknown names are refused" {
  var ledger = Ledger()
  reading = Reading { reported: Moment.epoch(), temperature: 1, rain: 0 }
  expect ledger.add_place("Oslo", Site { ..site, zone_name: "Oslo" }) fails :unknown_zone
  expect ledger.add_forecast("Oslo", on("2026-01-10"), :edited, forecast()) fails :unknown_place
  expect ledger.add_reading("ENGM", 0, reading) fails :unknown_station
}

test "a station keeps its readings when it's shared, named again, or left and taken up again" {
  var ledger = Ledger()
  ledger.add_place("Oslo", site)
  ledger.add_reading("ENGM", 0, Reading { reported: Moment.epoch(), temperature: 1, rain: 2 })

  ledger.add_place("Jessheim", site)
  ledger.add_place("Oslo", site)
  for name in ["Oslo", "Jessheim"] {
    expect ledger.station_at(ledger.places[name].site).rain(0) == 2
  }

  for name in ["Oslo", "Jessheim"] {
    ledger.add_place(name, Site { ..site, station: "ENFB" }, may_amend: true)
    expect ledger.station_at(ledger.places[name].site).rain(0) is none
  }

  ledger.add_place("Oslo", site, may_amend: true)
  expect ledger.station_at(ledger.places["Oslo"].site).rain(0) == 2
}
