// The ledgers that scenes on several subjects start from.
import server/scenarios { write_file }
import ../samples { forecast_header, observation_header, place_header, readings_file }
import ./commands { Batch, summary, with_ledger }

// 8 to 10 January 2020 in Oslo, which were dry and 2 degrees throughout.
pub fn three_days() -> Text {
  readings_file("ENGM", "2020-01-08T01:00:00+01:00", hours: 72, _ => "2,0")
}

// Runs a scene that has a ledger with one edited forecast, which is waiting for weather.csv.
pub fn with_oslo(scene: fn()) {
  batch = Batch {
    places: "{place_header}Oslo,ENGM,Europe/Oslo\n",
    forecasts: forecast_header
      + "Oslo,2020-01-10,automatic,2020-01-09T06:00:00Z,5,0,30\n"
      + "Oslo,2020-01-10,edited,2020-01-09T07:00:00Z,3,,60\n",
    summary: summary(stored: 2),
  }

  with_ledger(batch, () => {
    noon = "{observation_header}ENGM,2020-01-10T12:00:00Z"
    write_file("weather.csv", three_days())
    write_file("wet.csv", "{noon},2020-01-12T00:00:00Z,2,4\n")
    write_file("blank.csv", "{noon},2020-01-13T00:00:00Z,2,\n")
    scene()
  })
}

pub const bergen = "{place_header}Bergen,FLO,Europe/Oslo\n"

pub fn bergen_alone() -> Batch { Batch { places: bergen, summary: summary() } }

// 1 to 6 June 2024 in Bergen. It rained on the 3rd, which lacks a row, and on the 5th. An hour's
// rain is blank on the 4th.
fn june_readings() -> Text {
  extremes = [(8, 15), (9, 16), (10, 14), (7, 17), (11, 13), (8, 18)]
  readings_file("FLO", "2024-06-01T01:00:00+02:00", hours: 6 * 24, offset => {
    (day, hour) = (offset / 24 + 1, offset % 24)
    (low, high) = extremes[day - 1]
    degrees = if hour == 4 { low } else if hour == 14 { high } else { 12 }
    match (day, hour) {
      (3, 9) | (5, 9) => "{degrees},1.5"
      (3, 20) => none
      (4, 20) => "{degrees},"
      else => "{degrees},0"
    }
  })
}

const june_forecasts = """
  place,date,source,issued,high_c,low_c,rain_percent
  Bergen,2024-06-03,automatic,2024-06-02T05:00:00Z,16,,30
  Bergen,2024-06-03,edited,2024-06-02T07:00:00Z,15,,40
  Bergen,2024-06-04,automatic,2024-06-03T05:00:00Z,15,,30
  Bergen,2024-06-04,edited,2024-06-03T07:00:00Z,17,,40
  Bergen,2024-06-05,automatic,2024-06-04T05:00:00Z,14,,30
  Bergen,2024-06-05,edited,2024-06-04T07:00:00Z,15,,40
  Bergen,2024-06-06,automatic,2024-06-03T05:00:00Z,16,,30
  Bergen,2024-06-06,edited,2024-06-03T07:00:00Z,17,,40

  """

pub fn june() -> Batch {
  Batch {
    places: bergen,
    forecasts: june_forecasts,
    readings: june_readings(),
    summary: summary(stored: 8, settled: 3),
  }
}
