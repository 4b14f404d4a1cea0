// Files that were cut short, as by a download that broke off.
import random
import server/scenarios { read_file_bytes, run_command, write_file }
import ../clutter { cluttered }
import ../main { on_machine }
import ../samples { forecast_header, named_header, observation_header, place_header, readings_file }
import ./commands { expect_refused, output_of, refusal, summary }
import ./ledgers { with_oslo }

fn cut_short(file: Str, line: Int) -> Text {
  "{file}: line {line}: the file may have been cut short; if it's whole, add a line break at its end"
}

const bergen_in_utc = "{place_header}Bergen,FLO,UTC\n"
const bergen_forecast = "Bergen,2024-06-03,automatic,2024-06-02T06:00:00Z,15,8,70"

// 1 and 3 June 2024 in Bergen, with no line break after the last hour's rain of 0.8 mm.
fn bergen_readings(line_break: Str) -> Text {
  text = readings_file("FLO", "2024-06-01T01:00:00Z", hours: 72, hour => {
    if hour / 24 == 1 { return none }
    low = if hour < 24 { 9 } else { 10 }
    "{if hour % 24 == 13 { low + 4 } else { low }},{if hour == 71 { "0.8" } else { "0" }}"
  })

  text.lines().join(line_break)
}

type FileKind = places | forecasts | observations

// The headings and rows of a good file. Most of its cells would still be valid with their ends cut
// off, and some have letters of two bytes.
table good_lines(kind: FileKind) -> Text {
  :places       => "{place_header}Ålesund,ENAL,Etc/GMT-10\nTromsø,ENTC,Etc/GMT-11"
  :forecasts    => named_header
    + "Oslo,2020-01-11,automatic,2020-01-09T06:00:00Z,15,-8.5,70,\n"
    + "Oslo,2020-01-11,edited,2020-01-09T07:00:00Z,1.25,,100,Åse"
  :observations => observation_header
    + "ENGM,2020-01-10T12:00:00Z,2020-01-10T12:00:00Z,12.5,0.8\n"
    + "ENGM,2020-01-10T12:00:00Z,2020-01-12T00:00:00Z,-10,10"
}

test "a forecast that was cut short isn't stored, so the whole one loads" with scenarios {
  on_machine(() => {
    write_file("places.csv", bergen_in_utc)
    write_file("cut.csv", forecast_header + bergen_forecast.trim_suffix(each("0", "70")))
    expect_refused(
      "run ledger --places places.csv --forecasts cut.csv",
      cut_short("cut.csv", line: 2),
    )

    write_file("whole.csv", "{forecast_header}{bergen_forecast}\n")
    expect output_of("run ledger --places places.csv --forecasts whole.csv") == summary(stored: 1)
  })
}

test "readings that were cut short don't make a wet day dry" with scenarios {
  on_machine(() => {
    write_file("places.csv", bergen_in_utc)
    write_file("whole.csv", "{forecast_header}{bergen_forecast}\n")
    expect output_of("run ledger --places places.csv --forecasts whole.csv") == summary(stored: 1)
    for lost in ["", ".8", "T00:00:00Z,10,0.8"] {
      write_file("cut.csv", bergen_readings("\n").trim_suffix(lost))
      expect_refused("run ledger --observations cut.csv", cut_short("cut.csv", line: 49))
    }

    write_file("readings.csv", bergen_readings("\r\n") + "\r\n  ")
    expect output_of("run ledger --observations readings.csv") == summary(settled: 3)
    expect output_of("report ledger") == """
      == High temperature: mean absolute error (and bias), in °C

      Forecasts that were left alone
      place   ahead  cases     automatic     yesterday
      Bergen      1      1  1.00 (+1.00)  1.00 (-1.00)

      == Low temperature: mean absolute error (and bias), in °C

      Forecasts that were left alone
      place   ahead  cases     automatic     yesterday
      Bergen      1      1  2.00 (-2.00)  1.00 (-1.00)

      == Rain: Brier score (and bias, in percentage points)

      Forecasts that were left alone
      place   ahead  cases      automatic       yesterday
      Bergen      1      1  0.090 (-30.0)  1.000 (-100.0)

      How often each stated chance came true
      chance  edited  automatic (same cases)  automatic (left alone)
      70%          -                       -              1/1 100.0%

      """
  })
}

test "places are cut short without a whole line break, even after their headings" with scenarios {
  on_machine(() => {
    (text, line) = each(("place,station,zone", 1), (bergen_in_utc.trim(), 2))
    write_file("places.csv", text + each("", " ", "\r"))
    expect_refused("run ledger --places places.csv", cut_short("places.csv", line))
  })
}

test "a cut inside a letter is told from a file in another encoding" with scenarios {
  on_machine(() => {
    write_file("cut.csv", concat([bergen_in_utc, "Å".bytes[..1]]))
    expect_refused("run ledger --places cut.csv", cut_short("cut.csv", line: 3))

    latin_1: List<u8> = [0xc5]
    write_file("latin.csv", concat([bergen_in_utc, latin_1, "lesund,ENAL,UTC\n"]))
    expect_refused("run ledger --places latin.csv", "latin.csv: it isn't UTF-8 text")
  })
}

test "a cut between two rows isn't noticed, and the whole file adds the rest" with scenarios {
  with_oslo(() => {
    var text: Text = forecast_header
    for date in ["2020-01-11", "2020-01-12"] {
      text.add("Oslo,{date},automatic,2020-01-09T06:00:00Z,5,0,30\n")
      write_file("growing.csv", text)
      expect output_of("run ledger --forecasts growing.csv") == summary(stored: 1)
    }
  })
}

test "wherever a file is cut, only whole rows are stored, and the whole file then adds the rest" (
  kind: FileKind,
  seed: u64,
) with scenarios {
  with_oslo(() => {
    var rng = random.new(seed)
    lines = good_lines(kind).lines()
    (whole, _) = cluttered(lines.map(line => line.split(',').map(cell => "{cell}")), edit rng)
    load = "run ledger --{kind.name} file.csv"

    // The ledgers that have none of the rows, the first of them, and so on.
    ledgers = List.filled_by(lines.size, last => {
      write_file("file.csv", lines[..last + 1].join("\n") + "\n")
      expect run_command(load).exit_code == 0
      read_file_bytes("ledger") else panic("it was saved")
    })

    for size in 0..=whole.size {
      write_file("ledger", ledgers[0])
      write_file("file.csv", whole.bytes[..size])
      printed = run_command(load)
      cut_lines = whole.bytes[..size].split('\n').map(line => line.utf8_lossy())
      if cut_lines.last() is some(last) and not last.is_blank() {
        expect printed == refusal(cut_short("file.csv", line: cut_lines.size))
      }

      stored = read_file_bytes("ledger") else panic("it was saved")
      if printed.exit_code != 0 {
        expect (printed.exit_code, printed.stdout) == (1, "")
        expect stored == ledgers[0]
        expect size < whole.size
        continue
      }

      expect ledgers.has(stored)
      write_file("file.csv", whole)
      expect run_command(load).exit_code == 0
      expect read_file_bytes("ledger") == ledgers.last()
    }
  })
}
