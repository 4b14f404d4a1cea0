// Giving a stored edit its forecaster's name.
import codec
import server/scenarios { check_concurrent, write_file }
import ../samples { named_header }
import ./commands { expect_refused, output_of, summary }
import ./ledgers { with_oslo }

// Writes a file that gives a name to the edit that `with_oslo` stores.
fn write_named_edit(name: Str) {
  write_file(
    "{name}.csv",
    "{named_header}Oslo,2020-01-10,edited,2020-01-09T07:00:00Z,3,,60,{name}\n",
  )
}

pub fn handed_off(file: Str, line: Int) -> Text {
  "{file}: line {line}: this edit already belongs to another forecaster"
}

// The forecasts of `with_oslo` and the reading in wet.csv, as they were saved before edits had
// names.
const ledger_before_names =
  "822c2f9a4762444f736c6f821b24dfd962195f47823f421df481050ea104d0252084c38f46ca0019f4011e00"
    + "182bb8ae9b05181e81050ea104d0252084c38f46cae0192c011e00bcbe8eaf9b05183c82c482b5d644454e47"
    + "4d4b4575726f70652f4f736c6f6244454e474d813b9f621af3b00683703cc7405a7219a00f18c81e00603b0a"
    + "e69b05940131f4"

test "an old ledger's edit takes a name for good, and nothing else changes" with scenarios {
  with_oslo(() => {
    write_file("ledger", codec.from_hex(ledger_before_names) else panic("it's hex"))
    expect output_of("run ledger --observations weather.csv") == summary(settled: 3)
    printed = (output_of("report ledger"), output_of("days ledger Oslo"))

    for name in ["Ann", "Bo"] { write_named_edit(name) }
    for file in ["Ann.csv", "Ann.csv", "forecasts.csv"] {
      expect output_of("run ledger --forecasts {file}") == summary()
      expect_refused("run ledger --forecasts Bo.csv", handed_off("Bo.csv", line: 2))
      expect (output_of("report ledger"), output_of("days ledger Oslo")) == printed
    }
  })
}

test "a run that gives an edit two names stores neither" with scenarios {
  with_oslo(() => {
    for name in ["Ann", "Bo"] { write_named_edit(name) }
    expect_refused(
      "run ledger --forecasts Ann.csv --forecasts Bo.csv",
      handed_off("Bo.csv", line: 2),
    )
  })
}

test "of two runs that name an edit at once, only one gets it" with scenarios {
  with_oslo(() => {
    for name in ["Ann", "Bo"] { write_named_edit(name) }
    check_concurrent("run ledger --forecasts Ann.csv", "run ledger --forecasts Bo.csv")
  })
}
