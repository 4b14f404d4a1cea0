// Tests of what the commands have in common. The other tests that run main are in scenes/, with a
// file for each subject. They share the helpers in commands.tests and ledgers.tests there.
import server/scenarios { run_command, start_command, write_file }
import ./samples { forecast_header, observation_header, place_header }
import ./scenes/ledgers { with_oslo }

// Runs a scene on a simulated machine that has the real main, and no files.
pub fn on_machine(scene: fn()) { scenarios.run(main, autostart: false, scene) }

test "times at the ends of the calendar don't stop any command" with scenarios {
  with_oslo(() => {
    write_file("p.csv", "{place_header}Far,FAR,{each("UTC", "Etc/GMT+12", "Etc/GMT-14")}\n")
    write_file("o.csv", "{observation_header}FAR,0000-01-01T00:00:00Z,0000-01-01T00:00:00Z,1,0\n")
    var forecasts: Text = forecast_header
    for date in ["0000-01-01", "9998-12-31"] {
      for issued in ["0000-01-01T00:00:00Z", "9999-12-31T23:59:59Z"] {
        forecasts.add("Far,{date},automatic,{issued},65,-95,100\n")
      }
    }

    write_file("f.csv", forecasts)
    expect run_command("run ledger --places p.csv --forecasts f.csv --observations o.csv").exit_code
      == 0
    expect run_command("report ledger").exit_code == 0
    expect run_command("verdict ledger").exit_code == 0
    expect run_command("days ledger Far").exit_code == 0
  })
}

test "a closed pipe ends a report as it does other commands" with scenarios {
  with_oslo(() => {
    process = start_command(each("report ledger", "verdict ledger"))
    process.close_output()
    expect process.wait_for_exit(1m) == 141
  })
}
