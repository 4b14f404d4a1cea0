// Ways to run commands in a scene, and to check what they did.
import server/scenarios { CommandResult, run_command, write_file }
import ../main { on_machine }
import ../samples { forecast_header, observation_header }

// Runs a command that has to succeed.
pub fn output_of(command: Str) -> Text {
  printed = run_command(command)
  expect (printed.exit_code, printed.stderr) == (0, "")
  printed.stdout
}

pub const nothing_new = "Stored 0 new forecasts. Cases: 0 settled, 0 revised, 0 withdrawn.\n"

// What a run prints if it stores no new forecast.
pub fn summary_of(cases: Str) -> CommandResult {
  CommandResult { stdout: "Stored 0 new forecasts. Cases: {cases}.\n" }
}

pub fn refusal(message: Str) -> CommandResult {
  CommandResult { exit_code: 1, stderr: "hindsight: {message}\n" }
}

// A file of each kind, and what a run that loads them should print.
pub data Batch {
  places: Text,
  forecasts: Text = forecast_header,
  readings: Text = observation_header,
  summary: Text,
}

pub fn Batch.load(
  self,
  options: Str = "--places places.csv --forecasts forecasts.csv --observations readings.csv",
) {
  write_file("places.csv", @places)
  write_file("forecasts.csv", @forecasts)
  write_file("readings.csv", @readings)
  expect output_of("run ledger {options}") == @summary
}

// Runs a scene that starts with the batch's files, and a ledger that was made from them.
pub fn with_ledger(batch: Batch, scene: fn()) {
  on_machine(() => {
    batch.load()
    scene()
  })
}
