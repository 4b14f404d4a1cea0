// Ways to run commands in a scene, and to check what they did.
import server/scenarios { CommandResult, read_file_bytes, run_command, write_file }
import ../main { on_machine }
import ../samples { forecast_header, observation_header }

// Runs a command that has to succeed.
pub fn output_of(command: Str) -> Text {
  printed = run_command(command)
  expect (printed.exit_code, printed.stderr) == (0, "")
  printed.stdout
}

// What a run prints.
pub fn summary(stored: Int = 0, settled: Int = 0, revised: Int = 0, withdrawn: Int = 0) -> Text {
  "Stored {stored} new {if stored == 1 { "forecast" } else { "forecasts" }}. "
    + "Cases: {settled} settled, {revised} revised, {withdrawn} withdrawn.\n"
}

pub fn refusal(message: Str) -> CommandResult {
  CommandResult { exit_code: 1, stderr: "hindsight: {message}\n" }
}

// Expects the file to be just as it was after the action, or still missing.
pub fn expect_untouched(file: Str, action: fn()) {
  saved = read_file_bytes(file)
  action()
  expect read_file_bytes(file) == saved
}

// Runs a command that has to fail with this message, and leave the ledger alone.
pub fn expect_refused(command: Str, message: Str, ledger: Str = "ledger") {
  expect_untouched(ledger, () => { expect run_command(command) == refusal(message) })
}

// A file of each kind, and what a run that loads them should print.
pub data Batch {
  places: Text,
  forecasts: Text = forecast_header,
  readings: Text = observation_header,
  summary: Text,
}

pub fn Batch.load(
  self,
  options: Str = "--places places.csv --forecasts forecasts.csv --observations readings.csv",
) {
  write_file("places.csv", @places)
  write_file("forecasts.csv", @forecasts)
  write_file("readings.csv", @readings)
  expect output_of("run ledger {options}") == @summary
}

// Runs a scene that starts with the batch's files, and a ledger that was made from them.
pub fn with_ledger(batch: Batch, scene: fn()) {
  on_machine(() => {
    batch.load()
    scene()
  })
}
