// The command line. Only this module and ledger_file reach the outside world.
import cli
import io
import system
import ./changes
import ./csv_file
import ./diary
import ./inputs
import ./ledger { Ledger, Name, Site }
import ./ledger_file
import ./report
import ./scoreboard { Selection }
import ./settling
import ./standings { Grouping }
import ./verdict

// Holds forecasts until their weather arrives, and scores edits against the automatic forecast.
type Command =
  | run(ledger: cli.File, Run)  // store new forecasts and readings, and settle what's complete
  | report(ledger: cli.File, Selection)  // print the scores
  | verdict(ledger: cli.File, Selection, Rows)  // say whether edits gained more than luck would
  | days(ledger: cli.File, place: Text)  // list a place's local days, and their missing readings

Command is cli.Cli

data Run {
  places: List<cli.File>,  // CSV of place,station,zone
  // CSV of place,date,source,issued,high_c,low_c,rain_percent[,forecaster]
  forecasts: List<cli.File>,
  observations: List<cli.File>,  // CSV of station,hour_ending,reported,temp_c,rain_mm
  amend_places: Bool,  // let --places change a station or zone, for all of a place's history
}

data Rows {
  grouping: Grouping = :ahead,  // what to give a row of its own
}

Rows is cli.Cli { grouping as "--by" }

// Why a command couldn't be carried out.
data Stopped { message: Text }

fn read_input(file: cli.File, add: fn([u8]) fails csv_file.BadInput) {
  contents = io.read(file.path())
  add(contents) catch e { fail Stopped { message: "{file.text()}: {e.message}" } }
}

// Returns a summary of what changed.
fn add_inputs(edit kept: Ledger, options: Run) -> Text {
  // A file that can't be read or was cut short, or a row that the ledger refuses, is never passed
  // over.
  claim if succeeds {
    io.read never failed
      and csv_file.whole_lines never failed
      and inputs.add_places never failed
      and inputs.add_forecasts never failed
      and inputs.add_observations never failed
      and Ledger.add_place never failed
      and Ledger.add_forecast never failed
      and Ledger.add_reading never failed
  }

  earlier = copy kept
  var listed = Map<Name, Site>(), added = 0
  for file in options.places {
    read_input(
      file,
      contents => inputs.add_places(edit kept, edit listed, contents, options.amend_places),
    )
  }

  for file in options.forecasts {
    read_input(file, contents => { added += inputs.add_forecasts(edit kept, contents) })
  }

  for file in options.observations {
    read_input(file, contents => inputs.add_observations(edit kept, contents, Clock.now()))
  }

  changed = changes.between(earlier, kept)
  "Stored {added.with_noun("new forecast", "new forecasts")}. "
    + "Cases: {changed.settled.with_commas()} settled, {changed.revised.with_commas()} revised, "
    + "{changed.withdrawn.with_commas()} withdrawn.\n"
}

fn no_such_place(name: Str) -> Stopped {
  Stopped { message: "the ledger has no place named {name}" }
}

fn load(file: cli.File, selection: Selection) -> Ledger {
  kept = ledger_file.load(file.path())
  if selection.place is some(name) and not kept.places.has(name) { fail no_such_place(name) }

  kept
}

// Returns what to print.
fn carry_out(command: Command) -> Text {
  // Only a run writes, and it does so by a single update, which is all or nothing.
  claim never uses files except [files.read, io.update]
  claim io.update.calls.size <= 1
  claim if command is not :run(_, _) { io.update never called }
  claim if succeeds { add_inputs never failed }

  // Readings are judged by the time on the clock after their file was read to its end.
  claim before inputs.add_observations(_, _, now) {
    after io.read(_) returned _ { last Clock.now returned now }
  }

  // Settling places one by one would go over a shared station's history for each of them.
  claim never uses settling.reference_settlements

  match command {
    :run(file, options) =>
      ledger_file.update(file.path(), (edit kept) => add_inputs(edit kept, options))
    :report(file, selection) => report.text(load(file, selection), selection)
    :verdict(file, selection, rows) => verdict.text(load(file, selection), selection, rows.grouping)
    :days(file, name) => {
      kept = ledger_file.load(file.path())
      place = kept.places.get(name) else fail no_such_place(name)
      diary.text(kept, place)
    }
  }
}

fn main() -> u8 {
  claim never uses files except [carry_out]
  claim carry_out.calls.size <= 1

  command = cli.read<Command>("hindsight") catch e { return cli.report(e) }
  output = carry_out(command) catch e {
    message: Text = match e {
      Stopped(stopped) => stopped.message
      io.Error(failure) => "{failure.unquoted()}"
      ledger_file.Unreadable(_) => "the ledger is damaged, or isn't one that this version can read"
    }

    return io.report(1, "hindsight: {system.unquoted_line(message)}")
  }

  io.with_stdout(add => add(output)) catch e {
    return io.report(3, "hindsight: output was lost: {e}")
  }

  0
}
