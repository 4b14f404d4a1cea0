// Lays out the scores for a terminal.
import unicode
import ./cases { Case, Unscored }
import ./elements { Element, Value }
import ./figures
import ./ledger { Ledger }
import ./scoreboard { Breakdown, Scoreboard, Selection }
import ./scores { Baselines, Errors, Frequency, Reliability, Scores }

// One line of a table of scores.
data Line { place: Text, days_ahead: Text, scores: Scores }

fn error_and_bias(errors: Errors, element: Element) -> Text {
  error = figures.mean_score(errors.penalty(element), errors.cases, element)
  bias = figures.bias(errors.signed, errors.cases, element)
  "{error} {"({bias})".pad_start(7)}"
}

fn baseline_cells(baselines: Baselines, element: Element) -> List<Text> {
  [error_and_bias(baselines.automatic, element), error_and_bias(baselines.yesterday, element)]
}

// Rain is judged by the Brier score and temperatures by absolute error, as the legend says.
spec fn loss(edited: [Case], element: Element, rival: fn(Case) -> Value) -> Int {
  match element {
    :high | :low => edited.sum(case => scores.distance(rival(case), case))
    :rain => edited.sum(case => scores.squared_miss(rival(case), case))
  }
}

fn effect_of_edits(totals: Scores, element: Element) -> Str {
  spec edited = scores.edited_of(totals.counted)
  spec with_edits = loss(edited, element, case => scores.published(case))
  spec without_edits = loss(edited, element, case => case.pair.automatic.value)
  claim (result == "helped") == (with_edits < without_edits)
  claim (result == "hurt") == (with_edits > without_edits)

  gain = totals.where_edited.automatic.penalty(element) - totals.edits.penalty(element)
  if gain > 0 { "helped" } else if gain < 0 { "hurt" } else { "tied" }
}

fn lines_of_place(place: Str, breakdown: Breakdown, has_cases: fn(Scores) -> Bool) -> List<Line> {
  var lines = List<Line>()
  for days in breakdown.by_days_ahead.keys().sorted() {
    totals = breakdown.by_days_ahead[days]
    if has_cases(totals) {
      lines.push(Line { place, days_ahead: "{days}", scores: totals })
    }
  }

  if lines.size > 1 {
    lines.push(Line { place, days_ahead: "all", scores: breakdown.total })
  }

  lines
}

// Leaves out the lines that have no cases, and totals that would only repeat another line.
fn lines_of(board: Scoreboard, has_cases: fn(Scores) -> Bool) -> List<Line> {
  names = board.by_place.keys().filter(name => has_cases(board.by_place[name].total)).sorted()
  var lines = names.flat_map(name => lines_of_place(name, board.by_place[name], has_cases))
  if names.size > 1 {
    lines += lines_of_place("(all)", board.all_places, has_cases)
  }

  lines
}

// A table that has no rows is left out, with its title.
fn titled_table(title: Str, headings: List<Text>, rows: List<List<Text>>) -> Text {
  if rows.is_empty() { return "" }
  var alignments = List.filled(headings.size, unicode.Align.right)
  alignments[0] = :left
  "\n{title}\n{unicode.format_table([headings] + rows, alignments)}"
}

fn edited_table(board: Scoreboard, element: Element) -> Text {
  rows = lines_of(board, shown => shown.edits.cases > 0).map(line => {
    totals = line.scores
    [line.place, line.days_ahead, "{totals.edits.cases}", error_and_bias(totals.edits, element)]
      + baseline_cells(totals.where_edited, element)
      + ["{totals.edits_closer}", "{totals.edits_further}", effect_of_edits(totals, element)]
  })

  titled_table(
    "Forecasts that were edited",
    ["place", "ahead", "cases", "edited", "automatic", "yesterday", "won", "lost", "edits"],
    rows,
  )
}

fn unedited_table(board: Scoreboard, element: Element) -> Text {
  rows = lines_of(board, shown => shown.where_unedited.automatic.cases > 0).map(line => {
    baselines = line.scores.where_unedited
    [line.place, line.days_ahead, "{baselines.automatic.cases}"]
      + baseline_cells(baselines, element)
  })

  titled_table(
    "Forecasts that were left alone",
    ["place", "ahead", "cases", "automatic", "yesterday"],
    rows,
  )
}

fn frequency_cell(frequency: Frequency) -> Text {
  if frequency.stated == 0 { return "-" }
  percent = figures.percentage(frequency.rained, frequency.stated)
  "{frequency.rained}/{frequency.stated} {percent.pad_start(5)}%"
}

fn reliability_table(reliability: Reliability) -> Text {
  var rows = List<List<Text>>()
  for chance in reliability.by_chance.keys().sorted() {
    counts = reliability.by_chance[chance]
    rows.push([
      "{chance.units}%",
      frequency_cell(counts.edits),
      frequency_cell(counts.automatic_where_edited),
      frequency_cell(counts.automatic_where_unedited),
    ])
  }

  titled_table(
    "How often each stated chance came true",
    ["chance", "edited", "automatic (same cases)", "automatic (left alone)"],
    rows,
  )
}

fn unscored_list(unscored: Unscored) -> Text {
  reasons = [
    (unscored.awaiting_weather, "awaiting a complete day of readings"),
    (unscored.awaiting_yesterday, "awaiting the readings of the day before issue"),
    (unscored.late, "issued after the day began"),
    (unscored.unpaired_edits, "edited again, or edited before any automatic forecast"),
  ]

  lines = reasons.filter(((count, _)) => count > 0).map(((count, reason)) => "  {count} {reason}\n")
  if lines.is_empty() { "" } else { "\nPredictions that aren't scored\n{lines.join("")}" }
}

table legend(element: Element) -> Str {
  :high or :low => "mean absolute error (and bias), in °C"
  :rain         => "Brier score (and bias, in percentage points)"
}

fn section(element: Element, board: Scoreboard) -> Text {
  body = edited_table(board, element)
    + unedited_table(board, element)
    + reliability_table(board.reliability)
    + unscored_list(board.unscored)
  "== {element.title}: {legend(element)}\n{if body.is_empty() { "\nNo predictions.\n" } else { body }}"
}

pub fn text(kept: Ledger, selection: Selection) -> Text {
  Element.all
    .map(element => section(element, scoreboard.gather(kept, element, selection)))
    .join("\n")
}
