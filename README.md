# hindsight

Holds issued forecasts until their weather arrives, and then shows whether forecasters' edits beat
the automatic forecast, and whether either beats repeating yesterday.

    stet build -o tmp/hindsight
    tmp/hindsight run tmp/ledger --places sample/places.csv --forecasts sample/forecasts.csv
    tmp/hindsight run tmp/ledger --observations sample/observations.csv
    tmp/hindsight run tmp/ledger --observations sample/corrections.csv
    tmp/hindsight report tmp/ledger
    tmp/hindsight days tmp/ledger Bergen

- `run` adds any mix of files to the ledger, which it creates if need be, and says how many cases
  were settled, revised or withdrawn. Files can come in any order once their places are known, and
  can be loaded again. One bad row refuses the whole run, and its file and line are named.
- `report` prints the scores. Narrow it with `--place`, `--ahead`, `--from` and `--to`.
- `days` lists a place's local days, with what was observed and what's still missing.

It exits with 1 if a file is refused or can't be read or saved, 2 for a wrong command line, and 3 if
its output was lost. A run that exits with 3 has been saved.

## The files

They're CSV with these headings, in any order. Other columns and blank lines are ignored. Times need
an offset, as in `2026-11-02T05:00:00Z`.

| Option | Columns |
|-|-|
| `--places` | `place`, `station`, `zone` (such as `Europe/Oslo`) |
| `--forecasts` | `place`, `date` (local), `source` (`automatic` or `edited`), `issued`, `high_c`, `low_c`, `rain_percent` |
| `--observations` | `station`, `hour_ending` (a whole UTC hour), `reported`, `temp_c`, `rain_mm` |

A blank number wasn't predicted, or wasn't observed. To correct an hour, send its whole row again
with a later `reported` time. To mend a place's station or zone, add `--amend-places`.

A file's last line has to end with a line break, LF or CRLF, unless it's only white space. Otherwise
the run is refused, since the file may have been cut short, and 70 that's cut to 7 looks whole. If the
file is whole, add a line break. A cut exactly between two rows isn't noticed, and loading the whole
file then adds the rest.

## The report

    == High temperature: mean absolute error (and bias), in °C

    Forecasts that were edited
    place   ahead  cases        edited     automatic     yesterday  won  lost   edits
    Bergen      1      3  0.30 (+0.03)  1.20 (+1.20)  2.20 (+1.53)    3     0  helped
    Bergen      2      1  2.50 (+2.50)  1.00 (+1.00)  2.00 (+2.00)    0     1    hurt
    Bergen    all      4  0.85 (+0.65)  1.15 (+1.15)  2.15 (+1.65)    3     1  helped

- A *case* is one automatic prediction of a high, a low or rain, with the last edit that was made
  while it stood. Cases with no edit have a table of their own.
- *Yesterday* repeats the day before the forecast was issued, so a case needs that day's readings too.
- A smaller error is better. A positive bias is too warm, or too wet. Rain's error is the Brier score,
  the mean squared error of the probability.
- *Won* and *lost* count the edits that were closer and further than the automatic forecast. *Helped*
  and *hurt* compare their errors before rounding. That's no test of significance, so mind the cases.
- Rain also has a table of how often each stated chance came true, and each section ends by counting
  the predictions that aren't scored, with the reasons.

NOTES.md has the choices that were made where the spec is silent.

## What's proved and what's tested

Proved, for all inputs, from what's handed to the ledger to the totals behind the report:
- **Storing.** A forecast is filed once, under its own place, date and source, and is only refused if
  its place is unknown or it contradicts a stored one. Of a station's readings for an hour, the one
  reported last stands. Neither disturbs another forecast or reading, and nor does adding or amending
  a place.
- **Weather.** A day has the hours that begin between its start and the next day's. It only has a
  high, a low or rain if each hour has that reading, so a gap is never dry weather. The high and the
  low are the extremes of its hours, and it's wet exactly when they total 0.2 mm or more.
- **Settling.** A place is settled in its own zone, by its own station. No prediction issued after
  its day began is scored, to the microsecond. Every other automatic prediction is scored once its
  day and its yesterday have been found complete, with the last timely edit made while it stood and
  the right days ahead.
- **Shared cases.** Rivals that are scored together have their errors, biases, wins and losses totaled
  over the very same cases. *Helped* and *hurt* follow absolute error for temperatures, and the Brier
  score for rain.
- **Counting once.** Each case that the report's options select is counted once for its place and once
  for all places, under its own days ahead, and a chance of rain is counted for whoever stated it. In
  a full report, every stored prediction is in one case or under one true reason for not being scored.
- **Saving.** Only `run` writes files, by one update, and it never carries on past a file that it
  couldn't read or a row that the ledger refused. A ledger's bytes read back as the same ledger.

Also proved: the step that looks for a cut passes on a file's text only up to a line break, and leaves
out nothing but white space. It takes in full any UTF-8 text that ends with one, and a run never
carries on past a file that this step refused.

The proofs are about calls that return, so they don't rule out a panic. They take the time zones'
rules, and the claims of Stet's libraries, as given.

Only tested:
- Reading the command line and the CSV, and handing each row's values to the ledger. That includes
  that a blank isn't 0, that a run's rows of places agree, and that amending needs `--amend-places`.
- That rows come only from that text, so a cut file is refused or stores only whole rows, and the whole
  file then gives the same ledger. Files of all three kinds are cut at every byte.
- What's printed: putting each total in its row and column, rounding, the run's summary and `days`.
  Whole reports and summaries are compared with a separate model, over several runs of shuffled and
  repeated rows, with gaps, corrections, three zones, a shared station and a clock change.
- That every complete day is found. That needs a zone's dates to agree with the starts of its days,
  which is tested for each zone through 2026.
- That a run starts from the saved ledger, leaves a damaged one alone, and saves all or nothing
  through refusals, kills, power cuts and disk faults. Also that two runs at once take turns.

Checked at run time: the ranges of numbers, a reading's times, the ledger's checksum, the order of
its stored forecasts, and that each place has a known zone and a station.

Each command reads the whole ledger. A year for 100 places (500,000 forecasts and 876,000 readings)
makes a file of 28 MB, and a run then takes about a second and 230 MB of memory.
