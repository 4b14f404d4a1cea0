# hindsight

Holds issued forecasts until their weather arrives, and then shows whether forecasters' edits beat
the automatic forecast, and whether either beats repeating yesterday.

    stet build -o tmp/hindsight
    tmp/hindsight run tmp/ledger --places sample/places.csv --forecasts sample/forecasts.csv
    tmp/hindsight run tmp/ledger --observations sample/observations.csv
    tmp/hindsight run tmp/ledger --observations sample/corrections.csv
    tmp/hindsight report tmp/ledger
    tmp/hindsight days tmp/ledger Bergen

- `run` adds any mix of files to the ledger, which it creates if need be, and says how many cases
  were settled, revised or withdrawn. Files can come in any order once their places are known, and
  can be loaded again. One bad row refuses the whole run, and its file and line are named.
- `report` prints the scores. Narrow it with `--place`, `--ahead`, `--from` and `--to`.
- `days` lists a place's local days, with what was observed and what's still missing.

It exits with 1 if a file is refused or can't be read or saved, 2 for a wrong command line, and 3 if
its output was lost.

## The files

They're CSV with these headings, in any order. Other columns are ignored. Times need an offset, as
in `2026-11-02T05:00:00Z`.

| Option | Columns |
|-|-|
| `--places` | `place`, `station`, `zone` (such as `Europe/Oslo`) |
| `--forecasts` | `place`, `date` (local), `source` (`automatic` or `edited`), `issued`, `high_c`, `low_c`, `rain_percent` |
| `--observations` | `station`, `hour_ending` (a whole UTC hour), `reported`, `temp_c`, `rain_mm` |

A blank number wasn't predicted, or wasn't observed. To correct an hour, send its whole row again
with a later `reported` time. To mend a place's station or zone, add `--amend-places`.

## The report

    == High temperature: mean absolute error (and bias), in °C

    Forecasts that were edited
    place   ahead  cases        edited     automatic     yesterday  won  lost   edits
    Bergen      1      3  0.30 (+0.03)  1.20 (+1.20)  2.20 (+1.53)    3     0  helped
    Bergen      2      1  2.50 (+2.50)  1.00 (+1.00)  2.00 (+2.00)    0     1    hurt
    Bergen    all      4  0.85 (+0.65)  1.15 (+1.15)  2.15 (+1.65)    3     1  helped

- A *case* is one automatic prediction of a high, a low or rain, with the last edit that was made
  while it stood. Cases with no edit have a table of their own.
- *Yesterday* repeats the day before the forecast was issued, so a case needs that day's readings too.
- A smaller error is better. A positive bias is too warm, or too wet. Rain's error is the Brier score,
  the mean squared error of the probability.
- *Won* and *lost* count the edits that were closer and further than the automatic forecast. *Helped*
  and *hurt* compare their errors before rounding. That's no test of significance, so mind the cases.
- Rain also has a table of how often each stated chance came true, and each section ends by counting
  the predictions that aren't scored, with the reasons.

NOTES.md has the choices that were made where the spec is silent.

## What's proved and what's tested

Proved, for all inputs:
- When a day is settled, no prediction issued after it began is scored, and none is in two cases.
- A high, a low or rain is only observed for a day if each of the day's hours has that reading, so a
  gap is never dry weather. No case is made without its day's observed value. Finding a day's hours,
  and which day is yesterday, is only tested.
- Rivals that are scored together have the same number of cases. That they're the same cases is
  only tested.
- Adding a forecast to its source and day never loses another, and adding it again changes nothing.
- Of a station's readings for an hour, the one reported last is kept, and other hours are left alone.

Only tested:
- That every case that should be scored is, with the right edit, and the totals. They're compared
  with a separate model, on shuffled and repeated rows with gaps, corrections and a clock change.
- Reading CSV, passing each row to its place or station, the run's summary and what's printed.
- That a run saves all or nothing through kills, power cuts and disk faults, and that two runs at
  once take turns.

Ranges and the ledger's checksum are checked at run time.

Each command reads the whole ledger. A year for 100 places (500,000 forecasts and 876,000 readings)
makes a file of 28 MB, and a run then takes about a second and 230 MB of memory.
