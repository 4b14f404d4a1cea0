# hindsight

`hindsight` is a command for weather forecasters who want to know whether their edits beat the automatic
forecast. It keeps forecasts in a file, called the ledger, until the stations' hourly readings arrive.
Then it scores the edits against the automatic forecast, and both against simply repeating yesterday.

## An example

The folder sample/ has a few days in Bergen. Build the program with `stet build -o tmp/hindsight`, and
store the place and its forecasts in a new ledger. Nothing can be scored yet.

    $ tmp/hindsight run tmp/ledger --places sample/places.csv --forecasts sample/forecasts.csv
    Stored 11 new forecasts. Cases: 0 settled, 0 revised, 0 withdrawn.

The readings settle the forecasts, and a later correction revises the scores that it touches.

    $ tmp/hindsight run tmp/ledger --observations sample/observations.csv
    Stored 0 new forecasts. Cases: 15 settled, 0 revised, 0 withdrawn.
    $ tmp/hindsight run tmp/ledger --observations sample/corrections.csv
    Stored 0 new forecasts. Cases: 0 settled, 4 revised, 0 withdrawn.

The report shows that editing the highs helped one day ahead, where it cut the mean error from 1.20 to
0.30 °C, and hurt two days ahead. It goes on to the lows and the rain.

    $ tmp/hindsight report tmp/ledger | head -n 7
    == High temperature: mean absolute error (and bias), in °C

    Forecasts that were edited
    place   ahead  cases        edited     automatic     yesterday  won  lost   edits
    Bergen      1      3  0.30 (+0.03)  1.20 (+1.20)  2.20 (+1.53)    3     0  helped
    Bergen      2      1  2.50 (+2.50)  1.00 (+1.00)  2.00 (+2.00)    0     1    hurt
    Bergen    all      4  0.85 (+0.65)  1.15 (+1.15)  2.15 (+1.65)    3     1  helped

## The commands

- `run` adds any mix of files to the ledger, which it creates if need be, and says how many cases
  were settled, revised or withdrawn. Files can come in any order once their places are known, and
  can be loaded again. One bad row refuses the whole run, and its file and line are named.
- `report` prints the scores. Narrow it with `--place`, `--ahead`, `--from` and `--to`. With
  `--allow-missing N`, it also scores the highs and lows of days that lack up to N hourly temperatures.
- `verdict` says whose edits beat the automatic forecast by more than luck. It has the same options,
  and `--by`, which is `ahead` (the default), `place` or `forecaster`.
- `days` lists a place's local days, with what was observed and what's still missing.

It exits with 1 if a file is refused or can't be read or saved, 2 for a wrong command line, and 3 if
its output was lost. A run that exits with 3 has been saved.

## The files

They're CSV with these headings, in any order. Other columns and blank lines are ignored. Times need
an offset, as in `2026-11-02T05:00:00Z`.

| Option | Columns |
|-|-|
| `--places` | `place`, `station`, `zone` (such as `Europe/Oslo`) |
| `--forecasts` | `place`, `date` (local), `source` (`automatic` or `edited`), `issued`, `high_c`, `low_c`, `rain_percent`, and optionally `forecaster` |
| `--observations` | `station`, `hour_ending` (a whole UTC hour), `reported`, `temp_c`, `rain_mm` |

A blank number wasn't predicted, or wasn't observed. To correct an hour, send its whole row again
with a later `reported` time. To mend a place's station or zone, add `--amend-places`. Places may share
a station.

A new forecast is refused if its high is below the low in its own row. One that an older version stored
is still scored, and can be loaded again.

`forecaster` names who made an edit, and is ignored on automatic rows. An edit that was stored without
a name, as in an older ledger, takes one when it's loaded again with it. That name then stays, and a
run that gives the edit a different one is refused. Once this version has saved a ledger, versions
from before names can't open it.

A file's last line has to end with a line break, LF or CRLF, unless it's only white space. Otherwise
the run is refused, since the file may have been cut short, and 70 that's cut to 7 looks whole. If the
file is whole, add a line break. A cut exactly between two rows isn't noticed, and loading the whole
file then adds the rest.

Don't use `"` as a ditto mark, since CSV would read everything up to the next one as a single cell. A
run is refused if a quoted cell doesn't close on the line where it opens, and its opening quote is
followed by a comma or the line's end, with at most spaces or tabs between. So a note of several lines
can't begin with a comma or a line break. Any other quote is read as CSV has it. That includes a mark
with text after it, such as `" too`, and one that a later quote on its own line closes.

## The report

The report has a section each for the high, the low and rain. A local day's high and low are the
extremes of its hourly temperatures, and the day is wet if its rain totals 0.2 mm or more.

- A *case* is one automatic prediction of a high, a low or rain, with the last edit that was made
  while it stood. Cases with no edit have a table of their own.
- *Yesterday* repeats the day before the forecast was issued, so a case needs that day's readings too.
- A smaller error is better. A positive bias is too warm, or too wet. Rain's error is the Brier score,
  the mean squared error of the probability.
- *Won* and *lost* count the edits that were closer and further than the automatic forecast. *Helped*
  and *hurt* compare their errors before rounding. They don't allow for luck, which the verdict does.
- Rain also has a table of how often each stated chance came true, and each section ends by counting
  the predictions that aren't scored, with the reasons.

## The verdict

To see whether your edits help, run `verdict LEDGER --by forecaster` and find your name. The sample
names nobody, and its one week is too few to judge.

    $ tmp/hindsight verdict tmp/ledger --by forecaster
    element  forecaster  cases  weeks    gain  margin  verdict
    high     (unnamed)       4      1   +0.30       -  too few
    high     (all)           4      1   +0.30       -  too few
    low      (unnamed)       2      1   +1.00       -  too few
    low      (all)           2      1   +1.00       -  too few
    rain     (unnamed)       4      1  +0.040       -  too few
    rain     (all)           4      1  +0.040       -  too few

This next table doesn't come from the sample. It's for a season of six weeks that the tests make up.

    element  forecaster  cases  weeks    gain  margin  verdict
    high     Ann             6      6   +1.67    1.67  unclear
    high     (unnamed)       1      1   -1.00       -  too few
    high     (all)           7      6   +1.29    1.54  unclear
    low      (all)           0      0       -       -  too few
    rain     Bo              6      6  -0.200   0.115    worse
    rain     (unnamed)       1      1  +0.150       -  too few
    rain     (all)           7      6  -0.150   0.104    worse

- The *cases* are the report's edited ones. A case is yours if you made the edit that was scored, so a
  day's high may be yours and its rain someone else's.
- The *gain* is how much smaller your error was than the automatic forecast's, on average: in °C for
  temperatures, and in Brier score for rain. Above 0 is good.
- The *margin* is how large a gain or a loss luck alone might give you. One weather system fools many
  places for days, so it goes by how much your total gain varies from week to week.
- *Weeks* counts those in which you have a case. They run from Monday to Sunday, by the local date
  that was forecast.
- The verdict is *better* if the gain is above the margin, *worse* if it's below minus the margin, and
  otherwise *unclear*. They're compared before rounding. Under 6 weeks are *too few* to judge.

"Unclear" doesn't mean useless. It means that these weeks can't tell your skill from luck, and a small,
real gain may take many more to show. And about one row in twenty may still be "better" or "worse" by
luck, so don't make much of one such row in a long table, or of one found by trying many options.

**Rare rain over few weeks fools the margin far more often than one row in twenty.** In a simulation
with rain on 5% of days, six weeks, and edits that were no better than the automatic forecast, 54 of 500
places were "better" on daily edits, and 366 on weekly ones. If it never rains, a row's weeks can all
have the same total. Its margin is then 0, so any gain but 0 is "better" or "worse".

For N cases in W weeks, the margin is 2.5 × √((W × Q − T²) / (W − 1)) / N, where T is the sum of the
weeks' total gains, and Q the sum of their squares.

## Missing hours

A day is normally scored only when all its hours are in, so one dropped hour spoils both that day and
every forecast that repeats it as yesterday. `report` and `verdict` can allow for up to 3 missing
temperatures, as in `verdict LEDGER --allow-missing 2`.

A local day that lacks at most that many then has its high and low scored from the ones that it has.
Nothing is estimated. A reading is lacking if its row hasn't come or its cell is blank, and a blank
only affects the elements that use that cell. The forecast day and its yesterday each get the whole
allowance. It isn't stored, and `run` and `days` still go by whole days.

- **A missing hour may have been the day's warmest or coldest,** so a high may be too low, or a low too
  high, and a good forecast may be marked down.
- **The option does nothing for rain,** which needs every hour's rain on the forecast day and on its
  yesterday, even if the other hours were wet. A day with a gap can never be shown to be dry, so
  scoring the wet ones would make rain look more common than it is.

## What's proved and what's tested

The proofs hold for all inputs, from the values that are handed to the ledger to the totals behind the
report and the verdict. Reading those values and printing the totals are only tested. The proofs don't
rule out a crash, and they take the time zones' rules and the claims of Stet's libraries as given.

### Proved

**Storing**
- A forecast is filed once, under its own place, date and source.
- The ledger refuses a forecast just when its place is unknown, it contradicts a stored forecast or
  name, or it's new and has a high below its low.
- Of a station's readings for an hour, the one reported last stands.
- Storing a forecast, a reading or a place disturbs no other forecast or reading.
- An edit keeps the first name that it's given for good, and an automatic forecast takes none. Naming a
  stored edit isn't a new forecast, and changes no forecast, reading, station or zone.

**Weather**
- A day has the hours that begin between its start and the next day's.
- Its high and low are the extremes of its temperatures. It has them just when it has a temperature, and
  lacks no more than `--allow-missing` allows.
- It's wet or dry just when every hour's rain is in, and wet if that totals 0.2 mm or more.
- Raising `--allow-missing` never removes a case or changes its numbers, and changes nothing about rain.

**Settling**
- A place is settled in its own zone and by its own station, whichever other places share them.
- No prediction issued after its day began is scored, to the microsecond.
- Every other automatic prediction is scored once the weather of its day and of its yesterday has been
  found. Its case has the last timely edit made while it stood, and the right days ahead.

**The report**
- Rivals that are scored together have their errors, biases, wins and losses totaled over the same cases.
- *Helped* and *hurt* follow absolute error for temperatures, and the Brier score for rain.
- Each case that the options select counts once for its place and once for all places, under its own
  days ahead. A chance of rain counts for whoever stated it.
- In a report that isn't narrowed, every stored prediction is in one case, or under one true reason for
  not being scored.

**The verdict**
- It counts just the edited cases of the report with the same options. Each counts once in its group
  and once for all, with its own gain and week.
- *Better*, *worse* and *too few* follow the rule above exactly. How often luck beats the margin isn't
  proved.
- Nobody is *worse* without an edit that lost, or *better* without one that won.

**Files**
- The check for a cut refuses a file that has anything but white space after its last line break. It
  accepts, in full, any UTF-8 text that ends with a line break.
- A run fails if a file can't be read, if that check refuses one, or if the ledger refuses a row.
- The time that a file's readings are checked against is taken after the file has been read to its end.
- Only `run` writes a file, and it saves at most once. A ledger's bytes read back as the same ledger.

### Only tested

**Reading**
- The command line and the CSV are read rightly, and each option and value is passed on. So a blank
  isn't 0, no gap is allowed without `--allow-missing`, a run's rows of places have to agree, amending
  needs `--amend-places`, and each reading is compared with the clock.
- A cut file is refused or stores only whole rows, and loading the whole file then gives the same
  ledger. Files of all three kinds are cut at every byte.
- Ditto marks refuse a run and lose no row, within the limit under "The files", and other quoted notes
  load. Both are drawn at random, in every column.

**Scoring and printing**
- Every day that has enough readings is found. That needs a zone's dates to agree with the starts of
  its days, which is tested for each zone through 2026.
- The verdict tells two places' cases apart where they're alike in every number and time.
- Each total, gain and margin is rounded rightly and printed in its row and column, with the right
  labels and order. A run's summary and `days` are right too, and allow no gaps.
- Whole summaries, reports and verdicts match a separate model, over several runs of shuffled and
  repeated rows, with gaps, corrections, three zones, a shared station and a clock change. Reports and
  verdicts match it under each allowance too, and verdicts on nine-week seasons.

**Saving and speed**
- A run starts from the saved ledger, and leaves a damaged one alone. A refused run saves nothing, and
  exits with 1.
- A run saves all or nothing through kills, power cuts and disk faults, and two runs at once take turns.
- A ledger from before names opens, and the report and `days` print the same after its edit is named.
- A station's readings cost a command no more for being shared by many places. They're still gone over
  once for each zone that those places are in.

### Checked as it runs

The program checks the ranges of numbers, a reading's times, the ledger's checksum and the order of its
stored forecasts. It also checks that each name belongs to a stored edit, and that each place has a
known zone and a station.

## Size and speed

Each command reads the whole ledger. A year for 100 places (500,000 forecasts and 876,000 readings)
makes a file of 32 MB if every edit is named, and a run then takes about a second and 290 MB of memory.
Places that share a station and a zone share the work on its readings. With 5,000 places on 50 stations,
five years of readings and a month of forecasts, a run takes about 3 seconds, and a report half that.

## Working on it

NOTES.md has the rules that must always hold, and the choices that were made where SPEC.md is silent.
A change has to pass `stet prove --thorough` and `stet test --thorough --scripts`.

In src/, `csv_file` and `inputs` read rows into the `ledger`, and `settling` works out its cases. Then
`scoreboard` totals them for the `report`, and `standings` for the `verdict`. A module's tests are beside
it, those that run whole commands are in src/scenes/, and the scripts in test/ run the built program.
