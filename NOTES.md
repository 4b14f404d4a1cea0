# Notes

## Open questions about the spec
None.

## Rules that must always hold
1. A forecast issued after its day began is never scored.
2. A missing observation never counts as dry weather. A day, or a forecast's yesterday, is wet or dry
   only when all its hours' rain is in.
3. Rivals are compared only on the cases that they share.
4. Each prediction counts once, however often it's loaded or its observations are corrected. The verdict
   counts just the edited cases of the report with the same options, each once in a group and once in
   `(all)`.
5. A station's latest word stands, in whatever order the files arrive.
6. A run stores everything that it was given, or nothing.
7. Wherever a good file is cut, loading it either is refused or stores only whole rows of that file, and
   loading the whole file then gives the same report as if the cut one had never been offered.
8. Ditto marks never lose a row or mix two rows' numbers, within the limit that README.md gives.
9. No new forecast is stored with a high below its low.
10. A stored forecaster's name never changes or goes, and naming an edit changes nothing in the report.
11. "Better" or "worse" is never said on under six weeks, or for a gain within its margin.
12. A day's high and low are never scored if it has no temperature, or lacks more than `--allow-missing`
    gives. Raising that never removes a case, changes its numbers or changes any answer about rain.
13. A ledger that any version has saved opens in every later one.

## Other rules

### Forecasts
- The high, the low and rain are paired and settled separately. A blank in a forecast leaves that
  source's earlier prediction standing.
- An edit that's issued at the same time as an automatic forecast is compared with that one.
- A forecast issued at the very instant its day begins is scored, as 0 days ahead. So is one that's
  under a microsecond late, since anything finer is dropped from a time.
- Issue times are trusted, so that archives can be loaded. A backdated forecast isn't noticed, and nor
  is one that's issued in the future.
- Days ahead and yesterday go by local dates. An edited case takes both from its edit.
- A stored forecast can't be changed or taken back, so that nobody can drop their bad ones. The only
  cure for one that was loaded by mistake, or for a misspelled forecaster, is to build a new ledger.
- Different numbers with a stored forecast's place, date, source and issue time are refused as a
  different forecast, even if the row also has another forecaster or a high below its low.
- A forecast that's never scored, such as a late one, is still refused for a high below its low or a
  second forecaster.
- A case whose scored edit has no name is `(unnamed)`, even if an edit that it replaced has one.

### Readings and days
- An hour belongs to the local day in which it begins. So the reading that ends at midnight belongs to
  the day that it closes, and where midnight isn't on a UTC hour, as in India, a day is observed from
  00:30 to 00:30.
- A date that a zone skipped, as Samoa did in 2011, has no weather. It's still the next day's
  yesterday, so what was issued on that day is never scored.
- An hour that hasn't ended yet is lacking like any other, so `--allow-missing` can score a day's high
  and low up to 3 hours before it's over.
- A blank in a correction takes the value away, and withdraws the cases that needed it.
- A reading is refused if it differs from the standing one and has its `reported` time. Once a later
  correction stands, earlier readings aren't compared.
- A reading is refused if it was reported before its hour ended, or later than this machine's clock
  once its file has been read to the end.

### Places
- A row for an unknown place or station is refused.
- `--amend-places` rescores a place's whole history. If a station is replaced from some date on, add
  a new place.
- A run is refused if its own rows give one place two stations or zones, even with `--amend-places`.
- A station keeps its readings when no place uses it any more.
- Time zones come from the copy of the tz database that's built into the program.

### Files
- Temperatures run from -95 to 65 °C with 2 decimals, and an hour's rain from 0 to 500 mm with 3, so
  that codes such as -99 and 999 are refused. A reading within those ranges is taken as measured, even a
  rain of 99.9 or a temperature of -9.99 that a station might mean as "missing". A chance is a whole
  percent.
- Names are compared exactly, apart from the spaces around them in a file. A `forecaster` cell that has
  only white space, of any kind, gives no name.
- A file that has one of its own columns twice is refused, even if that's the optional `forecaster`.
- A cut file is refused as "cut short" before any of its rows is looked at, even if the cut is inside
  a letter. But if an earlier line isn't UTF-8, the refusal says that instead.

### What's printed
- Names are sorted by their Unicode code points, so "Zoe" comes before "ann", and both before "Åse".
- A place or a forecaster may be named "(all)" or "(unnamed)". It's sorted among the other names and
  printed as it is, so only its position tells it from the row that has that label.
- `--ahead` narrows the scores, but not the counts of predictions that aren't scored.
- Means, margins and percentages are rounded to the nearest, and a half away from 0.
- An edit that repeats the automatic value is a case with a gain of 0, and its week counts.
