# Notes

## Open questions about the spec
- **Can a forecast that was loaded by mistake be taken back?** No, so that nobody can drop their bad
  forecasts. The only cure is to build a new ledger from the files.
- **Whose yesterday is repeated?** We take the forecaster's: the local day before the one on which
  the forecast was issued. The day before the forecast day hadn't ended yet, so a rival that repeated
  it would be looking into the future.
- **Which automatic forecast is an edit's rival?** We take the latest one issued at or before the
  edit, since that's the one the forecaster could see. If it was edited several times, only the last
  edit counts, or the automatic forecast would count twice.
- **Is a forecast issued at the very instant its day begins late?** The spec says "after", so it's
  scored, as 0 days ahead. So is one that's under a microsecond late, since finer times are dropped.
  Rounding them up would make a stored forecast count twice when its file is loaded again.
- **Can a forecast's issue time be trusted?** We trust it, so that archives can be loaded. A backdated
  forecast isn't noticed, and nor is one that's issued in the future.
- **Do stations send codes for "missing" that look like weather?** We assume not. A rain of 99.9 or a
  temperature of -9.99 is taken as measured.
- **What is rain?** We take at least 0.2 mm in the local day.
- **Is a day with a gap wet, if it rained in the other hours?** It isn't scored. Scoring such days
  only when they're wet would make rain look more common than it is.
- **What if a zone's midnight isn't on a UTC hour, as in India?** Readings are for whole UTC hours,
  and an hour belongs to the local day in which it begins. So that day is observed from 00:30 to 00:30.
- **What's yesterday after a date that a zone skipped, as Samoa did in 2011?** We take the skipped
  date, which has no weather, so what was issued on the next day is never scored.
- **May a place be named "(all)"?** We allow it, though the report's totals have the same label.

## Rules that must always hold
1. A forecast issued after its day began is never scored.
2. A missing observation never counts as dry weather: a day is scored only when all its hours are in.
3. Rivals are compared only on the cases that they share.
4. Each prediction counts once, however often it's loaded or its observations are corrected.
5. A station's latest word stands, in whatever order the files arrive.
6. A run stores everything that it was given, or nothing.
7. Wherever a good file is cut, loading it either is refused or stores only whole rows of that file.
8. Loading the whole file after that gives the same report as if the cut one had never been offered.

## Other rules
- Days ahead are counted in local dates. An edited case takes them, and its yesterday, from the edit.
- The high, the low and rain are paired and settled separately. A blank in a forecast leaves that
  source's earlier prediction standing.
- A day's high and low are the extremes of its hourly temperatures. The reading that ends at midnight
  belongs to the day that it closes.
- A blank in a correction takes the value away, and withdraws the cases that needed it.
- A stored forecast can't be changed: different numbers with the same place, date, source and issue
  time are refused. So is a reading that differs from the standing one and has its `reported` time.
  Once a later correction stands, earlier readings aren't compared.
- A reading is refused if it was reported before its hour ended, or later than this machine's clock.
- A cut file is refused as "cut short" before any of its rows is looked at, even if the cut is inside
  a letter. But if an earlier line isn't UTF-8, the refusal says that instead.
- A row for an unknown place or station is refused. Names are compared exactly, apart from the spaces
  around them in a file. Places may share a station.
- Temperatures run from -95 to 65 °C with 2 decimals, and an hour's rain from 0 to 500 mm with 3, so
  that codes such as -99 and 999 aren't taken for weather. A chance is a whole percent.
- `--amend-places` rescores a place's whole history. If a station is replaced from some date on, add
  a new place.
- A run is refused if its own rows give one place two stations or zones, even with `--amend-places`.
- `--ahead` narrows the scores, but not the counts of predictions that aren't scored.
- Means and percentages are rounded to the nearest, and a half away from 0.
- Times are kept to the microsecond, and anything finer is dropped.
- A station keeps its readings when no place uses it any more.
- Time zones come from the copy of the tz database that's built into the program.
