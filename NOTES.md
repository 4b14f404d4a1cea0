# Notes

## Open questions about the spec
None.

## Rules that must always hold
1. A forecast issued after its day began is never scored.
2. A missing observation never counts as dry weather: a day is dry only when all its hours' rain is in,
   whatever `--allow-missing` is. That goes for a forecast's yesterday too.
3. Rivals are compared only on the cases that they share.
4. Each prediction counts once, however often it's loaded or its observations are corrected.
5. A station's latest word stands, in whatever order the files arrive.
6. A run stores everything that it was given, or nothing.
7. Wherever a good file is cut, loading it either is refused or stores only whole rows of that file.
8. Loading the whole file after that gives the same report as if the cut one had never been offered.
9. Each edited case in the report with the same options, `--allow-missing` among them, counts once in
   one of the verdict's groups and once in its `(all)`, and nothing else counts, even after corrections.
10. "Better" or "worse" is never said on under six weeks, or for a gain within its margin.
11. A stored forecaster's name never changes or goes, and naming an edit changes nothing in the report.
12. A day is never scored if it lacks more readings than `--allow-missing` gives, or has none. Without
    the option, or with 0, it needs them all.
13. Raising `--allow-missing` never removes a case or changes its numbers.
14. No answer about rain depends on `--allow-missing`.
15. Ditto marks never lose a row or mix two rows' numbers, within the limit that README.md gives.
16. No new forecast is stored with a high below its low, and every existing ledger still opens.

## Other rules
- An edit's rival is the latest automatic forecast issued at or before it, which is the one that the
  forecaster could see. If that was edited several times, only the last edit counts.
- "Yesterday" is the local day before the one on which the forecast was issued, so that it never
  looks into the future. After a date that a zone skipped, as Samoa did in 2011, it's the skipped
  date, which has no weather, so what was issued on the next day is never scored.
- A forecast issued at the very instant its day begins is scored, as 0 days ahead.
- Issue times are trusted, so that archives can be loaded. A backdated forecast isn't noticed, and nor
  is one that's issued in the future.
- Days ahead are counted in local dates. An edited case takes them, and its yesterday, from the edit.
- The high, the low and rain are paired and settled separately. A blank in a forecast leaves that
  source's earlier prediction standing.
- A day's high and low are the extremes of its hourly temperatures. The reading that ends at midnight
  belongs to the day that it closes.
- An hour belongs to the local day in which it begins. So where midnight isn't on a UTC hour, as in
  India, a day is observed from 00:30 to 00:30.
- Rain is at least 0.2 mm in the local day. A day with a gap in its rain isn't scored even if it
  rained in the other hours.
- An hour that hasn't ended yet is lacking like any other, so `--allow-missing` can score a day's high
  and low up to 3 hours before it's over.
- A blank in a correction takes the value away, and withdraws the cases that needed it.
- A stored forecast can't be changed: different numbers with the same place, date, source and issue
  time are refused. So is a reading that differs from the standing one and has its `reported` time.
  Once a later correction stands, earlier readings aren't compared.
- A stored forecast can't be taken back, so that nobody can drop their bad ones. The only cure for one
  that was loaded by mistake is to build a new ledger from the files.
- An edit is known by its place, date and issue time, and has at most one forecaster. That holds even
  if it's never scored. A misspelled name can only be mended by building a new ledger.
- A row that differs from a stored edit in both its numbers and its name is refused for its numbers.
- A row that differs from a stored forecast is refused for that, even if its high is below its low.
- A high may equal its low, and is never compared with another row's. A late forecast is checked too.
- A forecasts file with two `forecaster` columns is refused. A cell there that has only white space,
  of any kind, gives no name.
- A case whose scored edit has no name is `(unnamed)`, even if an edit that it replaced has one.
- A reading is refused if it was reported before its hour ended, or later than this machine's clock
  once its file has been read to the end.
- A cut file is refused as "cut short" before any of its rows is looked at, even if the cut is inside
  a letter. But if an earlier line isn't UTF-8, the refusal says that instead.
- A row for an unknown place or station is refused. Names are compared exactly, apart from the spaces
  around them in a file. Places may share a station.
- Names are sorted by their Unicode code points, so "Zoe" comes before "ann", and both before "Åse".
- A place or a forecaster may be named "(all)" or "(unnamed)". It's sorted among the other names and
  printed as it is, so only its position tells it from the row that has that label.
- Temperatures run from -95 to 65 °C with 2 decimals, and an hour's rain from 0 to 500 mm with 3, so
  that codes such as -99 and 999 aren't taken for weather. A chance is a whole percent.
- A reading within those ranges is taken as measured, even a rain of 99.9 or a temperature of -9.99
  that a station might mean as "missing".
- `--amend-places` rescores a place's whole history. If a station is replaced from some date on, add
  a new place.
- A run is refused if its own rows give one place two stations or zones, even with `--amend-places`.
- `--ahead` narrows the scores, but not the counts of predictions that aren't scored.
- Means, margins and percentages are rounded to the nearest, and a half away from 0.
- An edit that repeats the automatic value is a case with a gain of 0, and its week counts.
- If a row's weeks all have the same total, its margin is 0, so any gain but 0 is "better" or "worse".
- Times are kept to the microsecond, and anything finer is dropped. So a forecast that's under a
  microsecond late is scored.
- A station keeps its readings when no place uses it any more.
- Time zones come from the copy of the tz database that's built into the program.
