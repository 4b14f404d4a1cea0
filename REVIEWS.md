# Reviews

## 2027-01-08, at 317e79d

**Two bugs were found.** Neither loses data or gives a wrong score. This review looked where the one
below didn't.

### Bugs
1. **Where many places share a station, loading one reading takes over a minute and a half.**
   - *Input:* 5,000 places on 50 stations, five years of hourly readings, and a month of forecasts. The
     ledger is 60 MB. NOTES.md lets places share a station, as an app's towns or postcodes would.

         python3 - <<'END'
         from datetime import date, datetime, timedelta
         with open("p.csv", "w") as p, open("f.csv", "w") as f, open("o.csv", "w") as o:
             print("place,station,zone", file=p)
             print("place,date,source,issued,high_c,low_c,rain_percent", file=f)
             print("station,hour_ending,reported,temp_c,rain_mm", file=o)
             for n in range(5000):
                 print(f"P{n},S{n % 50},Europe/Oslo", file=p)
                 for d in range(1, 31):
                     day, eve = date(2026, 12, d), date(2026, 12, d) - timedelta(1)
                     print(f"P{n},{day},automatic,{eve}T05:00:00Z,9,4,70", file=f)
                     print(f"P{n},{day},edited,{eve}T07:00:00Z,8,4,60", file=f)
             for h in range(5 * 8760):
                 t = (datetime(2022, 1, 2) + timedelta(hours=h)).isoformat() + "Z"
                 for n in range(50): print(f"S{n},{t},{t},{h % 20},0", file=o)
         END
         { head -1 o.csv; echo S0,2027-01-01T01:00:00Z,2027-01-01T01:00:00Z,3,0; } > one.csv
         hindsight run big --places p.csv --forecasts f.csv --observations o.csv
         hindsight run big --observations one.csv

   - *Right:* a few seconds. With as many readings but only 50 places, that last run takes 2 s. With all
     5,000 places but only the last 40 days of readings, it takes 3 s, and the report is the same to the
     byte. README.md gives about a second for a ledger of 32 MB.
   - *Seen:* **about 100 s**, to say that nothing changed. `report` took 53 s, and `verdict` 64 s. It doesn't
     need old readings that no forecast uses: with one year of readings, and forecasts for 360 of its
     days, the run took 28 s.
2. **A reading that's reported after the run starts is refused as "in the future", though it's past.**
   - *Input:* with the sample's places in `ledger`, a feed that takes a moment to answer:

         { sleep 2
           echo station,hour_ending,reported,temp_c,rain_mm
           echo "ENBR,2026-11-05T15:00:00Z,$(date -u +%FT%TZ),6.4,0.8"
           sleep 3
         } | hindsight run ledger --observations /dev/stdin

   - *Right:* it's stored. NOTES.md refuses a reading that was reported "later than this machine's
     clock", and this one's time came from that clock, 3 s before its file ended.
   - *Seen:* `line 2: its reported time is in the future` and exit 1, each time, so nothing in the run is
     stored. The same bytes then load from a file. It also happens without a pipe, when a collector adds
     a row to the observations file while the run is still reading a large forecasts file.

### What else was tried, on the built program
None of this showed a fault.
- `days` against Python's time zones, in 598 zones, around every clock change from 2011 to 2024 (48,000
  days, with gaps and blanks).
- 1,600 runs' summaries against a new model, with corrections, late-loaded edits and places amended to
  other stations and zones. Each of the 200 ledgers then printed the same as one built in a single run.
- A bit flipped in each byte of a ledger, 60 runs that were sent SIGKILL or SIGINT at different times, a
  limit on file size, closed output, a dangling link, and a ledger saved by the version before names.
- Spreadsheet exports (decimal commas, semicolons, UTF-16, byte order marks, `70%`, `NaN`), short rows,
  leap seconds, and a command line that leaves out the ledger or gives two files to one option.

### For the owner to decide
The questions in the review below are still open.
1. **Should ditto marks in an ignored column be able to drop a row?** Give two neighboring rows a `note` of
   just `"`. As CSV, the second row is then part of the first one's note, so it's dropped with exit 0
   and no warning. When that row was the sample's correction to 0.8 mm, 5 November stayed dry.
2. **Should a high that's below its low be refused?** An edit with the two swapped (4 and 9.5) was stored,
   and turned Bergen's highs at 1 day ahead from "helped" to "tied". The mended row is then refused.
3. **Should a repeated `--place` or `--ahead` be a wrong command line?** `--forecasts` can be repeated,
   but `verdict --place Bergen --place Voss` judges Voss alone, and its table doesn't say so.
4. **Should a stalled feed hold up other runs?** While one run waited 14 s for its pipe, another waited
   for it. If the pipe's own writer starts a run on that ledger, both wait until one is stopped.
   `report` wasn't held up.

## 2027-01-08, at 92a9991

**No bug was found.** Two rules work as written but can give a misleading verdict on rain. They come
first under "For the owner to decide".

### What was tried, on the built program
- About 1,600 reports and as many verdicts, against a new model of README.md and NOTES.md: 200 random
  seasons in 14 zones, with clock changes, gaps, blanks, corrections, shuffled and repeated rows, issue
  times at and just after midnight, and each allowance mixed with the other options. All agreed but
  one season, in St. John's in 2010 (see 6).
- Odd numbers, times, names and option values, the years 0 and 9999, broken quotes, lone CRs, two files
  joined together, a row inside a quoted note, and the program's own report and ledger as input.
- A ledger that was cut short, empty, reached through a link or replaced during a run, 40 runs at once,
  piped input, and output to a full disk. Nothing stored was lost, and nothing panicked.
- A year for 500 places (a verdict took 1.5 s, and a run of one row 3.5 s), and 40,000 forecasts for one
  day in reverse order (0.5 s).

### For the owner to decide
1. **Should `--allow-missing` be able to reverse the verdict on rain?** Take 50 places for 26 weeks,
   where a day has a 30% chance of four wet hours, the automatic forecast says 35%, and Ann corrects it
   to 30%. With 1% of hours dropped, she was "better" in all of 10 random seasons. With
   `--allow-missing 2` she was **"worse" in 9**, and "unclear" in the other, since the option adds wet
   days and no dry ones. With the gaps counted as no rain, as the ticket would have it, she was "better"
   in all 10. This is the open question in NOTES.md. README.md warns of the bias, but neither the report
   nor the verdict prints a warning.
2. **Is "about one row in twenty" by luck too reassuring where rain is rare?** Take 500 places for 6
   weeks, with a 5% chance of rain, where the automatic forecast says 10% and the edit 0%. Those are
   equally good in the long run. With an edit every day, `--by place` gave 54 "better" and 3 "worse",
   about one row in nine. With one edit a week it gave **366 "better"**, since six dry days make a gain
   of +0.010 with a margin of 0.000. The program follows the formula that was asked for.
3. **Should a day be scored before it's over?** At 21:00 local time, `report --allow-missing 3` scored
   today's high and low, with nothing to mark them as provisional. NOTES.md allows it.
4. **Should names that look alike be one forecaster?** `Ann`, and `Ann` followed by a no-break space, got
   two rows that both read "Ann". Only a new ledger can mend a stored name. And a column that's headed
   `Forecaster` is ignored without a word, so its edits are `(unnamed)` until they're loaded again.
5. **Should an edit be compared with an automatic forecast of any age?** If the newer automatic rows
   weren't loaded, an edit from the evening before meets one from a week before. That showed as
   "helped" at 1 day ahead, as the accepted rule says, with no sign that its rival was stale.
6. **Which day has an hour where the clocks went back across midnight?** In `America/St_Johns`, the
   reading that ends at 2010-11-07T04:00:00Z began at 23:30 on 6 November by the clock, and counts for
   the 7th, which had already started once. That fits README.md, and only touches old archives.

The owner has already accepted that a rain of 99.9 and a temperature of -9.99 are taken as measured.
They were tried again, and still make a wet day and its low.
