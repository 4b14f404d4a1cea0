# Reviews

## 2027-01-08, at 92a9991

**No bug was found.** Two rules work as written but can give a misleading verdict on rain. They come
first under "For the owner to decide".

### What was tried, on the built program
- About 1,600 reports and as many verdicts, against a new model of README.md and NOTES.md: 200 random
  seasons in 14 zones, with clock changes, gaps, blanks, corrections, shuffled and repeated rows, issue
  times at and just after midnight, and each allowance mixed with the other options. All agreed but
  one season, in St. John's in 2010 (see 6).
- Odd numbers, times, names and option values, the years 0 and 9999, broken quotes, lone CRs, two files
  joined together, a row inside a quoted note, and the program's own report and ledger as input.
- A ledger that was cut short, empty, reached through a link or replaced during a run, 40 runs at once,
  piped input, and output to a full disk. Nothing stored was lost, and nothing panicked.
- A year for 500 places (a verdict took 1.5 s, and a run of one row 3.5 s), and 40,000 forecasts for one
  day in reverse order (0.5 s).

### For the owner to decide
1. **Should `--allow-missing` be able to reverse the verdict on rain?** Take 50 places for 26 weeks,
   where a day has a 30% chance of four wet hours, the automatic forecast says 35%, and Ann corrects it
   to 30%. With 1% of hours dropped, she was "better" in all of 10 random seasons. With
   `--allow-missing 2` she was **"worse" in 9**, and "unclear" in the other, since the option adds wet
   days and no dry ones. With the gaps counted as no rain, as the ticket would have it, she was "better"
   in all 10. This is the open question in NOTES.md. README.md warns of the bias, but neither the report
   nor the verdict prints a warning.
2. **Is "about one row in twenty" by luck too reassuring where rain is rare?** Take 500 places for 6
   weeks, with a 5% chance of rain, where the automatic forecast says 10% and the edit 0%. Those are
   equally good in the long run. With an edit every day, `--by place` gave 54 "better" and 3 "worse",
   about one row in nine. With one edit a week it gave **366 "better"**, since six dry days make a gain
   of +0.010 with a margin of 0.000. The program follows the formula that was asked for.
3. **Should a day be scored before it's over?** At 21:00 local time, `report --allow-missing 3` scored
   today's high and low, with nothing to mark them as provisional. NOTES.md allows it.
4. **Should names that look alike be one forecaster?** `Ann`, and `Ann` followed by a no-break space, got
   two rows that both read "Ann". Only a new ledger can mend a stored name. And a column that's headed
   `Forecaster` is ignored without a word, so its edits are `(unnamed)` until they're loaded again.
5. **Should an edit be compared with an automatic forecast of any age?** If the newer automatic rows
   weren't loaded, an edit from the evening before meets one from a week before. That showed as
   "helped" at 1 day ahead, as the accepted rule says, with no sign that its rival was stale.
6. **Which day has an hour where the clocks went back across midnight?** In `America/St_Johns`, the
   reading that ends at 2010-11-07T04:00:00Z began at 23:30 on 6 November by the clock, and counts for
   the 7th, which had already started once. That fits README.md, and only touches old archives.

The owner has already accepted that a rain of 99.9 and a temperature of -9.99 are taken as measured.
They were tried again, and still make a wet day and its low.
