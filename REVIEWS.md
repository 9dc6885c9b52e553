# Reviews

## 8 January 2027, at 2282975

One small bug. I found no verdict, warning or day of evidence that breaks the project's rules.

### What I tried
All of it went through the built program, with the example's definitions unless it says otherwise.

- 10,000 plots in 500 random seasons, against a separate model in Python. They had gaps, disputed and
  preliminary readings, failed and named gauges, odd gauge ids, the edges of squares, the equator and a
  leap day. Every verdict, mark, range, day's reading and source, warning date and exit code agreed.
- About 60 odd plots files and 15 odd definitions: byte-order marks, quotes, ditto marks, repeats,
  other encodings, files cut short, links, pipes, and a report given back as the plots.
- About 35 odd replies: extreme amounts, repeated keys, wrong types, cut or oversized bodies, error
  statuses, and services that hang or refuse.
- Odd `--out` paths, two runs into one folder, a full standard output, and a kill while saving. Each
  report was whole or absent.
- 100,000 plots with 600 gauges and `--warn 30` took 12 s, or 20 s with five stages and no data at all.

### Bug: an id that looks like a date isn't protected in the sheets
Input, with `--through 2026-11-01 --warn 30` and 8 mm every day:

    plot,latitude,longitude,crop,planted
    MAR-14,-1.57,37.24,beans,2026-10-05
    MAR14,-1.57,37.24,beans,2026-10-05
    SEP2,-1.57,37.24,beans,2026-10-05
    1-2,-1.57,37.24,beans,2026-10-05
    007,-1.57,37.24,beans,2026-10-05

**Right answer:** all five have a `'` before them. NOTES.md promises one for "an id that a spreadsheet
would change or run", and a spreadsheet reads the first three as dates, so the officer loses the id.
`MAR` is a likely prefix for Marsabit, beside the example's `MKS` and `KTI`.

**What it did:** plots.csv, days.csv and warnings.csv have `'1-2` and `'007`, but a bare `MAR-14`,
`MAR14` and `SEP2`. The exit code is 0. I had no spreadsheet to open them in, but
`stet doc csv.Writer.for_people` says that such a code is read as a date.

### For the owner to decide
These follow the rules as they're written, but could hurt a user. I saw each of them.

1. **A misspelled `preferred_gauge` heading silently changes verdicts.** In the ticket's case a, plot A
   has `7 dry days in a row in flowering`. Headed `prefered_gauge`, `preferred-gauge`, or
   `Preferred Gauge` with a doubled or a trailing no-break space, it has `no dry spell in any stage`,
   with exit code 0 and no message. Should a near miss be refused, or ignored columns be named?
2. **Seed that dies after a false start is called unaffected.** Maize is planted on 4 October, gets
   30 mm on the 5th and the 6th, nothing for 25 days, and then 8 mm daily. Through 7 January it has
   `no dry spell in any stage`, and `emergence 0`. Should that be affected, or at least flagged?
3. **So is a long dry run across a stage's edge.** Beans planted on 5 October and dry for the 20 days
   from 20 October to 8 November are unaffected, since only six of those are in flowering.
4. **A gap that's coded as 999 or 999.9 counts as a wet day.** In the middle of seven dry days, it
   gives an unmarked `no dry spell in any stage`, where 9999 lets the gauge show the spell. Is 2,000 mm
   too high a limit for Kenya?
5. **days.csv outgrows a spreadsheet with no message.** 12,000 maize plots give 1,104,001 rows, so
   about 600 plots' evidence is past the last row. Those listed last are the ones that are cut off.
6. **A service that's wholly down takes minutes,** since every request gets its own three tries. With
   200 gauges and a refused connection, a run took 113 s. With 200 squares and a satellite that hangs,
   it took 186 s, which would be about 40 minutes for 2,500 squares. Should it give up sooner?
7. **An unmarked line's number can rest on preliminary readings.** Seven final dry days and then 13
   preliminary ones print `20 dry days in a row in flowering`, with no mark. The verdict is safe, but
   the 20 may become 7. That matters if help depends on the length.
