# Reviews

## 8 January 2027, at 2282975

One small bug. I found no verdict, warning or day of evidence that breaks the project's rules.

### What I tried
All of it went through the built program, with the example's definitions unless it says otherwise.

- 10,000 plots in 500 random seasons, against a separate model in Python. They had gaps, disputed and
  preliminary readings, failed and named gauges, odd gauge ids, the edges of squares, the equator and a
  leap day. Every verdict, mark, range, day's reading and source, warning date and exit code agreed.
- About 60 odd plots files and 15 odd definitions: byte-order marks, quotes, ditto marks, repeats,
  other encodings, files cut short, links, pipes, and a report given back as the plots.
- About 35 odd replies: extreme amounts, repeated keys, wrong types, cut or oversized bodies, error
  statuses, and services that hang or refuse.
- Odd `--out` paths, two runs into one folder, a full standard output, and a kill while saving. Each
  report was whole or absent.
- 100,000 plots with 600 gauges and `--warn 30` took 12 s, or 20 s with five stages and no data at all.

### Bug: an id that looks like a date isn't protected in the sheets
Input, with `--through 2026-11-01 --warn 30` and 8 mm every day:

    plot,latitude,longitude,crop,planted
    MAR-14,-1.57,37.24,beans,2026-10-05
    MAR14,-1.57,37.24,beans,2026-10-05
    SEP2,-1.57,37.24,beans,2026-10-05
    1-2,-1.57,37.24,beans,2026-10-05
    007,-1.57,37.24,beans,2026-10-05

**Right answer:** all five have a `'` before them. NOTES.md promises one for "an id that a spreadsheet
would change or run", and a spreadsheet reads the first three as dates, so the officer loses the id.
`MAR` is a likely prefix for Marsabit, beside the example's `MKS` and `KTI`.

**What it did:** plots.csv, days.csv and warnings.csv have `'1-2` and `'007`, but a bare `MAR-14`,
`MAR14` and `SEP2`. The exit code is 0. I had no spreadsheet to open them in, but
`stet doc csv.Writer.for_people` says that such a code is read as a date.

### For the owner to decide
These follow the rules as they're written, but could hurt a user. I saw each of them.

1. **A misspelled `preferred_gauge` heading silently changes verdicts.** In the ticket's case a, plot A
   has `7 dry days in a row in flowering`. Headed `prefered_gauge`, `preferred-gauge`, or
   `Preferred Gauge` with a doubled or a trailing no-break space, it has `no dry spell in any stage`,
   with exit code 0 and no message. Should a near miss be refused, or ignored columns be named?
2. **Seed that dies after a false start is called unaffected.** Maize is planted on 4 October, gets
   30 mm on the 5th and the 6th, nothing for 25 days, and then 8 mm daily. Through 7 January it has
   `no dry spell in any stage`, and `emergence 0`. Should that be affected, or at least flagged?
3. **So is a long dry run across a stage's edge.** Beans planted on 5 October and dry for the 20 days
   from 20 October to 8 November are unaffected, since only six of those are in flowering.
4. **A gap that's coded as 999 or 999.9 counts as a wet day.** In the middle of seven dry days, it
   gives an unmarked `no dry spell in any stage`, where 9999 lets the gauge show the spell. Is 2,000 mm
   too high a limit for Kenya?
5. **days.csv outgrows a spreadsheet with no message.** 12,000 maize plots give 1,104,001 rows, so
   about 600 plots' evidence is past the last row. Those listed last are the ones that are cut off.
6. **A service that's wholly down takes minutes,** since every request gets its own three tries. With
   200 gauges and a refused connection, a run took 113 s. With 200 squares and a satellite that hangs,
   it took 186 s, which would be about 40 minutes for 2,500 squares. Should it give up sooner?
7. **An unmarked line's number can rest on preliminary readings.** Seven final dry days and then 13
   preliminary ones print `20 dry days in a row in flowering`, with no mark. The verdict is safe, but
   the 20 may become 7. That matters if help depends on the length.

## 8 January 2027, again, at 24a25f3

No new bug. The code hasn't changed since the review above, and `MAR-14` still gets no `'`.

### What I tried
I looked where that review didn't, all through the built program.

- 8,400 plots under 700 random sets of definitions, without gauges. They had overlapping and one-day
  stages, no watch days, a one-day search, and seasons across a new year or a leap day. I filled each
  plot's gaps in 14 ways, and checked its verdict, reason, start of the rains, ranges, stage names,
  possible date and `dry_days_now` against each. The counts of missing and preliminary days, the printed
  plots' lines and the sheets' order were right too, and later runs with no rain confirmed all
  2,144 due dates.
- 12,000 plots files with stray quotes, separators, line endings and invisible characters. None
  panicked, and the 1,323 that were accepted gave the ids that Python's csv module reads.
- Service addresses with a path or a key, which wasn't logged. Gzip, chunks, a redirect, an untrusted
  certificate, `Retry-After`, a rate limit, and replies that break off or stall and then succeed.
- Interrupts while fetching and saving, a limit on file size, closed outputs, umasks and time zones.
- 16,384 columns, an unclosed quote above 100,000 rows, 2,000 gauges all in reach, a year-long search
  for the rains, and ten-year crops. The slowest took 18 s.

### For the owner to decide
These follow the rules as they're written, but could hurt a user. I saw each of them, with the example's
definitions. The numbers go on from the list above.

8. **A gauge with mistyped coordinates is silently left out, which can reverse a verdict.** Use the
   ticket's two gauges and its satellite readings, with a final 0 from katumani and a final 5 from
   valley. Plot B has `7 dry days in a row in flowering`. With katumani's latitude and longitude swapped,
   it has an unmarked `no dry spell in any stage`, exit code 0 and no message. `area` would refuse a plot
   at that place. Should it refuse a gauge that's too far outside to reach any plot? A lost minus sign
   does the same, but stays inside the area.
9. **Maize that never had a dry day can be affected, even before it's planted.** There's no rain until
   20 November, and 8 mm daily from the 21st. Maize planted on the 25th, which `planting` allows, has an
   unmarked `the rains failed` through 7 January, and already through 22 November. Should failed rains
   count against a plot that's planted after `start_between` ends?
10. **One square that the satellite leaves out costs 24 others their verdicts.** 24 plots in 24 squares
    are unaffected. Add one at sea but inside `area`, at -3.99, 41.01, and have the service leave out its
    square. All 25 are uncertain. The message says "run it again", which can't help, and names neither
    the square nor the plot. Should it name the square, or keep the others' readings?
11. **A reply that says it's incomplete is taken for missed days.** The satellite has seven dry days from
    10 November, and katumani has 8 mm daily, so beans beside it, planted on 5 October, are affected. Send
    only the first 30 readings beside `"next": "/rainfall?page=2"`, or none beside
    `"error": "archive offline"`, with status 200. They then have `no dry spell in any stage (on
    preliminary readings)`, and the exit code is 0. README.md's API has neither name, but an adapter
    might pass one on. Should an unknown name at the top of a reply count as a failure?
12. **Under a rate limit, running again doesn't help.** With 2,500 squares, and a service that allows 60
    requests a minute and then sends a bare 429, 1,000 plots are uncertain. A second run, with a fresh
    allowance, lost 1,000 too, again in the north, since the order is fixed and nothing is kept. With
    `Retry-After`, the run waits and gets them all. Should it wait longer after a bare 429?
13. **A plot can be listed twice under ids that look the same.** `MKS-001`, `mks-001`, and `MKS-001` with
    a trailing no-break space, as pasted from a web page, are three plots, even with the same place, crop
    and date. An id that's only a no-break space is accepted too. Should those be refused?
