# Rainfall for Each Farm

Tells a farm lender which plots certainly had a dry spell, which certainly didn't, and which remain
uncertain. It fetches satellite rainfall for each plot's square, fills the gaps from permitted gauges
nearby, finds the start of the rains, and measures dry runs in each crop's sensitive stages.

## Try it

    stet build
    python3 example/services.py 8731 &   # made-up readings, for ten minutes
    export SATELLITE_URL=http://127.0.0.1:8731 GAUGE_URL=http://127.0.0.1:8731
    tmp/main example/plots.csv --definitions example/definitions.json --through 2026-12-31 --out tmp/report

It prints:

    Rainfall through 2026-12-31

    2 affected
      KTI-014 (maize): 10 dry days in a row in flowering (on preliminary readings)
      MKN-203 (maize): the rains failed

    1 uncertain
      MKS-002 (maize): may have had a dry spell in flowering

    2 unaffected
      MKS-001 (maize): no dry spell in any stage (on preliminary readings)
      KTI-015 (beans): no dry spell in any stage

`--through` is the last day to count. It's yesterday in Kenya by default, and can't be later. `--out` is a new folder, which gets:

- **plots.csv:** each plot's verdict and reason, when its rains started, and each stage's longest dry
  run. Where days are missing, those are ranges, such as `flowering 3 to 12`.
- **days.csv:** each of a plot's days, as `dry`, `wet`, `no data` or `not fetched`, with its
  millimetres, its one source, whether it's final, and the crop's stage. It's always one file, so it
  outgrows a spreadsheet's 1,048,576 rows at about 11,000 plots with 92 days each, as in the example,
  and sooner in a longer season.

In every sheet, a `'` goes before an id that a spreadsheet would change as a number or run as a formula,
such as `007` or `=a`. It also goes before one that looks like a date, such as `MAR-14` or `2-SEP-26`:
an id with a digit and just one run of letters, which is an English month's name, its first three
letters or `Sept`, in any case. A spreadsheet may still change other ids, such as a month in another
language. The printed list has no such mark.

A gauge's day is `final` only if its own reading is, and the satellite and every gauge that's tried
before it sent a final reading with no usable amount. Otherwise it's `preliminary`, and a verdict that
needs it is marked "(on preliminary readings)". If a service never sends that day, the mark stays for
good. A final null clears it.

| Exit code | Meaning |
|-|-|
| 0 | The report is saved. |
| 1 | It's saved, but a request failed and some plots lack days for that reason. Run it again. |
| 2 | An input or a setting is wrong. Nothing was fetched. |
| 3 | The report couldn't be saved or printed. |

## Warnings

In mid-season, most plots are too early to call. `--warn DAYS`, from 1 to 30, says which uncertain
plots could become affected in that many days after `--through`:

    tmp/main example/plots.csv --definitions example/definitions.json --through 2026-12-06 --warn 3 --out tmp/warned

Between the affected and the uncertain plots, it prints:

    2 warnings through 2026-12-09
      KTI-014 (maize): affected on 2026-12-08 if no rain falls: at least 8 dry days in a row in flowering (on preliminary readings)
      MKS-002 (maize): may complete a dry spell in flowering on 2026-12-08

**A warning isn't a weather forecast.** It says what would follow if no rain fell, and nothing of how
likely that is. A plot is listed, soonest first, if it has either of these dates in those days:

- **Due** ("affected on"): the first day through which a run would call it affected, if each day until
  then had a final 0 mm. Failed rains count too. Days that are missing now stay missing. The reason and
  the mark are those that that run would give.
- **Possible** ("may complete"): the first day that could end a dry spell, with the missing days in
  mind. Above, the satellite missed MKS-002's last six days. If a plot has both dates, this one is
  printed only if it's earlier.

The folder also gets **warnings.csv**, in the same order, with the columns `plot`, `crop`, `due`,
`reason`, `rests_on_preliminary`, `possible`, `stages` and `dry_days_now`. The last is the dry run that
ends on `--through`, in any stage or none, and no further back than the plot's evidence. Where days are
missing, it's a range, such as `0 to 6`.

## The plots

A CSV file like [example/plots.csv](example/plots.csv), with the columns `plot`, `latitude`,
`longitude`, `crop` and `planted`. The column `use_gauges` is `yes` or `no` for each plot, and
`preferred_gauge` is described below. Other columns are ignored, unless one may be a misspelling of it.
A file can leave out `use_gauges` only if it has just the first five columns, or the definitions have no
`gauges`, so that a misspelled heading can't be taken for permission.

Each plot has to be on one line. A line break (LF or CR) inside any cell or heading refuses the file,
even in an ignored column, since two lone `"` ditto marks read as one long note that hides the plots
between them. Quoted commas, doubled quotes, blank lines and CRLF endings are accepted.

### Naming a plot's gauge

A day that the satellite missed is filled from the plot's gauges, nearest first. Distances that round
to the same metre are equal, and then the first by id comes first. The test against `max_km`, and the
distance in days.csv, don't use that rounding.

In the hills, the nearest may be over a ridge, so the optional column `preferred_gauge` can name one
that suits the plot better:

    plot,latitude,longitude,crop,planted,use_gauges,preferred_gauge
    A,-1.57,37.24,beans,2026-10-05,yes,valley
    B,-1.57,37.24,beans,2026-10-05,yes,

A cell is blank, or has one gauge's id, spelled exactly as in the definitions. Spaces around it are
ignored. The heading `Preferred Gauge` works too.

If the definitions have `gauges` and the file has no `preferred_gauge` column, it's refused when a
heading other than `use_gauges` contains `gauge` or `guage`, in any case. The word `language` doesn't
count. The first such heading is named:

    there's no column named preferred_gauge, and "prefered_gauge" may be a misspelling of it

A file that needs a column such as `gauge_notes` can add a blank `preferred_gauge`. Other misspellings,
such as `preferred_gage`, are still ignored like any other column, so the choices under them are lost.

The named gauge is tried first, and if it missed the day too, the others follow, nearest first. So its
preliminary reading beats another gauge's final one, and no other stands in if its readings disagree
or its request fails. days.csv names it like any other gauge, with its true distance.

Naming a gauge only changes the order. One that the plot can't use makes a bad row, and the file is
refused:

    preferred_gauge: "valey" isn't defined, on line 2
    preferred_gauge: "katumani" can't be used, since use_gauges is no, on line 3
    preferred_gauge: "kitui" is more than 10 km away (max_km), on line 4

## The lender's definitions

A JSON file for one season, like [example/definitions.json](example/definitions.json). That file's
numbers are only an illustration. The dates of `planting` and `start_between` must all be within 365
days, so that plots can't be judged by another year's rains.

| Name | Meaning |
|-|-|
| `wet_day_mm` | A day with less rain than this is dry. |
| `rains` | They start on the first wet day in `start_between` that begins `over_days` days with at least `total_mm`, unless the `watch_days` after those have `false_start_dry_days` dry days in a row. If there's no such day, they failed. |
| a crop's `counted_from` | With `planting`, its day 1 is the planting date. With `rains`, it's that or the start of the rains, whichever is later, and the plot is affected if they failed. |
| a crop's `stages` | A plot is affected by `dry_spell_days` dry days in a row, from a stage's `first_day` to its `last_day`. |
| `gauges` (optional) | The `permitted` gauges may fill gaps for plots within `max_km`. Without this, none is used, and `GAUGE_URL` isn't needed. |
| `planting`, and `area` (optional) | A plot outside these is refused, which catches a wrong year or swapped coordinates. |

If there's an `area`, every permitted gauge has to be inside it too, or on its edge. Otherwise the
definitions are refused, however near the gauge is, and each such gauge is named:

    gauge "katumani" is outside the area

A wrong coordinate that's inside the area, such as one that lost its minus sign, isn't noticed. Without
`area`, a gauge may be anywhere.

## The services

A real provider needs an adapter that answers these two requests.

    GET $SATELLITE_URL/rainfall?squares=-1.575:37.225,-1.375:38.025&from=2026-10-01&to=2026-12-31
    {"squares": {"-1.575:37.225": [READING, …], "-1.375:38.025": []}}

    GET $GAUGE_URL/readings?gauge=kitui&from=2026-12-01&to=2026-12-10
    {"readings": [READING, …]}

A reading is `{"date": "2026-12-05", "mm": 4.5, "status": "final"}`, or has the status `preliminary`.
A day with no data is left out, or has an `mm` of null. Squares are 0.05° wide and named for their
centres. A request has up to 25, its dates are inclusive, and its values are percent-encoded.

A reply has only `squares` at its top, or only `readings` from a gauge. Any other name there, such as
`error` or `next`, makes it malformed, even if its value is null. The request then counts as failed, and
the message gives the name. Extra names inside a reading are ignored.

A source whose readings for a day disagree hasn't missed that day. When its turn comes, the day is
`no data`, and no later source fills it. It counts in `missing_days`, and isn't a failed request. That
goes for preliminary readings too, unless a final one replaces them. An amount beside a null disagrees
with it, but readings that all lack a usable amount, such as null and -9999, are an ordinary gap.

## Limits that could mislead a lender

- **Seed that dies after a false start isn't noticed.** Maize that gets two wet days and then 25 dry
  ones can be unaffected, since its stages count from the rains that came later.
- **Only the dry days inside a stage count.** A run of 20 across a stage's edge may be no dry spell.
  Stages may overlap, so the definitions can add one that spans two.
- **Any amount up to 2,000 mm is believed.** A service that writes 999 for a gap gives a wet day, which
  can hide a dry spell.
- **Failed rains count against every crop that's counted from the rains,** even if it's planted after
  `start_between` ends and never has a dry day.
- **A reply that leaves out one square fails for all of its squares,** which may be 25. Running again
  won't help if that square is always left out, as one at sea may be, and the message doesn't name it.

## What's proved, and what's only tested

Proved of a verdict:

- Whatever rain fell on a plot's missing days, up to 2,000 mm each, an "affected" or "unaffected"
  verdict would be the same. That includes rain that would move the start of the rains. Filling some
  of those days never changes it, or makes it uncertain.
- A plot with an amount for every day of its season is never called uncertain. One with gaps may be,
  even if no rain on those days would change its verdict.
- A plot is judged by its own crop and planting date, and by the lender's dates and thresholds. Its
  season reaches the end of every stage, however late the rains start, and a record of that season
  always gets a verdict, with no crash.
- Whichever requests fail, a plot is uncertain, or has the verdict of a run that fetched all of its
  days. This supposes that a source gives both runs the same reading for a date. It's only tested that
  a failed request is noticed, and isn't taken for a reply with no readings, and that a reply with an
  unknown name at its top counts as one that failed.

Proved of the evidence:

- Within one source, a final reading replaces preliminary ones in any order. If the readings that
  remain disagree, neither that source nor a later one measures the day. If they all lack an amount,
  the day is a gap.
- If the definitions are accepted and have an `area`, every permitted gauge is inside it. It's only
  tested that gauges inside it are accepted, and that each one outside is named.
- A plot's gauges are all those within `max_km` that both the definitions and the plot permit, and no
  others. It may name any one of those, and no other. Working out a square or a distance is only tested.
- Its satellite square is tried first, then any gauge that it names, and then its other gauges, nearest
  first to the metre, by id if they tie, and once each. Rounding a distance to the metre is only tested.
  So is reading a blank cell, or a file without the column, as no choice, and refusing a misspelled
  heading.
- Naming a gauge doesn't change which gauges a plot has. It's only tested that it changes no request,
  and no other plot's verdict, evidence or warning.
- Each day has its own date's amount from one source, the first that has an amount. A source is
  passed over only if it was asked for that date and had a gap. The day is final just when that
  source, and each that was passed over, sent a final reading. A day after `--through` is never
  measured, and a day that isn't measured reaches the verdict as missing.
- The planned requests cover each plot's season up to `--through`, and ask each of its gauges about
  every gap in the satellite's readings. Sending them, and filing each reply under its source and
  dates, is only tested.

Proved of the report:

- If the plots file is accepted, it gives as many plots as it has lines, apart from the header and
  empty lines, and no id repeats. Each is in the report once, with the finding from its own evidence,
  and the list for printing has it once, under its verdict.
- A day's cell for days.csv says `dry` or `wet` just when the day was measured and the verdict counts
  it that way. Any other day has no amount or source.
- Whatever fell on the missing days, if the crop started, each stage's longest dry run is in the
  range that's found for it. Putting that range into words is only tested.
- A definite verdict is marked as resting on preliminary readings just when it would be uncertain
  without its preliminary days. Printing the mark is only tested.
- An unmarked verdict is right even if every preliminary reading is wrong. A run with the same or a
  later `--through` repeats it, whatever is revised or arrives late, if it fetches all of the plot's
  days and no source changes a day's final readings. That covers the verdict alone: its reason and its
  ranges count preliminary days too, so an unmarked "20 dry days in a row" can become 7.

Proved of a warning:

- If each day after `--through` has a final 0 mm, and earlier days stay as they are, a plot that isn't
  affected yet becomes so on exactly its due date, with the warning's reason and mark. With no due
  date, it doesn't become affected in those days.
- Whatever falls, and whatever fell on its missing days, a plot that isn't affected yet completes no
  dry spell in those days before its possible date, or at all if it has none. That supposes that its
  measured days stand. Nor is that date needlessly early: for some possible day 1, it ends enough days
  inside a stage that weren't measured wet.
- Only an uncertain plot gets a warning. It comes from that plot's own evidence, its dates are in the
  days that were asked for, and none is left off the list. The warnings' order, that none is listed
  twice, the names of their stages, `dry_days_now`, and their lines and rows are only tested.
- Given the same readings, `--warn` changes no verdict or evidence. It's only tested that it changes no
  request or exit code.

Apart from working out a verdict, it isn't proved that nothing crashes, and these say nothing of a
run that does. The limits on inputs, such as that a stage's days are in order, are checked as they're
read.

These proofs are about amounts rounded down to a millionth of a millimetre, and NOTES.md says how the
total that starts the rains allows for that.

Also only tested: reading the inputs and replies, rounding and printing amounts, the size of a request,
the date of yesterday, the wording of reasons and lines, the dates shown for the start of the rains, the
counts of days, the names of a day's source and stage, the order of plots with the same verdict, writing
the rows to the files, the `'` before an id, and the exit codes.

Verdicts are compared with a model that fills the gaps with every mix of dry, wet and stormy days.
Whole reports are compared with another model, on random seasons with gaps, revised readings, outages
and named gauges. So are their warnings, whose due dates are also compared with later runs that had no
rain. The command is also run against failing services and disks, to test that a report is whole or
absent. In one trial, 100,000 plots took 7 seconds and 150 MB of memory, and their evidence was 640 MB.
At five dates in a season, `--warn 30` added 1 to 3 seconds, and up to 40 MB.
