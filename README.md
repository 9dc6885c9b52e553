# Rainfall for Each Farm

This command tells a farm lender which plots certainly had a dry spell, which certainly didn't, and
which remain uncertain, so that help can be offered early. It fetches satellite rainfall for each plot,
and fills the gaps from permitted gauges nearby. It then finds the start of the rains, and measures the
dry runs in each crop's sensitive stages. A day without data is never counted as dry or as wet.

## Try it

A run needs a file of [plots](#the-plots), a file of [definitions](#the-lenders-definitions), and the
addresses of [two services](#the-services). Paste these lines into a shell in the project's folder. The
second starts services with made-up readings, and waits until they're ready. They stop by themselves
after ten minutes.

    stet build
    (python3 example/services.py 8731 &) | head -n 1
    export SATELLITE_URL=http://127.0.0.1:8731 GAUGE_URL=http://127.0.0.1:8731
    tmp/main example/plots.csv --definitions example/definitions.json --through 2026-12-31 --out tmp/report

The last line prints this list:

    Rainfall through 2026-12-31

    2 affected
      KTI-014 (maize): 10 dry days in a row in flowering (on preliminary readings)
      MKN-203 (maize): the rains failed

    1 uncertain
      MKS-002 (maize): may have had a dry spell in flowering

    2 unaffected
      MKS-001 (maize): no dry spell in any stage (on preliminary readings)
      KTI-015 (beans): no dry spell in any stage

`--through` is the last day to count. It's yesterday in Kenya by default, and can't be later. `--out`
has to be a new folder, so choose another name for a second run. It gets the list and each plot's daily
evidence as [spreadsheets](#the-saved-report).

The mark "(on preliminary readings)" means that the plot would be uncertain without readings that may
yet change.

| Exit code | Meaning |
|-|-|
| 0 | The report is saved. |
| 1 | It's saved, but a request failed and some plots lack days for that reason. Run it again. |
| 2 | An input or a setting is wrong. Nothing was fetched. |
| 3 | The report couldn't be saved or printed. |

## The plots

The plots are in a CSV file like [example/plots.csv](example/plots.csv), with the columns `plot`,
`latitude`, `longitude`, `crop` and `planted`. The column `use_gauges` is `yes` or `no` for each plot,
and `preferred_gauge` is described below. Other columns are ignored, unless one may be a misspelling of
it. A file can leave out `use_gauges` only if it has just the first five columns, or the definitions
have no `gauges`, so that a misspelled heading can't be taken for permission.

Each plot has to be on one line. A line break (LF or CR) inside any cell or heading refuses the file,
even in an ignored column, since two lone `"` ditto marks read as one long note that hides the plots
between them. Quoted commas, doubled quotes, blank lines and CRLF endings are accepted.

### Naming a plot's gauge

A day that the satellite missed is filled from the plot's gauges, nearest first. Distances that round
to the same metre are equal, and then the first by id comes first. The test against `max_km`, and the
distance in days.csv, don't use that rounding.

In the hills, the nearest may be over a ridge, so the optional column `preferred_gauge` can name one
that suits the plot better:

    plot,latitude,longitude,crop,planted,use_gauges,preferred_gauge
    A,-1.57,37.24,beans,2026-10-05,yes,valley
    B,-1.57,37.24,beans,2026-10-05,yes,

A cell is blank, or has one gauge's id, spelled exactly as in the definitions. Spaces around it are
ignored. The heading `Preferred Gauge` works too.

If the definitions have `gauges` and the file has no `preferred_gauge` column, it's refused when a
heading other than `use_gauges` contains `gauge` or `guage`, in any case. The word `language` doesn't
count. The first such heading is named:

    there's no column named preferred_gauge, and "prefered_gauge" may be a misspelling of it

A file that needs a column such as `gauge_notes` can add a blank `preferred_gauge`. Other misspellings,
such as `preferred_gage`, are still ignored like any other column, so the choices under them are lost.

The named gauge is tried first, and if it missed the day too, the others follow, nearest first. So its
preliminary reading beats another gauge's final one, and no other stands in if its readings disagree
or its request fails. days.csv names it like any other gauge, with its true distance.

Naming a gauge only changes the order. One that the plot can't use makes a bad row, and the file is
refused:

    preferred_gauge: "valey" isn't defined, on line 2
    preferred_gauge: "katumani" can't be used, since use_gauges is no, on line 3
    preferred_gauge: "kitui" is more than 10 km away (max_km), on line 4

## The lender's definitions

The definitions for one season are in a JSON file like
[example/definitions.json](example/definitions.json). That file's numbers are only an illustration. The
dates of `planting` and `start_between` must all be within 365 days, so that plots can't be judged by
another year's rains.

| Name | Meaning |
|-|-|
| `wet_day_mm` | A day with less rain than this is dry. |
| `rains` | They start on the first wet day in `start_between` that begins `over_days` days with at least `total_mm`, unless the `watch_days` after those have `false_start_dry_days` dry days in a row. If there's no such day, they failed. |
| a crop's `counted_from` | With `planting`, its day 1 is the planting date. With `rains`, it's that or the start of the rains, whichever is later, and the plot is affected if they failed. |
| a crop's `stages` | A plot is affected by `dry_spell_days` dry days in a row, from a stage's `first_day` to its `last_day`. |
| `gauges` (optional) | The `permitted` gauges may fill gaps for plots within `max_km`. Without this, none is used, and `GAUGE_URL` isn't needed. |
| `planting`, and `area` (optional) | A plot outside these is refused, which catches a wrong year or swapped coordinates. |

If there's an `area`, every permitted gauge has to be inside it too, or on its edge. Otherwise the
definitions are refused, however near the gauge is, and each such gauge is named:

    gauge "katumani" is outside the area

A wrong coordinate that's inside the area, such as one that lost its minus sign, isn't noticed. Without
`area`, a gauge may be anywhere.

## The saved report

- **plots.csv** has each plot's verdict and reason, when its rains started, and each stage's longest
  dry run. Where days are missing, those are ranges, such as `flowering 3 to 12`.
- **days.csv** has each of a plot's days, as `dry`, `wet`, `no data` or `not fetched`, with its
  millimetres, its one source, whether it's final, and the crop's stage. It's always one file, so it
  outgrows a spreadsheet's 1,048,576 rows at about 11,000 plots with 92 days each, as in the example,
  and sooner in a longer season.

A gauge's day is `final` only if its own reading is, and the satellite and every gauge that's tried
before it sent a final reading with no usable amount. Otherwise it's `preliminary`, and a verdict that
needs it is marked "(on preliminary readings)". If a service never sends that day, the mark stays for
good. A final null clears it.

In every sheet, a `'` goes before an id that a spreadsheet would change as a number or run as a formula,
such as `007` or `=a`. It also goes before one that looks like a date, such as `MAR-14` or `2-SEP-26`:
an id with a digit and just one run of letters, which is an English month's name, its first three
letters or `Sept`, in any case. A spreadsheet may still change other ids, such as a month in another
language. The printed list has no such mark.

## Warnings

In mid-season, most plots are too early to call. `--warn DAYS`, from 1 to 30, says which uncertain
plots could become affected in that many days after `--through`:

    tmp/main example/plots.csv --definitions example/definitions.json --through 2026-12-06 --warn 3 --out tmp/warned

Between the affected and the uncertain plots, it prints:

    2 warnings through 2026-12-09
      KTI-014 (maize): affected on 2026-12-08 if no rain falls: at least 8 dry days in a row in flowering (on preliminary readings)
      MKS-002 (maize): may complete a dry spell in flowering on 2026-12-08

**A warning isn't a weather forecast.** It says what would follow if no rain fell, and nothing of how
likely that is. A plot is listed, soonest first, if it has either of these dates in those days:

- **Due** ("affected on"): the first day through which a run would call it affected, if each day until
  then had a final 0 mm. Failed rains count too. Days that are missing now stay missing. The reason and
  the mark are those that that run would give.
- **Possible** ("may complete"): the first day that could end a dry spell, with the missing days in
  mind. Above, the satellite missed MKS-002's last six days. If a plot has both dates, this one is
  printed only if it's earlier.

The folder also gets **warnings.csv**, in the same order, with the columns `plot`, `crop`, `due`,
`reason`, `rests_on_preliminary`, `possible`, `stages` and `dry_days_now`. The last is the dry run that
ends on `--through`, in any stage or none, and no further back than the plot's evidence. Where days are
missing, it's a range, such as `0 to 6`.

## The services

The command makes these two requests, so a real provider needs an adapter that answers them.

    GET $SATELLITE_URL/rainfall?squares=-1.575:37.225,-1.375:38.025&from=2026-10-01&to=2026-12-31
    {"squares": {"-1.575:37.225": [READING, …], "-1.375:38.025": []}}

    GET $GAUGE_URL/readings?gauge=kitui&from=2026-12-01&to=2026-12-10
    {"readings": [READING, …]}

A reading is `{"date": "2026-12-05", "mm": 4.5, "status": "final"}`, or has the status `preliminary`.
A day with no data is left out, or has an `mm` of null. Squares are 0.05° wide and named for their
centres. A request has up to 25, its dates are inclusive, and its values are percent-encoded.

A reply has only `squares` at its top, or only `readings` from a gauge. Any other name there, such as
`error` or `next`, makes it malformed, even if its value is null. The request then counts as failed, and
the message gives the name. Extra names inside a reading are ignored.

A source whose readings for a day disagree hasn't missed that day. When its turn comes, the day is
`no data`, and no later source fills it. It counts in `missing_days`, and isn't a failed request. That
goes for preliminary readings too, unless a final one replaces them. An amount beside a null disagrees
with it, but readings that all lack a usable amount, such as null and -9999, are an ordinary gap.

## Limits that could mislead a lender

- **Seed that dies after a false start isn't noticed.** Maize that gets two wet days and then 25 dry
  ones can be unaffected, since its stages count from the rains that came later.
- **Only the dry days inside a stage count.** A run of 20 across a stage's edge may be no dry spell.
  Stages may overlap, so the definitions can add one that spans two.
- **Any amount up to 2,000 mm is believed.** A service that writes 999 for a gap gives a wet day, which
  can hide a dry spell.
- **Failed rains count against every crop that's counted from the rains,** even if it's planted after
  `start_between` ends and never has a dry day.
- **A reply that leaves out one square fails for all of its squares,** which may be 25. Running again
  won't help if that square is always left out, as one at sea may be, and the message doesn't name it.

## What's proved, and what's only tested

The proofs start from the readings as they were understood, rounded down to a millionth of a
millimetre. They cover every such input, but say nothing of a run that crashes. These are proved:

- **Missing days can't change a definite verdict.** Whatever fell on them, up to 2,000 mm a day, an
  affected or unaffected plot would have the same verdict under the lender's definitions. A plot with an
  amount for every day of its season is never uncertain.
- **An outage can't reverse a verdict.** Whichever requests fail, a plot is uncertain or has the verdict
  of a run that got all of its days, if the services give both runs the same readings.
- **A definite verdict without the mark is right even if every preliminary reading is wrong,** so long
  as the final ones are right. Its reason may still change: "20 dry days in a row" can become 7.
- **Each measured day has one source.** That's the satellite, or else the plot's first permitted gauge
  in reach that has an amount. A source's final reading replaces its preliminary ones.
- **No plot is lost.** Each one in an accepted file is in the list once, under its own verdict.
- **A stage's range has its true longest dry run,** if the crop started.
- **A warning's dates hold,** if the days so far stand. With a final 0 mm on each day after
  `--through`, a plot becomes affected on exactly its due date. Whatever falls, it completes no dry
  spell in the warned days before its possible date.

Rely on the rest as only tested. That includes:

- reading the input files and the replies, sending the requests, and noticing that one failed
- working out a plot's square, its distance to a gauge, and yesterday's date
- the wording of the list and the sheets, with their marks, counts and dates for the start of the rains
- the order of warnings, saving the report whole or not at all, and the exit codes

The tests compare whole reports with a separate model on random seasons, and run the command against
failing services and disks. In one trial, 100,000 plots took about 7 seconds and 150 MB of memory, and
their evidence was 640 MB. `stet test --scripts` runs the tests, and `stet prove --list-claims` lists
exactly what's proved.
