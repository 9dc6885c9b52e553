# Notes

## Open questions
There are none.

## Rules that must always hold
1. A day without data is never counted as dry or as wet.
2. A plot is called affected or unaffected only if no rain on its missing days could change that.
3. Each measured day of a plot comes from exactly one source. A gauge only fills a day that every better source missed, and only if it's permitted and near the plot. It never stands in for a source whose readings disagree, or whose request failed.
4. A plot tries the satellite, then any gauge that it names, and then its other gauges, nearest first to the metre. Those that are equally far go by id, whatever their direction or their order in the definitions.
5. A final reading replaces its own source's preliminary ones, in whichever order they arrive.
6. A reading counts only for its own date, only if that date was asked for, and never for one after `--through`.
7. A request that fails can make a plot uncertain, but never gives it a different definite verdict. A reply with an unknown name at its top gives the same report as a request that failed.
8. Every line that's written for a plot gives exactly one plot on the list, or the file is refused.
9. If the definitions are accepted and have an area, every permitted gauge is inside it.
10. If the crop started, a stage's reported range has its true longest dry run, whatever fell on the missing days.
11. A definite verdict that needs a preliminary day is marked. So long as the final readings that a source has given for a day stay just as they are, no late or revised reading overturns an unmarked verdict.
12. If no rain falls and earlier readings stay as they are, a plot becomes affected on exactly its warning's due date.
13. Whatever falls, and whatever fell on its missing days, a plot that isn't already affected completes no dry spell in the window of `--warn` before its possible date, or at all if it has none. That supposes that its measured days stand.
14. A plot's verdict and evidence never depend on `--warn`, or on another plot's choice of gauge. The requests depend on neither, and the exit code doesn't depend on `--warn`.

## Other rules

### The inputs
- One bad or repeated row refuses the whole plots file, and each is named. So do two columns with the same name, even ignored ones.
- If a file is accepted without `use_gauges`, every plot may use the permitted gauges. A blank cell in that column is refused.
- A heading that may be a misspelled `preferred_gauge` is named only if the header has no other fault, not even a line break. It's quoted as it was written, without the spaces around it.
- A row with a line break is named as `a cell has a line break, on line N`, where N is its first line, and its cells aren't checked. If it's also invalid CSV, as with an unclosed quote or a CR outside quotes, that's named too. If the header's columns are wrong, rows are checked only for those two faults.
- A bad `preferred_gauge` cell gets one message, for the first of these that applies: the gauge isn't defined, `use_gauges` is `no`, or the gauge is too far.
- A gauge whose id in the definitions begins or ends with a space can't be named, since those are dropped from the cell.
- An unknown name in the definitions is refused. A count of days in them is at most 3,660, and their dates are before the year 9900.

### The services
- The services need no sign-in. They're told squares, gauges and dates, and never a plot's id or exact location.
- A plot on the edge of a square belongs to the square to its north or east.
- Each of a plot's gauges is asked about all of the days that the satellite missed. A day whose satellite readings disagree causes no request to a gauge.
- A request is tried up to three times, for 30 seconds each. A reply that's malformed, over 16 MiB, or leaves out a reading's `mm`, counts as failed, and isn't asked for again.
- Nothing is kept between runs, so each one sees the latest final readings.

### The verdicts
- Amounts are rounded down to a millionth of a millimetre. The total that starts the rains allows for that, so it's met if it's short by less than a millionth for each day. An amount below 0 or above 2,000 mm is no data.
- A final reading with no usable amount withdraws the preliminary one.
- A better source's preliminary reading comes before a later source's final one, so the satellite's comes before any gauge's.
- A date that a source wasn't asked for is `not fetched`, even if that source sent a reading for it.
- Days after `--through` are treated as missing. So a plot can be affected in mid-season, but is unaffected only once the days to come can't make a dry spell.
- For a crop that's counted from planting, the start of the rains is reported and doesn't decide the verdict.
- If a crop's day 1 is in doubt, every possible day 1 has to give the same definite verdict by itself. That can leave a plot uncertain even though no filling of its gaps would change its verdict, and can make a reported range wider than it need be. The owner wants that caution, and no slower search.

### The report
- Plots with the same verdict are listed in the order of the file.
- A plot's evidence begins at its planting or the earliest start of the rains, whichever is first. It ends on the last day that could matter, or at `--through` if that's sooner.
- A possible date is the window's first day that, for some possible day 1, ends `dry_spell_days` days inside one stage, none of them measured wet. A preliminary reading counts as measured. The warning names every such stage, and the date has no mark.
- Warnings are listed by their earlier date. On the same date, those due on it come first, and otherwise the file's order holds. A plot with a warning is still listed as uncertain.
- For the `'` before an id that looks like a date, a letter is one of any alphabet, and a digit is 0 to 9. An id that needs the mark for two reasons, such as `=MAR14`, gets it once.
- A run that's killed while it saves leaves the folder `.partial-tree-of-NAME` beside `--out`, until the next run with that name.
