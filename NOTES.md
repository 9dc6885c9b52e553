# Notes

## Open questions
1. Should a column such as `preferred_language` refuse a file that has no `preferred_gauge`? The ticket's rule refuses any heading that contains `guage`, as `language` does, but one of its cases accepts that very heading. For now the case wins: the `guage` in `language` doesn't count, and any other does.

## Rules that must always hold
1. A day without data is never counted as dry or as wet.
2. A plot is called affected or unaffected only if no rain on its missing days could change that.
3. Each measured day of a plot comes from exactly one source.
4. A final reading replaces a preliminary one, in whichever order they arrive.
5. A gauge only fills a day that the satellite missed, and only if it's permitted and near the plot. It never stands in for a better source whose readings for that day disagree.
6. Every line that's written for a plot gives exactly one plot on the list, or the file is refused.
7. A service that's down can make a plot uncertain, but never gives it a different definite verdict.
8. A reading counts only for its own date, and never for one after `--through`.
9. If the crop started, a stage's reported range has its true longest dry run, whatever fell on the missing days.
10. A definite verdict that needs a preliminary day is marked. So long as the final readings that a source has given for a day stay just as they are, no late or revised reading overturns an unmarked verdict.
11. If no rain falls and earlier readings stay as they are, a plot becomes affected on exactly its warning's due date.
12. Whatever falls, and whatever fell on its missing days, a plot that isn't already affected completes no dry spell in the window of `--warn` before its possible date, or at all if it has none. That supposes that its measured days stand.
13. Asking for warnings changes no verdict, evidence, request or exit code.
14. A plot that names no gauge tries its gauges nearest first, to the metre. It gets the same verdict, evidence and warning whether its `preferred_gauge` is blank or the file is accepted with no such column.
15. One plot's choice of gauge never changes another plot's verdict or evidence.
16. If the definitions are accepted and have an area, every permitted gauge is inside it.
17. A reply with an unknown name at its top gives the same report as if its request had failed.
18. Apart from one that it names, a plot's gauges at the same distance are tried by id, whatever their direction or their order in the definitions. Distances that round to the same metre are the same.

## Other rules
- The services are the two small APIs that README.md defines, with no sign-in. A real provider needs an adapter, or a change to src/satellite.stet and src/gauges.stet.
- The lender chooses whether each crop's stages count from planting or from the rains. Counted from the rains, failed rains make a plot affected, but seed that sprouted in a false start and died isn't noticed. Counted from planting, the start of the rains is reported and doesn't decide the verdict.
- Of a dry run that crosses a stage's edge, only the days inside the stage count. Stages may overlap, so the lender can add one that spans two.
- A final reading replaces only its own source's preliminary ones, and gauges only fill gaps. So the satellite's preliminary reading comes before a gauge's final one, the named gauge's before any other's, and among the others a nearer one's before a farther one's.
- Naming a gauge changes no request, nor their order. A plot's other gauges are still asked about all of its gaps.
- A bad `preferred_gauge` cell gets one message, for the first of these that applies: the gauge isn't defined, `use_gauges` is `no`, or the gauge is too far.
- A gauge whose id in the definitions begins or ends with a space can't be named, since those are dropped from the cell.
- A definite verdict may rest on preliminary readings, so that help can be early. It's marked if it would be uncertain without them.
- Days after `--through` are treated as missing. So a plot can be affected in mid-season, but is unaffected only once the days to come can't make a dry spell. `--through` can't be after yesterday in Kenya.
- If a crop's day 1 is in doubt, every possible day 1 has to give the same definite verdict by itself. That can leave a plot uncertain even though no filling of its gaps would change its verdict, and can make a reported range wider than it need be. The owner wants that caution, and no slower search.
- Amounts are rounded down to a millionth of a millimetre. The total that starts the rains allows for that, so it's met if it's short by less than a millionth for each day. An amount below 0 or above 2,000 mm is no data.
- A final reading with no usable amount withdraws the preliminary one.
- A day whose satellite readings disagree causes no request to a gauge.
- A plot on the edge of a square belongs to the square to its north or east.
- The `use_gauges` column is required just when the file has other columns beyond the five, and the definitions have gauges. If a file is accepted without it, every plot may use the permitted gauges. A blank cell in that column is refused.
- A heading that may be a misspelled `preferred_gauge` is named only if the header has no other fault, not even a line break. It's quoted as it was written, without the spaces around it.
- One bad or repeated row refuses the whole plots file, and each is named. So do two columns with the same name, even ignored ones. An unknown name in the definitions is refused too.
- A row with a line break is named as `a cell has a line break, on line N`, where N is its first line, and its cells aren't checked. If it's also invalid CSV, as with an unclosed quote or a CR outside quotes, that's named too. If the header's columns are wrong, rows are checked only for those two faults.
- A count of days in the definitions is at most 3,660, and their dates are before the year 9900. Those of `planting` and `start_between` must all be within 365 days.
- The services are told squares, gauges and dates, and never a plot's id or exact location.
- A request is tried up to three times, for 30 seconds each. A reply that's malformed, over 16 MiB, or leaves out a square or a reading's `mm`, counts as failed, and isn't asked for again. No other source stands in for one whose request failed.
- A reply counts only for the dates that were asked for. To that source, any other date is `not fetched`.
- Nothing is kept between runs, so each one sees the latest final readings.
- Plots are listed as affected, uncertain and then unaffected, and otherwise in the order of the file.
- Only an uncertain plot gets a warning, and it stays in the uncertain section. It needs a due date or a possible date in the window, which is the 1 to 30 days after `--through`.
- A due date is the first day through which a run would call the plot affected, if each day of the window until then had a final 0 mm. Earlier days that are missing or weren't fetched stay missing. The warning has that run's reason and mark.
- A possible date is the window's first day that, for some possible day 1, ends `dry_spell_days` days inside one stage, none of them measured wet. A preliminary reading counts as measured. The warning names every such stage, and the date has no mark.
- Warnings are listed by their earlier date. On the same date, those due on it come first, and otherwise the file's order holds.
- A plot's evidence begins at its planting or the earliest start of the rains, whichever is first. It ends on the last day that could matter, or at `--through` if that's sooner.
- For the `'` before an id that looks like a date, a letter is one of any alphabet, and a digit is 0 to 9. An id that needs the mark for two reasons, such as `=MAR14`, gets it once.
- A run that's killed while it saves leaves the folder `.partial-tree-of-NAME` beside `--out`, until the next run with that name.
