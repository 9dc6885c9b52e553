# Notes

## Rules that must always hold
1. A day without data is never counted as dry or as wet.
2. A plot is called affected or unaffected only if no rain on its missing days could change that.
3. Each measured day of a plot comes from exactly one source.
4. A final reading replaces a preliminary one, in whichever order they arrive.
5. A gauge only fills a day that the satellite missed, and only if it's permitted and near the plot.
6. Every plot is on the list exactly once.
7. A service that's down can make a plot uncertain, but never gives it a different definite verdict.
