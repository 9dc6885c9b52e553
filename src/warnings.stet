// Warns of the uncertain plots that could become affected in the days after a report.
import time { Date }
import ./definitions { Season }
import ./dry_runs { Window }
import ./evidence { Day, Evidence, Measurement }
import ./findings
import ./plots { Plot }
import ./spans { Span }
import ./verdicts { Verdict }

// When a plot becomes affected if no rain falls, and what a run through that day would say of it.
pub data Due { date: Date, reason: Text, rests_on_preliminary: Bool }

pub data Warning { id: Text, crop: Text, due: Due }

// `ahead` has the days to warn of, and begins on the day after the evidence stops.
pub fn warning(plot: Plot, verdict: Verdict, evidence: Evidence, ahead: Span) -> Warning? {
  if verdict is not :uncertain { return none }
  due = try find_due(plot.season, evidence, plot.season.window(ahead))
  Warning { id: plot.id, crop: plot.crop, due }
}

const rainless_day = Day.measured(Measurement { source: 0, mm: 0, status: :final })

// Returns the evidence that a run would have if the satellite sent a final 0 from `first` to
// `last`.
fn without_rain(evidence: Evidence, first: Size, last: Size) -> Evidence {
  var later = copy evidence
  for day in first..=last { later.days[day] = rainless_day }
  later
}

// More readings never undo a definite verdict, so a binary search finds the first day.
fn find_due(season: Season, evidence: Evidence, window: Window) -> Due? {
  days = List.filled_by(window.end - window.first, at => window.first + at)
  day = try days.get(days.partition_point(last => {
    season.terms.verdict(without_rain(evidence, window.first, last).amounts()) is not :affected
  }))

  found = findings.assess(season, without_rain(evidence, window.first, day))
  Due {
    date: season.date(day),
    reason: found.reason,
    rests_on_preliminary: found.rests_on_preliminary,
  }
}
