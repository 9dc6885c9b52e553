// Warns of the uncertain plots that could become affected in the days after a report.
import time { Date }
import ./crops { Stage }
import ./definitions { Season }
import ./dry_runs { Window }
import ./evidence { Day, Evidence, Measurement }
import ./findings { Finding }
import ./plots { Plot }
import ./rain { Mm, extremes }
import ./spans { Span }
import ./verdicts { RunLength }

// When a plot becomes affected if no rain falls, and what a run through that day would say of it.
pub data Due { date: Date, reason: Text, rests_on_preliminary: Bool }

// The first day that could end a dry spell, and the names of the stages that it could be in.
pub data Possible { date: Date, stages: List<Text> }

pub fn Possible.stages_text(self) -> Text { @stages.join(" or ") }

pub data Warning { id: Text, crop: Text, due: Due?, possible: Possible?, dry_days_now: RunLength }
  where due is not none or possible is not none

// `ahead` has the days to warn of, and begins on the day after the evidence stops.
pub fn warning(plot: Plot, finding: Finding, evidence: Evidence, ahead: Span) -> Warning? {
  if finding.verdict is not :uncertain { return none }
  window = plot.season.window(ahead)
  rain = extremes(evidence.amounts())
  due = find_due(plot.season, evidence, window)
  possible = find_possible(plot.season, rain.driest, finding.crop_starts.days, window)
  if due is none and possible is none { return none }

  wet_mm = plot.season.terms.rains.wet_mm
  dry_days_now = RunLength {
    at_least: dry_runs.ending_before(rain.wettest, window.first, wet_mm),
    at_most: dry_runs.ending_before(rain.driest, window.first, wet_mm),
  }

  Warning { id: plot.id, crop: plot.crop, due, possible, dry_days_now }
}

// Returns the possible date and its stages, unless the plot is due by then.
pub fn Warning.possible_before_due(self) -> read Possible? {
  possible = try @possible
  if @due is some(due) and due.date <= possible.date { none } else { possible }
}

pub fn Warning.rests_on_preliminary(self) -> Bool { @due is some(due) and due.rests_on_preliminary }

// Warnings go by their earlier date, and then those that are due on it come first.
pub fn Warning.rank(self) -> (Date, Int) {
  if @possible_before_due() is some(possible) { return (possible.date, 1) }
  due = @due else panic("a warning has a date")
  (due.date, 0)
}

// ## The due date

const rainless_day = Day.measured(Measurement { source: 0, mm: 0, status: :final })

// Returns the evidence that a run would have if the satellite sent a final 0 from `first` to
// `last`.
fn without_rain(evidence: Evidence, first: Size, last: Size) -> Evidence {
  var later = copy evidence
  for day in first..=last { later.days[day] = rainless_day }
  later
}

// More readings never undo a definite verdict, so a binary search finds the first day.
fn find_due(season: Season, evidence: Evidence, window: Window) -> Due? {
  days = List.filled_by(window.end - window.first, at => window.first + at)
  day = try days.get(days.partition_point(last => {
    season.terms.verdict(without_rain(evidence, window.first, last).amounts()) is not :affected
  }))

  found = findings.assess(season, without_rain(evidence, window.first, day))
  Due {
    date: season.date(day),
    reason: found.reason,
    rests_on_preliminary: found.rests_on_preliminary,
  }
}

// ## The possible date

// Whether the last days of a dry run, which ends on `day`, make a spell inside the stage.
fn ends_a_spell(stage: Stage, crop_start: Size, day: Size, run: Size) -> Bool {
  inside = stage.window(crop_start)
  inside.has(day) and min(run, day + 1 - inside.first) >= stage.dry_spell_days
}

// In `driest`, a day is dry unless it was measured wet.
fn find_possible(season: Season, driest: [Mm], crop_starts: [Size], window: Window) -> Possible? {
  for day in window.first..window.end {
    run = dry_runs.ending_before(driest, day + 1, season.terms.rains.wet_mm)
    stages = season.terms.crop.stages.filter(stage => {
      crop_starts.any(start => ends_a_spell(stage, start, day, run))
    })

    if not stages.is_empty() {
      return Possible { date: season.date(day), stages: stages.map(stage => stage.name) }
    }
  }

  none
}
