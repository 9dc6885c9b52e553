// Warns of the uncertain plots that could become affected in the days after a report.
import time { Date, epoch_day }
import ./crops { Stage }
import ./definitions { Season }
import ./dry_runs { Window, is_dry_throughout }
import ./evidence { Day, Evidence, Measurement }
import ./fetched { Fetched }
import ./findings { Finding }
import ./onset
import ./plots { Plot }
import ./rain { Mm, could_be, extremes, extremes_surround_the_truth, only_fills_gaps }
import ./spans { Span }
import ./verdicts { RunLength, Terms }

// When a plot becomes affected if no rain falls, and what a run through that day would say of it.
pub data Due { date: Date, reason: Text, rests_on_preliminary: Bool }

// The first day that could end a dry spell, and the names of the stages that it could be in.
pub data Possible { date: Date, stages: List<Text> }

pub fn Possible.stages_text(self) -> Text { @stages.join(" or ") }

pub data Warning { id: Text, crop: Text, due: Due?, possible: Possible?, dry_days_now: RunLength }
  where due is not none or possible is not none

// `ahead` has the days to warn of, and begins on the day after the evidence stops.
pub fn warning(plot: Plot, finding: Finding, evidence: Evidence, ahead: Span) -> Warning? {
  claim if result is some(own) {
    finding.verdict is :uncertain and own.id == plot.id and own.crop == plot.crop
  }

  // Neither date is outside the days that were asked for.
  claim if result is some(own) and own.due is some(soon) { ahead.has(soon.date) }
  claim if result is some(own) and own.possible is some(soon) { ahead.has(soon.date) }

  claim if result is some(own) {
    driest = extremes(evidence.amounts()).driest
    own.possible
      == find_possible(plot.season, driest, finding.crop_starts.days, plot.season.window(ahead))
  }

  if finding.verdict is not :uncertain { return none }
  window = plot.season.window(ahead)
  rain = extremes(evidence.amounts())
  due = find_due(plot.season, evidence, window)
  possible = find_possible(plot.season, rain.driest, finding.crop_starts.days, window)
  if due is none and possible is none { return none }

  wet_mm = plot.season.terms.rains.wet_mm
  dry_days_now = RunLength {
    at_least: dry_runs.ending_before(rain.wettest, window.first, wet_mm),
    at_most: dry_runs.ending_before(rain.driest, window.first, wet_mm),
  }

  Warning { id: plot.id, crop: plot.crop, due, possible, dry_days_now }
}

// Returns the possible date and its stages, unless the plot is due by then.
pub fn Warning.possible_before_due(self) -> read Possible? {
  possible = try @possible
  if @due is some(due) and due.date <= possible.date { none } else { possible }
}

pub fn Warning.rests_on_preliminary(self) -> Bool { @due is some(due) and due.rests_on_preliminary }

// Warnings go by their earlier date, and then those that are due on it come first.
pub fn Warning.rank(self) -> (Date, Int) {
  if @possible_before_due() is some(possible) { return (possible.date, 1) }
  due = @due else panic("a warning has a date")
  (due.date, 0)
}

// ## The due date

const rainless_day = Day.measured(Measurement { source: 0, mm: 0, status: :final })

// Returns the evidence that a run would have if the satellite sent a final 0 from `first` to
// `last`.
fn without_rain(evidence: Evidence, first: Size, last: Size) -> Evidence {
  require last < evidence.days.size
  claim result.days.size == evidence.days.size
  claim every at, day in result.days {
    day == if first <= at <= last { rainless_day } else { evidence.days[at] }
  }

  var later = copy evidence
  for day in first..=last { later.days[day] = rainless_day }
  later
}

fn is_due_by(terms: Terms, evidence: Evidence, first: Size, last: Size) -> Bool {
  terms.verdict(without_rain(evidence, first, last).amounts()) is :affected
}

// Returns the first day that a plot is due by, or else the window's end. More readings never undo a
// definite verdict, so a binary search finds it.
fn due_day(terms: Terms, evidence: Evidence, window: Window) -> Size {
  require window.end <= evidence.days.size, terms.days_needed() <= evidence.days.size
  claim window.first <= result <= window.end
  claim result == window.end or is_due_by(terms, evidence, window.first, result)
  claim result == window.first or not is_due_by(terms, evidence, window.first, result - 1)

  var low = window.first, high = window.end
  while low < high {
    middle = (low + high) / 2
    if is_due_by(terms, evidence, window.first, middle) { high = middle } else { low = middle + 1 }
  }

  low
}

fn find_due(season: Season, evidence: Evidence, window: Window) -> Due? {
  spec first_day = due_day(season.terms, evidence, window)
  claim (result is none) == (first_day == window.end)
  claim if result is some(due) {
    then = findings.assess(season, without_rain(evidence, window.first, first_day))
    epoch_day(due.date) == epoch_day(season.first) + first_day
      and due.reason == then.reason
      and due.rests_on_preliminary == then.rests_on_preliminary
  }

  day = due_day(season.terms, evidence, window)
  if day == window.end { return none }
  found = findings.assess(season, without_rain(evidence, window.first, day))
  Due {
    date: season.date(day),
    reason: found.reason,
    rests_on_preliminary: found.rests_on_preliminary,
  }
}

// ## The possible date

// Whether `day` is the last of a stage's `dry_spell_days` dry days in a row, all inside the stage.
spec fn completes_a_spell(rain: [Mm], wet_mm: Mm, stage: Stage, crop_start: Int, day: Int) -> Bool {
  first = day + 1 - stage.dry_spell_days
  crop_start + stage.first_day - 1 <= first
    and day < crop_start + stage.last_day
    and is_dry_throughout(rain, first, day + 1, wet_mm)
}

// Whether the last days of a dry run, which ends on `day`, make a spell inside the stage.
fn ends_a_spell(stage: Stage, crop_start: Size, day: Size, run: Size) -> Bool {
  inside = stage.window(crop_start)
  inside.has(day) and min(run, day + 1 - inside.first) >= stage.dry_spell_days
}

spec fn may_end_a_spell(
  terms: Terms,
  driest: [Mm],
  crop_starts: [Size],
  stage: Stage,
  day: Int,
) -> Bool {
  any start in crop_starts {
    completes_a_spell(driest, terms.rains.wet_mm, stage, start, day)
  }
}

// Returns the stages in which `day` could end a spell. In `driest`, a day is dry unless it was
// measured wet.
fn stages_at_risk(terms: Terms, driest: [Mm], crop_starts: [Size], day: Size) -> List<Stage> {
  require day < driest.size
  claim every stage: Stage {
    result.has(stage)
      == (terms.crop.stages.has(stage) and may_end_a_spell(terms, driest, crop_starts, stage, day))
  }

  run = dry_runs.ending_before(driest, day + 1, terms.rains.wet_mm)
  terms.crop.stages.filter(stage => crop_starts.any(start => ends_a_spell(stage, start, day, run)))
}

fn find_possible(season: Season, driest: [Mm], crop_starts: [Size], window: Window) -> Possible? {
  spec terms = season.terms
  spec found = if result is some(own) {
    epoch_day(own.date) - epoch_day(season.first)
  } else {
    window.end
  }

  // It's the window's first day that may end a spell, if there is one.
  claim every day in window.first..found {
    every stage in terms.crop.stages { not may_end_a_spell(terms, driest, crop_starts, stage, day) }
  }

  claim if result is not none {
    window.first <= found < window.end and any stage in terms.crop.stages {
      may_end_a_spell(terms, driest, crop_starts, stage, found)
    }
  }

  for day in window.first..window.end {
    stages = stages_at_risk(season.terms, driest, crop_starts, day)
    if not stages.is_empty() {
      return Possible { date: season.date(day), stages: stages.map(stage => stage.name) }
    }
  }

  none
}

// ## What's proved of a warning

// Whether `later` has a final 0, from any source, for each day after `through` up to `last`, and
// its other days are as they are `now`.
spec fn stays_dry(
  now: Evidence,
  later: Evidence,
  season: Season,
  through: Date,
  last: Date,
) -> Bool {
  later.days.size == now.days.size and every at, day in later.days {
    if epoch_day(through) < epoch_day(season.first) + at <= epoch_day(last) {
      day is :measured(used) and used.mm == 0 and used.status is :final
    } else {
      day == now.days[at]
    }
  }
}

// If no rain falls and earlier days stay as they are, a run through a day of the window calls a
// plot affected just when it's due by then. On the due date, it gives the warning's reason and
// mark.
pub proof fn a_plot_becomes_affected_on_exactly_its_due_date(
  plot: Plot,
  fetched: Fetched,
  now: Evidence,
  later: Evidence,
  through: Date,
  ahead: Span,
  last: Date,
) {
  spec season = plot.season

  require now.is_from(fetched, season, through), stays_dry(now, later, season, through, last)
  require epoch_day(ahead.first) == epoch_day(through) + 1, ahead.has(last)

  claim if findings.assess(season, now) returns first
      and first.verdict is not :affected
      and warning(plot, first, now, ahead) returns warned
      and findings.assess(season, later) returns found {
    if warned is some(own) and own.due is some(due) and due.date <= last {
      found.verdict is :affected
        and (due.date < last
          or found.reason == due.reason and found.rests_on_preliminary == due.rests_on_preliminary)
    } else {
      found.verdict is not :affected
    }
  }

  window = season.window(ahead)
  end = min(epoch_day(last) - epoch_day(season.first) + 1, window.end)
  prove every day in window.first..window.end { now.days[day] is :to_come }

  // Rainless days only fill gaps, so a definite verdict stays.
  prove only_fills_gaps(now.amounts(), later.amounts())
  verdicts.filling_gaps_keeps_a_definite_verdict(season.terms, now.amounts(), later.amounts())
  if end > window.first {
    // The later run has the amounts that the search supposed for that day.
    supposed = without_rain(now, window.first, end - 1)
    prove later.amounts() == supposed.amounts()
    prove later.final_amounts() == supposed.final_amounts()
    the_search_finds_the_first_day(season.terms, now, window, end - 1)
  }
}

proof fn the_search_finds_the_first_day(
  terms: Terms,
  evidence: Evidence,
  window: Window,
  day: Size,
) {
  require window.end <= evidence.days.size, terms.days_needed() <= evidence.days.size
  require window.has(day), every at in window.first..window.end { evidence.days[at] is :to_come }

  claim is_due_by(terms, evidence, window.first, day) == (due_day(terms, evidence, window) <= day)

  found = due_day(terms, evidence, window)
  (sooner, later) = if found <= day { (found, day) } else { (day, found - 1) }
  verdicts.filling_gaps_keeps_a_definite_verdict(
    terms,
    without_rain(evidence, window.first, sooner).amounts(),
    without_rain(evidence, window.first, later).amounts(),
  )
}

// Whatever falls, and whatever fell on the missing days, a plot that isn't affected yet completes a
// dry spell in the window only if it has a possible date, and not before that.
pub proof fn no_dry_spell_ends_before_the_possible_date(
  plot: Plot,
  evidence: Evidence,
  ahead: Span,
  truth: [Mm],
  rains_start: Size?,
  crop_start: Size,
  stage: Stage,
  day: Size,
) {
  spec terms = plot.season.terms
  spec when = epoch_day(plot.season.first) + day

  require terms.days_needed() <= evidence.days.size, could_be(evidence.amounts(), truth)
  require terms.rains.is_start(truth, rains_start),
    terms.crop_start(rains_start) == some(crop_start)
  require terms.crop.stages.has(stage), epoch_day(ahead.first) <= when <= epoch_day(ahead.last)
  require completes_a_spell(truth, terms.rains.wet_mm, stage, crop_start, day)

  claim if findings.assess(plot.season, evidence) returns found
      and found.verdict is not :affected
      and warning(plot, found, evidence, ahead) returns warned {
    warned is some(own) and own.possible is some(possible) and epoch_day(possible.date) <= when
  }

  // The plot has a dry spell, so it can't have been called unaffected.
  prove terms.is_affected(truth, rains_start)
  verdicts.missing_days_cannot_change_a_definite_verdict(
    terms,
    evidence.amounts(),
    truth,
    rains_start,
  )

  // Its true start is among those tried, and its dry days are dry in the driest extreme too.
  rain = extremes(evidence.amounts())
  extremes_surround_the_truth(evidence.amounts(), truth)
  onset.the_true_start_is_possible(terms.rains, rain, truth, rains_start)
  prove completes_a_spell(rain.driest, terms.rains.wet_mm, stage, crop_start, day)
  if findings.assess(plot.season, evidence) returns found {
    prove found.crop_starts.days.has(crop_start)
    prove may_end_a_spell(terms, rain.driest, found.crop_starts.days, stage, day)
  }
}
