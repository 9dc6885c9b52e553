// Gives a plot its verdict, and explains it in a field officer's words.
import time { Date }
import ./crops { Stage }
import ./definitions { Gauges, Season }
import ./evidence { Day, Evidence, Fetched, a_complete_run_only_fills_gaps }
import ./plots { Plot }
import ./rain { Extremes, extremes }
import ./verdicts { RunLength, Terms, Verdict }

pub data Finding {
  verdict: Verdict,
  reason: Text,
  rests_on_preliminary: Bool,
  rains_started: Text,
  longest_dry_runs: Text,
  crop_starts: CropStarts,
  counts: DayCounts,
}

pub data DayCounts {
  no_data: Size,
  not_fetched: Size,
  from_gauges: Size,
  preliminary: Size,
  to_come: Size,
}

// The days that may have been the crop's day 1, and whether it may have had none.
pub data CropStarts { days: List<Size>, may_have_failed: Bool }

pub fn assess(season: Season, evidence: Evidence) -> Finding {
  claim result.verdict == season.terms.verdict(evidence.amounts())

  terms = season.terms
  amounts = evidence.amounts()
  verdict = terms.verdict(amounts)
  rain = extremes(amounts)
  rains_starts = terms.rains.possible_starts(rain)
  starts = crop_starts(terms, rains_starts)
  Finding {
    verdict,
    reason: match verdict {
      :affected => why_affected(terms, rain, starts)
      :uncertain => why_uncertain(terms, rain_so_far(rain, evidence.days), starts)
      :unaffected => "no dry spell in any stage"
    },
    rests_on_preliminary: verdict is not :uncertain
      and terms.verdict(without_preliminary(evidence).amounts()) is :uncertain,
    rains_started: describe_rains(season, rains_starts),
    longest_dry_runs: describe_runs(terms, rain, starts),
    crop_starts: starts,
    counts: count_days(evidence),
  }
}

fn crop_starts(terms: Terms, rains_starts: [Size?]) -> CropStarts {
  var days = rains_starts.filter_map(start => terms.crop_start(start))
  may_have_failed = days.size < rains_starts.size
  days.dedup()
  CropStarts { days, may_have_failed }
}

fn is_preliminary(day: Day) -> Bool { day is :measured(used) and used.status is :preliminary }

fn without_preliminary(evidence: Evidence) -> Evidence {
  days = evidence.days.map(day => if is_preliminary(day) { Day.no_data } else { day })
  Evidence { sources: evidence.sources, days }
}

fn count_days(evidence: Evidence) -> DayCounts {
  Evidence { sources, days } = evidence
  DayCounts {
    no_data: days.count(day => day is :no_data),
    not_fetched: days.count(day => day is :not_fetched),
    from_gauges: days.count(day => day is :measured(used) and sources[used.source] is :gauge(_)),
    preliminary: days.count(is_preliminary),
    to_come: days.count(day => day is :to_come),
  }
}

// Bounds a stage's longest dry run over all of the crop's possible starts, if it has any.
fn longest_run(terms: Terms, rain: Extremes, stage: Stage, starts: CropStarts) -> RunLength? {
  runs = starts.days.map(start => terms.longest_run(rain, stage, start))
  RunLength {
    at_least: try runs.map(run => run.at_least).min(),
    at_most: try runs.map(run => run.at_most).max(),
  }
}

fn why_affected(terms: Terms, rain: Extremes, starts: CropStarts) -> Text {
  if starts.days.is_empty() { return "the rains failed" }
  otherwise = if starts.may_have_failed { ", or else the rains failed" } else { "" }
  spells = terms.crop.stages.filter_map(stage => {
    run = try longest_run(terms, rain, stage, starts)
    if run.at_least < stage.dry_spell_days { return none }
    bound = if run.at_least < run.at_most { "at least " } else { "" }
    some("{bound}{run.at_least} dry days in a row in {stage.name}")
  })

  if spells.is_empty() {
    return "a dry spell whichever day the rains started{otherwise}"
  }

  "{spells.join(" and ")}{otherwise}"
}

// Rules out dry runs in the days to come, to tell a gap in the data from a season that isn't over.
// This only chooses the words for an uncertain verdict.
fn rain_so_far(take rain: Extremes, days: [Day]) -> Extremes {
  for at, day in days {
    if day is :to_come { rain.driest[at] = rain.wettest[at] }
  }

  rain
}

fn why_uncertain(terms: Terms, so_far: Extremes, starts: CropStarts) -> Text {
  in_doubt = terms.crop.stages.filter(stage => {
    longest_run(terms, so_far, stage, starts) is some(run) and run.at_most >= stage.dry_spell_days
  })

  if not in_doubt.is_empty() {
    "may have had a dry spell in {in_doubt.map(stage => stage.name).join(" or ")}"
  } else if starts.may_have_failed {
    "the start of the rains isn't confirmed"
  } else {
    "no dry spell so far, but too early to say"
  }
}

fn describe_rains(season: Season, starts: [Size?]) -> Text {
  dates = starts.filter_map(start => some(season.date(try start)))
  first = dates.first() else return "failed"
  when = if dates.size == 1 { "{first}" } else { "between {first} and {dates[dates.size - 1]}" }
  if dates.size < starts.size { "{when}, if at all" } else { when }
}

fn describe_runs(terms: Terms, rain: Extremes, starts: CropStarts) -> Text {
  runs = terms.crop.stages.filter_map(stage => {
    run = try longest_run(terms, rain, stage, starts)
    up_to = if run.at_least < run.at_most { " to {run.at_most}" } else { "" }
    some("{stage.name} {run.at_least}{up_to}")
  })

  runs.join("; ")
}

// ## What's proved of a finding

// Whichever requests fail, a plot is uncertain or has the verdict of a run that fetched all its
// days.
pub proof fn an_outage_cannot_change_a_definite_verdict(
  some_down: Fetched,
  all_up: Fetched,
  plot: Plot,
  gauges: Gauges?,
  through: Date,
) {
  require some_down.agrees_with(all_up)

  claim if some_down.evidence(plot, gauges, through) returns partial
      and all_up.evidence(plot, gauges, through) returns complete
      and not complete.days.has(:not_fetched) {
    verdict = plot.season.terms.verdict(partial.amounts())
    verdict is :uncertain or verdict == plot.season.terms.verdict(complete.amounts())
  }

  if some_down.evidence(plot, gauges, through) returns partial
      and all_up.evidence(plot, gauges, through) returns complete
      and not complete.days.has(:not_fetched) {
    a_complete_run_only_fills_gaps(some_down, partial, all_up, complete, plot.season, through)
    verdicts.filling_gaps_keeps_a_definite_verdict(
      plot.season.terms,
      partial.amounts(),
      complete.amounts(),
    )
  }
}
