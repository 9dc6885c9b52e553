// Gives a plot its verdict, and explains it in a field officer's words.
import time { Date }
import ./crops { Stage }
import ./definitions { Gauges, Season }
import ./dry_runs { longest }
import ./evidence {
  Day, Evidence, a_complete_run_only_fills_gaps, a_revised_run_keeps_the_final_amounts,
  evidence_from,
}
import ./fetched { Fetched }
import ./onset
import ./plots { Plot }
import ./rain { Extremes, Mm, could_be, extremes, extremes_surround_the_truth }
import ./verdicts { RunLength, Terms, Verdict }

pub data Finding {
  verdict: Verdict,
  reason: Text,
  rests_on_preliminary: Bool,
  rains_started: Text,
  dry_runs: List<StageRun>,  // This is empty if the crop never started.
  crop_starts: CropStarts,
  counts: DayCounts,
}

// How long a stage's longest dry run can have been.
pub data StageRun { stage: Stage, length: RunLength }

pub data DayCounts { no_data: Size, not_fetched: Size, from_gauges: Size, preliminary: Size }

// The days that may have been the crop's day 1, and whether it may have had none.
pub data CropStarts { days: List<Size>, may_have_failed: Bool }

pub fn assess(season: Season, evidence: Evidence) -> Finding {
  require season.terms.days_needed() <= evidence.days.size
  claim result.verdict == season.terms.verdict(evidence.amounts())

  // A definite verdict is marked just when the final readings alone don't give it.
  claim result.rests_on_preliminary
    == (result.verdict is not :uncertain
      and season.terms.verdict(evidence.final_amounts()) is :uncertain)

  spec bounds = extremes(evidence.amounts())
  claim result.crop_starts == crop_starts(season.terms, season.terms.rains.possible_starts(bounds))
  claim result.dry_runs == stage_runs(season.terms, bounds, result.crop_starts)
  claim if result.verdict is :affected {
    result.reason == why_affected(result.dry_runs, result.crop_starts)
  }

  terms = season.terms
  amounts = evidence.amounts()
  verdict = terms.verdict(amounts)
  rain = extremes(amounts)
  rains_starts = terms.rains.possible_starts(rain)
  starts = crop_starts(terms, rains_starts)
  runs = stage_runs(terms, rain, starts)
  Finding {
    verdict,
    reason: match verdict {
      :affected => why_affected(runs, starts)
      :uncertain => why_uncertain(terms, rain_so_far(rain, evidence.days), starts)
      :unaffected => "no dry spell in any stage"
    },
    rests_on_preliminary: verdict is not :uncertain
      and terms.verdict(evidence.final_amounts()) is :uncertain,
    rains_started: describe_rains(season, rains_starts),
    dry_runs: runs,
    crop_starts: starts,
    counts: count_days(evidence),
  }
}

fn crop_starts(terms: Terms, rains_starts: [Size?]) -> CropStarts {
  claim every day: Size {
    result.days.has(day) == any start in rains_starts { terms.crop_start(start) == some(day) }
  }

  claim result.may_have_failed == any start in rains_starts { terms.crop_start(start) is none }

  var days = rains_starts.filter_map(start => terms.crop_start(start))
  may_have_failed = days.size < rains_starts.size
  days.dedup()
  CropStarts { days, may_have_failed }
}

fn is_preliminary(day: Day) -> Bool { day is :measured(used) and used.status is :preliminary }

fn count_days(evidence: Evidence) -> DayCounts {
  Evidence { sources, days } = evidence
  DayCounts {
    no_data: days.count(day => day is :no_data),
    not_fetched: days.count(day => day is :not_fetched),
    from_gauges: days.count(day => day is :measured(used) and sources[used.source] is :gauge(_)),
    preliminary: days.count(is_preliminary),
  }
}

// Bounds a stage's longest dry run over all of the crop's possible starts.
fn longest_run(terms: Terms, rain: Extremes, stage: Stage, starts: [Size]) -> RunLength {
  require not starts.is_empty()
  claim every start in starts {
    run = terms.longest_run(rain, stage, start)
    result.at_least <= run.at_least and run.at_most <= result.at_most
  }

  // It's no wider than those starts make it.
  claim any start in starts {
    terms.longest_run(rain, stage, start).at_least == result.at_least
  }

  claim any start in starts {
    terms.longest_run(rain, stage, start).at_most == result.at_most
  }

  var length = terms.longest_run(rain, stage, starts[0])
  for at in 1..starts.size {
    run = terms.longest_run(rain, stage, starts[at])
    length.at_least = min(length.at_least, run.at_least)
    length.at_most = max(length.at_most, run.at_most)
  }

  length
}

fn stage_runs(terms: Terms, rain: Extremes, starts: CropStarts) -> List<StageRun> {
  claim result.size == if starts.days.is_empty() { 0 } else { terms.crop.stages.size }
  claim every at, run in result {
    run.stage == terms.crop.stages[at]
      and run.length == longest_run(terms, rain, run.stage, starts.days)
  }

  if starts.days.is_empty() { return [] }
  terms.crop.stages.map(stage => StageRun {
    stage,
    length: longest_run(terms, rain, stage, starts.days),
  })
}

fn why_affected(runs: [StageRun], starts: CropStarts) -> Text {
  if starts.days.is_empty() { return "the rains failed" }
  otherwise = if starts.may_have_failed { ", or else the rains failed" } else { "" }
  spells = runs.filter_map(run => {
    StageRun { stage, length } = run
    if length.at_least < stage.dry_spell_days { return none }
    bound = if length.at_least < length.at_most { "at least " } else { "" }
    some("{bound}{length.at_least} dry days in a row in {stage.name}")
  })

  if spells.is_empty() {
    return "a dry spell whichever day the rains started{otherwise}"
  }

  "{spells.join(" and ")}{otherwise}"
}

// Rules out dry runs in the days to come, to tell a gap in the data from a season that isn't over.
// This only chooses the words for an uncertain verdict.
fn rain_so_far(take rain: Extremes, days: [Day]) -> Extremes {
  for at, day in days {
    if day is :to_come { rain.driest[at] = rain.wettest[at] }
  }

  rain
}

fn why_uncertain(terms: Terms, so_far: Extremes, starts: CropStarts) -> Text {
  in_doubt =
    stage_runs(terms, so_far, starts).filter(run => run.length.at_most >= run.stage.dry_spell_days)
  if not in_doubt.is_empty() {
    "may have had a dry spell in {in_doubt.map(run => run.stage.name).join(" or ")}"
  } else if starts.may_have_failed {
    "the start of the rains isn't confirmed"
  } else {
    "no dry spell so far, but too early to say"
  }
}

fn describe_rains(season: Season, starts: [Size?]) -> Text {
  dates = starts.filter_map(start => some(season.date(try start)))
  first = dates.first() else return "failed"
  when = if dates.size == 1 { "{first}" } else { "between {first} and {dates[dates.size - 1]}" }
  if dates.size < starts.size { "{when}, if at all" } else { when }
}

pub fn Finding.longest_dry_runs(self) -> Text {
  @dry_runs.map(run => "{run.stage.name} {run.length.text()}").join("; ")
}

// ## What's proved of a finding

// Whichever requests fail, a plot is uncertain or has the verdict of a run that fetched all its
// days.
pub proof fn an_outage_cannot_change_a_definite_verdict(
  some_down: Fetched,
  all_up: Fetched,
  plot: Plot,
  gauges: Gauges?,
  through: Date,
) {
  require some_down.agrees_with(all_up)

  claim if evidence_from(some_down, plot, gauges, through) returns partial
      and evidence_from(all_up, plot, gauges, through) returns complete
      and not complete.days.has(:not_fetched) {
    verdict = plot.season.terms.verdict(partial.amounts())
    verdict is :uncertain or verdict == plot.season.terms.verdict(complete.amounts())
  }

  if evidence_from(some_down, plot, gauges, through) returns partial
      and evidence_from(all_up, plot, gauges, through) returns complete
      and not complete.days.has(:not_fetched) {
    a_complete_run_only_fills_gaps(some_down, partial, all_up, complete, plot.season, through)
    verdicts.filling_gaps_keeps_a_definite_verdict(
      plot.season.terms,
      partial.amounts(),
      complete.amounts(),
    )
  }
}

// Whatever fell on the missing days, if the crop started, each stage's longest dry run is in the
// range that's reported for it.
pub proof fn each_range_has_the_true_dry_run(
  season: Season,
  evidence: Evidence,
  truth: [Mm],
  rains_start: Size?,
  crop_start: Size,
) {
  spec terms = season.terms

  require terms.days_needed() <= evidence.days.size, could_be(evidence.amounts(), truth)
  require terms.rains.is_start(truth, rains_start),
    terms.crop_start(rains_start) == some(crop_start)

  claim if assess(season, evidence) returns found {
    found.dry_runs.size == terms.crop.stages.size and every at, stage in terms.crop.stages {
      run = found.dry_runs[at]
      true_length = longest(truth, stage.window(crop_start), terms.rains.wet_mm)
      run.stage == stage and run.length.at_least <= true_length <= run.length.at_most
    }
  }

  rain = extremes(evidence.amounts())
  extremes_surround_the_truth(evidence.amounts(), truth)
  onset.the_true_start_is_possible(terms.rains, rain, truth, rains_start)
  if assess(season, evidence) returns found {
    // The true start is among those tried, and from it the true run lies between the extremes'.
    prove found.crop_starts.days.has(crop_start)
    prove every stage in terms.crop.stages {
      run = terms.longest_run(rain, stage, crop_start)
      run.at_least <= longest(truth, stage.window(crop_start), terms.rains.wet_mm) <= run.at_most
    } by {
      dry_runs.less_rain_never_shortens_the_longest(
        truth,
        rain.wettest,
        stage.window(crop_start),
        terms.rains.wet_mm,
      )

      // Likewise, the driest extreme gives the upper bound.
      dry_runs.less_rain_never_shortens_the_longest(
        rain.driest,
        truth,
        stage.window(crop_start),
        terms.rains.wet_mm,
      )
    }
  }
}

// A definite verdict without the mark is right even if every preliminary reading is wrong.
pub proof fn an_unmarked_verdict_needs_only_final_readings(
  season: Season,
  evidence: Evidence,
  truth: [Mm],
  rains_start: Size?,
) {
  spec terms = season.terms

  require terms.days_needed() <= evidence.days.size
  require could_be(evidence.final_amounts(), truth), terms.rains.is_start(truth, rains_start)

  claim if assess(season, evidence) returns found {
    found.verdict is :uncertain
      or found.rests_on_preliminary
      or (found.verdict is :affected) == terms.is_affected(truth, rains_start)
  }

  // The final readings give a definite verdict, so it's right, and the others don't change it.
  finals = evidence.final_amounts()
  verdicts.missing_days_cannot_change_a_definite_verdict(terms, finals, truth, rains_start)
  verdicts.filling_gaps_keeps_a_definite_verdict(terms, finals, evidence.amounts())
}

// Whatever replaces the preliminary readings, and whatever arrives late, a later run that fetches
// all of a plot's days repeats a definite verdict that wasn't marked.
pub proof fn later_readings_cannot_overturn_an_unmarked_verdict(
  earlier: Fetched,
  later: Fetched,
  plot: Plot,
  gauges: Gauges?,
  through: Date,
  later_through: Date,
) {
  spec terms = plot.season.terms

  require earlier.is_revised_by(later), through <= later_through

  claim if evidence_from(earlier, plot, gauges, through) returns first
      and evidence_from(later, plot, gauges, later_through) returns revised
      and not revised.days.has(:not_fetched)
      and assess(plot.season, first) returns found {
    found.verdict is :uncertain
      or found.rests_on_preliminary
      or found.verdict == terms.verdict(revised.amounts())
  }

  // Both runs have all of the first one's final amounts, and those alone give its verdict.
  if evidence_from(earlier, plot, gauges, through) returns first
      and evidence_from(later, plot, gauges, later_through) returns revised
      and not revised.days.has(:not_fetched) {
    a_revised_run_keeps_the_final_amounts(
      earlier, first, later, revised, plot.season, through, later_through,
    )
    verdicts.filling_gaps_keeps_a_definite_verdict(terms, first.final_amounts(), first.amounts())
    verdicts.filling_gaps_keeps_a_definite_verdict(terms, first.final_amounts(), revised.amounts())
  }
}
